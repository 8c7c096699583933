// Draws slabs as flat cutouts, from the lowest level up.
import gpu
import graphics { Fragment, RenderPass }
import shading { Quad, Rgba, Vec2, random, sin, smoothstep }
import ../rules/crystal
import ./cutouts
import ./light { toward_lamp }
import ./metal { Skin }
import ./pose { Pose }
import ./slabs { Slab }

// A slab darkens the ground under its cluster, shades the terraces below it, and has a riser and a
// tread. A corner may also glint. `margin` is how many cells beyond the slab each of those can
// reach.
table Layer | margin: F32 {
  ground    | 9
  shade     | 5
  riser     | 0
  tread     | 0
  glint     | 0
}

pub type Facet { slab: Slab, layer: Layer }

// The facets of some slabs, in the order in which to paint them.
pub fn stack(slabs: [Slab]) -> List<Facet> {
  var facets = List<Facet>()
  for layer in Layer.all {
    for slab in slabs {
      if has_layer(slab, layer) { facets.push(Facet { slab, layer }) }
    }
  }

  facets.sort_by(facet => facet.turn_to_paint())
  facets
}

// A face lies inside its rim's shadow, and there are far too many of them to cast their own.
fn has_layer(slab: Slab, layer: Layer) -> Bool {
  match layer {
    :ground | :shade => not slab.is_face()
    :riser | :tread => true
    :glint => slab.is_corner()
  }
}

// A slab only shades what's a whole terrace below it, so that a spiral isn't cut up by its own
// shadows. A corner's risers go early, so that the edges on either side cover the buried ones.
fn Facet.turn_to_paint(self) -> Int {
  level = @slab.top.to_int_clamped()
  match @layer {
    :ground => 0
    :shade => 4 * (level - crystal.riser + 1)
    :riser => 4 * level + (if @slab.is_corner() { 1 } else { 2 })
    :tread => 4 * level + 3
    :glint => 4 * (level + 3 * crystal.riser)
  }
}

pub fn draw(edit pass: RenderPass, facets: gpu.Buffer<Facet>, pose: Pose, skin: Skin) {
  pass.draw_quads(
    facets,
    :alpha,
    facet => if facet.layer == :glint {
      glint_quad(facet.slab, pose, skin.time)
    } else {
      facet.quad(pose)
    },
    (pixel, facet) => facet.color_at(pixel, pose, skin),
  )
}

fn Facet.color_at(self, pixel: Fragment, pose: Pose, skin: Skin) -> Rgba? {
  if skin.has_melted(@slab.top) { return none }

  point = pose.to_lattice(@slab.placement, pixel.position_2d(), @slab.top)
  match @layer {
    :ground | :shade => cutouts.shadow(@slab, point - @shift(pose), @layer.margin)
    :riser => cutouts.riser(@slab, point, @shift(pose), pose, skin)
    :tread => cutouts.tread(@slab, point, pose, skin)
    :glint => cutouts.glint(pixel.uv * 2 - 1)
  }
}

// Each corner catches the lamp for a moment now and then. The rest of the time its quad is empty.
fn glint_quad(slab: Slab, pose: Pose, time: F32) -> Quad {
  tip = slab.middle() + (slab.half_size() - 0.5) * slab.facing
  phase = random((tip.x * 97 + tip.y * 7919 + slab.frozen_at.x).to_int_clamped()) * 6.283
  flash = smoothstep(0.9994, 1, sin(time * 0.055 + phase))
  Quad.square(pose.to_canvas(slab.placement, tip, slab.top), flash * (8 + 5 * pose.scale))
}

// How far the facet reaches from the slab's tread, along the crystal's axes.
fn Facet.shift(self, pose: Pose) -> Vec2 {
  on_canvas = match @layer {
    :ground => (pose.lean + toward_lamp * 0.2) * -0.4 * @slab.top
    :shade => (pose.lean + toward_lamp * 0.3) * -min(@slab.top - @slab.base, crystal.riser)
    :riser => pose.lean * (@slab.base - @slab.top)
    :tread | :glint => Vec2.zero()
  }

  pose.along_axes(@slab.placement, on_canvas)
}

fn Facet.quad(self, pose: Pose) -> Quad {
  shift = @shift(pose)
  reach = (@slab.half_size() + shift.abs() / 2 + @layer.margin) * pose.scale + 1
  axis = pose.axis_of(@slab.placement)
  Quad {
    center: pose.to_canvas(@slab.placement, @slab.middle() + shift / 2, @slab.top),
    across: axis * reach.x,
    down: axis.perpendicular() * reach.y,
  }
}
