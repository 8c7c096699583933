// Draws slabs as flat cutouts, from the lowest level up. Each one's shape is cut from its quad in
// its own crystal's lattice, where it's a plain rectangle.
import gpu
import graphics { RenderPass }
import shading { Quad, Rgba, Vec2, abs, black, clamp, mix, noise, saturate, sign, smoothstep, vec2 }
import ../rules/crystal
import ./light { toward_lamp }
import ./metal { Skin, Spot }
import ./pose { Pose }
import ./slabs { Slab }

// A slab darkens the ground under its cluster, shades the terraces below it, and has a riser and a
// tread. `margin` is how many cells beyond the slab each of those can reach.
table Layer | margin: F32 {
  ground    | 9
  shade     | 5
  riser     | 0
  tread     | 0
}

pub type Facet { slab: Slab, layer: Layer }

// The facets of some slabs, in the order in which to paint them.
pub fn stack(slabs: [Slab]) -> List<Facet> {
  var facets = List<Facet>()
  for layer in Layer.all {
    for slab in slabs { facets.push(Facet { slab, layer }) }
  }

  facets.sort_by(facet => facet.turn_to_paint())
  facets
}

// A slab only shades what's a whole terrace below it, so that a spiral isn't cut up by its own
// shadows. A corner's risers go early, so that the edges on either side cover the buried ones.
fn Facet.turn_to_paint(self) -> Int {
  level = @slab.top.to_int_clamped()
  match @layer {
    :ground => 0
    :shade => 4 * (level - crystal.riser + 1)
    :riser => 4 * level + (if @slab.is_corner() { 1 } else { 2 })
    :tread => 4 * level + 3
  }
}

pub fn draw(edit pass: RenderPass, facets: gpu.Buffer<Facet>, pose: Pose, skin: Skin) {
  pass.draw_quads(
    facets,
    :alpha,
    facet => facet.quad(pose),
    (pixel, facet) => {
      slab = facet.slab
      if skin.has_melted(slab.top) { return none }
      point = pose.to_lattice(slab.placement, pixel.position_2d(), slab.top)
      shift = facet.shift(pose)
      match facet.layer {
        :ground => shadow(slab, point - shift, Layer.ground.margin)
        :shade => shadow(slab, point - shift, Layer.shade.margin)
        :riser => riser(slab, point, shift, pose, skin)
        :tread => tread(slab, point, pose, skin)
      }
    },
  )
}

// How far the facet reaches from the slab's tread, along the crystal's axes.
fn Facet.shift(self, pose: Pose) -> Vec2 {
  on_canvas = match @layer {
    :ground => (pose.lean + toward_lamp * 0.2) * -0.4 * @slab.top
    :shade => (pose.lean + toward_lamp * 0.3) * -min(@slab.top - @slab.base, 4)
    :riser => pose.lean * (@slab.base - @slab.top)
    :tread => Vec2.zero()
  }

  pose.along_axes(@slab.placement, on_canvas)
}

fn Facet.quad(self, pose: Pose) -> Quad {
  shift = @shift(pose)
  reach = (@slab.half_size() + shift.abs() / 2 + @layer.margin) * pose.scale + 1
  axis = pose.axis_of(@slab.placement)
  Quad {
    center: pose.to_canvas(@slab.placement, @slab.middle() + shift / 2, @slab.top),
    across: axis * reach.x,
    down: axis.perpendicular() * reach.y,
  }
}

fn shadow(slab: Slab, point: Vec2, blur: F32) -> Rgba {
  covered = (point - slab.low).map(it => smoothstep(-blur, blur, it))
    - (point - slab.high).map(it => smoothstep(-blur, blur, it))
  black.with_alpha(saturate(covered.x * covered.y * 1.25))
}

// A shape fades out just beyond its outline, so that no seam shows between two that touch.
fn coverage(cells_outside: F32, pose: Pose) -> F32 { saturate(1 - cells_outside * pose.scale) }

// The shape that the slab's outline sweeps out as it drops by `drop` to its base.
fn riser(slab: Slab, point: Vec2, drop: Vec2, pose: Pose, skin: Skin) -> Rgba {
  offset = point - slab.middle()
  outside = (offset - drop / 2).abs() - slab.half_size() - drop.abs() / 2
  sideways = drop.perpendicular().normalize_or_zero()
  beside = abs(offset.dot(sideways)) - slab.half_size().dot(sideways.abs())

  // This is how far down each of the two walls in view the point would be.
  down = (offset * drop.map(sign) - slab.half_size()) / (drop.abs() + 0.001)
  is_x_wall = if slab.is_corner() or slab.is_face() { down.x > down.y } else { slab.facing.x != 0 }
  normal = if is_x_wall { vec2(sign(drop.x), 0) } else { vec2(0, sign(drop.y)) }
  depth = saturate(if is_x_wall { down.x } else { down.y })

  color = skin.color_of(spot(slab, point, normal * 0.9, pose)) * mix(0.95, 0.25, depth)
  color.with_alpha(coverage(max(max(outside.x, outside.y), beside), pose))
}

fn tread(slab: Slab, point: Vec2, pose: Pose, skin: Skin) -> Rgba {
  outside = (point - slab.middle()).abs() - slab.half_size()
  profile = if slab.is_face() { Profile {} } else { rim_profile(slab, point, pose) }
  color = skin.color_of(spot(slab, point, profile.slope, pose)) * profile.openness
  color.with_alpha(coverage(max(outside.x, outside.y), pose))
}

// `openness` is how much of the room's light reaches a point.
data Profile { slope: Vec2 = Vec2.zero(), openness: F32 = 1 }

// A rim dips toward the hollow, is beveled on both sides, and is mitered at its corners. A broad
// one has a gutter along its inside, where the melt was poorest.
fn rim_profile(slab: Slab, point: Vec2, pose: Pose) -> Profile {
  width = slab.half_size() * 2
  from_inside =
    ((point - slab.middle()) * slab.facing + slab.half_size()) - (-slab.facing.abs() + 1) * 999
  axis = if from_inside.x / width.x > from_inside.y / width.y { vec2(1, 0) } else { vec2(0, 1) }
  across = from_inside.dot(axis)

  bevel = max(0.5, 0.9 / pose.scale)
  gutter = clamp((width.dot(axis) - 3.5) * 0.8, 0, 2.2)
  rounding =
    smoothstep(bevel, 0, width.dot(axis) - across) - smoothstep(gutter + bevel, gutter, across)
  grooves = (noise(vec2(across * 1.6, slab.top)) - 0.5) * smoothstep(1, 4, pose.scale)
  Profile {
    slope: slab.facing * axis * (rounding * 0.5 + grooves * 0.12 - 0.14),
    openness: mix(0.1, 1, saturate((across - gutter + 0.3) * pose.scale + 0.5)),
  }
}

fn spot(slab: Slab, point: Vec2, slope: Vec2, pose: Pose) -> Spot {
  progress = (point - slab.low) / (slab.high - slab.low)
  along = saturate(if slab.facing.x == 0 { progress.x } else { progress.y })
  Spot {
    place: slab.placement.locate(point),
    slope: slope.rotate(pose.axis_of(slab.placement)),
    frozen_at: mix(slab.frozen_at.x, slab.frozen_at.y, along),
  }
}
