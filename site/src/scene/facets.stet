// Draws slabs as flat cutouts, from the lowest level up. Each one's shape is cut from its quad in
// its own crystal's lattice, where it's a plain rectangle.
import gpu
import graphics { RenderPass }
import shading { Quad, Rgba, Vec2, abs, black, mix, noise, saturate, sign, smoothstep, vec2 }
import ./light { toward_lamp }
import ./metal { Skin, Spot }
import ./pose { Pose }
import ./slabs { Slab }

// A slab darkens the ground under its cluster, shades the terraces below it, and has a riser and a
// tread. `margin` is how many cells beyond the slab each of those can reach.
table Layer | margin: F32 {
  ground    | 9
  shade     | 5
  riser     | 0
  tread     | 0
}

pub type Facet { slab: Slab, layer: Layer }

// The facets of some slabs, in the order in which to paint them.
pub fn stack(slabs: [Slab]) -> List<Facet> {
  // A corner's risers go first, so that the edges on either side cover the two that are buried.
  sorted = slabs.sorted_by(slab => (slab.top.to_int_clamped(), not slab.is_corner()))
  var facets = sorted.map(slab => Facet { slab, layer: :ground })
  var start = 0
  while start < sorted.size {
    end = sorted.partition_point(slab => slab.top <= sorted[start].top)
    for layer in [Layer.shade, Layer.riser, Layer.tread] {
      for slab in sorted[start..end] { facets.push(Facet { slab, layer }) }
    }

    start = end
  }

  facets
}

pub fn draw(edit pass: RenderPass, facets: gpu.Buffer<Facet>, pose: Pose, skin: Skin) {
  pass.draw_quads(
    facets,
    :alpha,
    facet => facet.quad(pose),
    (pixel, facet) => {
      slab = facet.slab
      point = pose.to_lattice(slab.placement, pixel.position_2d(), slab.top)
      shift = facet.shift(pose)
      match facet.layer {
        :ground => shadow(slab, point - shift, Layer.ground.margin)
        :shade => shadow(slab, point - shift, Layer.shade.margin)
        :riser => riser(slab, point, shift, pose, skin)
        :tread => tread(slab, point, pose, skin)
      }
    },
  )
}

// How far the facet reaches from the slab's tread, along the crystal's axes.
fn Facet.shift(self, pose: Pose) -> Vec2 {
  on_canvas = match @layer {
    :ground => (pose.lean + toward_lamp * 0.2) * -0.4 * @slab.top
    :shade => (pose.lean + toward_lamp * 0.3) * -min(@slab.top - @slab.base, 4)
    :riser => pose.lean * (@slab.base - @slab.top)
    :tread => Vec2.zero()
  }

  pose.along_axes(@slab.placement, on_canvas)
}

fn Facet.quad(self, pose: Pose) -> Quad {
  shift = @shift(pose)
  reach = (@slab.half_size() + shift.abs() / 2 + @layer.margin) * pose.scale + 1
  axis = pose.axis_of(@slab.placement)
  Quad {
    center: pose.to_canvas(@slab.placement, @slab.middle() + shift / 2, @slab.top),
    across: axis * reach.x,
    down: axis.perpendicular() * reach.y,
  }
}

fn shadow(slab: Slab, point: Vec2, blur: F32) -> Rgba {
  covered = (point - slab.low).map(it => smoothstep(-blur, blur, it))
    - (point - slab.high).map(it => smoothstep(-blur, blur, it))
  black.with_alpha(saturate(covered.x * covered.y * 1.25))
}

// A shape fades out just beyond its outline, so that no seam shows between two that touch.
fn coverage(cells_outside: F32, pose: Pose) -> F32 { saturate(1 - cells_outside * pose.scale) }

// The shape that the slab's outline sweeps out as it drops by `drop` to its base.
fn riser(slab: Slab, point: Vec2, drop: Vec2, pose: Pose, skin: Skin) -> Rgba {
  offset = point - slab.middle()
  outside = (offset - drop / 2).abs() - slab.half_size() - drop.abs() / 2
  sideways = drop.perpendicular().normalize_or_zero()
  beside = abs(offset.dot(sideways)) - slab.half_size().dot(sideways.abs())

  // This is how far down each of the two walls in view the point would be.
  down = (offset * drop.map(sign) - slab.half_size()) / (drop.abs() + 0.001)
  is_x_wall = if slab.is_corner() or slab.is_face() { down.x > down.y } else { slab.facing.x != 0 }
  normal = if is_x_wall { vec2(sign(drop.x), 0) } else { vec2(0, sign(drop.y)) }
  depth = saturate(if is_x_wall { down.x } else { down.y })

  color = skin.color_of(spot(slab, point, normal * 0.9, pose)) * mix(0.95, 0.25, depth)
  color.with_alpha(coverage(max(max(outside.x, outside.y), beside), pose))
}

fn tread(slab: Slab, point: Vec2, pose: Pose, skin: Skin) -> Rgba {
  outside = (point - slab.middle()).abs() - slab.half_size()
  slope = if slab.is_face() { Vec2.zero() } else { rim_slope(slab, point, pose) }
  skin.color_of(spot(slab, point, slope, pose))
    .with_alpha(coverage(max(outside.x, outside.y), pose))
}

// A rim dips toward the hollow, is beveled on both sides, and is mitered at its corners.
fn rim_slope(slab: Slab, point: Vec2, pose: Pose) -> Vec2 {
  width = slab.half_size() * 2
  from_inside =
    ((point - slab.middle()) * slab.facing + slab.half_size()) - (-slab.facing.abs() + 1) * 999
  axis = if from_inside.x / width.x > from_inside.y / width.y { vec2(1, 0) } else { vec2(0, 1) }
  across = from_inside.dot(axis)

  bevel = max(0.5, 0.9 / pose.scale)
  rounding = smoothstep(bevel, 0, width.dot(axis) - across) - smoothstep(bevel, 0, across)
  grooves = (noise(vec2(across * 1.3, slab.top)) - 0.5) * smoothstep(1, 4, pose.scale)
  slab.facing * axis * (rounding * 0.55 + grooves * 0.2 - 0.2)
}

fn spot(slab: Slab, point: Vec2, slope: Vec2, pose: Pose) -> Spot {
  progress = (point - slab.low) / (slab.high - slab.low)
  along = saturate(if slab.facing.x == 0 { progress.x } else { progress.y })
  Spot {
    place: slab.placement.locate(point),
    slope: slope.rotate(pose.axis_of(slab.placement)),
    frozen_at: mix(slab.frozen_at.x, slab.frozen_at.y, along),
  }
}
