// The shapes that a slab is drawn with. Each is cut from its quad at a `point` in the crystal's own
// lattice, where the slab is a plain rectangle.
import shading {
  Rgba, Vec2, abs, black, clamp, exp, mix, noise, rgb, saturate, sign, smoothstep, vec2,
}
import ./metal { Skin, Spot }
import ./pose { Pose }
import ./slabs { Slab }

pub fn shadow(slab: Slab, point: Vec2, blur: F32) -> Rgba {
  covered = (point - slab.low).map(it => smoothstep(-blur, blur, it))
    - (point - slab.high).map(it => smoothstep(-blur, blur, it))
  black.with_alpha(saturate(covered.x * covered.y * 1.25))
}

// A shape fades out just beyond its outline, so that no seam shows between two that touch.
fn coverage(cells_outside: F32, pose: Pose) -> F32 { saturate(1 - cells_outside * pose.scale) }

// The shape that the slab's outline sweeps out as it drops by `drop` to its base.
pub fn riser(slab: Slab, point: Vec2, drop: Vec2, pose: Pose, skin: Skin) -> Rgba {
  offset = point - slab.middle()
  outside = (offset - drop / 2).abs() - slab.half_size() - drop.abs() / 2
  sideways = drop.perpendicular().normalize_or_zero()
  beside = abs(offset.dot(sideways)) - slab.half_size().dot(sideways.abs())

  // This is how far down each of the two walls in view the point would be.
  down = (offset * drop.map(sign) - slab.half_size()) / (drop.abs() + 0.001)
  is_x_wall = if slab.is_corner() or slab.is_face() { down.x > down.y } else { slab.facing.x != 0 }
  normal = if is_x_wall { vec2(sign(drop.x), 0) } else { vec2(0, sign(drop.y)) }
  depth = saturate(if is_x_wall { down.x } else { down.y })

  color = skin.color_of(spot(slab, point, normal * 0.9, pose)) * mix(0.8, 0.14, depth)
  color.with_alpha(coverage(max(max(outside.x, outside.y), beside), pose))
}

pub fn tread(slab: Slab, point: Vec2, pose: Pose, skin: Skin) -> Rgba {
  outside = (point - slab.middle()).abs() - slab.half_size()
  profile = if slab.is_face() { Profile {} } else { rim_profile(slab, point, pose) }
  color = skin.color_of(spot(slab, point, profile.slope, pose)) * profile.openness
  color.with_alpha(coverage(max(outside.x, outside.y), pose))
}

// `openness` is how much of the room's light reaches a point.
data Profile { slope: Vec2 = Vec2.zero(), openness: F32 = 1 }

// A rim dips toward the hollow, is beveled on both sides, and is mitered at its corners. A broad
// one has a gutter along its inside, where the melt was poorest.
fn rim_profile(slab: Slab, point: Vec2, pose: Pose) -> Profile {
  width = slab.half_size() * 2
  from_inside = (point - slab.middle()) * slab.facing + slab.half_size()
  is_across_x = if slab.is_corner() {
    from_inside.x / width.x > from_inside.y / width.y
  } else {
    slab.facing.x != 0
  }

  axis = if is_across_x { vec2(1, 0) } else { vec2(0, 1) }
  across = from_inside.dot(axis)

  bevel = max(0.5, 0.9 / pose.scale)
  gutter = clamp((width.dot(axis) - 3.5) * 0.8, 0, 2.2)
  rounding =
    smoothstep(bevel, 0, width.dot(axis) - across) - smoothstep(gutter + bevel, gutter, across)
  grooves = (noise(vec2(across * 1.6, slab.top)) - 0.5) * smoothstep(1, 4, pose.scale)
  Profile {
    slope: slab.facing * axis * (rounding * 0.5 + grooves * 0.07 - 0.14),
    openness: mix(
      0.06,
      1 + abs(rounding) * 0.7,
      saturate((across - gutter + 0.3) * pose.scale + 0.5),
    ),
  }
}

fn spot(slab: Slab, point: Vec2, slope: Vec2, pose: Pose) -> Spot {
  Spot {
    place: slab.placement.locate(point),
    slope: slope.rotate(pose.axis_of(slab.placement)),
    frozen_at: slab.time_at(point),
  }
}

// A star with four points, where `point` runs from -1 to 1.
pub fn glint(point: Vec2) -> Rgba {
  fade = saturate(1 - point.length())
  rays = exp(-min(abs(point.x), abs(point.y)) * 28) + exp(-point.length() * 7)
  rgb(3, 2.8, 2.5).with_alpha(saturate(rays * fade.powi(3)))
}
