const square_on: Placement = Placement { origin: Vec2.zero(), axis: vec2(1, 0) }

// Crystal 0 stands in the middle, and crystal 1 has posts to its east, its west and its south.
fn with_posts() -> Territory {
  var territory = Territory()
  territory.occupy(square_on, Rect.around(0, 0, 4), Owner { crystal: 0, level: 4 })
  for (x, y) in [(10, 0), (16, 0), (-14, 0), (0, 8)] {
    territory.occupy(square_on, Rect.around(x, y, 2), Owner { crystal: 1, level: 4 })
  }

  territory
}

test "each end of a strip stops one cell into the nearest metal of another crystal" {
  across = Rect { left: -20, top: -1, right: 20, bottom: 1 }
  expect with_posts().trim(square_on, across, 0) == Rect { ..across, left: -13, right: 9 }
  down = Rect { left: -1, top: -20, right: 1, bottom: 20 }
  expect with_posts().trim(square_on, down, 0) == Rect { ..down, bottom: 7 }
}

test "a strip that meets no other crystal is left whole" {
  short = Rect { left: -12, top: -1, right: 8, bottom: 1 }
  expect with_posts().trim(square_on, short, 0) == short
}

data Lying { x: i8, y: i8, angle: u8 }

fn Lying.placement(self) -> Placement {
  Placement { origin: vec2(F32(@x), F32(@y)), axis: direction(F32(@angle) / 40) }
}

// The proofs about locking take bounds_of on trust.
test "a rectangle's bounds in another lattice hold its corners, with under a cell to spare" (
  here: Lying,
  there: Lying,
  corner: (i8, i8),
  size: (u8, u8),
) {
  (left, top) = (Int(corner.0), Int(corner.1))
  rect = Rect { left, top, right: left + size.0 + 1, bottom: top + size.1 + 1 }
  (own, other) = (here.placement(), there.placement())
  bounds = own.bounds_of(rect, other)
  offsets = other.corners_of(rect).map(place => place - own.origin)
  for side, limit in [-bounds.top, bounds.right, bounds.bottom, -bounds.left] {
    outward = vec2(F32(Side.all[side].x), F32(Side.all[side].y)).rotate(own.axis)
    spare = offsets.map(offset => F32(limit) - offset.dot(outward))
    expect spare.all(cells => cells > -0.001) and spare.any(cells => cells < 1.001)
  }
}
