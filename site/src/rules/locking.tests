import shading { Vec2, direction, vec2 }
import ./crystal { Site, riser, seed_footprint }

const square_on: Placement = Placement { origin: Vec2.zero(), axis: vec2(1, 0) }

// Whether a seed that's turned by 45 degrees meets one that lies square in the middle.
fn diamond_meets(x: F32, y: F32) -> Bool {
  (seed, turned) = (Crystal(0), Placement { origin: vec2(x, y), axis: direction(0.7854) })
  answer = meets(seed.steps[0], turned, seed, square_on)
  expect answer == meets(seed.steps[0], square_on, seed, turned)
  answer
}

// Its tip meets the other's side at 2 + 2.83, and its side meets the other's corner at 2 + 1.41.
test diamond_meets {
  4.8, 0    => true
  4.9, 0    => false
  0, -4.8   => true
  0, -4.9   => false
  -3.4, 3.4 => true
  -3.5, 3.5 => false
}

test "steps that only touch side by side don't meet" {
  seed = Crystal(0)
  expect meets(seed.steps[0], Placement { ..square_on, origin: vec2(3.9, 0) }, seed, square_on)
  expect not meets(seed.steps[0], Placement { ..square_on, origin: vec2(4, 0) }, seed, square_on)
}

test "a step meets one that's less than five terraces beneath it" {
  seed = Crystal(0)
  above = Step { site: Site { footprint: seed_footprint, top: 30 }, base: 6 * riser, frozen_at: 0 }
  expect not meets(above, square_on, seed, square_on)
  expect meets(
    Step { ..above, base: each(riser - 1, riser, 6 * riser - 1) },
    square_on,
    seed,
    square_on,
  )
}
