const ledge: Rect = Rect { left: 1, top: -2, right: 6, bottom: 2 }

test "a step may overhang the metal that it rests on" {
  var crystal = Crystal(0)
  expect crystal.freeze(Site { footprint: ledge, top: 7 }, 60, 9) == :frozen
  expect crystal.steps[1] == Step { site: Site { footprint: ledge, top: 7 }, base: 4, frozen_at: 9 }
  expect crystal.metal == 64 + 5 * 4 * 3
}

test "a step settles on the highest metal beneath it" {
  var crystal = Crystal(0)
  _ = crystal.freeze(Site { footprint: ledge, top: 7 }, 999, 0)
  expect crystal.freeze(Site { footprint: seed_footprint, top: 8 }, 999, 0) == :frozen
  expect crystal.steps[2].base == 7
}

test "a step that would float, cut into the seed or take too much metal is refused" {
  var crystal = Crystal(0)
  beside = Rect { ..ledge, left: 2 }
  expect crystal.freeze(Site { footprint: beside, top: 8 }, 999, 0) == :unsupported
  expect crystal.freeze(Site { footprint: Rect.around(0, 0, 0), top: 8 }, 999, 0) == :unsupported
  expect crystal.freeze(Site { footprint: ledge, top: 4 }, 999, 0) == :buried
  expect crystal.freeze(Site { footprint: ledge, top: 7 }, 59, 0) == :starved
  expect crystal == Crystal(0)
}

fn with_seed(steps: [Step]) -> Crystal? { Crystal.of(Crystal(0).steps + steps) }

fn step_at(footprint: Rect, base: Int, top: Int) -> Step {
  Step { site: Site { footprint, top }, base, frozen_at: 0 }
}

test "a crystal can only be made of steps that start with a seed, and rest on it" {
  expect with_seed([step_at(ledge, 4, 7)])?.metal == 64 + 5 * 4 * 3
  expect Crystal.of([]) is none and Crystal.of([step_at(ledge, 0, 4)]) is none

  beside = Rect { ..ledge, left: 2 }
  expect with_seed([step_at(ledge, 5, 8)]) is none
  expect with_seed([step_at(beside, 4, 7)]) is none and with_seed([step_at(beside, 0, 4)]) is none
  expect with_seed([step_at(ledge, 4, 4)]) is none
  expect with_seed([step_at(Rect.around(0, 0, 0), 4, 7)]) is none
  expect with_seed([step_at(ledge, 4, 7), step_at(seed_footprint, 4, 8)]) is none
}

type Small = Int where 0 <= it <= 5

// `slip` is 0 for a step that settles as it should.
data Brick { left: Small, top: Small, width: Small, height: Small, rise: Small, slip: Small }

test "steps make a crystal just when freezing them one by one would" (bricks: [Brick; 8]) {
  var grown = Crystal(0)
  for brick in bricks {
    (left, top) = (brick.left - 4, brick.top - 4)
    footprint = Rect { left, top, right: left + brick.width, bottom: top + brick.height }
    base = (grown.level_under(footprint) else 0) + [0, 0, 0, 0, 1, -1][brick.slip]
    step = step_at(footprint, base, base + brick.rise)
    made = Crystal.of(grown.steps + [step])

    var next = grown
    is_sound = next.freeze(step.site, 9999, 0) == :frozen and next.steps.last() == step
    expect made == if is_sound { some(next) } else { none }
    if is_sound { grown = next }
  }
}
