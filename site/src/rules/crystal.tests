const ledge: Rect = Rect { left: 1, top: -2, right: 6, bottom: 2 }

test "a step may overhang the metal that it rests on" {
  var crystal = Crystal(0)
  expect crystal.freeze(Site { footprint: ledge, top: 7 }, 60, 9) == :frozen
  expect crystal.steps[1] == Step { site: Site { footprint: ledge, top: 7 }, base: 4, frozen_at: 9 }
  expect crystal.metal == 64 + 5 * 4 * 3
}

test "a step settles on the highest metal beneath it" {
  var crystal = Crystal(0)
  _ = crystal.freeze(Site { footprint: ledge, top: 7 }, 999, 0)
  expect crystal.freeze(Site { footprint: seed_footprint, top: 8 }, 999, 0) == :frozen
  expect crystal.steps[2].base == 7
}

test "a step that would float, cut into the seed or take too much metal is refused" {
  var crystal = Crystal(0)
  beside = Rect { ..ledge, left: 2 }
  expect crystal.freeze(Site { footprint: beside, top: 8 }, 999, 0) == :unsupported
  expect crystal.freeze(Site { footprint: Rect.around(0, 0, 0), top: 8 }, 999, 0) == :unsupported
  expect crystal.freeze(Site { footprint: ledge, top: 4 }, 999, 0) == :buried
  expect crystal.freeze(Site { footprint: ledge, top: 7 }, 59, 0) == :starved
  expect crystal == Crystal(0)
}
