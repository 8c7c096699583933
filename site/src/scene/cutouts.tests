import ../rules/crystal { Step }
import ../rules/oxide { remaining_heat }
import ../rules/pot { Pot }
import ../rules/survey { crowded_pot, starved_pot }
import ./slabs { Model }

const upright: Pose = Pose {
  pivot: Vec2.zero(),
  center: Vec2.zero(),
  scale: 1,
  angle: 0,
  lean: Vec2.zero(),
}

// What the shaders find at the middle of a step's tread.
fn spot_on(step: Step, slabs: [Slab]) -> Spot {
  rect = step.site.footprint
  middle = vec2(F32(rect.left + rect.right), F32(rect.top + rect.bottom)) / 2
  holders = slabs.filter(
    it => it.top == F32(step.site.top)
      and it.low.x < middle.x < it.high.x
      and it.low.y < middle.y < it.high.y
  )
  expect holders.size == 1
  expect holders[0].base == F32(step.base)
  expect holders[0].facing == vec2(F32(step.site.facing.x), F32(step.site.facing.y))
  spot(holders[0], middle, Vec2.zero(), upright)
}

fn expect_true_heats(pot: Pot) {
  for id, floating in pot.afloat {
    var model = Model()
    model.catch_up(pot.ledger.crystal(id), floating.placement)
    for step in pot.ledger.crystal(id).steps {
      (drawn, real) = (spot_on(step, model.slabs).frozen_at, F32(step.frozen_at))

      // Heat falls fastest at first, so this is the worst moment for a lift.
      now = max(drawn, real)
      expect abs(remaining_heat(drawn, now) - remaining_heat(real, now)) < 0.02
    }
  }
}

test "each step is drawn once, and within 2% of its own heat" {
  expect_true_heats(crowded_pot(each(0..12)))
}

test "an edge that had to wait for metal still shows each step's own heat" {
  expect_true_heats(starved_pot(each(0..2)))
}
