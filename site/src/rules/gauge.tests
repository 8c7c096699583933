import ./cooling { Cooling }
import ./crystal { Site }
import ./grid { square_grid }
import ./lattice { Facing, Rect }
import ./pot { Pot }

fn reading(seeds: Int, cooling: Cooling, ticks: Int) -> Gauge {
  var pot = Pot(1), gauge = Gauge()
  pot.cooling = cooling
  for place in square_grid(3, 80)[..seeds] { _ = pot.drop_seed(place) }
  for _ in 0..ticks {
    answers = pot.tick()
    gauge.record_tick(answers, pot.newest_steps())
  }

  gauge
}

test "metal goes mostly to faces when the cooling is slow, and to edges when it's fast" {
  expect reading(1, 0, 380).percent_to(:face) > 50
  expect reading(1, 100, 200).percent_to(:edge) > 50
}

test "only a crowded pot reads as short, and not for its corners" {
  crowded = reading(9, 100, 200)
  expect crowded.is_short(:edge) and not crowded.is_short(:corner)
  expect not reading(1, 100, 200).is_short(:edge)
}

test "a pot that has stopped growing reads nothing" {
  still = reading(1, 100, 3000)
  expect Part.all.all(part => still.percent_to(part) == 0 and not still.is_short(part))
}

fn step_of(part: Part, metal: Int) -> Step {
  facing = [Facing { x: 1, y: 1 }, Facing { x: 1 }, Facing {}][Int(part)]
  footprint = Rect { left: 0, top: 0, right: metal, bottom: 1 }
  Step { site: Site { footprint, top: 1, facing }, base: 0, frozen_at: 0 }
}

type Metal = Int where 1 <= it <= 60_000
type Ticks = Int where 1 <= it <= 700

// A step freezes, and then nothing does for so many ticks.
data Spell { part: Part, metal: Metal, ticks: Ticks }

test "the shares are each within a point of the truth, until nothing has frozen for a while" (
  spells: [Spell; 8],
) {
  var gauge = Gauge(), history = List<(Spell, Int)>(), now = 0
  for spell in spells {
    history.push((spell, now))
    for quiet in 0..spell.ticks {
      gauge.record_tick([], if quiet == 0 { [step_of(spell.part, spell.metal)] } else { [] })
      shown = Part.all.map(part => gauge.percent_to(part))
      recent = Part.all.map(
        part => history
          .filter(it => it.0.part == part)
          .sum(((it, then)) => F64(it.metal) * 0.975.pow(F64(now - then)))
      )
      now += 1

      // Even the least step shows for a second, and the greatest is gone in 30.
      if shown == [0, 0, 0] {
        expect quiet >= 20
      } else {
        expect quiet < 600 and shown.sum() == 100
        for at in 0..3 {
          expect (F64(shown[at]) - 100.0 * recent[at] / recent.sum()).abs() < 1.0
        }
      }
    }
  }
}
