import shading { vec2 }
import ./cooling { Cooling }
import ./pot { Pot }

fn reading(seeds: Int, cooling: Cooling, ticks: Int) -> Gauge {
  var pot = Pot(1), gauge = Gauge()
  pot.cooling = cooling
  for k in 0..seeds { _ = pot.drop_seed(vec2(F32(k % 3 - 1), F32(k / 3 - 1)) * 80) }
  for _ in 0..ticks {
    answers = pot.tick()
    gauge.record_tick(answers, pot.newest_steps())
  }

  gauge
}

test "metal goes mostly to faces when the cooling is slow, and to edges when it's fast" {
  expect reading(1, 0, 380).percent_to(:face) > 50
  expect reading(1, 100, 200).percent_to(:edge) > 50
}

test "only a crowded pot reads as short, and not for its corners" {
  crowded = reading(9, 100, 200)
  expect crowded.is_short(:edge) and not crowded.is_short(:corner)
  expect not reading(1, 100, 200).is_short(:edge)
}

test "a pot that has stopped growing reads nothing" {
  still = reading(1, 100, 3000)
  expect Part.all.all(part => still.percent_to(part) == 0 and not still.is_short(part))
}
