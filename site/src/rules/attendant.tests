import shading { vec2 }
import ./grid { square_grid }

fn is_full(take pot: Pot) -> Bool {
  for place in square_grid(30, 10, middle: vec2(-5, -5)) {
    if place.length() <= 145 and pot.drop_seed(place) is not none { return false }
  }

  true
}

// Presses "Drop a seed" every three seconds.
fn expect_seeds_to_take(seed: Int, cooling: Cooling) {
  var pot = Pot(seed), rng = random.new(seed)
  pot.cooling = cooling
  for _ in 0..24 {
    expect pot.drop_seed(roomy_place(pot, edit rng)) is not none or is_full(pot)
    for _ in 0..3 * ticks_per_second { _ = pot.tick() }
  }
}

test "a seed that's dropped anywhere finds the last of the open melt" {
  expect_seeds_to_take(1, 90)
}

test "a seed that's dropped anywhere takes, as long as there's open melt" (
  seed: u16,
  cooling: Cooling,
) {
  expect_seeds_to_take(seed, cooling)
}
