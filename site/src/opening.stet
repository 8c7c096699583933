// The world as a visitor first finds it. Its specimens are grown by the same rules as any others,
// and from the same metal.
import shading { Vec2, vec2 }
import ./rules/cooling { Cooling }
import ./world { World }

data Batch { cooling: Cooling, seeds: List<Vec2>, seconds: F32 }

const on_the_shelf: List<Batch> = [
  Batch { cooling: 100, seeds: [vec2(0, 0)], seconds: 20 },
  Batch { cooling: 60, seeds: [vec2(-18, 12), vec2(18, 10), vec2(0, -20)], seconds: 19 },
  Batch { cooling: 5, seeds: [vec2(-20, -12), vec2(20, 12)], seconds: 52 },
  Batch { cooling: 85, seeds: [vec2(-16, 8), vec2(16, -8)], seconds: 40 },
]

const in_the_pot: Batch = Batch {
  cooling: 75,
  seeds: [vec2(-62, -30), vec2(-22, -52), vec2(68, 12), vec2(-18, 78)],
  seconds: 11,
}

pub fn open(seed: Int) -> World {
  var world = World(seed)
  for batch in on_the_shelf {
    grow(edit world, batch)
    for id in world.pot.afloat.keys() {
      if world.pot.afloat.has(id) { _ = world.perform(:lift(id)) }
    }
  }

  grow(edit world, in_the_pot)
  world.is_attended = true
  world
}

fn grow(edit world: World, batch: Batch) {
  _ = world.perform(:cool(batch.cooling))
  for place in batch.seeds { _ = world.perform(:seed(place)) }
  world.advance(batch.seconds)
}

test "a visitor finds specimens on the shelf, and crystals growing in the pot" {
  world = open(each(0..5))
  expect world.shelf.niches[..4].all(it => it is not none)
  expect world.pot.afloat.count((id, _) => world.pot.is_growing(id)) == 4
}
