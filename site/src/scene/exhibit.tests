import random
import ../rules/cooling { Cooling }
import ../world { World }
import ../world_helpers { make }

test "a specimen is colored by the heat that it had when it was lifted, and stays so" {
  var world = World(1)
  make(edit world, :seed(0, 0))
  for rate in [100, 0] {
    make(edit world, :cool(rate))
    world.advance(5.01)
  }

  slabs = world.scenery.slabs_of([0])
  make(edit world, :lift(0))
  expect world.scenery.exhibits[0].skin(0).exposure == 0
  world.advance(60)

  // That was 100 ticks at each rate, which lost 130 and 30 apiece.
  skin = world.scenery.exhibits[0].skin(0)
  expect skin.heat_lost == 16_000 and skin.exposure == 1
  expect world.scenery.exhibits[0].slabs == slabs
}

test "however it sways, a specimen that's being looked at stays in view and above its card" (
  seed: u16,
  rate: Cooling,
  seeds: [(i8, i8); 4],
) {
  var world = World(seed), rng = random.new(seed)
  make(edit world, :cool(rate))
  for (x, y) in seeds { make(edit world, :seed(x / 3, y / 3)) }
  world.advance(F32(rng.below(60)))
  make(edit world, :lift(0))
  world.inspect(0)
  world.advance(1)

  exhibit = world.scenery.exhibits[0]
  for _ in 0..20 {
    card_height = F32(rng.between(50, 100))
    world.scenery.resize(vec2(F32(rng.between(320, 1400)), F32(rng.between(190, 900))), card_height)
    pose = exhibit.pose(world.scenery.layout, Vec2.zero(), F32(rng.float()) * 140)
    room = world.scenery.layout.hearth.size - vec2(0, card_height)
    for slab in exhibit.slabs {
      for level in [slab.base, slab.top] {
        pixels = slab.corners().map(corner => pose.to_canvas(slab.placement, corner, level))
        expect pixels.all(pixel => 0 <= pixel.y <= room.y)
      }
    }
  }
}
