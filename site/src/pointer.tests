import random
import shading { mix, vec2 }
import ./rules/cooling { Cooling }
import ./rules/grid { square_grid }
import ./scene/pose { Pose }
import ./scene/slabs { Slab }
import ./world_helpers { Move, make, sow_all }

fn previewed_at(world: World, pixel: Vec2) -> List<CrystalId> {
  var pointer = Pointer { pixel }
  pointer.advance(world, 0)
  pointer.cluster
}

// Whether a pixel is several cells outside the box around the slab's picture.
fn is_well_clear(pixel: Vec2, slab: Slab, pose: Pose) -> Bool {
  offsets = [slab.base, slab.top].flat_map(
    level => slab.corners().map(corner => pose.to_canvas(slab.placement, corner, level) - pixel)
  )
  ways_out = [vec2(1, 0), vec2(-1, 0), vec2(0, 1), vec2(0, -1)]
  ways_out.any(way => offsets.all(offset => offset.dot(way) > 5 * pose.scale))
}

// Nine crystals have grown for a while, and one cluster has just been lifted from among them.
fn after_a_lift(seed: Int, rate: Cooling) -> World {
  var world = World(seed)
  _ = world.perform(:cool(rate))
  sow_all(edit world, square_grid(3, 80, middle: vec2(9, 9)))
  world.advance(14)
  _ = world.perform(:lift(seed % 9))
  world
}

// Follows the only specimen to its niche, pointing at its treads and risers, and all around it.
fn expect_solid_for(edit world: World, seconds: F32, edit rng: random.Rng) {
  for _ in 0..10 {
    world.advance(seconds / 10.5)
    slabs = world.scenery.exhibits[0].slabs
    pose =
      world.scenery.exhibits[0].pose(world.scenery.layout, Vec2.zero(), F32(world.scenery.time))
    for _ in 0..10 {
      slab = slabs[rng.below(slabs.size)]
      point = slab.low + (slab.high - slab.low) * vec2(F32(rng.float()), F32(rng.float()))
      on_it = pose.to_canvas(slab.placement, point, mix(slab.base, slab.top, F32(rng.float())))
      expect previewed_at(world, on_it).is_empty() and Pointer().is_blocked_at(world, on_it)

      nearby = on_it + vec2(F32(rng.between(-99, 99)), F32(rng.between(-99, 99)))
      if slabs.all(it => is_well_clear(nearby, it, pose)) {
        beneath = world.scenery.crystal_at(nearby).map(id => world.pot.cluster_of(id))
        expect previewed_at(world, nearby) == (beneath else [])
        expect not Pointer().is_blocked_at(world, nearby)
      }
    }
  }
}

test "on its way to its niche, a specimen hides just the part of the pot that it covers" (
  seed: u16,
  rate: Cooling,
) {
  var world = after_a_lift(seed, rate), rng = random.new(seed)
  expect_solid_for(edit world, 6, edit rng)

  // It makes the trip again when it's put back after a look.
  world.inspect(0)
  world.advance(1)
  world.inspect(none)
  expect_solid_for(edit world, 0.7, edit rng)
}

test "a specimen stops no touch once it's in its niche, or is being looked at or melted" {
  var world = after_a_lift(4, 70)
  match each("shelved", "looked at", "melted") {
    "shelved" => world.advance(6)
    "looked at" => world.inspect(0)
    else => world.melt_down(0)
  }

  world.advance(0.5)
  pose = world.scenery.exhibits[0].pose(world.scenery.layout, Vec2.zero(), F32(world.scenery.time))
  for slab in world.scenery.exhibits[0].slabs[..5] {
    on_it = pose.to_canvas(slab.placement, slab.middle(), slab.top)
    expect not Pointer().is_blocked_at(world, on_it)
  }
}

// ## What a touch would do

// Touches a place where no crystal is drawn, and returns how many cells away the seed lands.
fn sow_by_touch(edit world: World, place: Vec2) -> F32 {
  before = world.pot.afloat.size
  chore = chore_at(world, world.scenery.layout.from_pot(place)) else panic("it's in the pot")
  expect world.perform(chore) is none
  expect world.pot.afloat.size == before + 1
  (world.pot.afloat.values()[before].placement.origin - place).length()
}

test "a touch on the melt that shows beneath a tall crystal drops a seed" {
  var world = World(2)
  for move in [Move.cool(100), Move.seed(0, 0)] { make(edit world, move) }
  world.advance(60)

  var y: F32 = 150
  while world.scenery.crystal_at(world.scenery.layout.from_pot(vec2(0, y - 6))) is none { y -= 1 }
  expect sow_by_touch(edit world, vec2(0, y)) < 20
}

test "away from the wall, a touch lifts what's drawn there, or else drops a seed close by" (
  seed: u16,
  rate: Cooling,
) {
  var world = World(seed), rng = random.new(seed)
  for move in [Move.cool(rate), Move.seed(0, 0)] { make(edit world, move) }
  world.advance(60)
  for _ in 0..40 {
    place = vec2(F32(rng.between(-100, 100)), F32(rng.between(-100, 100))) + 0.5
    if world.scenery.crystal_at(world.scenery.layout.from_pot(place)) is some(id) {
      expect chore_at(world, world.scenery.layout.from_pot(place)) == :lift(id)
    } else {
      is_open = world.pot.clearance(place) > 0
      expect sow_by_touch(edit world, place) < if is_open { 0.01 } else { 40 }
    }
  }
}
