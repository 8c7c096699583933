import shading { vec2 }
import ./crystal { Crystal, riser, seed_footprint }
import ./lattice { Part }

fn sow(edit pot: Pot, x: F32, y: F32) -> CrystalId {
  pot.drop_seed(vec2(x, y)) else panic("the seed was refused")
}

fn grow_fully(edit pot: Pot) {
  for _ in 0..6000 {
    if not pot.afloat.any((id, _) => pot.is_growing(id)) { return }
    _ = pot.tick()
  }

  panic("it's still growing after five minutes")
}

fn grown_alone(seed: Int, cooling: Cooling) -> Crystal {
  var pot = Pot(seed)
  pot.cooling = cooling
  id = sow(edit pot, 0, 0)
  grow_fully(edit pot)
  pot.ledger.crystal(id)
}

fn percent_in(crystal: Crystal, part: Part) -> Int {
  crystal.steps.filter(it => it.site.facing.part() == part).sum(it => it.metal()) * 100
    / crystal.metal
}

// How many terraces the middle lies below the highest metal.
fn depth_of_hollow(crystal: Crystal) -> Int {
  highest = crystal.steps.map(step => step.site.top).max() else panic("it has a seed")
  middle = crystal.level_under(seed_footprint) else panic("it has a seed")
  (highest - middle) / riser
}

fn has_spiral(crystal: Crystal) -> Bool { crystal.steps.any(step => step.site.top % riser != 0) }

test "fast cooling leaves a deep hollow, with hardly any metal in faces" {
  crystal = grown_alone(each(0..4), 100)
  expect depth_of_hollow(crystal) >= 6
  expect percent_in(crystal, :face) < 5
}

test "slow cooling fills the hollow with faces" {
  crystal = grown_alone(each(0..4), 0)
  expect depth_of_hollow(crystal) == 0
  expect percent_in(crystal, :face) > 40
}

test "some crystals wind into spirals, but only when they're hurried" {
  seeds = [0, 1, 2, 3, 4, 5]
  expect seeds.any(seed => has_spiral(grown_alone(seed, 90)))
  expect not seeds.any(seed => has_spiral(grown_alone(seed, 30)))
}

test "a crowded pot that cools fast runs short, and its corners fare best" {
  var pot = Pot(1)
  pot.cooling = 100
  for k in 0..9 { _ = sow(edit pot, F32(k % 3 - 1) * 85, F32(k / 3 - 1) * 85) }
  var answers = List<Answer>()
  for _ in 0..300 { answers += pot.tick() }

  fed = Part.all.map(part => {
    asked = answers.filter(answer => answer.request.part() == part)
    asked.count(answer => answer.outcome != :starved) * 100 / asked.size
  })

  expect fed[0] > fed[1] > fed[2]
}
