import shading { vec2 }
import ./crystal { Crystal, riser, seed_footprint }
import ./grid { square_grid }
import ./lattice { Facing, Part, Side }
import ./survey { Solid, crowded_pot, grow_crowd, overlaps_in, thickness }
import ./territory { pot_radius }

fn sow(edit pot: Pot, x: F32, y: F32) -> CrystalId {
  pot.drop_seed(vec2(x, y)) else panic("the seed was refused")
}

fn sow_all(edit pot: Pot, places: [Vec2]) {
  for place in places { _ = sow(edit pot, place.x, place.y) }
}

fn grow_fully(edit pot: Pot) {
  for _ in 0..6000 {
    if not pot.afloat.any((id, _) => pot.is_growing(id)) { return }
    _ = pot.tick()
  }

  panic("it's still growing after five minutes")
}

fn grown_alone(seed: Int, cooling: Cooling) -> Crystal {
  var pot = Pot(seed)
  pot.cooling = cooling
  id = sow(edit pot, 0, 0)
  grow_fully(edit pot)
  pot.ledger.crystal(id)
}

fn percent_in(crystal: Crystal, part: Part) -> Int {
  crystal.steps.filter(it => it.site.facing.part() == part).sum(it => it.metal()) * 100
    / crystal.metal
}

// How many terraces someone at the seed would have to climb, to leave by the easiest side.
fn depth_of_hollow(crystal: Crystal) -> Int {
  middle = crystal.level_under(seed_footprint) else panic("it has a seed")
  ways_out = Side.all.filter_map(side => crystal.level_under(seed_footprint.pushed(side, 999)))
  ((ways_out.min() else panic("it has a seed")) - middle) / riser
}

fn has_spiral(crystal: Crystal) -> Bool { crystal.steps.any(step => step.site.top % riser != 0) }

test "fast cooling leaves a deep hollow, with hardly any metal in faces" {
  crystal = grown_alone(each(0..4), 100)
  expect depth_of_hollow(crystal) >= 6
  expect percent_in(crystal, :face) < 5
}

test "slow cooling fills the hollow with faces" {
  crystal = grown_alone(each(0..4), 0)
  expect depth_of_hollow(crystal) == 0
  expect percent_in(crystal, :face) > 40
}

test "slow cooling crowns a crystal, so that its highest terrace is its smallest" {
  crystal = grown_alone(each(0..4), 0)
  corners =
    crystal.steps.map(step => step.site).filter(site => site.facing == Facing { x: 1, y: 1 })
  widest = corners.max_by(site => site.footprint.right) else panic("it has corners")
  highest = corners.max_by(site => site.top) else panic("it has corners")
  expect highest.footprint.right <= widest.footprint.right - 15
}

// A single staircase has at most four corners on any level.
fn has_several_buds(crystal: Crystal) -> Bool {
  levels =
    crystal.steps.filter(step => step.site.facing.part() == :corner).map(step => step.site.top)
  levels.any(level => levels.count(other => other == level) > 4)
}

test "corners bud into staircases of their own, but only when they're hurried" {
  expect [0, 1, 2].any(seed => has_several_buds(grown_alone(seed, 100)))
  expect not [0, 1, 2].any(seed => has_several_buds(grown_alone(seed, 10)))
}

test "some crystals wind into spirals, but only when they're hurried" {
  seeds = [0, 1, 2, 3, 4, 5]
  expect seeds.any(seed => has_spiral(grown_alone(seed, 90)))
  expect not seeds.any(seed => has_spiral(grown_alone(seed, 30)))
}

test "a crowded pot that cools fast runs short, and its corners fare best" {
  var pot = Pot(1)
  pot.cooling = 100
  sow_all(edit pot, square_grid(3, 85))
  var answers = List<Answer>()
  for _ in 0..300 { answers += pot.tick() }

  fed = Part.all.map(part => {
    asked = answers.filter(answer => answer.request.part() == part)
    asked.count(answer => answer.outcome != :starved) * 100 / asked.size
  })

  expect fed[0] > fed[1] > fed[2]
}

test "a site that goes short isn't overtaken by a lesser part in the next tick either" {
  var pot = Pot(each(0..3))
  pot.cooling = each(50, 70, 100)
  sow_all(edit pot, square_grid(3, 100))

  var waiting = List<Request>(), waits = 0, overtaken = 0
  for _ in 0..300 {
    answers = pot.tick()
    settled = answers.filter(it => it.outcome != :starved).map(it => it.request)
    last_fed = answers.filter(it => it.outcome == :frozen).map(it => it.request.part().rank).max()
    overtaken += waiting.count(it => not settled.has(it) and it.part().rank < (last_fed else 0))
    waits += waiting.count(it => it.part() != :face)
    waiting = answers.filter(it => it.outcome == :starved).map(it => it.request)

    // A site that a neighbor has reached is given up, so it's no longer waiting.
    waiting.retain(it => {
      owner = pot.territory.owner_under(pot.floating(it.crystal).placement, it.site.footprint)
      owner is none or owner?.crystal == it.crystal
    })
  }

  expect waits > 0 and overtaken == 0
}

fn ready_in(pot: Pot) -> List<Request> {
  pot.hoppers.flat_map(hopper => hopper.ready_sites(pot.cooling)
    .map(site => Request { crystal: hopper.crystal, site }))
}

// Runs a tick. If metal ran short in it, this counts the sites that were ready all through it,
// while a lesser part was fed.
fn passed_over(edit pot: Pot) -> Int? {
  ready = ready_in(pot)
  answers = pot.tick()
  if not answers.any(it => it.outcome == :starved) { return none }
  last_fed = answers.filter(it => it.outcome == :frozen).map(it => it.request.part().rank).max()
  settled = answers.filter(it => it.outcome != :starved).map(it => it.request)
  ready_in(pot)
    .count(it => ready.has(it) and not settled.has(it) and it.part().rank < (last_fed else 0))
}

test "a corner that's ready isn't passed over while edges use up a fast pot's metal" {
  var pot = Pot(0), counts = List<Int>()
  pot.cooling = 70
  sow_all(edit pot, square_grid(4, 65, middle: vec2(0.5, 0.5)))
  for _ in 0..300 {
    if passed_over(edit pot) is some(count) { counts.push(count) }
  }

  expect counts.size > 50 and counts.sum() == 0
}

// These are the rates that the page calls fast or quenching.
type FastCooling = Int where 50 <= it <= 100

test "at any fast cooling, no site that's ready is passed over in a shortage" (
  seed: u16,
  rates: [FastCooling; 2],
) {
  var pot = Pot(seed), counts = List<Int>()
  sow_all(edit pot, square_grid(5, 50))
  for tick in 0..120 {
    pot.cooling = rates[tick / 60]
    if passed_over(edit pot) is some(count) { counts.push(count) }
  }

  expect not counts.is_empty() and counts.sum() == 0
}

test "neighbors lock into one cluster, and a far crystal stays apart" {
  var pot = Pot(2)
  chain = [sow(edit pot, -90, -25), sow(edit pot, -90, 0), sow(edit pot, -90, 25)]
  far = sow(edit pot, 110, 0)
  expect pot.cluster_of(chain[0]) == [chain[0]]
  for _ in 0..400 { _ = pot.tick() }
  expect pot.cluster_of(chain[0]) == chain and pot.cluster_of(chain[2]) == chain
  expect pot.cluster_of(far) == [far]
}

test "a crystal stops at its neighbor, and doesn't grow over the neighbor's seed" {
  var pot = Pot(each(0..4))
  (left, _) = (sow(edit pot, -12, 0), sow(edit pot, 12, 0))
  grow_fully(edit pot)
  for step in pot.ledger.crystal(left).steps {
    corners = pot.floating(left).placement.corners_of(step.site.footprint)
    expect ((corners[0] + corners[2]) / 2 - vec2(12, 0)).length() > 4
  }
}

test "two close neighbors share under 3% of the lighter one, at any cooling" {
  var pot = Pot(each(0..6))
  pot.cooling = each(0, 15, 40, 70, 100)
  (left, right) = (sow(edit pot, -12, 0), sow(edit pot, 12, 0))
  grow_fully(edit pot)
  shared = Solid(pot, left).shared_with(Solid(pot, right))
  expect shared.size * 100 < 3 * min(pot.ledger.weigh([left]), pot.ledger.weigh([right]))
  expect pot.cluster_of(left) == [left, right]
}

// The broadest rim is 15 cells across, and a neighbor stops it once it reaches its middle.
fn expect_shallow_bites(pot: Pot) {
  overlaps = overlaps_in(pot)
  for overlap in overlaps { expect thickness(overlap.units) <= 8 }
  expect overlaps.sum(it => it.units.size) * 100 < 2 * pot.ledger.weigh(pot.afloat.keys())
}

test "in a crowd, no bite is over 8 cells thick, and all of them come to under 2%" (seed: u8) {
  expect_shallow_bites(crowded_pot(seed))
}

test "the crowds whose faces once ran through each other have shallow bites" {
  expect_shallow_bites(crowded_pot(each(17, 26, 56, 57, 58)))
}

fn expect_overlaps_locked(pot: Pot) {
  for overlap in overlaps_in(pot) { expect pot.cluster_of(overlap.one).has(overlap.other) }
}

test "crystals that share any space are locked" (seed: u16) {
  expect_overlaps_locked(crowded_pot(seed))
}

test "crystals are locked when one only grazes the other" {
  expect_overlaps_locked(crowded_pot(each(16, 76, 150, 258, 308, 318, 484, 544)))
}

fn expect_meetings_locked(pot: Pot) {
  solids = Map.of(pot.afloat.keys(), id => (id, Solid(pot, id)))
  for one, solid in solids {
    for other, rival in solids {
      if other < one and solid.air_between(rival) is some(levels) and levels < 5 * riser {
        expect pot.cluster_of(one).has(other)
      }
    }
  }
}

test "a crystal that lies right on top of its neighbor is locked to it" {
  expect_meetings_locked(crowded_pot(each(83, 130, 147, 456)))
}

test "crystals are locked wherever one is less than five terraces over the other" (seed: u16) {
  expect_meetings_locked(crowded_pot(seed))
}

fn cluster_sizes(pot: Pot) -> List<Int> {
  firsts = pot.afloat.keys().filter(id => pot.cluster_of(id)[0] == id)
  firsts.map(id => pot.cluster_of(id).size).sorted()
}

test "a crystal isn't locked to a neighbor that only its plans have reached" {
  expect cluster_sizes(crowded_pot(3)) == [1, 5]
  expect cluster_sizes(crowded_pot(9)) == [1, 1, 4]
}

// The sites that the hoppers will propose in the next tick, whether or not a neighbor stops them.
fn proposed_in(pot: Pot) -> List<Request> {
  var hoppers = copy pot.hoppers, rng = copy pot.rng, proposed = List<Request>()
  for edit hopper in hoppers {
    (crystal, placement) = (hopper.crystal, pot.floating(hopper.crystal).placement)
    hopper.plan(pot.cooling, edit rng, outline => placement.clears_wall(outline))
    proposed += hopper.hungry_sites(pot.cooling, edit rng).map(site => Request { crystal, site })
  }

  proposed
}

// Each cluster hangs together by crystals that were locked before, that meet, or of which one has
// just grown up to the other.
fn expect_no_extras(pot: Pot, before: Afloat, proposed: [Request]) {
  for id, floating in pot.afloat {
    members = pot.cluster_of(id)
    if id != floating.cluster or members.all(it => were_locked(before, id, it)) { continue }
    solids = Map.of(members, it => (it, Solid(pot, it)))
    var joined: List<CrystalId> = [id], checked = 0
    while checked < joined.size {
      one = joined[checked]
      checked += 1
      joined += members.filter(
        other => not joined.has(other)
          and (were_locked(before, one, other)
            or proposed.any(it => it.crystal == one and solids[one].reaches(it.site, solids[other]))
            or proposed.any(
              it => it.crystal == other and solids[other].reaches(it.site, solids[one])
            )
            or solids[one].meets(solids[other]))
      )
    }

    expect joined.sorted() == members
  }
}

fn were_locked(before: Afloat, one: CrystalId, other: CrystalId) -> Bool {
  before.has(one) and before.get(one)?.cluster == before.get(other)?.cluster
}

test "crystals only lock when they meet, or one grows up to the other at about its height" (
  seed: u16,
) {
  set_time_limit(120s)
  var before: Afloat = Map()
  grown = grow_crowd(seed, (edit pot) => {
    proposed = proposed_in(pot)
    _ = pot.tick()
    expect_no_extras(pot, before, proposed)
    before = pot.afloat
  })

  expect_no_extras(grown, before, [])
}

test "a seed that's dropped against another is locked to it at once" {
  var pot = Pot(each(0..4))
  (first, touching, near) = (sow(edit pot, 0, 0), sow(edit pot, 3.9, 0), sow(edit pot, -5.7, 0))
  expect pot.cluster_of(first) == [first, touching]
  expect pot.cluster_of(near) == [near]
}

test "a crystal that starts by the wall stays inside the pot" {
  var pot = Pot(each(0..4))
  id = sow(edit pot, 0, 145)
  grow_fully(edit pot)
  for step in pot.ledger.crystal(id).steps {
    expect pot.floating(id).placement
      .corners_of(step.site.footprint)
      .all(it => it.length() < pot_radius)
  }
}

test "a crowd by the wall stays inside the pot, however it's cooled" (seed: u16) {
  pot = crowded_pot(seed)
  for id, floating in pot.afloat {
    for step in pot.ledger.crystal(id).steps {
      expect floating.placement.corners_of(step.site.footprint).all(it => it.length() < pot_radius)
    }
  }
}

test "a seed is refused outside the melt, and on another crystal" {
  var pot = Pot(1)
  _ = sow(edit pot, 30, 30)
  expect pot.drop_seed(vec2(30, 30)) is none
  expect pot.drop_seed(vec2(120, 120)) is none
  expect pot.ledger.crystals.size == 1
}

test "a lift takes the whole cluster, stops its growth and clears its place" {
  var pot = Pot(2)
  (one, other, far) = (sow(edit pot, -90, -10), sow(edit pot, -90, 10), sow(edit pot, 100, 0))
  for _ in 0..200 { _ = pot.tick() }
  specimen = pot.lift(other)
  expect specimen.crystals == [one, other] and specimen.lifted_at == 200 * 100
  expect pot.afloat.keys() == [far]

  weight = pot.ledger.crystal(one).metal
  for _ in 0..100 { _ = pot.tick() }
  expect pot.ledger.crystal(one).metal == weight
  expect pot.drop_seed(vec2(-90, -10)) is not none

  melt = pot.ledger.melt + weight + pot.ledger.crystal(other).metal
  pot.remelt(specimen)
  expect pot.ledger.melt == melt
}

fn expect_no_seed_on_a_crystal(edit pot: Pot) {
  for id in pot.afloat.keys() {
    for place in Solid(pot, id).inland() { expect pot.drop_seed(place) is none }
  }
}

test "a crystal still covers the place where its lifted neighbor overlapped it" {
  var pot = crowded_pot(each(9, 44))
  _ = pot.lift(0)
  expect pot.afloat.size > 0
  expect_no_seed_on_a_crystal(edit pot)
}

test "however a crowd is lifted, no seed takes on what's left, and it all clears in the end" (
  seed: u16,
) {
  var pot = crowded_pot(seed)
  while pot.afloat.size > 0 {
    expect_no_seed_on_a_crystal(edit pot)
    _ = pot.lift(pot.afloat.keys()[seed % pot.afloat.size])
  }

  expect pot.territory == Territory()
}

test "turning the cooling down fills a hollow that's already deep" {
  var pot = Pot(each(0..3))
  pot.cooling = 100
  id = sow(edit pot, 0, 0)
  for _ in 0..120 { _ = pot.tick() }
  expect depth_of_hollow(pot.ledger.crystal(id)) >= 3
  pot.cooling = 0
  grow_fully(edit pot)
  expect depth_of_hollow(pot.ledger.crystal(id)) == 0
}

test "a young crystal under a tall one's overhang isn't locked until it has climbed" {
  var pot = Pot(0)
  tall = sow(edit pot, 0, 0)
  grow_fully(edit pot)
  var x: F32 = 0
  while pot.clearance(vec2(x, 0)) <= 4 { x += 1 }
  young = sow(edit pot, x, 0)
  for _ in 0..110 { _ = pot.tick() }
  expect pot.cluster_of(young) == [young]
  grow_fully(edit pot)
  expect pot.cluster_of(young) == [tall, young]
}
