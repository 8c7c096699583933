import random
import shading { vec2 }
import ./rules/grid { square_grid }
import ./rules/shelf { niche_count }
import ./world_helpers {
  Move, lift_sixteen, looks_at, make, metal_in_view, mold_at, mold_of_weight, sow_all,
}

test "whatever a person does, all of the metal stays in view" (seed: u8, moves: [Move; 14]) {
  var world = World(seed)
  for move in moves {
    make(edit world, move)
    world.advance(0.6)
    expect metal_in_view(world) == total_metal
  }
}

test "the attendant keeps the pot going, and leaves a kept specimen alone" {
  set_time_limit(120s)
  var world = World(7)
  world.is_attended = true
  for _ in 0..600 {
    world.advance(1)
    world.set_kept(0, true)
    expect metal_in_view(world) == total_metal
  }

  numbers = world.shelf.niches.filter_map(it => it?.number)
  expect numbers[0] == 1
  expect numbers[1..].all(number => number > 10) and numbers.size >= 5
}

test "a shelf of kept specimens refuses another, which stays in the pot" {
  var world = World(1)
  for niche in 0..niche_count {
    for move in [Move.seed(0, 0), Move.lift(0), Move.keep(niche)] { make(edit world, move) }
  }

  expect world.perform(:seed(Vec2.zero())) is none
  expect world.perform(:seed(Vec2.zero())) == :no_room
  expect world.perform(:lift(niche_count)) == :shelf_is_kept
  expect world.pot.afloat.keys() == [niche_count]
}

test "a pot that has been run dry grows again once a specimen is melted" {
  set_time_limit(120s)
  var world = World(3)
  make(edit world, :cool(0))
  for _ in 0..4 {
    sow_all(edit world, square_grid(3, 65))
    world.advance(300)
    make(edit world, :lift(4))
  }

  refusals = List.filled_by(20, k => world.perform(:seed(vec2(F32(k) * 6 - 60, 0))))
  expect refusals.has(some(:too_little_metal))
  expect metal_in_view(world) == total_metal

  make(edit world, :remelt(0))
  refilled = world.pot.ledger.melt
  expect world.perform(:seed(vec2(0, 20))) is none
  world.advance(30)
  expect world.pot.ledger.melt < refilled - 10_000
}

// Nearly all of the metal is on the shelf, so the attendant will want to melt something.
fn with_low_pot() -> World {
  var world = World(3)
  make(edit world, :cool(0))
  while world.pot.ledger.melt > total_metal / 10 {
    sow_all(edit world, square_grid(3, 40))
    world.advance(60)
    make(edit world, :lift(4))
  }

  world.is_attended = true
  world
}

fn heaviest_first(world: World) -> List<Niche> {
  var weights = List<(Int, Niche)>()
  for niche in 0..niche_count {
    specimen = world.shelf.niches[niche] else continue
    weights.push((-world.pot.ledger.weigh(specimen.crystals), niche))
  }

  weights.sorted().map(it => it.1)
}

test "when the pot is low, the attendant melts the heaviest specimen that isn't kept" {
  var world = with_low_pot()
  niches = heaviest_first(world)
  expect niches.size >= 3
  world.set_kept(niches[0], true)
  world.advance(5)
  expect heaviest_first(world) == [niches[0]] + niches[2..]
}

test "the attendant lets the pot run dry sooner than melt a kept specimen" {
  var world = with_low_pot()
  niches = heaviest_first(world)
  for niche in niches { world.set_kept(niche, true) }
  shelf = world.shelf
  world.advance(200)
  for niche in niches { expect world.shelf.niches[niche] == shelf.niches[niche] }
}

test "the attendant does nothing until a specimen that's being looked at is put back" {
  var world = with_low_pot()
  (niche, shelf, afloat) = (heaviest_first(world)[0], world.shelf, world.pot.afloat.keys())
  world.inspect(niche)
  world.advance(60)
  expect world.shelf == shelf and world.inspected == niche
  expect world.pot.afloat.keys() == afloat and world.pot.cooling == 0

  world.inspect(none)
  world.advance(5)
  expect world.shelf.niches[niche] is none
}

test "a lift onto a full shelf melts the oldest specimen that isn't kept" {
  var world = World(1)
  for _ in 0..niche_count + 2 {
    for move in [Move.seed(0, 0), Move.lift(0), Move.keep(1)] { make(edit world, move) }
  }

  expect world.shelf.niches.filter_map(it => it?.number) == [10, 2, 11, 4, 5, 6, 7, 8, 9]
  expect metal_in_view(world) == total_metal
}

test "a specimen that's added looks like its original, however long either pot has run" {
  set_time_limit(120s)
  var giver = World(1), taker = World(2)
  giver.advance(each(0, 20_000))
  taker.advance(each(0, 300))
  lift_sixteen(edit giver)
  giver.advance(6)

  make(edit taker, :seed(0, 0))
  (melt, mold) = (taker.pot.ledger.melt, mold_at(giver, 0) else panic("it was lifted"))
  expect taker.add(mold) is none
  expect looks_at(taker, 0) == looks_at(giver, 0) and taker.scenery.exhibits[0].is_in_niche()
  expect melt - taker.pot.ledger.melt == total_metal - giver.pot.ledger.melt
  expect taker.shelf.niches[0].map(it => taker.pot.metal_of(it)) == mold.metal()

  taker.advance(20)
  expect looks_at(taker, 0) == looks_at(giver, 0) and mold_at(taker, 0) == mold
  expect metal_in_view(taker) == total_metal
}

test "a specimen that's added takes the first empty niche and the next number, and is kept" {
  var world = World(1)
  for _ in 0..4 {
    for move in [Move.seed(0, 0), Move.lift(0)] { make(edit world, move) }
  }

  for move in [Move.remelt(3), Move.remelt(1), Move.add(0), Move.seed(0, 0), Move.lift(0)] {
    make(edit world, move)
  }

  expect world.shelf.niches.filter_map(it => it?.number) == [1, 5, 3, 6]
  expect world.shelf.niches.filter_map(it => it?.is_kept) == [false, true, false, false]
}

test "a specimen may take the last of the melt, and a full shelf is the first reason to refuse" {
  var world = World(1)
  for _ in 0..niche_count - 2 { expect world.add(mold_of_weight(100)) is none }
  expect world.add(mold_of_weight(total_metal - 700 + 1)) == :too_little_metal
  expect world.add(mold_of_weight(total_metal - 800)) is none
  expect world.add(mold_of_weight(100)) is none and world.pot.ledger.melt == 0

  world.set_kept(0, false)
  expect world.add(mold_of_weight(100)) == :shelf_is_full
}

// ## Undo

fn lift_new(edit world: World, seconds: F32) {
  make(edit world, :seed(0, 0))
  world.advance(seconds)
  make(edit world, :lift(0))
}

// An empty niche is 0.
fn numbers(world: World) -> List<Int> { world.shelf.niches.map(it => it?.number else 0) }

test "a specimen that's brought back is in its niche at once, and is drawn just as it was" {
  var world = World(1)
  lift_sixteen(edit world)
  world.advance(6)
  (mold, looks) = (mold_at(world, 0), looks_at(world, 0))
  world.melt_down(0)

  // It takes 2.6 seconds to melt away.
  world.advance(each(0, 1, 2.5, 25))
  expect world.undo() is none
  for _ in 0..2 {
    expect mold_at(world, 0) == mold and looks_at(world, 0) == looks
    expect world.scenery.exhibits.size == 1 and world.scenery.exhibits[0].is_in_niche()
    expect metal_in_view(world) == total_metal
    world.advance(10)
  }
}

test "undo is refused, and changes nothing, once crystals have grown on the specimen's metal" {
  var world = World(1)
  expect world.add(mold_of_weight(total_metal - 1000)) is none
  world.melt_down(0)
  make(edit world, :seed(0, 0))
  world.advance(10)
  world.is_attended = true
  collection = world.collection()
  expect world.undo() == :too_little_metal
  expect world.collection() == collection and world.undoable?.holding.number == 1
}

test "undo may take the last of the melt, along with the newcomer's metal" {
  var world = World(1)
  for _ in 0..niche_count - 1 { expect world.add(mold_of_weight(100)) is none }
  expect world.add(mold_of_weight(total_metal - 800 - seed_metal + each(0, 1))) is none
  is_spare = world.pot.ledger.melt == seed_metal
  world.melt_down(8)
  lift_new(edit world, 5)
  make(edit world, :seed(0, 0))
  expect world.undo() == if is_spare { none } else { some(UndoRefusal.too_little_metal) }
  expect numbers(world)[8] == if is_spare { 9 } else { 10 }
  if is_spare { expect world.pot.ledger.melt == 0 }
}

test "the attendant's melts can't be undone, and don't replace a person's" {
  set_time_limit(120s)
  var world = World(7)
  is_mine = each(true, false)
  lift_new(edit world, 1)
  if is_mine { world.melt_down(0) }
  world.is_attended = true
  while world.pot.last_number < niche_count + 3 { world.advance(1) }
  expect not numbers(world).has(2)
  expect world.undoable?.holding.number == if is_mine { some(1) } else { none }
}

// The shelf as the rules for Undo describe it, with each specimen's whole self in its niche.
data PlainShelf { niches: List<Holding?>, melted: (Int, Holding)? = none }

fn PlainShelf.undo(edit self) {
  (own, holding) = @melted else return
  if @niches[own] is none {
    (@niches[own], @melted) = (holding, none)
  } else if @niches.find_where(held => held is none) is some(empty) {
    (@niches[empty], @melted) = (holding, none)
  } else if @niches[own] is some(newcomer) and not newcomer.is_kept {
    (@niches[own], @melted) = (holding, (own, newcomer))
  }
}

test "however melts and undos are mixed, the shelf follows a plain model" (seed: u16) {
  var world = World(seed), rng = random.new(seed)
  for _ in 0..7 { lift_new(edit world, 0.5) }

  var plain = PlainShelf { niches: world.collection().niches }, last_number = 7
  for _ in 0..60 {
    niche: Niche = rng.below(niche_count)
    match rng.below(10) {
      0..=2 => {
        place = world.shelf.next_niche() else continue
        if plain.niches[place] is some(holding) { plain.melted = (place, holding) }
        lift_new(edit world, 0.5)
        plain.niches[place] = world.holding_at(place)
        last_number += 1
      }
      3..=4 => {
        world.melt_down(niche)
        if plain.niches[niche].take() is some(holding) { plain.melted = (niche, holding) }
      }
      5 => {
        // Only a newcomer's mark matters to Undo, so that's the one to try.
        marked: Niche = plain.melted?.0 else niche
        is_kept = rng.below(3) > 0
        world.set_kept(marked, is_kept)
        if edit plain.niches[marked] is some(holding) { holding.is_kept = is_kept }
      }
      6 => {
        world.forget_melt()
        plain.melted = none
      }
      else => {
        _ = world.undo()
        plain.undo()
      }
    }

    expect world.collection().niches == plain.niches and world.pot.last_number == last_number
    expect metal_in_view(world) == total_metal
  }
}
