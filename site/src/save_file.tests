import ./rules/ledger { total_metal }
import ./world { World }
import ./world_helpers {
  Move, looks_at, make, metal_in_view, mold_at, mold_of_weight, with_most_steps,
}

fn reopened(text: Str) -> World? { World.restore(99, try read(text)) }

// Reloads the page, as far as the world can tell, and checks all that should come back.
fn reload(edit world: World) {
  back = reopened(write(world.collection())) else panic("the save couldn't be read")
  expect back.pot.afloat.is_empty() and back.inspected is none
  expect back.pot.ledger.melt
    == world.pot.ledger.melt + world.pot.ledger.weigh(world.pot.afloat.keys())
  expect metal_in_view(back) == total_metal and back.scenery.exhibits.all(it => it.is_in_niche())
  expect (back.pot.last_number, back.pot.cooling, back.is_attended)
    == (world.pot.last_number, world.pot.cooling, world.is_attended)
  for niche in 0..niche_count {
    (before, after) = (world.shelf.niches[niche], back.shelf.niches[niche])
    expect after?.number == before?.number and after?.is_kept == before?.is_kept
    expect mold_at(back, niche) == mold_at(world, niche)
    expect looks_at(back, niche).map(it => (it.0, it.1.heat_lost, it.1.exposure))
      == looks_at(world, niche).map(it => (it.0, it.1.heat_lost, F32(1)))
  }

  world = back
}

type Happening = move(Move) | grow(i8, i8) | look(shelf.Niche) | attend(Bool) | reload

test "whatever has happened, a reload brings back the shelf and loses no metal" (
  seed: u8,
  happenings: [Happening; 16],
) {
  var world = World(seed)
  for happening in happenings {
    match happening {
      :move(move) => make(edit world, move)
      :grow(x, y) => {
        make(edit world, :seed(x, y))
        world.advance(4)
        make(edit world, :lift(0))
      }
      :look(niche) => world.inspect(niche)
      :attend(is_attended) => world.is_attended = is_attended
      :reload => reload(edit world)
    }

    world.advance(0.6)
  }

  reload(edit world)
}

test "the shelf with the most steps takes under half of a browser's 5 MB" {
  set_time_limit(10m)
  var world = with_most_steps()
  reload(edit world)
  expect world.pot.ledger.grams().1 > 14_500
  expect world.pot.ledger.crystals.values().sum(crystal => crystal.steps.size) > 70_000
  expect write(world.collection()).size < 2_500_000
}

// This is a save as the first release wrote it, and it must always open.
const first_save = `{"lifts":7,"cooling":35,"is_attended":true,"niches":[null,`
  + `{"number":5,"is_kept":true,"specimen":{"lifted_at":90,"crystals":[{"origin":[1,2],`
  + `"axis":[0,1],"steps":[[-2,-2,4,4,0,4,0,0,30],[1,-2,5,4,4,3,1,0,30]]}]}},`
  + `{"number":2,"is_kept":false,"specimen":{"lifted_at":0,"crystals":[{"origin":[0,0],`
  + `"axis":[1,0],"steps":[[-2,-2,4,4,0,4,0,0,0]]}]}},null,null,null,null,null,null]}`

test "a save gives each niche's specimen, and the next lift goes on from its count" {
  var world = reopened(first_save) else panic("it's sound")
  expect world.pot.cooling == 35 and world.is_attended
  expect world.pot.ledger.melt == total_metal - 124 - 64
  for move in [Move.seed(0, 0), Move.lift(0)] { make(edit world, move) }
  expect world.shelf.niches.filter_map(it => it?.number) == [8, 5, 2]
  expect world.shelf.niches.filter_map(it => it?.is_kept) == [false, true, false]
}

test "a save that's cut short, or breaks a rule, doesn't open" {
  for size in 0..first_save.size { expect reopened(first_save[..size]) is none }
  for (good, bad) in [
    (`"lifts":7`, `"lifts":4`),
    (`"number":2`, `"number":5`),
    (`"number":2`, `"number":0`),
    (`"cooling":35`, `"cooling":101`),
    ("null]", "null,null]"),
    ("5,4,4,3", "5,4,5,3"),
    ("[1,2]", "[1,200]"),
  ] {
    expect reopened(first_save.replace(good, bad)) is none
  }
}

test "a save may hold all of the metal, and no more" {
  var collection = read(first_save) else panic("it's sound")
  for extra in [0, 1] {
    mold = mold_of_weight(total_metal - 124 - 64 + extra)
    collection.niches[8] = Holding { number: 7, is_kept: false, mold }
    expect reopened(write(collection))?.pot.ledger.melt == if extra == 0 { some(0) } else { none }
  }
}
