import ./rules/survey { crowded_pot }
import ./world_helpers { grown_mold }

// This is a file as the first release wrote it, and it must always open.
const ledge = `{"lifted_at":900,"crystals":[{"origin":[10.5,-20],"axis":[0.6,0.8],"steps":[`
  + `[-2,-2,4,4,0,4,0,0,100],[1,-2,5,4,4,3,1,0,30],[5,1,2,2,7,4,1,-1,0]]}]}`

test "a file's rows are its steps" {
  mold = read(ledge) else panic("it's sound")
  site = Site {
    footprint: Rect { left: 5, top: 1, right: 7, bottom: 3 },
    top: 11,
    facing: Facing { x: 1, y: -1 },
  }

  expect mold.crystals[0].steps[2] == Step { site, base: 7, frozen_at: 130 }
  expect mold.placements == [Placement { origin: vec2(10.5, -20), axis: vec2(0.6, 0.8) }]
  expect mold.lifted_at == 900 and mold.metal() == 64 + 60 + 16
}

test "a specimen weighs what its steps do, whatever its file says" {
  expect read(ledge.replace(`{"lifted_at"`, `{"grams":1,"metal":1,"lifted_at"`))?.metal() == 140
}

test "whatever grows, even in a crowd by the wall, reads back as it was" (seed: u16) {
  var pot = crowded_pot(seed)
  while pot.in_heaviest_cluster() is some(id) {
    specimen = pot.lift(id)
    expect read(write(pot.mold_of(specimen))) == pot.mold_of(specimen)
  }
}

test "a file that's cut short, or has no crystal, isn't sound" {
  for size in 0..ledge.size { expect read(ledge[..size]) is none }
  expect read(`{"lifted_at":0,"crystals":[]}`) is none
  expect read(`{"lifted_at":0,"crystals":[{"origin":[0,0],"axis":[1,0],"steps":[]}]}`) is none
}

test "a file that breaks a rule isn't sound" {
  (good, bad) = each(
    // A step floats, is beside its support, or is on the ground.
    ("[5,1,2,2,7,4", "[5,1,2,2,8,4"),
    ("[5,1,2,2,7,4", "[6,1,2,2,7,4"),
    ("[5,1,2,2,7,4", "[9,1,2,2,0,4"),
    // It shares space, or has no metal.
    ("[5,1,2,2,7,4", "[1,1,2,2,4,4"),
    ("[5,1,2,2,7,4", "[5,1,0,2,7,4"),
    ("[5,1,2,2,7,4", "[5,1,2,2,7,-4"),
    // The first step isn't a seed.
    ("[-2,-2,4,4,0,4", "[-2,-2,4,4,1,3"),
    // Some metal is outside the pot.
    ("[5,1,2,2,7,4", "[5,1,200,2,7,4"),
    ("[5,1,2,2,7,4", "[5,1,2,2,7,9223372036854775807"),
    ("[10.5,-20]", "[0,157]"),
    ("[10.5,-20]", `["NaN",0]`),
    // Its lattice is stretched or shrunk.
    ("[0.6,0.8]", "[1.2,1.6]"),
    ("[0.6,0.8]", "[0,0]"),
    ("[0.6,0.8]", `["NaN",0]`),
    // A step froze before the one beneath it, or after the lift.
    ("1,-1,0]", "1,-1,-1]"),
    ("1,-1,0]", "1,-1,771]"),
  )

  expect read(ledge.replace(good, bad)) is none
}

test "one unsound crystal spoils a cluster" {
  var file = SpecimenFile.of(grown_mold(1, 70, 10))
  expect file.crystals.size == 2 and file.to_mold() is not none
  file.crystals[each(0, 1)].steps[9].4 += 1
  expect file.to_mold() is none
}

test "a file of a great many steps is read quickly" {
  tower = List.filled_by(200_000, k => ",[5,1,1,1,{k + 11},1,0,0,0]").join("")
  expect read(ledge.replace("0]]", "0]{tower}]"))?.metal() == 140 + 200_000
}

// The same file, with one step moved clear of the metal beneath it. It's here and not with the
// other helpers, since only this module can see a file's rows.
pub fn with_step_raised(text: Str) -> Text {
  var file = json.decode<SpecimenFile>(text)
  file.crystals[0].steps[9].4 += 1
  json.encode(file)
}
