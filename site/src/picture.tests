import shading { vec2 }
import ./world_helpers { Move, make }

// Gets a frame's facets ready, and checks them against the world's own slabs.
fn expect_up_to_date(edit painter: Painter, world: World) {
  painter.stack(world, Pointer())
  for exhibit in world.scenery.exhibits {
    expect painter.stacks[exhibit.number].items() == facets.stack(exhibit.slabs)
  }

  afloat = facets.stack(world.scenery.slabs_of(world.pot.afloat.keys()))
  expect if painter.others is some(stack) { stack.items() == afloat } else { afloat.is_empty() }
}

test "the first specimen of a fresh pot isn't drawn as the last pot's" {
  var painter = Painter()
  for seed, seconds in [10, 0] {
    var world = World(seed)
    _ = world.perform(:seed(vec2(0, 0)))
    world.advance(F32(seconds))
    _ = world.perform(:lift(0))
    expect_up_to_date(edit painter, world)
  }
}

type Happening = move(Move) | tick | start_afresh | frame

test "whatever happens between two frames, the next one shows the world as it is" (
  happenings: [Happening; 40],
) {
  var painter = Painter(), world = World(0)
  for at, happening in happenings {
    match happening {
      :move(move) => make(edit world, move)
      :tick => world.advance(0.4)
      :start_afresh => world = World(at + 1)
      :frame => expect_up_to_date(edit painter, world)
    }
  }
}
