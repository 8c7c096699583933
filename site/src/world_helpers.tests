// What the tests share for making worlds and specimens, and for looking into them.
import shading { Vec2, direction, vec2 }
import ./rules/cooling { Cooling }
import ./rules/crystal { Crystal, Site, seed_metal }
import ./rules/grid { square_grid }
import ./rules/lattice { Rect }
import ./rules/mold { Mold }
import ./rules/shelf { Niche, niche_count }
import ./scene/metal { Skin }
import ./scene/slabs { Slab }
import ./specimen_file
import ./world { World }

// ## Working a world

pub type Move =
  | seed(i8, i8)
  | cool(Cooling)
  | lift(u8)
  | remelt(Niche)
  | keep(Niche)
  | add(Niche)
  | undo

pub fn make(edit world: World, move: Move) {
  afloat = world.pot.afloat.keys()
  match move {
    :seed(x, y) => _ = world.perform(:seed(vec2(F32(x), F32(y)) * 1.3))
    :cool(rate) => _ = world.perform(:cool(rate))
    :lift(_) if afloat.is_empty() => {}
    :lift(which) => _ = world.work(:lift(afloat[which % afloat.size]))
    :remelt(niche) => world.melt_down(niche)
    :keep(niche) => world.set_kept(niche, true)
    :add(niche) => if mold_at(world, niche) is some(mold) { _ = world.add(mold) }
    :undo => _ = world.undo()
  }
}

// A seed that's refused is left out.
pub fn sow_all(edit world: World, places: [Vec2]) {
  for place in places { _ = world.perform(:seed(place)) }
}

// Drops sixteen seeds, 30 cells apart, and lifts the heaviest cluster a minute later.
pub fn lift_sixteen(edit world: World) {
  sow_all(edit world, square_grid(4, 30))
  world.advance(60)
  if world.pot.in_heaviest_cluster() is some(id) { _ = world.perform(:lift(id)) }
}

// Quenched crystals by the wall have the most steps for their metal.
pub fn with_most_steps() -> World {
  var world = World(1)
  make(edit world, :cool(100))
  for _ in 0..niche_count {
    sow_all(edit world, List.filled_by(72, k => direction(F32(k) * 6.283 / 72) * 148))
    world.advance(60)
    if world.pot.in_heaviest_cluster() is some(id) { _ = world.perform(:lift(id)) }
  }

  world
}

// ## Looking into one

// The ledger proves that its own books balance. This checks that the crystals in those books are
// just the ones in the pot and on the shelf, by adding up the slabs that are drawn for them.
pub fn metal_in_view(world: World) -> Int {
  var slabs = world.scenery.models.values().flat_map(model => model.slabs)
  for exhibit in world.scenery.exhibits {
    if world.shelf.niches[exhibit.niche]?.number == exhibit.number { slabs += exhibit.slabs }
  }

  world.pot.ledger.melt + slabs.sum(slab => {
    size = slab.high - slab.low
    (size.x * size.y * (slab.top - slab.base)).to_int_clamped()
  })
}

pub fn mold_at(world: World, niche: Niche) -> Mold? {
  world.pot.mold_of(try world.shelf.niches[niche])
}

// All that a specimen is drawn from.
pub fn looks_at(world: World, niche: Niche) -> (List<Slab>, Skin)? {
  number = try world.shelf.niches[niche]?.number
  exhibit = world.scenery.exhibits.first_where(it => it.number == number) else panic("it's drawn")
  (exhibit.slabs, exhibit.skin(0))
}

// ## Specimens

pub fn grown_mold(seed: Int, rate: Cooling, seconds: F32) -> Mold {
  var world = World(seed)
  for move in [Move.cool(rate), Move.seed(0, 0), Move.seed(9, 7)] { make(edit world, move) }
  world.advance(seconds)
  make(edit world, :lift(0))
  mold_at(world, 0) else panic("it was lifted")
}

// A seed with one thin column on it.
pub fn mold_of_weight(metal: Int) -> Mold {
  var spire = Crystal(0)
  footprint = Rect { left: 0, top: 0, right: 1, bottom: 1 }
  _ = spire.freeze(Site { footprint, top: 4 + metal - seed_metal }, metal, 0)
  Mold { crystals: [spire], placements: grown_mold(0, 0, 0).placements[..1], lifted_at: 0 }
}

pub fn small_file() -> Text { specimen_file.write(grown_mold(1, 70, 10)) }
