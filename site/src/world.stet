// The pot and the shelf together, all that can be done to them, and what's promised of each change.
// How they're drawn and animated is in scene/scenery.stet.
import shading { Vec2 }
import ./rules/attendant { Attendant, Chore }
import ./rules/collection { Collection, Holding, metal_in }
import ./rules/cooling { ticks_per_second }
import ./rules/crystal { seed_metal }
import ./rules/gauge { Gauge }
import ./rules/ledger { CrystalId, total_metal }
import ./rules/locking { are_locked }
import ./rules/mold { Mold }
import ./rules/pot { Pot }
import ./rules/shelf { Niche, Shelf, Specimen, niche_count }
import ./scene/scenery { Scenery }

// A specimen that a person has melted, as it was just before, and the niche that it had.
pub data Melted { holding: Holding, niche: Niche, is_displaced: Bool }

// `seed` started its random numbers, and tells it from other worlds. `undoable` is a person's
// latest melt, for as long as they can take it back. `scenery` is only told what has happened, and
// `unspent` is time that hasn't yet added up to a tick.
pub type World {
  pub readonly seed: Int,
  pub is_attended: Bool = false,
  pub readonly pot: Pot,
  pub readonly shelf: Shelf = Shelf(),
  pub readonly inspected: Niche? = none,
  pub readonly undoable: Melted? = none,
  pub readonly gauge: Gauge = Gauge(),
  pub scenery: Scenery = Scenery(),
  attendant: Attendant,
  unspent: F32 = 0,
}
  // The ledger's crystals are just those in the pot and on the shelf, and none is in two places.
  claim every id: CrystalId {
    @pot.ledger.crystals.has(id)
      == (@pot.afloat.has(id) or any niche: Niche { @shelf.holds(niche, id) })
  }
  claim every id: CrystalId {
    every niche: Niche {
      if @shelf.holds(niche, id) {
        not @pot.afloat.has(id)
          and every other: Niche { other == niche or not @shelf.holds(other, id) }
      }
    }
  }
  claim every niche: Niche {
    if @shelf.niches[niche] is some(specimen) { specimen.number <= @pot.last_number }
  }
  // No specimen is there twice: no two niches have one number, and none has the melted one's.
  claim every niche: Niche {
    if @shelf.niches[niche] is some(specimen) {
      every other: Niche {
        other == niche or @shelf.niches[other]?.number != specimen.number
      }
    }
  }
  claim if @undoable is some(melted) {
    melted.holding.number <= @pot.last_number
      and every niche: Niche { @shelf.niches[niche]?.number != melted.holding.number }
  }

pub fn World.new(seed: Int) -> World {
  World { seed, pot: Pot(seed), attendant: Attendant(seed + 1) }
}

// ## The words that the claims use

// The niche has the specimen that it had before, with the same steps in each of its crystals.
spec fn World.has_spared(self, niche: Niche, before: World) -> Bool {
  identical(@shelf.niches[niche], before.shelf.niches[niche])
    and every id, crystal in before.pot.ledger.crystals {
      if before.shelf.holds(niche, id) { @pot.ledger.crystals.get(id)?.steps == crystal.steps }
    }
}

// The shelf tells which specimen is the oldest by its number.
spec fn World.is_newest(self, niche: Niche) -> Bool {
  @shelf.niches[niche] is some(newest) and every other: Niche {
    if other != niche and @shelf.niches[other] is some(older) { older.number < newest.number }
  }
}

// The niche has that specimen, with its number and its mark, or both are empty.
spec fn World.shows(self, niche: Niche, held: Holding?) -> Bool {
  match (@shelf.niches[niche], held) {
    (some(specimen), some(holding)) => specimen.number == holding.number
      and specimen.is_kept == holding.is_kept
      and @pot.fits(specimen, holding.mold)
    (none, none) => true
    else => false
  }
}

// What can be undone is just the specimen that the niche had before, with its number and its mark.
spec fn World.remembers(self, niche: Niche, before: World, is_displaced: Bool) -> Bool {
  @undoable is some(melted)
    and (melted.niche, melted.is_displaced) == (niche, is_displaced)
    and before.shows(niche, melted.holding)
}

// The collection is all that would be saved of this world.
spec fn World.has_just(self, collection: Collection) -> Bool {
  (@pot.last_number, @pot.cooling, @is_attended)
      == (collection.last_number, collection.cooling, collection.is_attended)
    and every niche: Niche { @shows(niche, collection.niches[niche]) }
}

spec fn World.metal_at(self, niche: Niche) -> Int {
  specimen = @shelf.niches[niche] else return 0
  specimen.crystals.sum(id => @pot.ledger.crystals.get(id)?.metal else 0)
}

// The attendant has no business with a specimen that's kept, or with any while one is being looked
// at or a person has the pot.
spec fn World.is_safe(self, niche: Niche) -> Bool {
  @shelf.is_kept(niche) or @inspected is not none or not @is_attended
}

// ## Chores

pub type ChoreRefusal = no_room | too_little_metal | shelf_is_kept

// The niche whose specimen a chore would melt, just to make room.
pub fn World.displaced_by(self, chore: Chore) -> Niche? {
  if chore is not :lift(_) { return none }
  niche = try @shelf.next_niche()
  if @shelf.niches[niche] is none { none } else { niche }
}

// Does a chore for a person or for the attendant, or says why it can't be done.
pub fn World.perform(edit self, chore: Chore) -> ChoreRefusal? {
  // No chore melts a kept specimen. Its owner has to let it go first.
  claim every niche: Niche {
    if (old @shelf).is_kept(niche) { @has_spared(niche, old self) }
  }

  // A specimen goes just when `displaced_by` says so.
  claim every niche: Niche {
    if (old @shelf).niches[niche] is not none {
      @has_spared(niche, old self) == ((old self).displaced_by(chore) != niche)
    }
  }

  // A lift is only refused by a shelf of kept specimens. Otherwise the whole cluster is shelved.
  claim if chore is :lift(id) {
    match (old @shelf).next_niche() {
      none => result == :shelf_is_kept and identical(self, old self)
      some(niche) => result is none
        and @is_newest(niche)
        and @shelf.niches[niche]?.number == old @pot.last_number + 1
        and @shelf.niches[niche]?.lifted_at == @pot.heat_lost
        and every other: CrystalId {
          @shelf.holds(niche, other) == are_locked(old @pot.afloat, id, other)
        }
    }
  }

  match chore {
    :seed(at) => return @drop_seed(at)
    :cool(cooling) => @pot.cooling = cooling
    :lift(id) => @lift(id, @shelf.next_niche() else return :shelf_is_kept)
  }

  none
}

fn World.drop_seed(edit self, at: Vec2) -> ChoreRefusal? {
  claim every niche: Niche { @has_spared(niche, old self) }

  if @pot.drop_seed(at) is none {
    return if @pot.ledger.melt < seed_metal { :too_little_metal } else { :no_room }
  }

  @scenery.show_seed(@pot, at)
  none
}

fn World.lift(edit self, id: CrystalId, niche: Niche) {
  claim every other: Niche { other == niche or @has_spared(other, old self) }
  claim @is_newest(niche) and @shelf.niches[niche]?.lifted_at == @pot.heat_lost
  claim @shelf.niches[niche]?.number == old @pot.last_number + 1
  claim every other: CrystalId {
    @shelf.holds(niche, other) == are_locked(old @pot.afloat, id, other)
  }

  @remelt(niche)
  specimen = @pot.lift(id)
  @shelf.put(niche, specimen)
  @scenery.show_lift(specimen, niche)
}

fn World.remelt(edit self, niche: Niche) {
  claim every other: Niche { other == niche or @has_spared(other, old self) }
  claim @shelf.niches[niche] is none and identical(@pot.afloat, old @pot.afloat)

  specimen = @shelf.remove(niche) else return
  @pot.remelt(specimen)
  if @inspected == niche { @inspected = none }
}

// ## Time, and the attendant

const tick_seconds: F32 = 1 / F32(ticks_per_second)

pub fn World.advance(edit self, seconds: F32) {
  // The attendant's melts can't be undone, and don't take the place of a person's.
  claim identical(@undoable, old @undoable)
  claim every niche: Niche {
    if (old self).is_safe(niche) { @has_spared(niche, old self) }
  }

  @scenery.follow_pot(@pot, seconds)
  @unspent += seconds
  while @unspent >= tick_seconds {
    invariant every niche: Niche {
      if (old self).is_safe(niche) { @is_safe(niche) and @has_spared(niche, old self) }
    }

    @unspent -= tick_seconds
    @tick()
  }

  @scenery.advance(seconds, @shelf, @inspected)
}

fn World.tick(edit self) {
  claim every niche: Niche {
    if (old self).is_safe(niche) { @is_safe(niche) and @has_spared(niche, old self) }
  }

  answers = @pot.tick()
  @gauge.record_tick(answers, @pot.newest_steps())
  @scenery.show_growth(@pot)

  // The attendant waits while the hearth is hidden, so that it can't melt what's being looked at.
  if not @is_attended or @inspected is not none { return }
  match @attendant.next_choice(@pot, @shelf) {
    some(:chore(chore)) => _ = @perform(chore)
    some(:remelt(niche)) => @remelt(niche)
    none => {}
  }
}

// ## What a person does

pub fn World.inspect(edit self, niche: Niche?) { @inspected = niche }

pub fn World.set_kept(edit self, niche: Niche, is_kept: Bool) { @shelf.set_kept(niche, is_kept) }

// Someone who works the pot switches the attendant off, and puts back any specimen they had out.
fn World.relieve_attendant(edit self) { (@inspected, @is_attended) = (none, false) }

// Does a chore for a person, who can undo it if it melts a specimen to make room.
pub fn World.work(edit self, chore: Chore) -> ChoreRefusal? {
  claim match (old self).displaced_by(chore) {
    some(niche) => @remembers(niche, old self, true)
    none => identical(@undoable, old @undoable)
  }

  claim every niche: Niche {
    if (old @shelf).niches[niche] is not none {
      @has_spared(niche, old self) == ((old self).displaced_by(chore) != niche)
    }
  }

  claim every niche: Niche {
    if (old @shelf).is_kept(niche) { @has_spared(niche, old self) }
  }

  @relieve_attendant()
  displaced = if @displaced_by(chore) is some(niche) { @as_melted(niche, true) } else { none }
  refusal = @perform(chore)
  if displaced is not none { @undoable = displaced }
  refusal
}

// Melts a specimen that a person has chosen, even a kept one, so ask them first.
pub fn World.melt_down(edit self, niche: Niche) {
  claim @shelf.niches[niche] is none
  claim every other: Niche { other == niche or @has_spared(other, old self) }
  claim if (old @shelf).niches[niche] is not none { @remembers(niche, old self, false) }

  @relieve_attendant()
  melted = @as_melted(niche, false) else return
  @remelt(niche)
  @undoable = melted
}

fn World.as_melted(self, niche: Niche, is_displaced: Bool) -> Melted? {
  claim @shows(niche, result?.holding) and metal_in(result?.holding) == @metal_at(niche)
  claim if result is some(melted) { (melted.niche, melted.is_displaced) == (niche, is_displaced) }

  Melted { holding: try @holding_at(niche), niche, is_displaced }
}

fn World.holding_at(self, niche: Niche) -> Holding? {
  claim @shows(niche, result)

  specimen = try @shelf.niches[niche]
  Holding { number: specimen.number, is_kept: specimen.is_kept, mold: @pot.mold_of(specimen) }
}

// ## Casting, by which a specimen is added, brought back or restored

// Puts a specimen in an empty niche, made from the melt.
fn World.cast(edit self, holding: Holding, niche: Niche) {
  proved require every other: Niche { @shelf.niches[other]?.number != holding.number }
  proved require @undoable?.holding.number != holding.number
  claim @shows(niche, holding) and @pot.ledger.melt == old @pot.ledger.melt - holding.mold.metal()
  claim every other: Niche { other == niche or @has_spared(other, old self) }
  claim every id, crystal in old @pot.ledger.crystals { @pot.ledger.crystals.get(id) == crystal }
  claim identical(self, World { ..old self, pot: @pot, shelf: @shelf, scenery: @scenery })
  claim identical(@pot.afloat, old @pot.afloat) and @pot.cooling == old @pot.cooling
  claim @pot.last_number == max(old @pot.last_number, holding.number)

  specimen = Specimen { ..@pot.cast(holding.mold, holding.number), is_kept: holding.is_kept }
  @shelf.put(niche, specimen)
  @scenery.show_cast(specimen, niche, holding.mold)
}

pub type AdditionRefusal = shelf_is_full | too_little_metal

// Casts a specimen from the melt, or says why it can't.
pub fn World.add(edit self, mold: Mold) -> AdditionRefusal? {
  claim match (old @shelf).first_empty() {
    none => result == :shelf_is_full
    some(_) if mold.metal() > old @pot.ledger.melt => result == :too_little_metal
    some(niche) => result is none
      and @shows(niche, Holding { number: @pot.last_number, is_kept: true, mold })
      and @pot.last_number == old @pot.last_number + 1
      and @pot.ledger.melt == old @pot.ledger.melt - mold.metal()
  }

  claim if result is none {
    @inspected is none and not @is_attended
  } else {
    identical(self, old self)
  }

  // Adding never melts anything.
  claim identical(@pot.afloat, old @pot.afloat) and every niche: Niche {
    if (old @shelf).niches[niche] is not none { @has_spared(niche, old self) }
  }

  niche = @shelf.first_empty() else return :shelf_is_full
  if mold.metal() > @pot.ledger.melt { return :too_little_metal }
  @cast(Holding { number: @pot.last_number + 1, is_kept: true, mold }, niche)
  @relieve_attendant()
  none
}

pub type UndoRefusal = kept_newcomer | too_little_metal

// Casts the specimen that a person melted last, if there is one, or says what's in the way.
pub fn World.undo(edit self) -> UndoRefusal? {
  claim if old @undoable is none { result is none }
  claim if old @undoable is none or result is not none { identical(self, old self) }

  // The specimen is back as it was, and only a newcomer that it displaces can be brought back next.
  claim if old @undoable is some(melted) and result is none {
    niche = (old @shelf).niche_to_return_to(melted.niche)
    @shows(niche, melted.holding)
      and (every other: Niche { other == niche or @has_spared(other, old self) })
      and if (old @shelf).niches[niche] is none {
        @undoable is none
      } else {
        @remembers(niche, old self, true)
      }
      and @inspected is none
      and not @is_attended
  }

  // It's only refused for a newcomer that's kept, or for want of metal.
  claim if old @undoable is some(melted) {
    niche = (old @shelf).niche_to_return_to(melted.niche)
    if (old @shelf).is_kept(niche) {
      result == :kept_newcomer
    } else if melted.holding.mold.metal() > old @pot.ledger.melt + (old self).metal_at(niche) {
      result == :too_little_metal
    } else {
      result is none
    }
  }

  // It costs nothing that's kept or growing, and nothing at all while the shelf has room.
  claim every niche: Niche {
    if (old @shelf).is_kept(niche) { @has_spared(niche, old self) }
  }

  claim if (old @shelf).first_empty() is not none {
    every niche: Niche {
      (old @shelf).niches[niche] is none or @has_spared(niche, old self)
    }
  }

  claim identical(@pot.afloat, old @pot.afloat) and @pot.last_number == old @pot.last_number

  melted = @undoable else return none
  niche = @shelf.niche_to_return_to(melted.niche)
  newcomer = @as_melted(niche, true)
  if newcomer?.holding.is_kept == true { return :kept_newcomer }

  // Crystals may have grown on its metal since.
  if melted.holding.mold.metal() > @pot.ledger.melt + metal_in(newcomer?.holding) {
    return :too_little_metal
  }

  @relieve_attendant()
  @remelt(niche)
  @undoable = newcomer
  @cast(melted.holding, niche)
  none
}

pub fn World.forget_melt(edit self) { @undoable = none }

pub fn World.collection(self) -> Collection {
  claim @has_just(result)

  Collection {
    niches: List.filled_by(niche_count, niche => @holding_at(niche)),
    last_number: @pot.last_number,
    cooling: @pot.cooling,
    is_attended: @is_attended,
  }
}

// A world with an empty pot, and the collection cast from its melt.
pub fn World.restore(seed: Int, collection: Collection) -> World? {
  claim (result is not none) == collection.is_possible()
  claim if result is some(world) {
    world.has_just(collection)
      and world.pot.ledger.melt == total_metal - collection.niches.sum(metal_in)
      and world.pot.afloat.is_empty()
      and world.inspected is none
      and world.undoable is none
  }

  if not collection.is_possible() { return none }
  var world = World { ..World(seed), pot: Pot(seed, last_number: collection.last_number) }
  (world.pot.cooling, world.is_attended) = (collection.cooling, collection.is_attended)
  for niche, held in collection.niches {
    invariant every it: Niche {
      world.shows(it, if it < niche { collection.niches[it] } else { none })
    }

    invariant world.pot.ledger.melt == total_metal - collection.niches[..niche].sum(metal_in)
    invariant (world.pot.last_number, world.pot.cooling, world.is_attended)
      == (collection.last_number, collection.cooling, collection.is_attended)
    invariant world.pot.afloat.is_empty() and world.inspected is none and world.undoable is none

    if held is some(holding) { world.cast(holding, niche) }
  }

  world.scenery.follow_pot(world.pot, 1)
  world
}
