// The pot and the shelf together, all that can be done to them, and what's promised of each change.
// How they're drawn and animated is in scene/scenery.stet.
import shading { Vec2 }
import ./rules/attendant { Attendant, Chore }
import ./rules/collection { Collection, Holding, metal_in }
import ./rules/cooling { ticks_per_second }
import ./rules/crystal { seed_metal }
import ./rules/gauge { Gauge }
import ./rules/ledger { CrystalId, total_metal }
import ./rules/locking { are_locked }
import ./rules/mold { Mold }
import ./rules/pot { Pot }
import ./rules/shelf { Shelf, Slot, Specimen, slot_count }
import ./scene/scenery { Scenery }

// A specimen that a person has melted, as it was just before, and the niche that it had.
pub data Melted { holding: Holding, slot: Slot, is_displaced: Bool }

// `seed` started its random numbers, and tells it from other worlds. `undoable` is a person's
// latest melt, for as long as they can take it back. `scenery` is only told what has happened, and
// `unspent` is time that hasn't yet added up to a tick.
pub type World {
  pub readonly seed: Int,
  pub is_attended: Bool = false,
  pub readonly pot: Pot,
  pub readonly shelf: Shelf = Shelf(),
  pub readonly inspected: Slot? = none,
  pub readonly undoable: Melted? = none,
  pub readonly gauge: Gauge = Gauge(),
  pub scenery: Scenery = Scenery(),
  attendant: Attendant,
  unspent: F32 = 0,
}
  // The ledger's crystals are just those in the pot and on the shelf, and none is in two places.
  claim every id: CrystalId {
    @pot.ledger.crystals.has(id)
      == (@pot.afloat.has(id) or any slot: Slot { @shelf.holds(slot, id) })
  }
  claim every id: CrystalId {
    every slot: Slot {
      if @shelf.holds(slot, id) {
        not @pot.afloat.has(id)
          and every other: Slot { other == slot or not @shelf.holds(other, id) }
      }
    }
  }
  claim every slot: Slot {
    if @shelf.slots[slot] is some(specimen) { specimen.number <= @pot.lifts }
  }
  // No specimen is there twice: no two niches have one number, and none has the melted one's.
  claim every slot: Slot {
    if @shelf.slots[slot] is some(specimen) {
      every other: Slot {
        other == slot or @shelf.slots[other]?.number != specimen.number
      }
    }
  }
  claim if @undoable is some(melted) {
    melted.holding.number <= @pot.lifts
      and every slot: Slot { @shelf.slots[slot]?.number != melted.holding.number }
  }

pub fn World.new(seed: Int) -> World {
  World { seed, pot: Pot(seed), attendant: Attendant(seed + 1) }
}

// ## The words that the claims use

// The slot has the specimen that it had before, with the same steps in each of its crystals.
spec fn World.has_spared(self, slot: Slot, before: World) -> Bool {
  identical(@shelf.slots[slot], before.shelf.slots[slot])
    and every id, crystal in before.pot.ledger.crystals {
      if before.shelf.holds(slot, id) { @pot.ledger.crystals.get(id)?.steps == crystal.steps }
    }
}

// The shelf tells which specimen is the oldest by its number.
spec fn World.is_newest(self, slot: Slot) -> Bool {
  @shelf.slots[slot] is some(newest) and every other: Slot {
    if other != slot and @shelf.slots[other] is some(older) { older.number < newest.number }
  }
}

// The slot has that specimen, with its number and its mark, or both are empty.
spec fn World.shows(self, slot: Slot, held: Holding?) -> Bool {
  match (@shelf.slots[slot], held) {
    (some(specimen), some(holding)) => specimen.number == holding.number
      and specimen.is_kept == holding.is_kept
      and @pot.fits(specimen, holding.mold)
    (none, none) => true
    else => false
  }
}

// What can be undone is just the specimen that the slot had before, with its number and its mark.
spec fn World.remembers(self, slot: Slot, before: World, is_displaced: Bool) -> Bool {
  @undoable is some(melted)
    and (melted.slot, melted.is_displaced) == (slot, is_displaced)
    and before.shows(slot, melted.holding)
}

// The collection is all that would be saved of this world.
spec fn World.has_just(self, collection: Collection) -> Bool {
  (@pot.lifts, @pot.cooling, @is_attended)
      == (collection.lifts, collection.cooling, collection.is_attended)
    and every slot: Slot { @shows(slot, collection.niches[slot]) }
}

spec fn World.metal_at(self, slot: Slot) -> Int {
  specimen = @shelf.slots[slot] else return 0
  specimen.crystals.sum(id => @pot.ledger.crystals.get(id)?.metal else 0)
}

// The attendant has no business with a specimen that's kept, or with any while one is being looked
// at or a person has the pot.
spec fn World.is_safe(self, slot: Slot) -> Bool {
  @shelf.is_kept(slot) or @inspected is not none or not @is_attended
}

// ## Chores

pub type ChoreRefusal = no_room | too_little_metal | shelf_is_kept

// The niche whose specimen a chore would melt, just to make room.
pub fn World.displaced_by(self, chore: Chore) -> Slot? {
  if chore is not :lift(_) { return none }
  slot = try @shelf.next_slot()
  if @shelf.slots[slot] is none { none } else { slot }
}

// Does a chore for a person or for the attendant, or says why it can't be done.
pub fn World.perform(edit self, chore: Chore) -> ChoreRefusal? {
  // No chore melts a kept specimen. Its owner has to let it go first.
  claim every slot: Slot {
    if (old @shelf).is_kept(slot) { @has_spared(slot, old self) }
  }

  // A specimen goes just when `displaced_by` says so.
  claim every slot: Slot {
    if (old @shelf).slots[slot] is not none {
      @has_spared(slot, old self) == ((old self).displaced_by(chore) != slot)
    }
  }

  // A lift is only refused by a shelf of kept specimens. Otherwise the whole cluster is shelved.
  claim if chore is :lift(id) {
    match (old @shelf).next_slot() {
      none => result == :shelf_is_kept and identical(self, old self)
      some(slot) => result is none
        and @is_newest(slot)
        and @shelf.slots[slot]?.lifted_at == @pot.heat_lost
        and every other: CrystalId {
          @shelf.holds(slot, other) == are_locked(old @pot.afloat, id, other)
        }
    }
  }

  match chore {
    :seed(at) => return @drop_seed(at)
    :cool(cooling) => @pot.cooling = cooling
    :lift(id) => @lift(id, @shelf.next_slot() else return :shelf_is_kept)
  }

  none
}

fn World.drop_seed(edit self, at: Vec2) -> ChoreRefusal? {
  claim every slot: Slot { @has_spared(slot, old self) }

  if @pot.drop_seed(at) is none {
    return if @pot.ledger.melt < seed_metal { :too_little_metal } else { :no_room }
  }

  @scenery.show_seed(@pot, at)
  none
}

fn World.lift(edit self, id: CrystalId, slot: Slot) {
  claim every other: Slot { other == slot or @has_spared(other, old self) }
  claim @is_newest(slot) and @shelf.slots[slot]?.lifted_at == @pot.heat_lost
  claim every other: CrystalId {
    @shelf.holds(slot, other) == are_locked(old @pot.afloat, id, other)
  }

  @remelt(slot)
  specimen = @pot.lift(id)
  @shelf.put(slot, specimen)
  @scenery.show_lift(specimen, slot)
}

fn World.remelt(edit self, slot: Slot) {
  claim every other: Slot { other == slot or @has_spared(other, old self) }
  claim @shelf.slots[slot] is none and identical(@pot.afloat, old @pot.afloat)

  specimen = @shelf.remove(slot) else return
  @pot.remelt(specimen)
  if @inspected == slot { @inspected = none }
}

// ## Time, and the attendant

const tick_seconds: F32 = 1 / F32(ticks_per_second)

pub fn World.advance(edit self, seconds: F32) {
  // The attendant's melts can't be undone, and don't take the place of a person's.
  claim identical(@undoable, old @undoable)
  claim every slot: Slot {
    if (old self).is_safe(slot) { @has_spared(slot, old self) }
  }

  @scenery.follow_pot(@pot, seconds)
  @unspent += seconds
  while @unspent >= tick_seconds {
    invariant every slot: Slot {
      if (old self).is_safe(slot) { @is_safe(slot) and @has_spared(slot, old self) }
    }

    @unspent -= tick_seconds
    @tick()
  }

  @scenery.advance(seconds, @shelf, @inspected)
}

fn World.tick(edit self) {
  claim every slot: Slot {
    if (old self).is_safe(slot) { @is_safe(slot) and @has_spared(slot, old self) }
  }

  answers = @pot.tick()
  @gauge.record_tick(answers, @pot.newest_steps())
  @scenery.show_growth(@pot)

  // The attendant waits while the hearth is hidden, so that it can't melt what's being looked at.
  if not @is_attended or @inspected is not none { return }
  match @attendant.next_choice(@pot, @shelf) {
    some(:chore(chore)) => _ = @perform(chore)
    some(:remelt(slot)) => @remelt(slot)
    none => {}
  }
}

// ## What a person does

pub fn World.inspect(edit self, slot: Slot?) { @inspected = slot }

pub fn World.set_kept(edit self, slot: Slot, is_kept: Bool) { @shelf.set_kept(slot, is_kept) }

// Someone who works the pot takes it over from the attendant.
fn World.take_over(edit self) { (@inspected, @is_attended) = (none, false) }

// Does a chore for a person, who can undo it if it melts a specimen to make room.
pub fn World.work(edit self, chore: Chore) -> ChoreRefusal? {
  claim match (old self).displaced_by(chore) {
    some(slot) => @remembers(slot, old self, true)
    none => identical(@undoable, old @undoable)
  }

  claim every slot: Slot {
    if (old @shelf).slots[slot] is not none {
      @has_spared(slot, old self) == ((old self).displaced_by(chore) != slot)
    }
  }

  claim every slot: Slot {
    if (old @shelf).is_kept(slot) { @has_spared(slot, old self) }
  }

  @take_over()
  displaced = if @displaced_by(chore) is some(slot) { @as_melted(slot, true) } else { none }
  refusal = @perform(chore)
  if displaced is not none { @undoable = displaced }
  refusal
}

// Melts a specimen that a person has chosen, even a kept one, so ask them first.
pub fn World.melt_down(edit self, slot: Slot) {
  claim @shelf.slots[slot] is none
  claim every other: Slot { other == slot or @has_spared(other, old self) }
  claim if (old @shelf).slots[slot] is not none { @remembers(slot, old self, false) }

  @take_over()
  melted = @as_melted(slot, false) else return
  @remelt(slot)
  @undoable = melted
}

fn World.as_melted(self, slot: Slot, is_displaced: Bool) -> Melted? {
  claim @shows(slot, result?.holding) and metal_in(result?.holding) == @metal_at(slot)
  claim if result is some(melted) { (melted.slot, melted.is_displaced) == (slot, is_displaced) }

  Melted { holding: try @holding_at(slot), slot, is_displaced }
}

fn World.holding_at(self, slot: Slot) -> Holding? {
  claim @shows(slot, result)

  specimen = try @shelf.slots[slot]
  Holding { number: specimen.number, is_kept: specimen.is_kept, mold: @pot.mold_of(specimen) }
}

// ## Casting, by which a specimen is added, brought back or restored

// Puts a specimen in an empty niche, made from the melt.
fn World.cast(edit self, holding: Holding, slot: Slot) {
  proved require every other: Slot { @shelf.slots[other]?.number != holding.number }
  proved require @undoable?.holding.number != holding.number
  claim @shows(slot, holding) and @pot.ledger.melt == old @pot.ledger.melt - holding.mold.metal()
  claim every other: Slot { other == slot or @has_spared(other, old self) }
  claim every id, crystal in old @pot.ledger.crystals { @pot.ledger.crystals.get(id) == crystal }
  claim identical(self, World { ..old self, pot: @pot, shelf: @shelf, scenery: @scenery })
  claim identical(@pot.afloat, old @pot.afloat) and @pot.cooling == old @pot.cooling
  claim @pot.lifts == max(old @pot.lifts, holding.number)

  specimen = Specimen { ..@pot.cast(holding.mold, holding.number), is_kept: holding.is_kept }
  @shelf.put(slot, specimen)
  @scenery.show_cast(specimen, slot, holding.mold)
}

pub type AdditionRefusal = shelf_is_full | too_little_metal

// Casts a specimen from the melt, or says why it can't.
pub fn World.add(edit self, mold: Mold) -> AdditionRefusal? {
  claim match (old @shelf).first_empty() {
    none => result == :shelf_is_full
    some(_) if mold.metal() > old @pot.ledger.melt => result == :too_little_metal
    some(slot) => result is none
      and @shows(slot, Holding { number: @pot.lifts, is_kept: true, mold })
      and @pot.lifts == old @pot.lifts + 1
      and @pot.ledger.melt == old @pot.ledger.melt - mold.metal()
  }

  claim if result is none {
    @inspected is none and not @is_attended
  } else {
    identical(self, old self)
  }

  // Adding never melts anything.
  claim identical(@pot.afloat, old @pot.afloat) and every slot: Slot {
    if (old @shelf).slots[slot] is not none { @has_spared(slot, old self) }
  }

  slot = @shelf.first_empty() else return :shelf_is_full
  if mold.metal() > @pot.ledger.melt { return :too_little_metal }
  @cast(Holding { number: @pot.lifts + 1, is_kept: true, mold }, slot)
  @take_over()
  none
}

pub type UndoRefusal = kept_newcomer | too_little_metal

// Casts the specimen that a person melted last, if there is one, or says what's in the way.
pub fn World.undo(edit self) -> UndoRefusal? {
  claim if old @undoable is none { result is none }
  claim if old @undoable is none or result is not none { identical(self, old self) }

  // The specimen is back as it was, and only a newcomer that it displaces can be brought back next.
  claim if old @undoable is some(melted) and result is none {
    slot = (old @shelf).slot_to_return_to(melted.slot)
    @shows(slot, melted.holding)
      and (every other: Slot { other == slot or @has_spared(other, old self) })
      and if (old @shelf).slots[slot] is none {
        @undoable is none
      } else {
        @remembers(slot, old self, true)
      }
      and @inspected is none
      and not @is_attended
  }

  // It's only refused for a newcomer that's kept, or for want of metal.
  claim if old @undoable is some(melted) {
    slot = (old @shelf).slot_to_return_to(melted.slot)
    if (old @shelf).is_kept(slot) {
      result == :kept_newcomer
    } else if melted.holding.mold.metal() > old @pot.ledger.melt + (old self).metal_at(slot) {
      result == :too_little_metal
    } else {
      result is none
    }
  }

  // It costs nothing that's kept or growing, and nothing at all while the shelf has room.
  claim every slot: Slot {
    if (old @shelf).is_kept(slot) { @has_spared(slot, old self) }
  }

  claim if (old @shelf).first_empty() is not none {
    every slot: Slot {
      (old @shelf).slots[slot] is none or @has_spared(slot, old self)
    }
  }

  claim identical(@pot.afloat, old @pot.afloat) and @pot.lifts == old @pot.lifts

  melted = @undoable else return none
  slot = @shelf.slot_to_return_to(melted.slot)
  newcomer = @as_melted(slot, true)
  if newcomer?.holding.is_kept == true { return :kept_newcomer }

  // Crystals may have grown on its metal since.
  if melted.holding.mold.metal() > @pot.ledger.melt + metal_in(newcomer?.holding) {
    return :too_little_metal
  }

  @take_over()
  @remelt(slot)
  @undoable = newcomer
  @cast(melted.holding, slot)
  none
}

pub fn World.forget_melt(edit self) { @undoable = none }

pub fn World.collection(self) -> Collection {
  claim @has_just(result)

  Collection {
    niches: List.filled_by(slot_count, slot => @holding_at(slot)),
    lifts: @pot.lifts,
    cooling: @pot.cooling,
    is_attended: @is_attended,
  }
}

// A world with an empty pot, and the collection cast from its melt.
pub fn World.restore(seed: Int, collection: Collection) -> World? {
  claim (result is not none) == collection.is_possible()
  claim if result is some(world) {
    world.has_just(collection)
      and world.pot.ledger.melt == total_metal - collection.niches.sum(metal_in)
      and world.pot.afloat.is_empty()
      and world.inspected is none
      and world.undoable is none
  }

  if not collection.is_possible() { return none }
  var world = World { ..World(seed), pot: Pot(seed, lifts: collection.lifts) }
  (world.pot.cooling, world.is_attended) = (collection.cooling, collection.is_attended)
  for slot, held in collection.niches {
    invariant every it: Slot {
      world.shows(it, if it < slot { collection.niches[it] } else { none })
    }

    invariant world.pot.ledger.melt == total_metal - collection.niches[..slot].sum(metal_in)
    invariant (world.pot.lifts, world.pot.cooling, world.is_attended)
      == (collection.lifts, collection.cooling, collection.is_attended)
    invariant world.pot.afloat.is_empty() and world.inspected is none and world.undoable is none

    if held is some(holding) { world.cast(holding, slot) }
  }

  world.scenery.follow_pot(world.pot, 1)
  world
}
