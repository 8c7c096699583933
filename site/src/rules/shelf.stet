// The display shelf. Its crystals are still in the pot's ledger, so they still count.
import ./ledger { CrystalId }
import ./territory { Placement }

pub const slot_count = 9

// A place on the shelf, counted along each row from the top left.
pub type Slot = Int where 0 <= it < slot_count

// A cluster that has been lifted, when its pot's clock stood at `lifted_at`. `placements` has where
// each of its crystals lay. They're numbered from 1.
pub data Specimen {
  number: Int,
  crystals: List<CrystalId>,
  placements: List<Placement>,
  lifted_at: Int,
  is_kept: Bool = false,
}

pub type Shelf { pub readonly slots: List<Specimen?> } where slots.size == slot_count

pub fn Shelf.new() -> Shelf { Shelf { slots: List.filled(slot_count, none) } }

pub spec fn Shelf.is_kept(self, slot: Slot) -> Bool { @slots[slot]?.is_kept == true }

pub spec fn Shelf.holds(self, slot: Slot, id: CrystalId) -> Bool {
  @slots[slot] is some(specimen) and specimen.crystals.has(id)
}

pub fn Shelf.first_empty(self) -> Slot? {
  claim every slot: Slot {
    if @slots[slot] is none { result is some(first) and first <= slot }
  }

  claim if result is some(slot) { @slots[slot] is none }

  Slot.of(try @slots.find_where(slot => slot is none))
}

// Where the next specimen should go: in an empty slot, or else in place of the oldest one that
// nobody has asked to keep.
pub fn Shelf.next_slot(self) -> Slot? {
  claim (result is none) == every slot in 0..slot_count { @slots[slot]?.is_kept == true }
  claim if result is some(slot) and @slots[slot] is some(displaced) {
    not displaced.is_kept and every other in 0..slot_count {
      @slots[other] is some(specimen) and (specimen.is_kept or specimen.number >= displaced.number)
    }
  }

  var oldest: (Slot, Int)? = none
  for slot in 0..slot_count {
    specimen = @slots[slot] else return slot
    if specimen.is_kept { continue }
    if oldest is some((_, number)) and number <= specimen.number { continue }
    oldest = (slot, specimen.number)
  }

  oldest.map(it => it.0)
}

// Where a specimen goes when its melt is undone. `own` is the slot that it had.
pub fn Shelf.slot_to_return_to(self, own: Slot) -> Slot {
  claim if @slots[own] is none or @slots.all(it => it is not none) {
    result == own
  } else {
    @slots[result] is none and every earlier in 0..result { @slots[earlier] is not none }
  }

  if @slots[own] is none { own } else { @first_empty() else own }
}

pub fn Shelf.put(edit self, slot: Slot, take specimen: Specimen) {
  require @slots[slot] is none

  @slots[slot] = specimen
}

pub fn Shelf.remove(edit self, slot: Slot) -> Specimen? { @slots[slot].take() }

pub fn Shelf.set_kept(edit self, slot: Slot, is_kept: Bool) {
  if edit @slots[slot] is some(specimen) { specimen.is_kept = is_kept }
}
