// The display shelf. Its crystals are still in the pot's ledger, so they still count.
import ./ledger { CrystalId }
import ./territory { Placement }

pub const niche_count = 9

// A place on the shelf, counted along each row from the top left.
pub type Niche = Int where 0 <= it < niche_count

// A cluster that has been lifted, when its pot's clock stood at `lifted_at`. `placements` has where
// each of its crystals lay. They're numbered from 1.
pub data Specimen {
  number: Int,
  crystals: List<CrystalId>,
  placements: List<Placement>,
  lifted_at: Int,
  is_kept: Bool = false,
}

pub type Shelf { pub readonly niches: List<Specimen?> } where niches.size == niche_count

pub fn Shelf.new() -> Shelf { Shelf { niches: List.filled(niche_count, none) } }

pub spec fn Shelf.is_kept(self, niche: Niche) -> Bool { @niches[niche]?.is_kept == true }

pub spec fn Shelf.holds(self, niche: Niche, id: CrystalId) -> Bool {
  @niches[niche] is some(specimen) and specimen.crystals.has(id)
}

pub fn Shelf.first_empty(self) -> Niche? {
  claim every niche: Niche {
    if @niches[niche] is none { result is some(first) and first <= niche }
  }

  claim if result is some(niche) { @niches[niche] is none }

  Niche.of(try @niches.find_where(it => it is none))
}

// Where the next specimen should go: in an empty niche, or else in place of the oldest one that
// nobody has asked to keep.
pub fn Shelf.next_niche(self) -> Niche? {
  claim (result is none) == every niche in 0..niche_count { @niches[niche]?.is_kept == true }
  claim if result is some(niche) and @niches[niche] is some(displaced) {
    not displaced.is_kept and every other in 0..niche_count {
      @niches[other] is some(specimen) and (specimen.is_kept or specimen.number >= displaced.number)
    }
  }

  var oldest: (Niche, Int)? = none
  for niche in 0..niche_count {
    specimen = @niches[niche] else return niche
    if specimen.is_kept { continue }
    if oldest is some((_, number)) and number <= specimen.number { continue }
    oldest = (niche, specimen.number)
  }

  oldest.map(it => it.0)
}

// Where a specimen goes when its melt is undone. `own` is the niche that it had.
pub fn Shelf.niche_to_return_to(self, own: Niche) -> Niche {
  claim if @niches[own] is none or @niches.all(it => it is not none) {
    result == own
  } else {
    @niches[result] is none and every earlier in 0..result { @niches[earlier] is not none }
  }

  if @niches[own] is none { own } else { @first_empty() else own }
}

pub fn Shelf.put(edit self, niche: Niche, take specimen: Specimen) {
  require @niches[niche] is none

  @niches[niche] = specimen
}

pub fn Shelf.remove(edit self, niche: Niche) -> Specimen? { @niches[niche].take() }

pub fn Shelf.set_kept(edit self, niche: Niche, is_kept: Bool) {
  if edit @niches[niche] is some(specimen) { specimen.is_kept = is_kept }
}
