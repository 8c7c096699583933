// Which of the crystals in the pot have locked together into clusters.
import ./crystal { Crystal, Step }
import ./ledger { CrystalId, Ledger }
import ./territory { Placement }

// Crystals that have locked together share a `cluster`, which is the id of one of them.
pub data Floating { placement: Placement, cluster: CrystalId }

pub type Afloat = Map<CrystalId, Floating>

pub fn lock(edit afloat: Afloat, one: CrystalId, other: CrystalId) {
  (kept, merged) = (afloat[one].cluster, afloat[other].cluster)
  for _, edit floating in afloat {
    if floating.cluster == merged { floating.cluster = kept }
  }
}

// Locks a crystal to each one that it cuts into, with any step from the `first` on.
pub fn lock_bitten(edit afloat: Afloat, ledger: Ledger, id: CrystalId, first: Int) {
  here = afloat[id].placement
  for step in ledger.crystal(id).steps[first..] {
    for other in afloat.keys() {
      if afloat[other].cluster == afloat[id].cluster { continue }
      if bites(step, here, ledger.crystal(other), afloat[other].placement) {
        lock(edit afloat, id, other)
      }
    }
  }
}

// Two rectangles overlap just when neither one's axes can tell them apart.
fn bites(step: Step, here: Placement, crystal: Crystal, there: Placement) -> Bool {
  reach = there.bounds_of(step.site.footprint, here)
  if not reach.overlaps(crystal.bounds) { return false }
  crystal.steps.any(
    rival => step.base < rival.site.top
      and rival.base < step.site.top
      and reach.overlaps(rival.site.footprint)
      and here.bounds_of(rival.site.footprint, there).overlaps(step.site.footprint)
  )
}
