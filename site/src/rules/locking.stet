// Which of the crystals in the pot have locked together into clusters.
import ./crystal { Crystal, Step, riser }
import ./ledger { CrystalId, Ledger }
import ./territory { Placement }

// Crystals that share no space still lock, if they meet within this many levels of each other.
pub const locking_reach = 5 * riser

// Crystals that have locked together share a `cluster`, which is the id of one of them.
pub data Floating { placement: Placement, cluster: CrystalId }

pub type Afloat = Map<CrystalId, Floating>

pub fn lock(edit afloat: Afloat, one: CrystalId, other: CrystalId) {
  claim has_only_locked(old afloat, afloat) and are_locked(afloat, one, other)

  (kept, merged) = (afloat[one].cluster, afloat[other].cluster)
  for _, edit floating in afloat {
    if floating.cluster == merged { floating.cluster = kept }
  }
}

// Locks a crystal to each one that it meets, with any step from the `first` on.
pub fn lock_neighbors(edit afloat: Afloat, ledger: Ledger, id: CrystalId, first: Int) {
  claim has_only_locked(old afloat, afloat)
  claim is_locked_from(first, id, afloat, ledger)

  steps = ledger.crystal(id).steps
  for at in first..steps.size {
    invariant has_only_locked(old afloat, afloat)
    invariant every done in first..at { is_locked_in(steps[done], id, afloat, ledger) }

    lock_in(edit afloat, ledger, id, steps[at])
  }
}

fn lock_in(edit afloat: Afloat, ledger: Ledger, id: CrystalId, step: Step) {
  claim has_only_locked(old afloat, afloat) and is_locked_in(step, id, afloat, ledger)

  met = newly_met(afloat, ledger, id, step)
  for at, other in met {
    invariant has_only_locked(old afloat, afloat)
    invariant every done in 0..at { are_locked(afloat, id, met[done]) }

    lock(edit afloat, id, other)
  }
}

// The crystals of other clusters that a step meets.
fn newly_met(afloat: Afloat, ledger: Ledger, id: CrystalId, step: Step) -> List<CrystalId> {
  claim afloat.has(id)
  claim every other: CrystalId {
    result.has(other)
      == (runs_into(step, id, other, afloat, ledger) and not are_locked(afloat, id, other))
  }

  own = afloat[id]
  var met = List<CrystalId>()
  for other, floating in afloat {
    invariant every it: CrystalId {
      met.has(it)
        == (not _rest.has(it)
          and runs_into(step, id, it, afloat, ledger)
          and not are_locked(afloat, id, it))
    }

    if floating.cluster == own.cluster { continue }
    if meets(step, own.placement, ledger.crystal(other), floating.placement) { met.push(other) }
  }

  met
}

fn meets(step: Step, here: Placement, crystal: Crystal, there: Placement) -> Bool {
  claim result == any rival in crystal.steps { steps_meet(step, here, rival, there) }

  reach = there.bounds_of(step.site.footprint, here)
  if not reach.overlaps(crystal.bounds) { return false }
  crystal.steps.any(
    rival => step.base < rival.site.top + locking_reach
      and rival.base < step.site.top + locking_reach
      and reach.overlaps(rival.site.footprint)
      and here.bounds_of(rival.site.footprint, there).overlaps(step.site.footprint)
  )
}

// Two steps meet if they're close enough in height, and neither one's axes can tell them apart.
spec fn steps_meet(step: Step, here: Placement, rival: Step, there: Placement) -> Bool {
  opaque
  step.base < rival.site.top + locking_reach
    and rival.base < step.site.top + locking_reach
    and there.bounds_of(step.site.footprint, here).overlaps(rival.site.footprint)
    and here.bounds_of(rival.site.footprint, there).overlaps(step.site.footprint)
}

pub spec fn are_locked(afloat: Afloat, one: CrystalId, other: CrystalId) -> Bool {
  afloat.has(one) and afloat.has(other) and afloat[one].cluster == afloat[other].cluster
}

// Whether a step of the crystal `id` meets any step of the `other`.
spec fn runs_into(
  step: Step,
  id: CrystalId,
  other: CrystalId,
  afloat: Afloat,
  ledger: Ledger,
) -> Bool {
  afloat.has(id)
    and afloat.has(other)
    and ledger.crystals.has(other)
    and any rival in ledger.crystals[other].steps {
      steps_meet(step, afloat[id].placement, rival, afloat[other].placement)
    }
}

// The crystal that has this step is locked to each one that the step meets.
spec fn is_locked_in(step: Step, id: CrystalId, afloat: Afloat, ledger: Ledger) -> Bool {
  every other, _ in afloat {
    if runs_into(step, id, other, afloat, ledger) { are_locked(afloat, id, other) }
  }
}

pub spec fn is_locked_from(first: Int, id: CrystalId, afloat: Afloat, ledger: Ledger) -> Bool {
  ledger.crystals.has(id) and every at, step in ledger.crystals[id].steps {
    at < first or is_locked_in(step, id, afloat, ledger)
  }
}

// Any two crystals that meet are in one cluster.
pub spec fn is_fully_locked(afloat: Afloat, ledger: Ledger) -> Bool {
  opaque
  every id, _ in afloat { is_locked_from(0, id, afloat, ledger) }
}

// Each crystal that's still afloat lies in the same place, along the same axes.
pub spec fn lie_still(before: Afloat, after: Afloat) -> Bool {
  every id, floating in before {
    if after.has(id) { identical(after[id].placement, floating.placement) }
  }
}

// No crystal has come, gone or moved, and no cluster has come apart.
pub spec fn has_only_locked(before: Afloat, after: Afloat) -> Bool {
  (every id: CrystalId { after.has(id) == before.has(id) })
    and lie_still(before, after)
    and every one, _ in before {
      every other, _ in before {
        if are_locked(before, one, other) { are_locked(after, one, other) }
      }
    }
}

// After a change, it's enough to have checked the new steps, since a meeting goes both ways.
pub proof fn stays_fully_locked(
  before: Afloat,
  ledger_before: Ledger,
  afloat: Afloat,
  ledger: Ledger,
) {
  require is_fully_locked(before, ledger_before)
  require every one, _ in afloat {
    every other, _ in afloat {
      if are_locked(before, one, other) { are_locked(afloat, one, other) }
    }
  }

  require every id, floating in afloat {
    if before.has(id) {
      identical(floating.placement, before[id].placement)
        and is_locked_from(ledger_before.crystals[id].steps.size, id, afloat, ledger)
        and ledger.crystals[id].starts_with(ledger_before.crystals[id])
    } else {
      is_locked_from(0, id, afloat, ledger)
    }
  }

  claim is_fully_locked(afloat, ledger)

  prove every one, here in afloat {
    every other, there in afloat {
      every at, step in ledger.crystals[one].steps {
        every rival_at, rival in ledger.crystals[other].steps {
          if steps_meet(step, here.placement, rival, there.placement) {
            are_locked(afloat, one, other)
          }
        }
      }
    }
  } by {
    prove runs_into(step, one, other, afloat, ledger)
      and runs_into(rival, other, one, afloat, ledger)
    if before.has(one)
        and before.has(other)
        and at < ledger_before.crystals[one].steps.size
        and rival_at < ledger_before.crystals[other].steps.size {
      prove step == ledger_before.crystals[one].steps[at]
        and rival == ledger_before.crystals[other].steps[rival_at]
      prove runs_into(step, one, other, before, ledger_before)
    }
  }
}
