// The pot: the ledger of its metal, and the staircases that are growing in it.
import math
import random { Rng }
import shading { Vec2, direction }
import ./cooling { Cooling }
import ./crystal { Crystal, Site, Step, riser, seed_footprint }
import ./habit { Habit }
import ./hopper { Hopper }
import ./ledger {
  Answer, CrystalId, Ledger, Request, has_cause, has_gained, have_only_grown, is_in_order,
}
import ./locking {
  Afloat, Floating, are_locked, has_only_locked, is_fully_locked, is_locked_from, lie_still,
  lock_neighbors, locking_reach, stays_fully_locked,
}
import ./mold { Mold }
import ./shelf { Specimen }
import ./territory { Owner, Placement, Territory }

// Only this fraction of the melt can flow to the crystals in one tick. So metal runs short when
// many grow quickly, and sooner when the pot is low.
const flow_divisor = 2400
const least_flow = 60

// `heat_lost` is the pot's clock, which runs faster as the cooling does. `backlog` is metal that
// has flowed to the crystals and not yet frozen. It only piles up while a site is waiting for more.
// `last_number` is the latest that a specimen has been given, whether it was lifted or added.
pub type Pot {
  pub cooling: Cooling = 70,
  pub readonly ledger: Ledger = Ledger(),
  pub readonly afloat: Afloat = Map(),
  pub readonly heat_lost: Int = 0,
  pub readonly last_number: Int = 0,
  hoppers: List<Hopper> = [],
  territory: Territory = Territory(),
  backlog: Size = 0,
  rng: Rng,
}
  claim every id, _ in @afloat { @ledger.crystals.has(id) }
  claim is_fully_locked(@afloat, @ledger)
  claim every hopper in @hoppers { @afloat.has(hopper.crystal) }

pub fn Pot.new(seed: Int, last_number: Int = 0) -> Pot {
  Pot { last_number, rng: random.new(seed) }
}

// A seed only takes in open melt.
pub fn Pot.drop_seed(edit self, at: Vec2) -> CrystalId? {
  claim if result is some(id) {
    not (old @ledger).crystals.has(id)
      and @afloat.has(id)
      and @ledger.crystals.get(id) == Crystal(@heat_lost)
  }

  claim every id: CrystalId {
    result == id
      or (@afloat.has(id) == (old @afloat).has(id)
        and @ledger.crystals.get(id) == (old @ledger).crystals.get(id))
  }

  claim lie_still(old @afloat, @afloat)

  placement = Placement { origin: at, axis: direction(F32(@rng.float() * math.tau)) }
  if not placement.clears_wall(seed_footprint) or @territory.owner_at(at) is not none {
    return none
  }

  id = try @ledger.seed(@heat_lost)
  @afloat[id] = Floating { placement, cluster: id }
  lock_neighbors(edit @afloat, @ledger, id, 0)
  proof stays_fully_locked(old @afloat, old @ledger, @afloat, @ledger)
  @territory.occupy(placement, seed_footprint, Owner { crystal: id, level: riser })
  @hoppers.push(Hopper(id, @ledger.crystal(id).steps[0].site, Habit.random(edit @rng)))
  id
}

pub fn Pot.clearance(self, at: Vec2) -> Int { @territory.clearance(at) }
pub fn Pot.is_covered(self, at: Vec2) -> Bool { @territory.owner_at(at) is not none }
pub fn Pot.open_places(self) -> List<Vec2> { @territory.open_places() }

fn Pot.floating(self, id: CrystalId) -> Floating {
  @afloat.get(id) else panic("crystal {id} isn't in the pot")
}

// The crystal and all that are locked to it, directly or through others.
pub fn Pot.cluster_of(self, id: CrystalId) -> List<CrystalId> {
  claim every other: CrystalId { result.has(other) == are_locked(@afloat, id, other) }

  @afloat.keys().filter(other => @afloat.get(other)?.cluster == @afloat.get(id)?.cluster)
}

pub fn Pot.in_heaviest_cluster(self) -> CrystalId? {
  @afloat.keys().max_by(id => @ledger.weigh(@cluster_of(id)))
}

// Takes a crystal's whole cluster out of the melt, which ends its growth.
pub fn Pot.lift(edit self, id: CrystalId) -> Specimen {
  require @afloat.has(id)
  claim every other: CrystalId {
    result.crystals.has(other) == are_locked(old @afloat, id, other)
  }

  claim every other: CrystalId {
    @afloat.has(other) == ((old @afloat).has(other) and not result.crystals.has(other))
  }

  claim lie_still(old @afloat, @afloat) and identical(@ledger, old @ledger)
  claim result.lifted_at == @heat_lost and result.number == @last_number == old @last_number + 1

  crystals = @cluster_of(id)
  placements = crystals.map(member => @floating(member).placement)
  @afloat.retain((other, _) => not crystals.has(other))
  proof stays_fully_locked(old @afloat, old @ledger, @afloat, @ledger)
  @hoppers.retain(hopper => not crystals.has(hopper.crystal))
  @vacate(crystals)
  @last_number += 1
  Specimen { number: @last_number, crystals, placements, lifted_at: @heat_lost }
}

pub fn Pot.metal_of(self, specimen: Specimen) -> Int { @ledger.weigh(specimen.crystals) }

// The specimen has just the mold's crystals, step for step, with the same angles and times.
pub spec fn Pot.fits(self, specimen: Specimen, mold: Mold) -> Bool {
  identical(specimen.placements, mold.placements)
    and specimen.lifted_at == mold.lifted_at
    and specimen.crystals.size == mold.crystals.size
    and every at, id in specimen.crystals { @ledger.crystals.get(id) == mold.crystals[at] }
}

pub fn Pot.mold_of(self, specimen: Specimen) -> Mold {
  claim @fits(specimen, result)
  claim result.metal() == specimen.crystals.sum(id => @ledger.crystals.get(id)?.metal else 0)

  Mold {
    crystals: specimen.crystals.map(id => @ledger.crystal(id)),
    placements: specimen.placements,
    lifted_at: specimen.lifted_at,
  }
}

// The specimen is made of this pot's metal, and never lies in the pot. Its number isn't used again.
pub fn Pot.cast(edit self, mold: Mold, number: Int) -> Specimen {
  require mold.metal() <= @ledger.melt
  claim identical(self, Pot {
    ..old self,
    ledger: @ledger,
    last_number: max(old @last_number, number),
  })

  claim result.number == number and @fits(result, mold)
  claim @ledger.melt == old @ledger.melt - mold.metal()
  claim every id: CrystalId {
    if result.crystals.has(id) {
      @ledger.crystals.has(id) and not (old @ledger).crystals.has(id)
    } else {
      @ledger.crystals.get(id) == (old @ledger).crystals.get(id)
    }
  }

  var crystals = List<CrystalId>()
  for at, crystal in mold.crystals {
    invariant crystals.size == at
    invariant @ledger.melt == old @ledger.melt - mold.crystals[..at].sum(it => it.metal)

    crystals.push(@ledger.cast(crystal))
  }

  @last_number = max(@last_number, number)
  Specimen { number, crystals, placements: mold.placements, lifted_at: mold.lifted_at }
}

// A place has only one owner, so those that stay take over wherever they overlapped the leavers.
fn Pot.vacate(edit self, leavers: [CrystalId]) {
  claim identical(self, Pot { ..old self, territory: @territory })

  @territory.vacate(leavers)
  for id, floating in @afloat {
    for step in @ledger.crystal(id).steps {
      owner = Owner { crystal: id, level: step.site.top }
      @territory.occupy(floating.placement, step.site.footprint, owner)
    }
  }
}

pub fn Pot.remelt(edit self, specimen: Specimen) {
  require specimen.crystals.all(id => not @afloat.has(id))
  claim identical(self, Pot { ..old self, ledger: @ledger })
  claim every id: CrystalId {
    @ledger.crystals.get(id)
      == if specimen.crystals.has(id) { none } else { (old @ledger).crystals.get(id) }
  }

  for at, id in specimen.crystals {
    invariant every it: CrystalId {
      @ledger.crystals.get(it)
        == if specimen.crystals[..at].has(it) { none } else { (old @ledger).crystals.get(it) }
    }

    @ledger.remelt(id)
  }
}

pub fn Pot.is_growing(self, id: CrystalId) -> Bool { @hoppers.any(hopper => hopper.crystal == id) }

// The steps that froze in the last tick.
pub fn Pot.newest_steps(self) -> List<Step> {
  var newest = List<Step>()
  for id, _ in @afloat {
    steps = @ledger.crystal(id).steps
    newest.extend(steps[steps.partition_point(step => step.frozen_at < @heat_lost)..])
  }

  newest
}

// Moves on by one tick, and returns what became of each site that asked for metal.
pub fn Pot.tick(edit self) -> List<Answer> {
  claim is_in_order(result) and has_gained(old @ledger.crystals, @ledger.crystals, result)
  claim every answer in result { has_cause(answer, old @ledger.crystals, @ledger.crystals) }
  claim every id, crystal in old @ledger.crystals {
    @afloat.has(id) or @ledger.crystals[id].steps == crystal.steps
  }

  claim @heat_lost > old @heat_lost
  claim have_only_grown(old @ledger.crystals, @ledger.crystals, @heat_lost)
  claim has_only_locked(old @afloat, @afloat)

  @heat_lost += 30 + @cooling

  askers = @gather_requests()
  answers = @serve(askers.keys())
  for answer in answers {
    (id, site) = (answer.request.crystal, answer.request.site)
    asker = askers.get(answer.request) else panic("the ledger only answers what was asked")
    if answer.outcome == :starved {
      @hoppers[asker.hopper].keep_asking(asker.planned)
    } else {
      @hoppers[asker.hopper].cross_off(asker.planned)
    }

    if answer.outcome == :frozen {
      @territory.occupy(@floating(id).placement, site.footprint, Owner {
        crystal: id,
        level: site.top,
      })
    }
  }

  @replace_grown_hoppers()
  answers
}

fn Pot.replace_grown_hoppers(edit self) {
  claim identical(self, Pot { ..old self, hoppers: @hoppers, rng: @rng })

  grown = @hoppers.filter(hopper => not hopper.is_growing())
  @hoppers.retain(hopper => hopper.is_growing())
  for parent in grown {
    crystal = @ledger.crystal(parent.crystal)
    placement = @floating(parent.crystal).placement
    @hoppers += parent.buds(@cooling, edit @rng, corner => is_exposed(corner, crystal, placement))
  }
}

// Whether a corner really froze, is still on top, and has room around it for a bud.
fn is_exposed(corner: Site, crystal: Crystal, placement: Placement) -> Bool {
  level = crystal.level_under(corner.footprint) else return false
  corner.top - riser < level <= corner.top and placement.clears_wall(corner.footprint.grown(10))
}

// The index of the hopper that made a request, and the site as it was before any trimming.
data Asker { hopper: Int, planned: Site }

// A site that a neighbor has already reached is given up, and that's where the two crystals may
// lock.
fn Pot.gather_requests(edit self) -> Map<Request, Asker> {
  claim has_only_locked(old @afloat, @afloat)
  claim identical(@ledger, old @ledger) and @heat_lost == old @heat_lost
  claim every request, _ in result { @afloat.has(request.crystal) }

  var askers = Map<Request, Asker>()
  for index in 0..@hoppers.size {
    invariant has_only_locked(old @afloat, @afloat)

    invariant every request, _ in askers { (old @afloat).has(request.crystal) }

    id = @hoppers[index].crystal
    placement = @floating(id).placement
    @hoppers[index].plan(@cooling, edit @rng, outline => placement.clears_wall(outline))
    for site in @hoppers[index].hungry_sites(@cooling, edit @rng) {
      if @territory.owner_under(placement, site.footprint) is some(owner) and owner.crystal != id {
        @hoppers[index].cross_off(site)
        if is_in_contact(site, @ledger.crystal(id), owner) { @lock(id, owner.crystal) }
      } else {
        request = Request { crystal: id, site: @trimmed(site, id) }
        askers[request] = Asker { hopper: index, planned: site }
      }
    }
  }

  askers
}

// A strip of face spans its whole hollow, so it could run right through a neighbor that stands
// there.
fn Pot.trimmed(self, site: Site, id: CrystalId) -> Site {
  claim result.facing == site.facing and site.footprint.holds(result.footprint)
  claim site.facing.part() == :face or result == site

  if site.facing.part() != :face { return site }
  Site { ..site, footprint: @territory.trim(@floating(id).placement, site.footprint, id) }
}

// A terrace's plan runs on through its neighbor, but only where it has support has the crystal
// really got that far.
fn is_in_contact(site: Site, crystal: Crystal, neighbor: Owner) -> Bool {
  claim if result {
    any step in crystal.steps { site.footprint.overlaps(step.site.footprint) }
  }

  (neighbor.level - site.top).abs() <= locking_reach
    and crystal.level_under(site.footprint) is not none
}

fn Pot.lock(edit self, one: CrystalId, other: CrystalId) {
  claim has_only_locked(old @afloat, @afloat)
  claim identical(self, Pot { ..old self, afloat: @afloat })

  locking.lock(edit @afloat, one, other)
  proof stays_fully_locked(old @afloat, @ledger, @afloat, @ledger)
}

fn Pot.serve(edit self, requests: [Request]) -> List<Answer> {
  claim is_in_order(result) and has_gained(old @ledger.crystals, @ledger.crystals, result)
  claim every answer in result { has_cause(answer, old @ledger.crystals, @ledger.crystals) }
  claim have_only_grown(old @ledger.crystals, @ledger.crystals, @heat_lost)
  claim has_only_locked(old @afloat, @afloat) and @heat_lost == old @heat_lost
  claim every answer in result { requests.has(answer.request) }

  melt_before = @ledger.melt
  flow = max(melt_before / flow_divisor, least_flow)
  supply = min(flow + @backlog, melt_before)
  sizes_before = @afloat.keys().map(id => (id, @ledger.crystal(id).steps.size))
  answers = @ledger.serve(requests, supply, @heat_lost)
  for at, (id, size) in sizes_before {
    invariant has_only_locked(old @afloat, @afloat)
    invariant every done in 0..at {
      is_locked_from(sizes_before[done].1, sizes_before[done].0, @afloat, @ledger)
    }

    lock_neighbors(edit @afloat, @ledger, id, size)
  }

  proof stays_fully_locked(old @afloat, old @ledger, @afloat, @ledger)
  unspent = supply - (melt_before - @ledger.melt)
  is_short = answers.any(answer => answer.outcome == :starved)
  @backlog = if is_short { unspent } else { min(unspent, 4 * flow) }
  answers
}
