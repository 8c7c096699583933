// A hopper is one staircase of a crystal: terraces that climb outward from a single point. It only
// proposes where metal might freeze next. The ledger decides whether it does.
import random { Rng }
import ./cooling { Cooling, appetite, budding, fills_any_hollow, is_fast, lead, ticks_per_terrace }
import ./crystal { Site, riser }
import ./habit { Habit }
import ./lattice { Rect, Side }
import ./ledger { CrystalId }
import ./terrace { Run, Treads, lap }

// A hopper flares outward to its full size. If its faces have kept up, it's then crowned with a
// stepped pyramid. If they haven't, its corners may bud.
type Stage = flaring | finishing | crowning | grown

// Each terrace of a crown is a narrow rim around a flat face.
const crown_tread = 7
const crown_rim = 2

// `outline`, `treads` and `top` describe the last terrace that was planned. `rims` and `floors` are
// what has yet to freeze, from the lowest up. `starved` has the sites that went short just now.
pub type Hopper {
  pub readonly crystal: CrystalId,
  habit: Habit,
  outline: Rect,
  top: Int,
  treads: Treads = Treads { cells: [1; 4] },
  rims: List<Run> = [],
  floors: List<Run> = [],
  starved: List<Site> = [],
  stage: Stage = :flaring,
  ticks_to_wait: Int = 6,
}

pub fn Hopper.new(crystal: CrystalId, foot: Site, habit: Habit) -> Hopper {
  Hopper { crystal, habit, outline: foot.footprint, top: foot.top }
}

pub fn Hopper.is_growing(self) -> Bool { @stage != :grown }

fn Hopper.is_idle(self, cooling: Cooling) -> Bool { @rims.is_empty() and not @can_fill(cooling) }

// Once the rim stops stirring the melt, fresh metal is slow to reach the bottom of a deep hollow.
fn Hopper.can_fill(self, cooling: Cooling) -> Bool {
  not @floors.is_empty() and (@stage == :flaring or @floors.size <= 2 or fills_any_hollow(cooling))
}

// Plans another terrace, if it's time for one. `has_room` says whether an outline fits the pot.
pub fn Hopper.plan(edit self, cooling: Cooling, edit rng: Rng, has_room: fn(Rect) -> Bool) {
  @ticks_to_wait = min(@ticks_to_wait - 1, ticks_per_terrace(cooling))
  match @stage {
    :flaring if @ticks_to_wait <= 0 and not @is_too_far_ahead(cooling) => {
      treads = @fit(@habit.next_treads(cooling, edit rng), has_room)
      @climb_outward(treads, cooling)
      @ticks_to_wait = ticks_per_terrace(cooling)
    }
    :finishing if @is_idle(cooling) => @stage = if @floors.is_empty() { :crowning } else { :grown }
    :crowning if @is_idle(cooling) => @climb_inward()
    else => {}
  }
}

fn Hopper.is_too_far_ahead(self, cooling: Cooling) -> Bool {
  @rims.any(run => @top - run.rest.top >= (lead(cooling) - 1) * riser)
}

// A side that has no room rises as a sheer wall, and the hopper ends up that much smaller.
fn Hopper.fit(edit self, take treads: Treads, has_room: fn(Rect) -> Bool) -> Treads {
  var outline = @outline
  for side in Side.all {
    wider = outline.pushed(side, treads.on(side))
    if has_room(wider) {
      outline = wider
    } else {
      @habit.girth -= replace(edit treads.cells[Int(side)], 0)
    }
  }

  treads
}

fn Hopper.climb_outward(edit self, treads: Treads, cooling: Cooling) {
  outline = treads.around(@outline)
  @top += riser
  if @habit.winding(cooling) is some(hand) {
    @rims += terrace.turn(@outline, treads, @treads, hand, @top)
    @floors.push(terrace.floor(@outline.grown(-lap), @top - riser + 1))
  } else {
    @rims += terrace.rim(outline, treads, @top)
    @floors.push(terrace.floor(@outline.grown(-lap), @top))
  }

  (@outline, @treads) = (outline, treads)
  if outline.width() + outline.height() >= @habit.girth { @stage = :finishing }
}

fn Hopper.climb_inward(edit self) {
  outline = @outline.grown(-crown_tread)
  hollow = outline.grown(-crown_rim)
  if hollow.is_empty() {
    @stage = :grown
    return
  }

  (@outline, @top) = (outline, @top + riser)
  @rims += terrace.rim(outline, Treads { cells: [crown_rim - lap; 4] }, @top)
  @floors.push(terrace.floor(hollow, @top))
}

// The hoppers that start from this one's exposed corners, once it's grown. Each is part of the same
// crystal, and so shares its axes.
pub fn Hopper.buds(
  self,
  cooling: Cooling,
  edit rng: Rng,
  is_exposed: fn(Site) -> Bool,
) -> List<Hopper> {
  var buds = List<Hopper>()
  for side in Side.all {
    next = side.turned(1)
    facing = side.corner_with(next)
    foot = Site { footprint: @outline.strip(side, 3).strip(next, 3), top: @top, facing }
    if @habit.can_bud(facing) and rng.below(100) < budding(cooling) and is_exposed(foot) {
      buds.push(Hopper(@crystal, foot, @habit.of_bud(facing, edit rng)))
    }
  }

  buds
}

// The sites that have nothing to wait for but metal.
pub fn Hopper.ready_sites(self, cooling: Cooling) -> List<Site> {
  var ready = List<Site>()
  for at, run in @rims {
    if not must_wait(run.next_site(), @rims[..at]) { ready.push(run.next_site()) }
  }

  if @can_fill(cooling) and not must_wait(@floors[0].next_site(), @rims) {
    ready.push(@floors[0].next_site())
  }

  ready
}

// The sites that ask for metal in this tick. One that has gone short asks in every tick, or a
// lesser part could take the metal that was piling up for it.
pub fn Hopper.hungry_sites(edit self, cooling: Cooling, edit rng: Rng) -> List<Site> {
  // The ledger can only put a corner or an edge first if it has asked.
  claim every site in old @ready_sites(cooling) {
    if is_fast(cooling) and site.facing.part() != :face { result.has(site) }
  }

  ready = @ready_sites(cooling)
  starved = replace(edit @starved, [])
  ready.filter(site => rng.below(100) < appetite(site.facing.part(), cooling) or starved.has(site))
}

// A site waits for the runs that are to lie beneath it or beside it.
fn must_wait(site: Site, earlier: [Run]) -> Bool {
  surroundings = site.footprint.grown(1)
  earlier.any(run => run.rest.top <= site.top and run.rest.footprint.overlaps(surroundings))
}

pub fn Hopper.keep_asking(edit self, site: Site) { @starved.push(site) }

// Moves on from a site that has frozen, or that never can.
pub fn Hopper.cross_off(edit self, site: Site) {
  edit runs = if site.facing.part() == :face { @floors } else { @rims }
  at = runs.find_where(run => run.next_site() == site) else panic("the site wasn't asked for")
  runs[at].advance()
  if runs[at].is_done() { _ = runs.remove(at) }
}
