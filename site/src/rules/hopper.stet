// A hopper is one staircase of a crystal: terraces that climb outward from a single point. It only
// proposes where metal might freeze next. The ledger decides whether it does.
import random { Rng }
import ./cooling { Cooling, appetite, lead, sustains_spirals, ticks_per_terrace, tread_tenths }
import ./crystal { Site, riser }
import ./lattice { Rect, Side }
import ./ledger { CrystalId }
import ./terrace { Hand, Run, Treads, lap }

// What makes one staircase differ from another. `spread` is each side's tread, as a percentage of
// the usual one. It's fully grown when its width and height add up to `girth`. `flaw` is a screw
// dislocation, which winds its terraces into a spiral.
pub data Habit { spread: [Int; 4], girth: Int, flaw: Hand? }

pub fn Habit.random(edit rng: Rng) -> Habit {
  (north, east) = (rng.between(55, 145), rng.between(55, 145))
  Habit {
    spread: [north, east, 200 - north, 200 - east],
    girth: rng.between(115, 165),
    flaw: random_flaw(edit rng),
  }
}

fn random_flaw(edit rng: Rng) -> Hand? {
  if rng.below(2) == 0 { rng.choice(Hand.all) } else { none }
}

// `outline`, `treads` and `top` describe the last terrace that was planned. `rims` and `floors` are
// what has yet to freeze, from the lowest up.
pub type Hopper {
  pub readonly crystal: CrystalId,
  habit: Habit,
  outline: Rect,
  top: Int,
  treads: Treads = Treads { cells: [1; 4] },
  rims: List<Run> = [],
  floors: List<Run> = [],
  ticks_to_wait: Int = 6,
}

pub fn Hopper.new(crystal: CrystalId, foot: Site, habit: Habit) -> Hopper {
  Hopper { crystal, habit, outline: foot.footprint, top: foot.top }
}

fn Hopper.is_full_size(self) -> Bool { @outline.width() + @outline.height() >= @habit.girth }

// Once the rim stops stirring the melt, no fresh metal reaches the bottom of a deep hollow.
fn Hopper.can_fill(self) -> Bool {
  not @floors.is_empty() and (not @is_full_size() or @floors.size <= 2)
}

pub fn Hopper.is_growing(self) -> Bool {
  not @is_full_size() or not @rims.is_empty() or @can_fill()
}

// Plans another terrace, if it's time for one. `has_room` says whether an outline fits the pot.
pub fn Hopper.plan(edit self, cooling: Cooling, edit rng: Rng, has_room: fn(Rect) -> Bool) {
  @ticks_to_wait = min(@ticks_to_wait - 1, ticks_per_terrace(cooling))
  is_too_far_ahead = @rims.any(run => @top - run.rest.top >= (lead(cooling) - 1) * riser)
  if @ticks_to_wait > 0 or is_too_far_ahead or @is_full_size() { return }

  @ticks_to_wait = ticks_per_terrace(cooling)
  treads = @fit(@habit.next_treads(cooling, edit rng), has_room)
  @climb_outward(treads, cooling)
}

// A side that has no room rises as a sheer wall, and the hopper ends up that much smaller.
fn Hopper.fit(edit self, take treads: Treads, has_room: fn(Rect) -> Bool) -> Treads {
  var outline = @outline
  for side in Side.all {
    wider = outline.pushed(side, treads.on(side))
    if has_room(wider) {
      outline = wider
    } else {
      @habit.girth -= replace(edit treads.cells[Int(side)], 0)
    }
  }

  treads
}

fn Hopper.climb_outward(edit self, treads: Treads, cooling: Cooling) {
  outline = treads.around(@outline)
  @top += riser
  if sustains_spirals(cooling) and @habit.flaw is some(hand) {
    @rims += terrace.turn(@outline, treads, @treads, hand, @top)
    @floors.push(terrace.floor(@outline.grown(-lap), @top - riser + 1))
  } else {
    @rims += terrace.rim(outline, treads, @top)
    @floors.push(terrace.floor(@outline.grown(-lap), @top))
  }

  (@outline, @treads) = (outline, treads)
}

// Now and then a terrace is a broad landing.
fn Habit.next_treads(self, cooling: Cooling, edit rng: Rng) -> Treads {
  percent = if rng.below(6) == 0 { 180 } else { rng.between(80, 115) }
  tenths = tread_tenths(cooling) * percent / 100
  var cells = @spread
  for edit tread in cells { tread = max((tenths * tread + 500) / 1000, 1) }
  Treads { cells }
}

// The sites that ask for metal in this tick.
pub fn Hopper.hungry_sites(self, cooling: Cooling, edit rng: Rng) -> List<Site> {
  var ready = List<Site>()
  for at, run in @rims {
    if not must_wait(run.next_site(), @rims[..at]) { ready.push(run.next_site()) }
  }

  if @can_fill() and not must_wait(@floors[0].next_site(), @rims) {
    ready.push(@floors[0].next_site())
  }

  ready.filter(site => rng.below(100) < appetite(site.facing.part(), cooling))
}

// A site waits for the runs that are to lie beneath it or beside it.
fn must_wait(site: Site, earlier: [Run]) -> Bool {
  surroundings = site.footprint.grown(1)
  earlier.any(run => run.rest.top <= site.top and run.rest.footprint.overlaps(surroundings))
}

// Moves on from a site that has frozen, or that never can.
pub fn Hopper.cross_off(edit self, site: Site) {
  edit runs = if site.facing.part() == :face { @floors } else { @rims }
  at = runs.find_where(run => run.next_site() == site) else panic("the site wasn't asked for")
  runs[at].advance()
  if runs[at].is_done() { _ = runs.remove(at) }
}
