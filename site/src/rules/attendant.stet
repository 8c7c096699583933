// The attendant works the pot for someone who would rather watch. It can do nothing that they
// can't.
import math
import random { Rng }
import shading { Vec2, direction, sqrt }
import ./cooling { Cooling, ticks_per_second }
import ./ledger { CrystalId, total_metal }
import ./pot { Pot }
import ./shelf { Niche, Shelf, niche_count }
import ./territory { pot_radius }

// Work at the pot, which a person and the attendant do alike.
pub type Chore = seed(Vec2) | cool(Cooling) | lift(CrystalId)

// The attendant melts a specimen without a question or an Undo, so that isn't a chore.
pub type Choice = chore(Chore) | remelt(Niche)

// It works through these rates in turn, so that every kind of crystal gets made.
const schedule: List<Cooling> = [75, 100, 60, 90, 35, 4, 4, 70, 95]
const ticks_per_rate = 40 * ticks_per_second

// A cluster that's still growing is lifted once the pot has lost this much heat since its first
// seed.
const ripe_age = 75_000

// A new cluster is started wherever there are this many cells to spare, unless the pot is crowded.
const elbow_room = 52
const crowd = 4

// `companions` are places for seeds that should lock with the last one.
pub type Attendant { rng: Rng, ticks: Int = 0, busy_until: Int = 0, companions: List<Vec2> = [] }

pub fn Attendant.new(seed: Int) -> Attendant { Attendant { rng: random.new(seed) } }

// Call this once in each tick.
pub fn Attendant.next_choice(edit self, pot: Pot, shelf: Shelf) -> Choice? {
  claim if result is some(:remelt(niche)) { not shelf.is_kept(niche) }

  @ticks += 1
  rate = schedule[@ticks / ticks_per_rate % schedule.size]
  if pot.cooling < rate { return :chore(:cool(pot.cooling + 1)) }
  if pot.cooling > rate { return :chore(:cool(pot.cooling - 1)) }
  if @ticks < @busy_until { return none }

  choice = @choose(pot, shelf)
  seconds = if choice is some(:chore(:lift(_))) { 7 } else { 2 }
  @busy_until = @ticks + seconds * ticks_per_second
  choice
}

fn Attendant.choose(edit self, pot: Pot, shelf: Shelf) -> Choice? {
  if @companions.pop() is some(place) { return :chore(:seed(place)) }
  if pot.ledger.melt < total_metal / 5 and heaviest_spare(pot, shelf) is some(niche) {
    return :remelt(niche)
  }

  place = roomy_place(pot, edit @rng)
  has_room = pot.afloat.size < crowd and pot.clearance(place) >= elbow_room
  if has_room and pot.ledger.melt >= total_metal / 50 {
    @companions = List.filled_by(@rng.below(3), _ => place + random_direction(edit @rng) * 26)
    return :chore(:seed(place))
  }

  if shelf.next_niche() is none { return none }
  :chore(:lift(try pot.afloat.keys().first_where(id => is_ripe(pot, id))))
}

fn is_ripe(pot: Pot, id: CrystalId) -> Bool {
  pot.heat_lost - pot.ledger.crystal(id).steps[0].frozen_at > ripe_age
    or not pot.cluster_of(id).any(member => pot.is_growing(member))
}

fn heaviest_spare(pot: Pot, shelf: Shelf) -> Niche? {
  claim if result is some(niche) { not shelf.is_kept(niche) }

  var spares = List<(Int, Niche)>()
  for niche in 0..niche_count {
    if shelf.niches[niche] is some(specimen) and not specimen.is_kept {
      spares.push((pot.metal_of(specimen), niche))
    }
  }

  spares.max().map(((_, niche)) => niche)
}

// The most open of a few places that are picked at random.
pub fn roomy_place(pot: Pot, edit rng: Rng) -> Vec2 {
  var places =
    List.filled_by(20, _ => random_direction(edit rng) * sqrt(F32(rng.float())) * pot_radius * 0.75)
  if places.all(place => pot.is_covered(place)) {
    open = pot.open_places()
    for edit place in places { place = rng.choice(open) else place }
  }

  // Any more room than it needs is no better, or the first seed would always hog the middle.
  places.max_by(place => min(pot.clearance(place), elbow_room + 12)) else panic("there are places")
}

fn random_direction(edit rng: Rng) -> Vec2 { direction(F32(rng.float() * math.tau)) }
