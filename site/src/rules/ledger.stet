// All of the metal in the world, molten or frozen. Other modules can only move it through these
// methods, so whatever they propose, none is lost and a shortage is shared out in the right order.
import ./crystal { Crystal, Outcome, Site, seed_metal }
import ./lattice { Part }

pub const units_per_gram = 100
pub const total_metal = 15_000 * units_per_gram

pub type CrystalId = Int

pub type Ledger {
  pub readonly melt: Int,
  pub readonly crystals: Map<CrystalId, Crystal>,
  next_id: CrystalId,
}
  claim @melt + @crystals.values().sum(crystal => crystal.metal) == total_metal
  claim @melt >= 0
  claim every id, _ in @crystals { id < @next_id }

pub fn Ledger.new() -> Ledger { Ledger { melt: total_metal, crystals: Map(), next_id: 0 } }

pub fn Ledger.crystal(self, id: CrystalId) -> read Crystal {
  @crystals.get(id) else panic("crystal {id} has been melted")
}

pub fn Ledger.weigh(self, ids: [CrystalId]) -> Int { ids.sum(id => @crystal(id).metal) }

// The grams in the melt, and in the crystals. The crystals are weighed, and not worked out from the
// melt. One figure is rounded down and the other up, so that they add up as exactly as the units
// do.
pub fn Ledger.grams(self) -> (Int, Int) {
  claim result.0 + result.1 == 15_000
  claim 0 <= @melt - result.0 * units_per_gram < units_per_gram

  frozen = @crystals.map((_, crystal) => crystal.metal).sum()
  (@melt / units_per_gram, frozen.ceil_div(units_per_gram))
}

// Starts a crystal. Even its seed is made of the pot's own metal.
pub fn Ledger.seed(edit self, now: Int) -> CrystalId? {
  claim (result is none) == (old @melt < seed_metal)
  claim if result is some(id) {
    not (old @crystals).has(id) and @crystals.get(id) == Crystal(now)
  }

  claim every id: CrystalId { result == id or @crystals.get(id) == (old @crystals).get(id) }

  if @melt < seed_metal { none } else { @cast(Crystal(now)) }
}

// Makes a copy of a crystal, from just as much of the melt.
pub fn Ledger.cast(edit self, crystal: Crystal) -> CrystalId {
  require crystal.metal <= @melt
  claim @melt == old @melt - crystal.metal
  claim not (old @crystals).has(result) and @crystals.get(result) == crystal
  claim every id: CrystalId { result == id or @crystals.get(id) == (old @crystals).get(id) }

  @melt -= crystal.metal
  @crystals[@next_id] = crystal
  @next_id += 1
  @next_id - 1
}

pub fn Ledger.remelt(edit self, id: CrystalId) {
  claim not @crystals.has(id)
  claim every other: CrystalId {
    other == id or @crystals.get(other) == (old @crystals).get(other)
  }

  melted = @crystals.swap_remove(id) else return
  @melt += melted.metal
}

pub data Request { crystal: CrystalId, site: Site }
pub data Answer { request: Request, outcome: Outcome }

pub fn Request.part(self) -> Part { @site.facing.part() }

// Shares out at most `supply` units of the melt, among all the crystals at once.
pub fn Ledger.serve(edit self, requests: [Request], supply: Size, now: Int) -> List<Answer> {
  claim is_permutation(result.map(answer => answer.request), requests)
  claim is_in_order(result)

  // The answers are true: each crystal gains just the sites that are said to have frozen.
  claim has_gained(old @crystals, @crystals, result)
  claim have_only_grown(old @crystals, @crystals, now)
  claim every answer in result { has_cause(answer, old @crystals, @crystals) }

  // The supply isn't overdrawn, and it isn't held back either. If anything goes short, what's left
  // couldn't have filled one of those sites from the ground up.
  spec least_left = max(old @melt - supply, 0)
  claim @melt >= least_left
  claim if result.any(it => it.outcome == :starved) {
    any it in result {
      it.outcome == :starved and @melt - least_left < most_metal(it.request.site)
    }
  }

  reserve = max(@melt - supply, 0)
  queue = requests.sorted_by(request => request.part().rank)
  var answers = List<Answer>()
  var first_short: Request? = none
  for at, request in queue {
    invariant answers.map(answer => answer.request) == queue[..at]
    invariant @melt >= reserve
    invariant has_gained(old @crystals, @crystals, answers)
    invariant have_only_grown(old @crystals, @crystals, now)
    invariant every answer in answers { has_cause(answer, old @crystals, @crystals) }
    invariant match first_short {
      none => every it in answers { it.outcome != :starved }
      some(short) => answers.has(Answer { request: short, outcome: :starved })
        and @melt - reserve < most_metal(short.site)
        and is_cut_off_at(short.part(), answers)
        and every later in at..queue.size { short.part().rank <= queue[later].part().rank }
    }

    must_wait = first_short is some(short) and short.part().rank < request.part().rank
    outcome = if must_wait { Outcome.starved } else { @freeze(request, @melt - reserve, now) }
    if outcome == :starved and first_short is none { first_short = request }
    answers.push(Answer { request, outcome })
  }

  answers
}

fn Ledger.freeze(edit self, request: Request, supply: Int, now: Int) -> Outcome {
  require 0 <= supply <= @melt
  claim @melt >= old @melt - supply and @melt <= old @melt
  claim if result == :starved { supply < most_metal(request.site) }
  claim has_gained(old @crystals, @crystals, [Answer { request, outcome: result }])
  claim has_cause(Answer { request, outcome: result }, old @crystals, @crystals)
  claim have_only_grown(old @crystals, @crystals, now)

  if edit @crystals.get(request.crystal) is some(crystal) {
    before = crystal.metal
    outcome = crystal.freeze(request.site, supply, now)
    @melt -= crystal.metal - before
    return outcome
  }

  :unsupported
}

// No edge freezes while a corner goes short, and no face while a corner or an edge does.
pub spec fn is_in_order(answers: [Answer]) -> Bool {
  every short in answers {
    every fed in answers {
      if short.outcome == :starved and fed.outcome == :frozen {
        fed.request.part().rank <= short.request.part().rank
      }
    }
  }
}

// A site that's turned away for good really has no metal beneath it, or really is buried. So one
// that went short can't be passed off as either.
pub spec fn has_cause(
  answer: Answer,
  before: Map<CrystalId, Crystal>,
  after: Map<CrystalId, Crystal>,
) -> Bool {
  (id, site) = (answer.request.crystal, answer.request.site)
  match answer.outcome {
    :unsupported => not before.has(id)
      or every step in before[id].steps { not site.footprint.overlaps(step.site.footprint) }
    :buried => after.has(id) and any step in after[id].steps {
      site.footprint.overlaps(step.site.footprint) and step.site.top >= site.top
    }
    :frozen | :starved => true
  }
}

spec fn most_metal(site: Site) -> Int { site.footprint.area() * site.top }

spec fn is_cut_off_at(part: Part, answers: [Answer]) -> Bool {
  every it in answers {
    (it.outcome != :frozen or it.request.part().rank <= part.rank)
      and (it.outcome != :starved or it.request.part().rank >= part.rank)
  }
}

// No crystal has come or gone, no step has changed, and each new one froze at `now`.
pub spec fn have_only_grown(
  before: Map<CrystalId, Crystal>,
  after: Map<CrystalId, Crystal>,
  now: Int,
) -> Bool {
  (every id: CrystalId { after.has(id) == before.has(id) })
    and every id, crystal in before { after[id].has_grown_from(crystal, now) }
}

pub spec fn has_gained(
  before: Map<CrystalId, Crystal>,
  after: Map<CrystalId, Crystal>,
  answers: [Answer],
) -> Bool {
  every id, crystal in before {
    after.get(id) is some(grown)
      and grown.steps.map(step => step.site)
        == crystal.steps.map(step => step.site) + sites_frozen(answers, id)
  }
}

spec fn sites_frozen(answers: [Answer], id: CrystalId) -> [Site] {
  answers
    .filter(it => it.request.crystal == id and it.outcome == :frozen)
    .map(it => it.request.site)
}
