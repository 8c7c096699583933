// A crystal is the list of its steps, in the order in which they froze. A new step settles onto the
// highest metal beneath it, so it can overhang, but it can't float or cut into another.
import ./lattice { Facing, Rect }
import ./relief { Relief }

// How many levels a terrace stands above the one inside it.
pub const riser = 4
pub const seed_footprint: Rect = Rect.around(0, 0, 2)
pub const seed_metal = 64

// A place where metal might freeze, up to the level `top`.
pub data Site { footprint: Rect, top: Int, facing: Facing = Facing {} }

// `frozen_at` is how much heat the pot had lost when the step froze.
pub data Step { site: Site, base: Int, frozen_at: Int }

// One unit of metal fills one cell to a depth of one level.
pub fn Step.metal(self) -> Int { @site.footprint.area() * (@site.top - @base) }

pub fn Step.rests_on(self, other: Step) -> Bool {
  @base == other.site.top and @site.footprint.overlaps(other.site.footprint)
}

pub fn Step.is_clear_of(self, earlier: Step) -> Bool {
  @base >= earlier.site.top or not @site.footprint.overlaps(earlier.site.footprint)
}

pub fn Step.is_seed(self) -> Bool {
  @site == Site { footprint: seed_footprint, top: riser } and @base == 0
}

pub type Crystal {
  pub readonly steps: List<Step>,
  pub readonly metal: Int,
  pub readonly bounds: Rect,
}
  claim every step in @steps { 0 <= step.base < step.site.top }
  claim @metal > 0 and @metal == @steps.sum(step => step.metal())
  claim every step in @steps { @bounds.holds(step.site.footprint) }
  claim @steps.size > 0 and @steps[0].is_seed()
  // Every step but the seed rests on an earlier one.
  claim every later in 1..@steps.size {
    any earlier in 0..later { @steps[later].rests_on(@steps[earlier]) }
  }
  // No two steps share any space, so no metal is counted twice.
  claim every later in 0..@steps.size {
    every earlier in 0..later { @steps[later].is_clear_of(@steps[earlier]) }
  }

pub fn Crystal.new(frozen_at: Int) -> Crystal {
  claim result.metal == seed_metal and result.steps.size == 1
  claim result.steps[0].frozen_at == frozen_at

  seed = Step { site: Site { footprint: seed_footprint, top: riser }, base: 0, frozen_at }
  Crystal { steps: [seed], metal: seed_metal, bounds: seed_footprint }
}

// The crystal that has just these steps, if they keep to the rules.
pub fn Crystal.of(steps: [Step]) -> Crystal? {
  claim (result is not none) == could_have_grown(steps)
  claim if result is some(crystal) { crystal.steps == steps }

  if not (try steps.first()).is_seed() { return none }
  var bounds = seed_footprint
  for step in steps { bounds = bounds.joined(step.site.footprint) }

  var relief = Relief(bounds)
  for at, step in steps {
    invariant is_relief_of(relief, steps, at)
    invariant every done in 1..at { lies_well(steps, done) }

    if at > 0 and not is_settled(steps, at, relief) { return none }
    relief.fill(step.site.footprint, step.site.top)
  }

  Crystal { steps, metal: steps.sum(step => step.metal()), bounds }
}

// Whether a step sits right on top of the highest metal beneath it.
fn is_settled(steps: [Step], at: Int, relief: Relief) -> Bool {
  proved require 0 < at < steps.size and is_relief_of(relief, steps, at)
  proved require every earlier in 0..at { steps[earlier].site.top > 0 }
  claim result == lies_well(steps, at)

  step = steps[at]
  highest = relief.highest_in(step.site.footprint)

  // An earlier step that it overlaps has a cell in common with it, which stands at least that high.
  prove every earlier in 0..at {
    if step.site.footprint.overlaps(steps[earlier].site.footprint) {
      steps[earlier].site.top <= highest
    }
  } by {
    spec x = max(step.site.footprint.left, steps[earlier].site.footprint.left)
    spec y = max(step.site.footprint.top, steps[earlier].site.footprint.top)
    prove steps[earlier].site.top <= relief.level_at(x, y) <= highest
  }

  step.base == highest and 0 < step.base < step.site.top
}

spec fn could_have_grown(steps: [Step]) -> Bool {
  steps.size > 0 and steps[0].is_seed() and every at in 1..steps.size { lies_well(steps, at) }
}

spec fn lies_well(steps: [Step], at: Int) -> Bool {
  0 < steps[at].base < steps[at].site.top
    and (any earlier in 0..at { steps[at].rests_on(steps[earlier]) })
    and every earlier in 0..at { steps[at].is_clear_of(steps[earlier]) }
}

// Each cell is at the top of the highest step that covers it, among the first `count`.
spec fn is_relief_of(relief: Relief, steps: [Step], count: Int) -> Bool {
  every x: Int {
    every y: Int {
      (every at in 0..count {
        if steps[at].site.footprint.has(x, y) { steps[at].site.top <= relief.level_at(x, y) }
      })
        and (relief.level_at(x, y) == 0 or any at in 0..count {
          steps[at].site.footprint.has(x, y) and steps[at].site.top == relief.level_at(x, y)
        })
    }
  }
}

// It has all of its earlier steps, just as they were.
pub spec fn Crystal.starts_with(self, earlier: Crystal) -> Bool {
  earlier.steps.size <= @steps.size and every at, step in earlier.steps { @steps[at] == step }
}

pub spec fn Crystal.has_grown_from(self, earlier: Crystal, now: Int) -> Bool {
  @starts_with(earlier)
    and every at in earlier.steps.size..@steps.size { @steps[at].frozen_at == now }
}

// The level of the highest metal under a footprint, if there is any.
pub fn Crystal.level_under(self, footprint: Rect) -> Int? {
  claim every step in @steps {
    if footprint.overlaps(step.site.footprint) { result is some(level) and step.site.top <= level }
  }

  claim if result is some(level) {
    any step in @steps {
      step.site.top == level and footprint.overlaps(step.site.footprint)
    }
  }

  var highest: Int? = none
  for step in @steps {
    if footprint.overlaps(step.site.footprint) {
      highest = max(highest else step.site.top, step.site.top)
    }
  }

  highest
}

// What became of a site: it froze, it had nothing beneath it, other metal already reached that
// high, or there was too little metal for it.
pub type Outcome = frozen | unsupported | buried | starved

// Freezes a step at the site, if it fits there and takes no more metal than `supply`.
pub fn Crystal.freeze(edit self, site: Site, supply: Int, now: Int) -> Outcome {
  spec under = old @level_under(site.footprint)
  claim (result == :unsupported) == (under is none)
  claim if under is some(base) {
    (result == :buried) == (base >= site.top)
      and (result == :starved)
        == (base < site.top and site.footprint.area() * (site.top - base) > supply)
  }

  claim if result == :frozen {
    under is some(base)
      and @steps == old @steps + [Step { site, base, frozen_at: now }]
      and 0 < @metal - old @metal <= supply
  } else {
    identical(self, old self)
  }

  base = @level_under(site.footprint) else return :unsupported
  if base >= site.top { return :buried }
  step = Step { site, base, frozen_at: now }
  if step.metal() > supply { return :starved }
  @steps.push(step)
  @metal += step.metal()
  @bounds = @bounds.joined(site.footprint)
  :frozen
}
