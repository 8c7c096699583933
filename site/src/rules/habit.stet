// What makes one staircase differ from another.
import random { Rng }
import ./cooling { Cooling, sustains_spirals, tread_tenths }
import ./lattice { Facing, Side }
import ./terrace { Hand, Treads }

// A staircase any smaller than this doesn't bud, so every crystal stops growing in the end.
const least_budding_girth = 78

// `spread` is each side's tread, as a percentage of the usual one. A staircase is fully grown when
// its width and height add up to `girth`. `flaw` is a screw dislocation, which winds its terraces
// into a spiral, and `heading` is the way that a bud points from its parent.
pub data Habit { spread: [Int; 4], girth: Int, flaw: Hand?, heading: Facing = Facing {} }

pub fn Habit.random(edit rng: Rng) -> Habit {
  (north, east) = (rng.between(55, 145), rng.between(55, 145))
  Habit {
    spread: [north, east, 200 - north, 200 - east],
    girth: rng.between(115, 160),
    flaw: random_flaw(edit rng),
  }
}

// A corner that points back into the parent has no fresh melt to grow into.
pub fn Habit.can_bud(self, corner: Facing) -> Bool {
  @girth >= least_budding_girth and corner != Facing { x: -@heading.x, y: -@heading.y }
}

// A bud is smaller than its parent, and spreads mostly away from it.
pub fn Habit.of_bud(self, corner: Facing, edit rng: Rng) -> Habit {
  var spread = [0; 4]
  for side in Side.all {
    is_outward = side.x * corner.x + side.y * corner.y > 0
    spread[Int(side)] = if is_outward { rng.between(85, 130) } else { rng.between(55, 95) }
  }

  Habit {
    spread,
    girth: @girth * rng.between(45, 72) / 100,
    flaw: random_flaw(edit rng),
    heading: corner,
  }
}

fn random_flaw(edit rng: Rng) -> Hand? {
  if rng.below(2) == 0 { rng.choice(Hand.all) } else { none }
}

// The way that the next terrace winds, or none if it's a closed rim.
pub fn Habit.winding(self, cooling: Cooling) -> Hand? {
  if sustains_spirals(cooling) { @flaw } else { none }
}

// A spiral's turns are even and open. Rims vary, and now and then one is a broad landing.
pub fn Habit.next_treads(self, cooling: Cooling, edit rng: Rng) -> Treads {
  percent = if @winding(cooling) is not none {
    145
  } else if rng.below(6) == 0 {
    180
  } else {
    rng.between(75, 110)
  }

  tenths = tread_tenths(cooling) * percent / 100
  var cells = @spread
  for edit tread in cells { tread = max((tenths * tread + 500) / 1000, 1) }
  Treads { cells }
}
