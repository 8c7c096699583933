// Where the metal has gone in the last few seconds, and which parts have gone short.
import ./crystal { Step }
import ./lattice { Part }
import ./ledger { Answer }

// How much of a tally is left after each tick.
const memory = 0.975

// Nothing has frozen lately once the tallies have faded below this, which is less than any step.
const faintest = 0.5

data Tally { metal: F64 = 0.0, asked: F64 = 0.0, starved: F64 = 0.0 }
Tally is vector

pub type Gauge { tallies: [Tally; 3] }

pub fn Gauge.new() -> Gauge { Gauge { tallies: [Tally {}; 3] } }

pub fn Gauge.record_tick(edit self, answers: [Answer], frozen: [Step]) {
  for edit tally in @tallies { tally *= memory }
  for step in frozen {
    @tallies[Int(step.site.facing.part())].metal += F64(step.metal())
  }

  for answer in answers {
    edit tally = @tallies[Int(answer.request.part())]
    tally.asked += 1.0
    if answer.outcome == :starved { tally.starved += 1.0 }
  }
}

// The shares all drop to 0 soon after growth stops.
pub fn Gauge.percent_to(self, part: Part) -> Int {
  if @tallies[0].metal + @tallies[1].metal + @tallies[2].metal < faintest { return 0 }

  // In whole numbers, rounding can't lose a point.
  millionths = [@tallies[0].millionths(), @tallies[1].millionths(), @tallies[2].millionths()]
  percents(millionths)[Int(part)]
}

fn Tally.millionths(self) -> Size { (@metal * 1e6).to_int_clamped(0, 1 << 50) }

// Rounds each share down, and gives the points that are left to those that lost the most.
fn percents(amounts: [Size; 3]) -> [Int; 3] {
  spec whole = amounts[0] + amounts[1] + amounts[2]
  claim result[0] + result[1] + result[2] == if whole == 0 { 0 } else { 100 }

  // Each is less than a point from its true share.
  claim every at in 0..3 {
    whole == 0 or -whole < result[at] * whole - 100 * amounts[at] < whole
  }

  total = amounts[0] + amounts[1] + amounts[2]
  if total == 0 { return [0; 3] }
  var shares = [100 * amounts[0] / total, 100 * amounts[1] / total, 100 * amounts[2] / total]
  var lost = [100 * amounts[0] % total, 100 * amounts[1] % total, 100 * amounts[2] % total]
  while shares[0] + shares[1] + shares[2] < 100 {
    invariant shares[0] + shares[1] + shares[2] <= 100
    invariant every at in 0..3 {
      lost[at] == 100 * amounts[at] - shares[at] * total and -total < lost[at] < total
    }

    most = if lost[0] >= max(lost[1], lost[2]) { 0 } else if lost[1] >= lost[2] { 1 } else { 2 }
    shares[most] += 1
    lost[most] -= total
  }

  shares
}

pub proof fn shares_add_up(gauge: Gauge) {
  spec total = gauge.percent_to(:corner) + gauge.percent_to(:edge) + gauge.percent_to(:face)
  claim total == 100 or total == 0
}

pub fn Gauge.is_short(self, part: Part) -> Bool {
  tally = @tallies[Int(part)]
  tally.starved > 0.5 and tally.starved > tally.asked / 4.0
}
