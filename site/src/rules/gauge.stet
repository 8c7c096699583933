// Where the metal has gone in the last few seconds, and which parts have gone short.
import ./crystal { Step }
import ./lattice { Part }
import ./ledger { Answer }

// How much of a tally is left after each tick.
const memory = 0.975

data Tally { metal: F64 = 0.0, asked: F64 = 0.0, starved: F64 = 0.0 }
Tally is vector

pub type Gauge { tallies: [Tally; 3] }

pub fn Gauge.new() -> Gauge { Gauge { tallies: [Tally {}; 3] } }

pub fn Gauge.record_tick(edit self, answers: [Answer], frozen: [Step]) {
  for edit tally in @tallies { tally *= memory }
  for step in frozen {
    @tallies[Int(step.site.facing.part())].metal += F64(step.metal())
  }

  for answer in answers {
    edit tally = @tallies[Int(answer.request.part())]
    tally.asked += 1.0
    if answer.outcome == :starved { tally.starved += 1.0 }
  }
}

// The shares all fall to 0 soon after growth stops.
pub fn Gauge.percent_to(self, part: Part) -> Int {
  total = max(@tallies[0].metal + @tallies[1].metal + @tallies[2].metal, 100.0)
  (@tallies[Int(part)].metal * 100.0 / total).round().to_int_clamped(0, 100)
}

pub proof fn shares_add_up(gauge: Gauge) {
  spec total = gauge.percent_to(:corner) + gauge.percent_to(:edge) + gauge.percent_to(:face)
  claim total == 100 or total == 0
}

pub fn Gauge.is_short(self, part: Part) -> Bool {
  tally = @tallies[Int(part)]
  tally.starved > 0.5 and tally.starved > tally.asked / 4.0
}
