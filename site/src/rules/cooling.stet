// How the rate of cooling sets the pace of each part of a crystal. Corners and edges shed heat into
// the melt around them, so they speed up as it cools, and take the metal that a face would have
// had.
import ./lattice { Part }

pub const ticks_per_second = 20

pub type Cooling = Int where 0 <= it <= 100

pub fn is_fast(cooling: Cooling) -> Bool { cooling >= 50 }

// Goes from `slow` to `fast` as the cooling goes from 0 to 100.
fn between(slow: Int, fast: Int, cooling: Cooling) -> Int { slow + (fast - slow) * cooling / 100 }

// The chance in a hundred that a part asks for metal in any one tick. Fast cooling leaves nothing
// to chance for corners and edges, or a lesser part could take their share of a shortage.
pub fn appetite(part: Part, cooling: Cooling) -> Int {
  match part {
    :corner | :edge if is_fast(cooling) => 100
    :corner => between(30, 100, cooling)
    :edge => between(45, 100, cooling)
    :face => 2 + 98 * (100 - cooling).pow(4) / 100.pow(4)
  }
}

pub fn ticks_per_terrace(cooling: Cooling) -> Int { between(80, 16, cooling) }

// How many terraces can be unfinished at once, which is how far the corners can run ahead.
pub fn lead(cooling: Cooling) -> Int { between(1, 4, cooling) }

// A typical tread, in tenths of a cell.
pub fn tread_tenths(cooling: Cooling) -> Int { between(55, 26, cooling) }

// The chance in a hundred that a finished rim's corner runs on, and starts a staircase of its own.
pub fn budding(cooling: Cooling) -> Int { between(-15, 80, cooling) }

// Only hurried growth keeps a flaw alive. Otherwise the next terrace closes over it.
pub fn sustains_spirals(cooling: Cooling) -> Bool { is_fast(cooling) }

pub fn fills_any_hollow(cooling: Cooling) -> Bool { cooling < 20 }
