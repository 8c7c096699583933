// All that decides how a specimen looks and what it weighs, apart from any pot or shelf.
import ./crystal { Crystal }
import ./territory { Placement }

// Its times are by the clock of the pot that it grew in. Colors only depend on those, so they're
// the same wherever it's cast.
pub data Mold { crystals: List<Crystal>, placements: List<Placement>, lifted_at: Int }
  where 0 < crystals.size and crystals.size == placements.size

pub fn Mold.metal(self) -> Int { @crystals.sum(crystal => crystal.metal) }
