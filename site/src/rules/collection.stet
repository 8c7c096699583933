// All that outlasts a visit. What's in the pot doesn't, so it's melt again when the page reopens.
import ./cooling { Cooling }
import ./ledger { total_metal }
import ./mold { Mold }
import ./shelf { Niche, niche_count }

pub data Holding { number: Int, is_kept: Bool, mold: Mold }

pub data Collection {
  niches: List<Holding?>,
  last_number: Int,
  cooling: Cooling,
  is_attended: Bool,
} where niches.size == niche_count

pub fn metal_in(held: Holding?) -> Int {
  if held is some(holding) { holding.mold.metal() } else { 0 }
}

// Each specimen has a number of its own that's already been given out, and the world has enough
// metal for them all.
pub fn Collection.is_possible(self) -> Bool {
  claim result
    == (@niches.sum(metal_in) <= total_metal and every niche: Niche {
      if @niches[niche] is some(holding) {
        1 <= holding.number <= @last_number
          and every earlier in 0..niche { @niches[earlier]?.number != holding.number }
      }
    })

  for niche, held in @niches {
    holding = held else continue
    if not 1 <= holding.number <= @last_number { return false }
    if @niches[..niche].any(earlier => earlier?.number == holding.number) { return false }
  }

  @niches.sum(metal_in) <= total_metal
}
