// The pot: the ledger of its metal, and the staircases that are growing in it.
import random { Rng }
import shading { Vec2, direction }
import ./cooling { Cooling }
import ./hopper { Habit, Hopper }
import ./ledger { Answer, CrystalId, Ledger, Request }

// Places in the pot are measured in cells from its middle.
pub const radius = 160

// Only this fraction of the melt can flow to the crystals in one tick. So metal runs short when
// many grow quickly, and sooner when the pot is low.
const flow_divisor = 2400
const least_flow = 60

// Where a crystal's lattice lies in the pot. `axis` is the direction of its x axis.
pub data Placement { origin: Vec2, axis: Vec2 }

// `heat_lost` is the pot's clock, which runs faster as the cooling does. `backlog` is metal that
// has flowed toward a site that needs still more.
pub type Pot {
  pub cooling: Cooling = 70,
  pub readonly ledger: Ledger = Ledger(),
  pub readonly afloat: Map<CrystalId, Placement> = Map(),
  pub readonly heat_lost: Int = 0,
  hoppers: List<Hopper> = [],
  backlog: Size = 0,
  rng: Rng,
}

pub fn Pot.new(seed: Int) -> Pot { Pot { rng: random.new(seed) } }

pub fn Pot.drop_seed(edit self, at: Vec2) -> CrystalId? {
  id = try @ledger.seed(@heat_lost)
  @afloat[id] = Placement { origin: at, axis: direction(F32(@rng.float()) * 6.2831855) }
  @hoppers.push(Hopper(id, @ledger.crystal(id).steps[0].site, Habit.random(edit @rng)))
  id
}

pub fn Pot.is_growing(self, id: CrystalId) -> Bool {
  @hoppers.any(hopper => hopper.crystal == id and hopper.is_growing())
}

// Moves on by one tick, and returns what became of each site that asked for metal.
pub fn Pot.tick(edit self) -> List<Answer> {
  @heat_lost += 30 + @cooling

  var askers = Map<Request, Int>()
  for index in 0..@hoppers.size {
    edit hopper = @hoppers[index]
    hopper.plan(@cooling, edit @rng)
    for site in hopper.hungry_sites(@cooling, edit @rng) {
      askers[Request { crystal: hopper.crystal, site }] = index
    }
  }

  answers = @serve(askers.keys())
  for answer in answers {
    index = askers.get(answer.request) else panic("the ledger only answers what was asked")
    if answer.outcome != :starved { @hoppers[index].cross_off(answer.request.site) }
  }

  answers
}

fn Pot.serve(edit self, requests: [Request]) -> List<Answer> {
  melt_before = @ledger.melt
  supply = min(max(melt_before / flow_divisor, least_flow) + @backlog, melt_before)
  answers = @ledger.serve(requests, supply, @heat_lost)
  is_short = answers.any(answer => answer.outcome == :starved)
  @backlog = if is_short { supply - (melt_before - @ledger.melt) } else { 0 }
  answers
}
