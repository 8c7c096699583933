import ./crystal { seed_footprint }
import ./lattice { Facing }

// A hopper's foot, and every site that it asked for, in order.
data Staircase { foot: Site, sites: List<Site> }

// Grows a hopper and all of its buds with metal to spare. It takes each rate of cooling in turn,
// and can't spread east of `wall`.
fn staircases(seed: Int, rates: [Cooling], wall: Int) -> List<Staircase> {
  var rng = random.new(seed), grown = List<Staircase>(), ticks = 0
  var waiting: List<Hopper> = [
    Hopper(0, Site { footprint: seed_footprint, top: riser }, Habit.random(edit rng)),
  ]
  while waiting.pop() is some(next) {
    var hopper = next, sites = List<Site>()
    foot = Site { footprint: hopper.outline, top: hopper.top }
    while hopper.is_growing() {
      ticks += 1
      cooling = rates[ticks / 90 % rates.size]
      hopper.plan(cooling, edit rng, outline => outline.right <= wall)
      for site in hopper.hungry_sites(cooling, edit rng) {
        hopper.cross_off(site)
        if not site.footprint.is_empty() { sites.push(site) }
      }
    }

    grown.push(Staircase { foot, sites })
    waiting += hopper.buds(rates[ticks / 90 % rates.size], edit rng, _ => true)
  }

  grown
}

// The outline of the last whole terrace up to a level, which in a spiral takes in four levels.
fn Staircase.outline_at(self, level: Int) -> Rect {
  terrace = (@sites + [@foot]).filter(site => level - riser < site.top <= level)
  var outline = terrace[0].footprint
  for site in terrace { outline = outline.joined(site.footprint) }
  outline
}

fn sides_reached(rect: Rect, outline: Rect) -> List<Side> {
  Side.all.filter(side => rect.overlaps(outline.strip(side, 1)))
}

fn sides_faced(facing: Facing) -> List<Side> {
  Side.all.filter(side => side.x * facing.x + side.y * facing.y > 0)
}

// A corner reaches two sides of its terrace, an edge one and a face none, and those are the sides
// that it's said to face.
fn expect_true_parts(staircase: Staircase) {
  for level in Set.of(staircase.sites.map(site => site.top)) {
    outline = staircase.outline_at(level)
    sites = staircase.sites.filter(site => site.top == level)
    rim = sites.filter(site => not sides_reached(site.footprint, outline).is_empty())

    // A spiral has a single bar on each level. Its tip runs on to where the next bar turns, but it
    // doesn't turn itself, so it's an edge.
    bar = Side.all.first_where(
      side => rim.all(it => sides_reached(it.footprint, outline).has(side))
    )
    for site in sites {
      if bar is some(side) and site == rim.last() {
        expect sides_faced(site.facing) == [side]
      } else {
        expect sides_faced(site.facing) == sides_reached(site.footprint, outline)
      }
    }

    expect sites.count(site => site.facing.part() == :corner) == if bar is none { 4 } else { 1 }
  }
}

test "corners, edges and faces are what they're called, in spirals and buds" {
  grown = [0, 1, 2, 3].flat_map(seed => staircases(seed, [100], 999))
  buds = grown.filter(it => it.foot.top > riser)
  expect buds.any(bud => bud.sites.any(site => site.top % riser != 0))
  for staircase in grown { expect_true_parts(staircase) }
}

test "corners, edges and faces are what they're called, in a crown" {
  staircase = staircases(each(0..4), [0], 999)[0]
  summit = staircase.sites.map(site => site.top).max() else panic("it grew")
  expect staircase.outline_at(summit).width() < staircase.outline_at(summit - riser).width()
  expect_true_parts(staircase)
}

test "corners, edges and faces are what they're called, as the cooling changes and by a wall" (
  seed: u16,
  rates: [Cooling; 3],
  room: u8,
) {
  for staircase in staircases(seed, rates, seed_footprint.right + room) {
    expect_true_parts(staircase)
  }
}
