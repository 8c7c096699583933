// Measures a pot cell by cell, without using any of the pot's own ways of finding a neighbor.
import random
import shading { Vec2, vec2 }
import ./crystal { Site, Step, riser }
import ./grid { square_grid }
import ./lattice { Rect }
import ./ledger { CrystalId }
import ./pot { Pot }
import ./territory { Placement }

// A crystal as its steps, and as those that stand in each cell of its lattice.
pub type Solid { placement: Placement, steps: List<Step>, columns: Map<(Int, Int), List<Step>> }

pub fn Solid.new(pot: Pot, id: CrystalId) -> Solid {
  var columns = Map<(Int, Int), List<Step>>()
  for step in pot.ledger.crystal(id).steps {
    rect = step.site.footprint
    for x in rect.left..rect.right {
      for y in rect.top..rect.bottom { columns.get_or_insert((x, y), []).push(step) }
    }
  }

  Solid {
    placement: (pot.afloat.get(id) else panic("it's afloat")).placement,
    steps: pot.ledger.crystal(id).steps,
    columns,
  }
}

fn Solid.middle_of(self, cell: (Int, Int)) -> Vec2 {
  (axis, x, y) = (@placement.axis, F32(cell.0) + 0.5, F32(cell.1) + 0.5)
  @placement.origin + axis * x + vec2(-axis.y, axis.x) * y
}

fn Solid.cell_at(self, place: Vec2) -> (Int, Int) {
  (axis, offset) = (@placement.axis, place - @placement.origin)
  (x, y) = (offset.dot(axis), offset.dot(vec2(-axis.y, axis.x)))
  (x.floor().to_int_clamped(), y.floor().to_int_clamped())
}

// The units of this crystal's metal whose middles are inside the other's, as (x, y, level).
pub fn Solid.shared_with(self, other: Solid) -> List<(Int, Int, Int)> {
  var units = List<(Int, Int, Int)>()
  for cell, steps in @columns {
    rivals = other.columns.get(other.cell_at(@middle_of(cell))) else continue
    for step in steps {
      for rival in rivals {
        for level in max(step.base, rival.base)..min(step.site.top, rival.site.top) {
          units.push((cell.0, cell.1, level))
        }
      }
    }
  }

  units
}

// The middles of the cells that it covers, apart from those around its outline.
pub fn Solid.inland(self) -> List<Vec2> {
  @columns.keys()
    .filter(((x, y)) => [-1, 0, 1].all(dx => [-1, 0, 1].all(dy => @columns.has((x + dx, y + dy)))))
    .map(cell => @middle_of(cell))
}

// The fewest levels of air between the two, wherever one lies over the other.
pub fn Solid.air_between(self, other: Solid) -> Int? {
  var gaps = List<Int>()
  for cell, steps in @columns {
    rivals = other.columns.get(other.cell_at(@middle_of(cell))) else continue
    for step in steps {
      gaps += rivals.map(rival => max(step.base, rival.base) - min(step.site.top, rival.site.top))
    }
  }

  gaps.min().map(gap => max(gap, 0))
}

// Whether a rectangle of this lattice and one of the other's overlap, as seen from above.
fn Solid.crosses(self, rect: Rect, other: Solid, rival: Rect) -> Bool {
  (ours, theirs) = (@placement.corners_of(rect), other.placement.corners_of(rival))
  axes = [@placement.axis, other.placement.axis].flat_map(it => [it, vec2(-it.y, it.x)])
  not axes
    .flat_map(axis => [axis, axis * -1])
    .any(way => ours.all(one => theirs.all(corner => (corner - one).dot(way) > 0.001)))
}

// Whether any step of one lies over any step of the other, with under five terraces between them.
pub fn Solid.meets(self, other: Solid) -> Bool {
  @steps.any(
    step => other.steps.any(
      rival => max(step.base, rival.base) - min(step.site.top, rival.site.top) < 5 * riser
        and @crosses(step.site.footprint, other, rival.site.footprint)
    )
  )
}

// Whether a site stands on this crystal's own metal, with its middle at a step of the other's
// that's within five terraces of its height. The pot only knows places to the nearest cell.
pub fn Solid.reaches(self, site: Site, other: Solid) -> Bool {
  corners = @placement.corners_of(site.footprint)
  (x, y) = other.cell_at((corners[0] + corners[2]) / 2)
  nearby = Rect { left: x - 2, top: y - 2, right: x + 3, bottom: y + 3 }
  @steps.any(step => step.site.footprint.overlaps(site.footprint))
    and other.steps.any(
      rival => rival.site.footprint.overlaps(nearby)
        and (rival.site.top - site.top).abs() <= 5 * riser
    )
}

pub data Overlap { one: CrystalId, other: CrystalId, units: List<(Int, Int, Int)> }

// Each pair of crystals that share any space.
pub fn overlaps_in(pot: Pot) -> List<Overlap> {
  solids = Map.of(pot.afloat.keys(), id => (id, Solid(pot, id)))
  var overlaps = List<Overlap>()
  for one, solid in solids {
    for other, rival in solids {
      if other < one {
        overlaps.push(Overlap { one, other, units: solid.shared_with(rival) })
      }
    }
  }

  overlaps.filter(overlap => not overlap.units.is_empty())
}

// The side of the largest square that the units fill on any one level.
pub fn thickness(units: [(Int, Int, Int)]) -> Int {
  var squares = Map<(Int, Int, Int), Int>()
  for (x, y, level) in units.sorted() {
    behind = [(x - 1, y, level), (x, y - 1, level), (x - 1, y - 1, level)]
    squares[(x, y, level)] = 1 + (behind.map(unit => squares.get(unit) else 0).min() else 0)
  }

  squares.values().max() else 0
}

// Seeds are dropped close together, some at once and some much later, while the cooling jumps
// about.
pub fn crowded_pot(seed: Int) -> Pot { grow_crowd(seed, (edit pot) => _ = pot.tick()) }

pub fn grow_crowd(seed: Int, tick: fn(edit Pot)) -> Pot {
  var pot = Pot(seed), rng = random.stream(seed, 1)
  for _ in 0..12 {
    pot.cooling = rng.below(101)
    _ = pot.drop_seed(vec2(F32(rng.between(-60, 60)), F32(rng.between(30, 150))))
    for _ in 0..rng.below(3) * rng.below(150) { tick(edit pot) }
  }

  pot
}

// So many seeds are quenched at once that their edges wait a long time for metal.
pub fn starved_pot(seed: Int) -> Pot {
  var pot = Pot(seed)
  pot.cooling = 100
  for place in square_grid(5, 45) { _ = pot.drop_seed(place) }
  for _ in 0..1200 { _ = pot.tick() }
  pot
}
