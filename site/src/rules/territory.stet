// Which crystal has reached each part of the melt's surface. Crystals lie at different angles, so
// this is the one place where their lattices meet.
import math
import shading { Vec2, direction, vec2 }
import ./lattice { Rect, Side }
import ./ledger { CrystalId }

// Places in the pot are measured in cells from its middle.
pub const pot_radius = 160
const columns = 2 * pot_radius

// The melt stays too hot to freeze this close to the wall.
const wall_gap = 8

// A seed's corners are within this many cells of its middle.
const seed_radius = 3

// Where a crystal's lattice lies in the pot. `axis` is the direction of its x axis.
pub data Placement { origin: Vec2, axis: Vec2 }

pub fn Placement.locate(self, point: Vec2) -> Vec2 { @origin + point.rotate(@axis) }

fn Placement.middle_of(self, rect: Rect) -> Vec2 {
  @locate(vec2(F32(rect.left) + F32(rect.right), F32(rect.top) + F32(rect.bottom)) / 2)
}

pub fn Placement.corners_of(self, rect: Rect) -> List<Vec2> {
  [
    (rect.left, rect.top),
    (rect.right, rect.top),
    (rect.right, rect.bottom),
    (rect.left, rect.bottom),
  ].map(((x, y)) => @locate(vec2(F32(x), F32(y))))
}

// The smallest rectangle of this lattice's cells that holds a rectangle of another lattice.
pub fn Placement.bounds_of(self, rect: Rect, other: Placement) -> Rect {
  // The claims about locking call this, so it has to have an answer for any rectangle.
  claim never panics

  back = @axis * vec2(1, -1)
  middle = (other.middle_of(rect) - @origin).rotate(back)
  turn = other.axis.rotate(back).abs()
  (width, height) = (F32(rect.right) - F32(rect.left), F32(rect.bottom) - F32(rect.top))
  reach = vec2(turn.x * width + turn.y * height, turn.y * width + turn.x * height) / 2
  (low, high) = (middle - reach, middle + reach)
  Rect {
    left: low.x.floor().to_int_clamped(),
    top: low.y.floor().to_int_clamped(),
    right: high.x.ceil().to_int_clamped(),
    bottom: high.y.ceil().to_int_clamped(),
  }
}

pub fn Placement.clears_wall(self, rect: Rect) -> Bool {
  @corners_of(rect).all(corner => corner.length() <= pot_radius - wall_gap)
}

pub fn Placement.is_in_pot(self, rect: Rect) -> Bool {
  @corners_of(rect).all(corner => corner.length() <= pot_radius)
}

// Whether it turns a lattice without stretching it, as nearly as an F32 can.
pub fn Placement.is_rigid(self) -> Bool { 0.9999 <= @axis.length() <= 1.0001 }

// `level` is how high the crystal stands at that place.
pub data Owner { crystal: CrystalId, level: Int }

pub type Territory { owners: List<Owner?> }

pub fn Territory.new() -> Territory { Territory { owners: List.filled(columns * columns, none) } }

fn cell_at(point: Vec2) -> Int {
  column = (point.x + pot_radius).to_int_clamped(0, columns - 1)
  row = (point.y + pot_radius).to_int_clamped(0, columns - 1)
  row * columns + column
}

pub fn Territory.owner_at(self, point: Vec2) -> Owner? { @owners[cell_at(point)] }

// Only the middle of a footprint counts, so a step can bite a little way into its neighbor. That is
// what locks them together.
pub fn Territory.owner_under(self, placement: Placement, footprint: Rect) -> Owner? {
  @owner_at(placement.middle_of(footprint))
}

// The stretch of a long strip, around its middle, that stops one cell into any other crystal.
pub fn Territory.trim(self, placement: Placement, strip: Rect, crystal: CrystalId) -> Rect {
  claim strip.holds(result)

  var trimmed = strip
  ends = if strip.width() > strip.height() { [Side.west, :east] } else { [Side.north, :south] }
  for end in ends {
    tip = placement.middle_of(strip.strip(end, 1))
    outward = vec2(F32(end.x), F32(end.y)).rotate(placement.axis)
    for beyond in reverse 1..strip.depth_from(end) / 2 {
      if @owner_at(tip - outward * F32(beyond)) is some(owner) and owner.crystal != crystal {
        trimmed = trimmed.pushed(end, -beyond)
        break
      }
    }
  }

  trimmed
}

pub fn Territory.occupy(edit self, placement: Placement, footprint: Rect, owner: Owner) {
  // A turned lattice would miss some of the pot's cells, so it's sampled every half cell.
  for y in 2 * footprint.top..2 * footprint.bottom {
    for x in 2 * footprint.left..2 * footprint.right {
      edit cell = @owners[cell_at(placement.locate((vec2(F32(x), F32(y)) + 0.5) / 2))]
      if cell is none or cell?.crystal == owner.crystal { cell = owner }
    }
  }
}

pub fn Territory.vacate(edit self, leavers: [CrystalId]) {
  for edit cell in @owners {
    if cell is some(owner) and leavers.has(owner.crystal) { cell = none }
  }
}

// The middle of each cell that no crystal has reached, and where a seed would clear the wall at any
// angle.
pub fn Territory.open_places(self) -> List<Vec2> {
  var places = List<Vec2>()
  for cell, owner in @owners {
    place = vec2(F32(cell % columns), F32(cell / columns)) + 0.5 - pot_radius
    if owner is none and place.length() <= pot_radius - wall_gap - seed_radius {
      places.push(place)
    }
  }

  places
}

const clearance_rays = 16

// Roughly how many cells it is to the nearest crystal, or to the wall.
pub fn Territory.clearance(self, point: Vec2) -> Int {
  to_wall = (pot_radius - point.length()).to_int_clamped(0, pot_radius)
  for reach in 0..to_wall by 4 {
    for ray in 0..clearance_rays {
      heading = direction(F32(ray) * F32(math.tau) / clearance_rays)
      if @owner_at(point + heading * F32(reach)) is not none { return reach }
    }
  }

  to_wall
}
