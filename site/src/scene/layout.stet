// Where things go on the canvas, in its own pixels.
import shading { Vec2, vec2 }
import ../rules/shelf { Niche }
import ./pose { Pose }

// The outside of the crucible, in cells.
pub const crucible_radius = 186

// The cabinet has this many niches across, and as many down.
const niches_across = 3

// How far down a niche the ledge with its label begins.
pub const ledge_top = 0.87

pub data Area { top_left: Vec2, size: Vec2 }

pub fn Area.at(self, across: F32, down: F32) -> Vec2 { @top_left + @size * vec2(across, down) }
pub fn Area.center(self) -> Vec2 { @at(0.5, 0.5) }
pub fn Area.shorter_side(self) -> F32 { min(@size.x, @size.y) }

pub fn Area.inset(self, margin: F32) -> Area {
  Area { top_left: @top_left + margin, size: @size - 2 * margin }
}

// The card of a specimen that's being looked at covers the bottom of the hearth, to `card_height`.
pub data Layout { whole: Area, hearth: Area, cabinet: Area, card_height: F32 = 0 }

// The cabinet stands beside the hearth, or below it in a tall window or a narrow one.
pub fn Layout.new(size: Vec2, is_narrow: Bool = false) -> Layout {
  whole = Area { top_left: Vec2.zero(), size }
  if size.x > size.y and not is_narrow {
    split = min(size.x * 0.56, size.y * 1.25)
    hearth = Area { ..whole, size: vec2(split, size.y) }
    Layout {
      whole,
      hearth,
      cabinet: Area { top_left: vec2(split, 0), size: size - vec2(split, 0) },
    }
  } else {
    split = min(size.y * 0.56, size.x)
    hearth = Area { ..whole, size: vec2(size.x, split) }
    Layout {
      whole,
      hearth,
      cabinet: Area { top_left: vec2(0, split), size: size - vec2(0, split) },
    }
  }
}

// How many pixels wide a cell is in the pot.
pub fn Layout.pot_scale(self) -> F32 { @hearth.shorter_side() * 0.48 / crucible_radius }

pub fn Layout.to_pot(self, point: Vec2) -> Vec2 { (point - @hearth.center()) / @pot_scale() }
pub fn Layout.from_pot(self, place: Vec2) -> Vec2 { @hearth.center() + place * @pot_scale() }

pub fn Layout.pot_pose(self) -> Pose {
  Pose {
    pivot: Vec2.zero(),
    center: @hearth.center(),
    scale: @pot_scale(),
    angle: 0,
    lean: vec2(0, -0.22),
  }
}

pub fn Layout.area_of(self, niche: Niche) -> Area {
  case = @cabinet.inset(@cabinet.shorter_side() * 0.03)
  size = case.size / niches_across
  Area {
    top_left: case.top_left + size * vec2(F32(niche % niches_across), F32(niche / niches_across)),
    size,
  }
}

// The part of a niche that its specimen may fill.
pub fn Layout.alcove(self, niche: Niche) -> Area {
  area = @area_of(niche)
  Area { top_left: area.at(0.03, 0.04), size: area.size * vec2(0.94, ledge_top - 0.07) }
}
