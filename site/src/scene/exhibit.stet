// A specimen as it's shown. It rises out of the pot, is held up while the air colors it, and is
// then carried to its niche.
import shading { Vec2, direction, sin, smoothstep, vec2 }
import ../rules/shelf { Slot, Specimen }
import ./layout { Area, Layout }
import ./metal { Skin }
import ./pose { Pose }
import ./slabs { Slab }

// These are in seconds since the lift.
const risen_at = 1.3
const colored_at = 4.2
const carried_at = 4.8
const shelved_at = 6.0

const display_lean: Vec2 = vec2(0.1, -0.42)

// `pivot` and `size` are the middle and the extent of its picture, in cells.
pub type Exhibit {
  pub readonly number: Int,
  pub readonly slot: Slot,
  pub readonly slabs: List<Slab>,
  lifted_at: F32,
  pivot: Vec2,
  size: Vec2,
  seconds: F32 = 0,
}

pub fn Exhibit.new(specimen: Specimen, slot: Slot, take slabs: List<Slab>) -> Exhibit {
  var low = vec2(F32.infinity(), F32.infinity()), high = -low
  for slab in slabs {
    for corner in slab.corners() {
      point = slab.placement.locate(corner) + display_lean * slab.top
      (low, high) = (low.min(point), high.max(point))
    }
  }

  lifted_at = F32(specimen.lifted_at)
  Exhibit {
    number: specimen.number,
    slot,
    slabs,
    lifted_at,
    pivot: (low + high) / 2,
    size: high - low,
  }
}

pub fn Exhibit.advance(edit self, seconds: F32) { @seconds = min(@seconds + seconds, shelved_at) }

// From 0 while it's over the pot, to 1 once it's in its niche.
pub fn Exhibit.arrival(self) -> F32 { smoothstep(carried_at, shelved_at, @seconds) }

// How much the rest of the picture should dim to show it off.
pub fn Exhibit.limelight(self) -> F32 { 0.7 * smoothstep(0, risen_at, @seconds) * (1 - @arrival()) }

pub fn Exhibit.skin(self, time: F32) -> Skin {
  Skin { heat_lost: @lifted_at, exposure: smoothstep(0.2, colored_at, @seconds), time }
}

pub fn Exhibit.pose(self, layout: Layout, time: F32) -> Pose {
  afloat = layout.pot_pose().about(@pivot)
  held_scale = min(afloat.scale * 1.9, @scale_to_fill(layout.hearth) * 0.85)
  held = @swaying(afloat.center.mix(layout.hearth.center(), 0.75), held_scale, time)
  alcove = layout.alcove(@slot)
  shelved = @swaying(alcove.center(), @scale_to_fill(alcove), time)
  afloat.mix(held, smoothstep(0, risen_at, @seconds)).mix(shelved, @arrival())
}

// The margin leaves room to sway, and keeps a small crystal looking small.
fn Exhibit.scale_to_fill(self, area: Area) -> F32 {
  scales = area.size / (@size + 14)
  min(scales.x, scales.y)
}

fn Exhibit.swaying(self, center: Vec2, scale: F32, time: F32) -> Pose {
  phase = time * 0.45 + F32(@number) * 2
  Pose {
    pivot: @pivot,
    center,
    scale,
    angle: sin(phase) * 0.07,
    lean: display_lean + direction(phase * 1.3) * 0.05,
  }
}
