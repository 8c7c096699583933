// A specimen as it's shown. It rises out of the pot, is held up while the air colors it, and is
// then carried to its niche.
import shading { Vec2, direction, saturate, sin, smoothstep, vec2 }
import ../rules/shelf { Niche, Specimen }
import ./layout { Area, Layout }
import ./metal { Skin }
import ./pose { Pose }
import ./slabs { Slab }

// These are in seconds since the lift.
const risen_at = 1.3
const colored_at = 4.2
const carried_at = 4.8
const shelved_at = 6.0

// These are how many seconds it takes to bring one close, and to melt one.
const inspecting_time = 0.7
const melting_time = 2.6

const display_lean: Vec2 = vec2(0.12, -0.45)

// This is the most that one turns and leans as it sways in its niche. It's doubled when it's held.
const sway_angle = 0.05
const sway_lean = 0.035
const held_sway = 2

// `pivot` and `size` are the middle and the extent of its picture, in cells. While it's held, it
// sways no further than `above` and `below` the pivot. `closeness` goes from 0 to 1 as it's brought
// out for a look, and `melted` does as it's returned to the pot.
pub type Exhibit {
  pub readonly number: Int,
  pub readonly niche: Niche,
  pub readonly slabs: List<Slab>,
  lifted_at: F32,
  pivot: Vec2,
  size: Vec2,
  above: F32,
  below: F32,
  mount_below_pivot: F32,
  seconds: F32 = 0,
  closeness: F32 = 0,
  melted: F32 = 0,
}

pub fn Exhibit.new(specimen: Specimen, niche: Niche, take slabs: List<Slab>) -> Exhibit {
  points = slabs.flat_map(
    slab => slab.corners().map(corner => slab.placement.locate(corner) + display_lean * slab.top)
  )
  var low = points[0], high = points[0]
  for point in points { (low, high) = (low.min(point), high.max(point)) }

  pivot = (low + high) / 2
  nearest_rod = points.min_by(point => ((point - pivot) * vec2(12, 1)).length().to_int_clamped())
  Exhibit {
    number: specimen.number,
    niche,
    slabs,
    lifted_at: F32(specimen.lifted_at),
    pivot,
    size: high - low,
    above: reach(slabs, pivot, -1),
    below: reach(slabs, pivot, 1),
    mount_below_pivot: (nearest_rod else pivot).y - pivot.y,
  }
}

// One that has no journey to make, and is already in its niche, fully colored.
pub fn Exhibit.shelved(specimen: Specimen, niche: Niche, take slabs: List<Slab>) -> Exhibit {
  Exhibit { ..Exhibit(specimen, niche, slabs), seconds: shelved_at }
}

// How far a held specimen can sway from its pivot, downward if `way` is 1 and upward if it's -1.
fn reach(slabs: [Slab], pivot: Vec2, way: F32) -> F32 {
  var furthest: F32 = 0
  for slab in slabs {
    for corner in slab.corners() {
      offset = slab.placement.locate(corner) - pivot
      for level in [slab.base, slab.top] {
        swing = (offset.length() * sway_angle + level * sway_lean) * held_sway
        furthest = max(furthest, (offset.y + display_lean.y * level) * way + swing)
      }
    }
  }

  furthest
}

// Where an exhibit is headed.
pub type Destination = niche | viewer | melt

pub fn Exhibit.advance(edit self, seconds: F32, destination: Destination) {
  @seconds = min(@seconds + seconds, shelved_at)
  approach = if destination == :viewer { seconds } else { -seconds }
  if destination == :melt {
    @melted += seconds / melting_time
  } else {
    @closeness = saturate(@closeness + approach / inspecting_time)
  }
}

pub fn Exhibit.is_gone(self) -> Bool { @melted >= 1 }
pub fn Exhibit.is_in_niche(self) -> Bool { @presence() == 1 }

// Each of these eases from 0 to 1 over one leg of its travels.
fn Exhibit.risen(self) -> F32 { smoothstep(0, risen_at, @seconds) }
fn Exhibit.carried(self) -> F32 { smoothstep(carried_at, shelved_at, @seconds) }
fn Exhibit.near(self) -> F32 { smoothstep(0, 1, @closeness) }
fn Exhibit.returned(self) -> F32 { smoothstep(0, 0.4, @melted) }

// This is 1 while it stands in its niche, and 0 while it's away.
pub fn Exhibit.presence(self) -> F32 { @carried() * (1 - @near()) * (1 - @returned()) }

// How much the hearth should dim to show it off.
pub fn Exhibit.limelight(self) -> F32 {
  max(0.7 * @risen() * (1 - @carried()), @near()) * (1 - @returned())
}

// Those that are higher are painted later.
pub fn Exhibit.height(self) -> F32 { 1 - @presence() + @near() - @returned() / 2 }

pub fn Exhibit.skin(self, time: F32) -> Skin {
  Skin {
    heat_lost: @lifted_at,
    exposure: smoothstep(0.2, colored_at, @seconds),
    melting: smoothstep(0.25, 1, @melted),
    time,
  }
}

// `tilt` turns it and tips it, but only while it's being looked at.
pub fn Exhibit.pose(self, layout: Layout, tilt: Vec2, time: F32) -> Pose {
  (hearth, alcove) = (layout.hearth, layout.alcove(@niche))
  afloat = layout.pot_pose().about(@pivot)
  held_scale = min(afloat.scale * 2.2, @scale_to_fill(hearth) * 0.85)
  var close = @close_up(layout, time)
  close.angle += tilt.x * 0.35
  close.lean += tilt * 0.22
  afloat
    .mix(@swaying(afloat.center.mix(hearth.center(), 0.85), held_scale, held_sway, time), @risen())
    .mix(@swaying(alcove.center(), @scale_to_fill(alcove), 1, time), @carried())
    .mix(close, @near())
    .mix(Pose { ..afloat, center: hearth.center() }, @returned())
}

// It fills the hearth, but moves up and then shrinks as far as it must to stay clear of its card.
fn Exhibit.close_up(self, layout: Layout, time: F32) -> Pose {
  (hearth, center) = (layout.hearth, layout.hearth.at(0.5, 0.47))
  room = max(hearth.size.y - layout.card_height, 1)
  scale = min(@scale_to_fill(hearth) * 0.88, room / (@above + @below))
  lowest = hearth.top_left.y + room - @below * scale
  @swaying(vec2(center.x, min(center.y, lowest)), scale, held_sway, time)
}

// How far down the canvas its stand's rod has to reach, to end behind some metal.
pub fn Exhibit.mount(self, layout: Layout) -> F32 {
  alcove = layout.alcove(@niche)
  alcove.center().y + @mount_below_pivot * @scale_to_fill(alcove)
}

// The margin leaves room to sway, and keeps a small crystal looking small.
fn Exhibit.scale_to_fill(self, area: Area) -> F32 {
  scales = area.size / (@size + 14)
  min(scales.x, scales.y)
}

fn Exhibit.swaying(self, center: Vec2, scale: F32, sway: F32, time: F32) -> Pose {
  phase = time * 0.45 + F32(@number) * 2
  Pose {
    pivot: @pivot,
    center,
    scale,
    angle: sin(phase) * sway_angle * sway,
    lean: display_lean + direction(phase * 1.3) * sway_lean * sway,
  }
}
