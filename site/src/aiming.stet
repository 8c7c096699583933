// Where the mouse, a finger or the arrow keys are pointing.
import browser
import shading { Vec2, vec2 }
import ./pointer { Pointer }
import ./rules/territory { pot_radius }
import ./scene/layout { Area }
import ./session

// This is the width of a seed, so that the arrow keys can't miss one.
const cells_per_press = 4

pub var hover = Pointer()

// The place in the pot that the arrow keys point at, where a ring is drawn.
pub var aim: Vec2? = none

pub fn advance(seconds: F32) { @hover.advance(session.world, seconds) }

// Where the pointer is, in the canvas's own pixels. The event's element lies over `area`.
pub fn pixel_of(event: PointerEvent, area: Area) -> Vec2 {
  (across, down) = (event.x / max(event.width, 1.0), event.y / max(event.height, 1.0))
  area.at(F32(across), F32(down))
}

pub fn point(event: PointerEvent) { @hover.pixel = pixel_of(event, session.layout.whole) }
pub fn stop_pointing() { @hover.pixel = none }

pub fn move_aim(across: F32, down: F32) {
  place = (@aim else Vec2.zero()) + vec2(across, down) * cells_per_press
  if place.length() >= pot_radius { return }
  @aim = place
  @hover.pixel = session.layout.from_pot(place)
}

pub fn stop_aiming() {
  @aim = none
  stop_pointing()
}
