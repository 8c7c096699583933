// The one world that the page shows, and the changes that its views can make to it.
import browser
import shading { Vec2, vec2 }
import ./pointer { Pointer }
import ./rules/cooling { Cooling }
import ./rules/shelf { Slot }
import ./world { World }

pub var world = World(Random.below(1_000_000))
pub var hover = Pointer()

pub fn advance(canvas: HTMLCanvasElement, seconds: F64) {
  @world.resize(vec2(F32(canvas.width), F32(canvas.height)))
  @world.advance(F32(seconds))
  @hover.advance(@world, F32(seconds))
}

// Where the pointer is, in the canvas's own pixels.
fn pixel_of(event: PointerEvent) -> Vec2 {
  (across, down) = (event.x / max(event.width, 1.0), event.y / max(event.height, 1.0))
  @world.layout.whole.at(F32(across), F32(down))
}

pub fn point(event: PointerEvent) { @hover.pixel = pixel_of(event) }
pub fn stop_pointing() { @hover.pixel = none }

pub fn touch(event: PointerEvent) {
  // A seed should grow up silver, even if the pointer is left where it was dropped.
  stop_pointing()
  if @world.inspected is none { @world.touch(pixel_of(event)) } else { put_back() }
}

pub fn set_cooling(cooling: Cooling) { @world.set_cooling(cooling) }

pub fn toggle_inspection(slot: Slot) {
  if @world.inspected == slot { put_back() } else { @world.inspect(slot) }
}

pub fn put_back() { @world.inspect(none) }
pub fn set_kept(slot: Slot, is_kept: Bool) { @world.set_kept(slot, is_kept) }
pub fn remelt(slot: Slot) { @world.remelt(slot) }
