// Decides whether a press counts, so that one tap, double click, pinch or held key does one thing.
// A press is judged as it lands, and if it doesn't count, nothing hears the rest of it, not even
// Stet's own widgets.
import browser
import shading { Vec2, vec2 }
import ./aiming
import ./rules/shelf { Niche }
import ./session

// ## Telling a double click

// The second half of a double click is a slip. It comes this soon after the first, and this near.
const slip_ms = 500.0
const slip_cells = 10
const slip_pixels = 10

// A touch on the picture is placed in the pot's cells, and a click in the window's pixels. Each has
// its event's own time, in milliseconds, since a page that's busy with one hears the next one late.
data Touch { cells: Vec2, time_stamp: F64 }
data Click { pixels: Vec2, time_stamp: F64 }

fn Touch.repeats(self, earlier: Touch) -> Bool {
  @time_stamp - earlier.time_stamp <= slip_ms and (@cells - earlier.cells).length() <= slip_cells
}

fn Click.repeats(self, earlier: Click) -> Bool {
  @time_stamp - earlier.time_stamp <= slip_ms and (@pixels - earlier.pixels).length() <= slip_pixels
}

fn Click.of(event: PointerEvent) -> Click {
  Click { pixels: vec2(F32(event.client_x), F32(event.client_y)), time_stamp: event.time_stamp }
}

// ## Every press, as it lands

// A double click on one of these would melt twice. Lift has the attribute, but Undo can't be given
// it, since Stet draws the messages' buttons.
const once_only = "[data-once-only], .toast button"

// `element` is what it landed on. `click` is where and when that was, until it's let go, since
// that's when a button acts.
data Press { element: Element, click: Click, is_slip: Bool }

// The latest press, until its click.
var latest: Press? = none

// The last click that pressed a button, and the last one on the picture that melted a specimen,
// which is treated as a press of Lift.
var last_button: Press? = none
var last_melt: Click? = none

// The fingers that are on the picture, which includes its niches and its card, and whether each
// landed beside another.
var fingers = Map<Int, Bool>()

// Call this once for each press, wherever it lands. Returns whether it counts.
pub fn land(event: PointerEvent) -> Bool {
  landing =
    browser.event_of(event.handle)?.as<browser.PointerEvent>() else panic("it's a pointer's")
  target = landing.target_element else panic("a press has a target")
  if event.touch {
    // The browser knows of no other finger, so one that left unheard can't block the picture.
    if landing.is_primary { @fingers.clear() }
    if target.closest(".stage") is not none { @fingers[event.id] = not @fingers.is_empty() }
  }

  click = Click.of(event)
  is_slip = is_extra_finger(event) or is_second_half(click, target)
  @latest = Press { element: target.closest("button, label") else target, click, is_slip }
  not is_slip
}

pub fn is_extra_finger(event: PointerEvent) -> Bool { @fingers.get(event.id) == true }

pub fn let_go(event: PointerEvent) {
  _ = @fingers.swap_remove(event.id)
  if edit @latest is some(press) { press.click = Click.of(event) }
}

fn is_second_half(click: Click, target: Element) -> Bool {
  if @last_melt is some(melt) and click.repeats(melt) { return true }
  first = @last_button else return false
  click.repeats(first.click) and (first.element.matches(once_only) or not first.is_in_reach(target))
}

// Whether its button has neither gone nor been covered. A browser gives a button a finger that
// lands just beside it, so it's enough that the next press's `target` is that button.
fn Press.is_in_reach(self, target: Element) -> Bool {
  on_top = document.element_from_point(F64(@click.pixels.x), F64(@click.pixels.y))
  @element.contains(on_top) or @element.contains(target)
}

// ## What follows a landing

// This lasts as long as the element whose `on.mount` calls it.
pub fn watch() {
  window.on_mousedown(event => if not is_meant(event) { stop(event) }, capture: true)
  window.on_click(event => finish(event), capture: true)
  window.on_touchstart(event => spare_slider(event), capture: true, passive: false)
}

// A slider follows a finger without waiting for a mousedown.
fn spare_slider(event: TouchEvent) {
  if @latest is some(press) and press.is_slip and press.element.matches("input") { stop(event) }
}

fn stop(event: Event) {
  event.prevent_default()
  event.stop_immediate_propagation()
}

// A browser sends a finger's mousedown and click as it leaves, to whatever is under it by then.
// A button that comes to act on another specimen has to be a new element, as the card's are, or be
// judged by its specimen, as a niche is.
fn is_meant(event: MouseEvent) -> Bool {
  press = @latest else return true
  not press.is_slip and press.element.contains(event.target_element)
}

fn finish(event: MouseEvent) {
  // A click by the keyboard has no count.
  if event.detail == 0 { return }

  if not is_meant(event) {
    stop(event)
  } else if @latest is some(press) and press.element.matches("button") {
    @last_button = press
  }

  @latest = none
}

// ## The picture

// The last touch that did something, by pointer or by Enter.
var last_touch: Touch? = none

pub fn press_picture(event: PointerEvent) {
  // Those clicks belong to the browser. On a Mac, one with Ctrl opens its menu.
  claim if event.button != 0 or event.ctrl { session.perform never called }

  // The picture acts as a press lands, so it can't wait for that to reach `main` and be judged.
  event.stop_propagation()
  if not land(event) or event.button != 0 or event.ctrl { return }
  pixel = aiming.pixel_of(event, session.layout.whole)
  effect = touch_picture(pixel, event.time_stamp) else return
  aiming.stop_aiming()
  if effect == :melt { @last_melt = Click.of(event) }
}

// Enter touches the picture where the arrow keys point.
pub fn press_enter(event: KeyEvent) {
  if not event.repeat and aiming.aim is some(place) {
    _ = touch_picture(session.layout.from_pot(place), event.time_stamp)
  }
}

// Returns none if the touch is ignored, and then nothing has changed.
fn touch_picture(pixel: Vec2, time_stamp: F64) -> session.Effect? {
  touch = Touch { cells: session.layout.to_pot(pixel), time_stamp }
  if @last_touch is some(last) and touch.repeats(last) { return none }
  if aiming.hover.is_blocked_at(session.world, pixel) { return none }

  // A seed should grow up silver, even if the pointer is left where it was dropped.
  aiming.stop_pointing()
  effect = session.touch(pixel)
  if effect != :nothing { @last_touch = touch }
  effect
}

// ## The niches

// The number of the specimen that the latest press on a niche landed on. A niche keeps its button
// when another specimen takes it.
var pressed_number: Int? = none

pub fn press_niche(niche: Niche, event: PointerEvent) {
  pixel = aiming.pixel_of(event, session.layout.area_of(niche))
  is_blocked = aiming.hover.is_blocked_at(session.world, pixel)
  @pressed_number = if is_blocked { none } else { session.world.shelf.niches[niche]?.number }
}

pub fn click_niche(niche: Niche, event: PointerEvent) {
  is_by_keyboard = event.click_count == 0
  if is_by_keyboard or @pressed_number == session.world.shelf.niches[niche]?.number {
    session.toggle_inspection(niche)
  }
}

// ## The keys

// Returns whether it counts. A lift can melt a specimen, so a held key only counts once.
pub fn press_key(event: KeyEvent) -> Bool {
  // The browser would have Enter go on clicking a button.
  if event.repeat and event.key == "Enter" { event.prevent_default() }
  not event.repeat
}
