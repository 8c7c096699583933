// Makes one tap, double click or pinch do one thing. A press is judged as it lands, and if it
// doesn't count, nothing hears the rest of it, not even Stet's own widgets.
import browser
import shading { vec2 }
import ./touch { Touch }

// A double click on one of these would melt twice. The message's buttons include Undo.
const once_only = "#lift, .toast button"

// `element` is what it landed on. `touch` is where and when that was, until it's let go, since
// that's when a button acts.
data Press { element: Element, touch: Touch, is_slip: Bool }

// The latest press, until its click.
var latest: Press? = none

// The last click that pressed a button, and the last touch on the picture that melted a specimen.
var last_button: Press? = none
var last_melt: Touch? = none

// The fingers that are on the picture, which includes its niches and its card, and whether each
// landed beside another.
var fingers = Map<Int, Bool>()

fn touch_of(event: PointerEvent) -> Touch {
  Touch { place: vec2(F32(event.client_x), F32(event.client_y)), time_stamp: event.time_stamp }
}

// Call this once for each press, wherever it lands. Returns whether it counts.
pub fn land(event: PointerEvent) -> Bool {
  landing =
    browser.event_of(event.handle)?.as<browser.PointerEvent>() else panic("it's a pointer's")
  target = landing.target_element else panic("a press has a target")
  if event.touch {
    // The browser knows of no other finger, so one that left unheard can't block the picture.
    if landing.is_primary { @fingers.clear() }
    if target.closest(".stage") is not none { @fingers[event.id] = not @fingers.is_empty() }
  }

  touch = touch_of(event)
  is_slip = is_extra_finger(event) or is_second_half(touch, target)
  @latest = Press { element: target.closest("button, label") else target, touch, is_slip }
  not is_slip
}

pub fn is_extra_finger(event: PointerEvent) -> Bool { @fingers.get(event.id) == true }

pub fn let_go(event: PointerEvent) {
  _ = @fingers.swap_remove(event.id)
  if edit @latest is some(press) { press.touch = touch_of(event) }
}

// A touch that has melted a specimen is treated as a press of Lift.
pub fn note_melt(event: PointerEvent) { @last_melt = touch_of(event) }

fn is_second_half(touch: Touch, target: Element) -> Bool {
  if @last_melt is some(melt) and touch.repeats(melt) { return true }
  first = @last_button else return false
  touch.repeats(first.touch) and (first.element.matches(once_only) or not first.is_in_reach(target))
}

// Whether its button has neither gone nor been covered. A browser gives a button a finger that
// lands just beside it, so it's enough that the next press's `target` is that button.
fn Press.is_in_reach(self, target: Element) -> Bool {
  on_top = document.element_from_point(F64(@touch.place.x), F64(@touch.place.y))
  @element.contains(on_top) or @element.contains(target)
}

// ## What follows a landing

// This lasts as long as the element whose `on.mount` calls it.
pub fn watch() {
  window.on_mousedown(event => if not is_meant(event) { stop(event) }, capture: true)
  window.on_click(event => finish(event), capture: true)
  window.on_touchstart(event => spare_slider(event), capture: true, passive: false)
}

// A slider follows a finger without waiting for a mousedown.
fn spare_slider(event: TouchEvent) {
  if @latest is some(press) and press.is_slip and press.element.matches("input") { stop(event) }
}

fn stop(event: Event) {
  event.prevent_default()
  event.stop_immediate_propagation()
}

// A browser sends a finger's mousedown and click as it leaves, to whatever is under it by then.
fn is_meant(event: MouseEvent) -> Bool {
  press = @latest else return true
  not press.is_slip and press.element.contains(event.target_element)
}

fn finish(click: MouseEvent) {
  // A click by the keyboard has no count.
  if click.detail == 0 { return }

  if not is_meant(click) {
    stop(click)
  } else if @latest is some(press) and press.element.matches("button") {
    @last_button = press
  }

  @latest = none
}
