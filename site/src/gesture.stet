// Makes one tap do one thing. It hears each press before the rest of the page does, Stet's own
// widgets included, and stops whatever shouldn't count.
import browser

// What the latest press landed on, until its click.
var landed_on: Element? = none

// This lasts as long as the element whose `on.mount` calls it.
pub fn watch() {
  window.on_pointerdown(event => land(event), capture: true)
  window.on_mousedown(event => { _ = admit(event) }, capture: true)
  window.on_click(event => finish(event), capture: true)
}

fn stop(event: Event) {
  event.prevent_default()
  event.stop_immediate_propagation()
}

fn land(event: browser.PointerEvent) {
  target = event.target_element else return
  @landed_on = target.closest("button, label") else target
}

// A browser sends a finger's mousedown and click as it leaves, to whatever is under it by then.
fn admit(event: MouseEvent) -> Bool {
  element = @landed_on else return true
  is_meant = element.contains(event.target_element)
  if not is_meant { stop(event) }
  is_meant
}

fn finish(click: browser.PointerEvent) {
  // A click by the keyboard has no count.
  if click.detail == 0 { return }
  _ = admit(click)
  @landed_on = none
}
