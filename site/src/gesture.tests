// One tap, double click or pinch does one thing.
import random
import test_tabs { BoundingBox, BrowserTab, css, wait }
import ./app { grams, in_pot, open_page, start_afresh }
import ./session { lift_after, look_at, plates }
import ./undo { made_room, melted_down, messages }
import ./vault { numbers }

with test_tabs

type Tool = mouse | finger

// Places are in pixels from the window's top left corner.
fn press(tab: BrowserTab, tool: Tool, at: (F64, F64)) {
  // A step has to start from an element that no dialog shuts out.
  front = if tab.count(css("dialog")) > 0 { css("dialog") } else { css("body") }
  box = tab.bounding_box(front)
  match tool {
    :finger => tab.finger_down(front, at.0 - box.x, at.1 - box.y)
    :mouse => {
      tab.point_at(front, at.0 - box.x, at.1 - box.y)
      tab.pointer_down()
    }
  }
}

fn release(tab: BrowserTab, tool: Tool) {
  if tool == :finger { tab.finger_up() } else { tab.pointer_up() }
}

fn click(tab: BrowserTab, tool: Tool, at: (F64, F64)) {
  press(tab, tool, at)
  release(tab, tool)
}

fn middle_of(tab: BrowserTab, target: Str) -> (F64, F64) {
  box = tab.bounding_box(target)
  (box.x + box.width / 2.0, box.y + box.height / 2.0)
}

// Specimens that have no time to grow make a test quicker.
fn with_lifts(
  count: Int,
  tool: Tool,
  width: Int,
  height: Int,
  growth: Duration = 10s,
) -> BrowserTab {
  tab = open_page(is_drawn: false, has_touch: tool == :finger)
  tab.resize(width, height)
  start_afresh(tab)
  for _ in 0..count { lift_after(tab, growth) }
  wait(7s)
  tab
}

// ## A press acts on what it landed on

test "a tap on a crystal leaves the message that appears under the finger, with its Undo" {
  set_time_limit(40m)
  (width, height, seed, rim, held) = each(
    (1024, 600, (322.0, 72.0), (328.0, 50.0), 100ms),
    (1024, 600, (322.0, 72.0), (328.0, 50.0), 600ms),
    (800, 500, (267.0, 60.0), (267.0, 49.0), 100ms),
    (800, 500, (267.0, 60.0), (267.0, 49.0), 600ms),
  )
  tab = with_lifts(9, :finger, width, height)
  first_nine = plates(tab)
  click(tab, :finger, seed)
  wait(30s)
  press(tab, :finger, rim)
  wait(held)
  release(tab, :finger)
  expect numbers(tab) == [10, 2, 3, 4, 5, 6, 7, 8, 9]

  wait(25s)
  expect messages(tab) == [made_room(first_nine[0])]
  tab.tap("Undo")
  expect plates(tab) == first_nine
}

// All that comes and goes over the rest of the page. The keys bring each one up and take it away.
table Overlay | selector: Str {
  message     | ".toast:has(button ~ button)"
  card        | "#card"
  question    | "dialog"
}

fn set_shown(tab: BrowserTab, overlay: Overlay, is_shown: Bool) {
  if (tab.count(css(overlay.selector)) > 0) == is_shown { return }
  match (overlay, is_shown) {
    (:message, true) => for key in ["s", "l"] { tab.press(key) }
    (:message, false) => tab.press_in(css("{overlay.selector} button ~ button"), "enter")
    (:card, true) => look_at(tab, 0)
    (:question, true) => tab.press_in("Start afresh", "enter")
    (_, false) => tab.press("escape")
  }
}

// This keeps clear of any rounded corner.
fn somewhere_in(box: BoundingBox, edit rng: random.Rng) -> (F64, F64) {
  (box.x + 4.0 + (box.width - 8.0) * rng.float(), box.y + 4.0 + (box.height - 8.0) * rng.float())
}

fn all_that_shows(tab: BrowserTab) -> (Text, List<Text>) {
  (tab.screen(), tab.texts(css("button:focus")))
}

test "whatever comes or goes under a press that's held, letting go does nothing" {
  set_time_limit(40m)
  tool = each(Tool.finger, Tool.mouse)
  tab = with_lifts(9, tool, 568, 320, growth: 0s)
  var rng = random.new(1)
  for overlay in Overlay.all {
    for _ in 0..16 {
      set_shown(tab, overlay, true)
      boxes = tab.bounding_boxes(css("{overlay.selector}, {overlay.selector} button"))
      at = somewhere_in(boxes[rng.below(boxes.size)], edit rng)
      is_coming = rng.below(2) == 0
      set_shown(tab, overlay, not is_coming)
      wait(600ms)

      press(tab, tool, at)
      set_shown(tab, overlay, is_coming)
      wait(100ms * rng.below(8))
      before = all_that_shows(tab)
      release(tab, tool)
      expect all_that_shows(tab) == before
      for it in Overlay.all { set_shown(tab, it, false) }
    }
  }
}

test "a message that came up under a finger still goes after its 30 seconds" {
  set_time_limit(40m)
  tab = with_lifts(9, :finger, 800, 500, growth: 0s)
  for target in [css(".toast > :first-child"), "Undo", "Dismiss"] {
    set_shown(tab, :message, true)
    at = middle_of(tab, target)
    set_shown(tab, :message, false)
    press(tab, :finger, at)
    set_shown(tab, :message, true)
    release(tab, :finger)
    wait(29s)
    expect tab.is_visible("Undo")
    wait(2s)
    expect not tab.is_visible("Undo")
  }
}

// ## Double clicks

fn double_click(tab: BrowserTab, tool: Tool, at: (F64, F64)) {
  click(tab, tool, at)
  wait(150ms)
  click(tab, tool, at)
}

// The shelf is full, and the clusters are 70 cells left and right of the pot's middle.
fn with_two_clusters(tool: Tool) -> BrowserTab {
  tab = with_lifts(9, tool, 800, 500)
  for x in [-70.0, 70.0] { click(tab, tool, in_pot(tab, x, 0.0)) }
  wait(10s)
  tab
}

test "a double click on Lift lifts one cluster" {
  set_time_limit(40m)
  tool = each(Tool.mouse, Tool.finger)
  tab = with_two_clusters(tool)
  first = plates(tab)[0]
  double_click(tab, tool, middle_of(tab, "Lift"))
  expect numbers(tab) == [10, 2, 3, 4, 5, 6, 7, 8, 9] and messages(tab) == [made_room(first)]

  wait(1s)
  click(tab, tool, middle_of(tab, "Lift"))
  expect numbers(tab) == [10, 11, 3, 4, 5, 6, 7, 8, 9] and tab.is_disabled("Lift")
}

test "a double click on Undo undoes one melt, but U counts every press" {
  set_time_limit(40m)
  tab = with_lifts(10, :mouse, 800, 500)
  tenth = plates(tab)[0]
  double_click(tab, :mouse, middle_of(tab, "Undo"))
  expect numbers(tab) == [1, 2, 3, 4, 5, 6, 7, 8, 9] and messages(tab) == [made_room(tenth)]

  wait(1s)
  tab.click("Undo")
  for first in [10, 1, 10] {
    expect numbers(tab)[0] == first
    wait(150ms)
    tab.press("u")
  }
}

test "a double click doesn't go through a button that vanishes, but two seeds can be dropped so" {
  set_time_limit(40m)
  tab = with_lifts(1, :mouse, 568, 320)
  labels = plates(tab)
  look_at(tab, 0)
  melt = tab.bounding_box("Melt down")
  double_click(tab, :mouse, (melt.x + melt.width / 2.0, melt.y + 2.0))
  expect messages(tab) == [melted_down(labels[0])] and grams(tab)[0] == 15_000

  wait(1s)
  undo = tab.bounding_box("Undo")
  double_click(tab, :mouse, (undo.x + 3.0, undo.y + undo.height - 3.0))
  expect plates(tab) == labels and tab.is_disabled("Lift") and messages(tab) == []

  double_click(tab, :mouse, middle_of(tab, "Drop a seed"))
  for _ in 0..3 { tab.press("l") }
  expect numbers(tab) == [1, 2, 3]
}

test "a double click on a crystal doesn't press the message that comes up over it" {
  set_time_limit(40m)
  tool = each(Tool.mouse, Tool.finger)
  tab = with_lifts(9, tool, 800, 500, growth: 0s)
  first = plates(tab)[0]
  click(tab, tool, (250.0, 60.0))
  wait(30s)
  double_click(tab, tool, (250.0, 49.0))
  expect numbers(tab) == [10, 2, 3, 4, 5, 6, 7, 8, 9] and messages(tab) == [made_room(first)]
  expect tab.bounding_box("Undo")
    .overlaps(BoundingBox { x: 250.0, y: 49.0, width: 1.0, height: 1.0 })
}
