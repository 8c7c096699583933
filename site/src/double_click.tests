// A double click counts once, on the picture and on any button where a second would do harm.
import random
import test_tabs { BoundingBox, BrowserTab, css, open_tab, wait }
import ./page_helpers {
  Overlay, Tool, aim, all_that_shows, as_named, click, empty_the_pot, grams, in_pot, keep,
  kept_plates, look_at, made_room, melted_down, messages, middle_of, numbers, open_empty_pot,
  plates, press, release, set_shown, somewhere_in, with_lifts, with_two_clusters,
}

with test_tabs

fn double_click(tab: BrowserTab, tool: Tool, at: (F64, F64)) {
  click(tab, tool, at)
  wait(150ms)
  click(tab, tool, at)
}

// ## On the picture

test "a double click on the melt spares a full shelf, and a lift says what it melted" {
  set_time_limit(40m)
  tab = open_empty_pot(is_drawn: false)
  for _ in 0..9 {
    tab.click("Drop a seed")
    wait(10s)
    tab.click("Lift")
    expect messages(tab) == []
  }

  wait(8s)
  (labels, middle) = (plates(tab), in_pot(tab, 0.0, 0.0))
  click(tab, :mouse, middle)
  wait(200ms)
  click(tab, :mouse, middle)
  expect plates(tab) == labels and not tab.is_disabled("Lift")

  wait(1s)
  click(tab, :mouse, middle)
  after = plates(tab)
  expect after[0].starts_with("No. 10 · ") and after[1..] == labels[1..]
  expect tab.is_disabled("Lift")
  expect tab.is_visible("{as_named(labels[0])} was melted to make room.")
}

test "a double click on a crystal leaves no stray seed, but two touches far apart both count" {
  set_time_limit(40m)
  tab = open_empty_pot(is_drawn: false)
  middle = in_pot(tab, 0.0, 0.0)
  click(tab, :mouse, middle)
  wait(5s)
  click(tab, :mouse, middle)
  wait(200ms)
  click(tab, :mouse, middle)
  expect plates(tab).size == 1 and tab.is_disabled("Lift")

  wait(8s)
  click(tab, :mouse, middle)
  wait(200ms)
  click(tab, :mouse, in_pot(tab, 40.0, 0.0))
  expect empty_the_pot(tab) == 2
}

test "a touch outside the pot does nothing, so it doesn't hold up the next one" {
  set_time_limit(40m)
  tab = open_empty_pot(is_drawn: false)
  tab.click("Tend it for me")
  click(tab, :mouse, in_pot(tab, 0.0, 164.0))
  expect tab.is_checked("Tend it for me")
  click(tab, :mouse, in_pot(tab, 0.0, 157.0))
  expect not tab.is_checked("Tend it for me")

  // That one was refused, which counts as doing something, so a double click is only told once.
  click(tab, :mouse, in_pot(tab, 0.0, 157.0))
  expect messages(tab).size == 1
}

// Empties the pot of a page that still has its first four specimens, and leaves just those.
fn melt_all_afloat(tab: BrowserTab) {
  while not tab.is_disabled("Lift") {
    tab.click("Lift")
    look_at(tab, 4)
    tab.click("Melt down")
  }
}

// `pause` is in tenths of a second, and `across` and `down` are presses of the arrow keys.
data Tap { pause: Int, across: Int, down: Int, is_looking: Bool }

// A page is slow to open, so this draws one long run for one tab.
test "a touch counts unless it's within half a second and 10 cells of the last one that did" {
  set_time_limit(10m)
  tab = open_tab("/")
  var rng = random.new(1), last: Tap? = none, tenths_since = 0
  for _ in 0..300 {
    tap = Tap {
      pause: rng.below(7),
      across: 1 + rng.below(4),
      down: 1 + rng.below(4),
      is_looking: rng.below(2) == 0,
    }

    melt_all_afloat(tab)
    tab.press("escape")
    tab.click("Tend it for me")
    if not tab.is_checked("Tend it for me") { tab.click("Tend it for me") }
    if tap.is_looking { look_at(tab, 0) }
    wait(100ms * tap.pause)
    tenths_since += tap.pause
    aim(tab, tap.across, tap.down)
    before = tab.screen()
    tab.press("enter")

    if last is some(it)
        and tenths_since <= 5
        and (4 * (tap.across - it.across)).pow(2) + (4 * (tap.down - it.down)).pow(2) <= 100 {
      expect tab.screen() == before and tab.is_checked("Tend it for me")
    } else {
      expect not tab.is_visible("Put back") and tab.is_disabled("Lift") == tap.is_looking
      (last, tenths_since) = (tap, 0)
    }
  }
}

test "a double click on a crystal doesn't press the message that comes up over it" {
  set_time_limit(40m)
  tool = each(Tool.mouse, Tool.finger)
  tab = with_lifts(9, tool: tool, growth: 0s)
  first = plates(tab)[0]
  click(tab, tool, (250.0, 60.0))
  wait(30s)
  double_click(tab, tool, (250.0, 49.0))
  expect numbers(tab) == [10, 2, 3, 4, 5, 6, 7, 8, 9] and messages(tab) == [made_room(first)]
  expect tab.bounding_box("Undo")
    .overlaps(BoundingBox { x: 250.0, y: 49.0, width: 1.0, height: 1.0 })
}

fn grow_only(tab: BrowserTab, tool: Tool, seeds: [(F64, F64)], time: Duration) {
  while tab.is_enabled("Lift") { tab.press("l") }
  set_shown(tab, :message, false)
  wait(7s)
  for seed in seeds { click(tab, tool, seed) }
  wait(time)
}

// Each half of the double click is at `top`, or 9 pixels beneath it.
fn expect_one_melt(tab: BrowserTab, tool: Tool, top: (F64, F64), edit rng: random.Rng) {
  before = plates(tab)
  click(tab, tool, (top.0, top.1 + 9.0 * F64(rng.below(2))))
  after = plates(tab)
  wait(100ms * rng.below(5))
  click(tab, tool, (top.0, top.1 + 9.0 * F64(rng.below(2))))
  lost = before.filter(plate => not after.has(plate))
  expect lost.size == 1
  expect plates(tab) == after and messages(tab) == [made_room(lost[0])]
}

test "a double click on the picture melts one specimen at most, and names it with Undo" {
  set_time_limit(40m)
  tool = each(Tool.mouse, Tool.finger)
  tab = with_lifts(9, tool: tool, growth: 0s)
  set_shown(tab, :message, true)
  undo = tab.bounding_box("Undo")
  var rng = random.new(1)
  for _ in 0..5 {
    on_edge = (undo.x + F64(rng.between(6, 20)), undo.y + undo.height - 2.0)
    grow_only(tab, tool, [(on_edge.0, on_edge.1 + 14.0)], 6s)
    expect_one_melt(tab, tool, on_edge, edit rng)
  }

  // A cell is about half a pixel here, so two clusters can be that close.
  tab.resize(568, 320)
  for _ in 0..5 {
    top = (130.0, F64(rng.between(80, 140)))
    grow_only(tab, tool, [top, (top.0, top.1 + 9.0)], 510ms)
    expect_one_melt(tab, tool, top, edit rng)
  }
}

// ## On buttons

test "a double click on Lift lifts one cluster" {
  set_time_limit(40m)
  tool = each(Tool.mouse, Tool.finger)
  tab = with_two_clusters(tool)
  first = plates(tab)[0]
  double_click(tab, tool, middle_of(tab, "Lift"))
  expect numbers(tab) == [10, 2, 3, 4, 5, 6, 7, 8, 9] and messages(tab) == [made_room(first)]

  wait(1s)
  click(tab, tool, middle_of(tab, "Lift"))
  expect numbers(tab) == [10, 11, 3, 4, 5, 6, 7, 8, 9] and tab.is_disabled("Lift")
}

test "a double click on Undo undoes one melt, but U counts every press" {
  set_time_limit(40m)
  tab = with_lifts(10)
  tenth = plates(tab)[0]
  double_click(tab, :mouse, middle_of(tab, "Undo"))
  expect numbers(tab) == [1, 2, 3, 4, 5, 6, 7, 8, 9] and messages(tab) == [made_room(tenth)]

  wait(1s)
  tab.click("Undo")
  for first in [10, 1, 10] {
    expect numbers(tab)[0] == first
    wait(150ms)
    tab.press("u")
  }
}

test "a double click doesn't go through a button that vanishes, but two seeds can be dropped so" {
  set_time_limit(40m)
  tab = with_lifts(1, size: (568, 320))
  labels = plates(tab)
  look_at(tab, 0)
  melt = tab.bounding_box("Melt down")
  double_click(tab, :mouse, (melt.x + melt.width / 2.0, melt.y + 2.0))
  expect messages(tab) == [melted_down(labels[0])] and grams(tab)[0] == 15_000

  wait(1s)
  undo = tab.bounding_box("Undo")
  double_click(tab, :mouse, (undo.x + 3.0, undo.y + undo.height - 3.0))
  expect plates(tab) == labels and tab.is_disabled("Lift") and messages(tab) == []

  double_click(tab, :mouse, middle_of(tab, "Drop a seed"))
  for _ in 0..3 { tab.press("l") }
  expect numbers(tab) == [1, 2, 3]
}

// Somewhere within 10 pixels of a place.
fn near(at: (F64, F64), edit rng: random.Rng) -> (F64, F64) {
  (at.0 + F64(rng.between(-7, 7)), at.1 + F64(rng.between(-7, 7)))
}

// Has the keys bring a button up, on a full shelf whose first specimen is the only kept one.
fn bring_up(tab: BrowserTab, button: Str, edit rng: random.Rng) {
  for it in [Overlay.question, Overlay.card, Overlay.message] { set_shown(tab, it, false) }
  while plates(tab).size < 9 {
    for key in ["s", "l"] { tab.press(key) }
  }

  if kept_plates(tab).is_empty() { keep(tab, 0) }
  match button {
    "Lift" => for _ in 0..2 { tab.press("s") }
    "Undo" | "Dismiss" => set_shown(tab, :message, true)
    "Put back" | "Melt down" => look_at(tab, rng.below(2))
    "Cancel" | "Melt everything" => set_shown(tab, :question, true)
    "Melt it" => {
      look_at(tab, 0)
      tab.press_in("Melt down", "enter")
    }
    else => {}
  }

  wait(600ms)
}

test "the second half of a double click changes nothing, on Lift, Undo or any button that goes" {
  set_time_limit(40m)
  tool = each(Tool.mouse, Tool.finger)
  tab = with_lifts(0, tool: tool, size: (568, 320))
  var rng = random.new(1)
  for button in [
    "Lift", "Undo", "Dismiss", "Put back", "Melt down", "Melt it", "Start afresh", "Cancel",
    "Melt everything",
  ] {
    for _ in 0..5 {
      bring_up(tab, button, edit rng)
      at = somewhere_in(tab.bounding_box(button), edit rng)
      at_first = tab.screen()
      click(tab, tool, at)
      expect tab.screen() != at_first

      wait(100ms * rng.below(5))
      press_time = 100ms * rng.below(8)
      before = all_that_shows(tab)
      press(tab, tool, near(at, edit rng))
      expect all_that_shows(tab) == before
      wait(press_time)
      held = all_that_shows(tab)
      release(tab, tool)
      expect all_that_shows(tab) == held
    }
  }
}

test "a double click doesn't move the slider that was behind a question" {
  set_time_limit(40m)
  tool = each(Tool.mouse, Tool.finger)
  tab = with_lifts(0, tool: tool, size: (740, 320))
  set_shown(tab, :question, true)
  cancel = tab.bounding_box("Cancel")
  at = (cancel.x + 10.0, cancel.y + cancel.height - 1.0)
  double_click(tab, tool, at)
  expect tab.value("Cooling") == "70" and not tab.is_visible("Cancel")
  wait(400ms)
  click(tab, tool, at)
  expect tab.value("Cooling") != "70"
}

test "Lift counts unless it's within half a second and 10 pixels of the last click that did" {
  set_time_limit(40m)
  tool = each(Tool.mouse, Tool.finger)
  tab = with_lifts(0, tool: tool)
  middle = middle_of(tab, "Lift")
  var rng = random.new(1), last = (0, 0), ms_since = 1000, lifts = 0
  for _ in 0..60 {
    if tab.is_disabled("Lift") { tab.press("s") }
    (pause, across, down) = (120 * rng.below(6), 4 * rng.below(4), 3 * rng.below(4))
    wait(1ms * pause)
    ms_since += pause
    click(tab, tool, (middle.0 + F64(across - 6), middle.1 + F64(down - 4)))
    if ms_since > 500 or (across - last.0).pow(2) + (down - last.1).pow(2) > 100 {
      (last, ms_since, lifts) = ((across, down), 0, lifts + 1)
    }

    expect numbers(tab).max() == lifts
  }
}

test "a button that stays where it is counts both halves of a double click" {
  set_time_limit(40m)
  tool = each(Tool.mouse, Tool.finger)
  tab = with_lifts(1, tool: tool, growth: 0s)
  for button in [plates(tab)[0][..], "Keep", "Tend it for me"] {
    set_shown(tab, :card, button == "Keep")
    at = middle_of(tab, button)
    state = if button == "Tend it for me" { css(":checked") } else { css("[aria-pressed=true]") }
    before = tab.count(state)
    for clicks in 1..=4 {
      click(tab, tool, at)
      expect tab.count(state) == before + clicks % 2
      wait(150ms)
    }
  }
}
