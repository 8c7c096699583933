// One tap, double click or pinch does one thing.
import random
import test_tabs { BoundingBox, BrowserTab, css, wait }
import ./page_helpers {
  Tool, click, grams, in_pot, keep, kept_plates, lift_after, look_at, made_room, melted_down,
  messages, middle_of, numbers, plates, press, release, with_lifts,
}
import ./rules/grid { square_grid }

with test_tabs

// ## A press acts on what it landed on

test "a tap on a crystal leaves the message that appears under the finger, with its Undo" {
  set_time_limit(40m)
  (width, height, seed, rim, held) = each(
    (1024, 600, (322.0, 72.0), (328.0, 50.0), 100ms),
    (1024, 600, (322.0, 72.0), (328.0, 50.0), 600ms),
    (800, 500, (267.0, 60.0), (267.0, 49.0), 100ms),
    (800, 500, (267.0, 60.0), (267.0, 49.0), 600ms),
  )
  tab = with_lifts(9, tool: :finger, size: (width, height))
  first_nine = plates(tab)
  click(tab, :finger, seed)
  wait(30s)
  press(tab, :finger, rim)
  wait(held)
  release(tab, :finger)
  expect numbers(tab) == [10, 2, 3, 4, 5, 6, 7, 8, 9]

  wait(25s)
  expect messages(tab) == [made_room(first_nine[0])]
  tab.tap("Undo")
  expect plates(tab) == first_nine
}

// All that comes and goes over the rest of the page. The keys bring each one up and take it away.
table Overlay | selector: Str {
  message     | ".toast:has(button ~ button)"
  card        | "#card"
  question    | "dialog"
}

fn set_shown(tab: BrowserTab, overlay: Overlay, is_shown: Bool) {
  if (tab.count(css(overlay.selector)) > 0) == is_shown { return }
  match (overlay, is_shown) {
    (:message, true) => for key in ["s", "l"] { tab.press(key) }
    (:message, false) => tab.press_in(css("{overlay.selector} button ~ button"), "enter")
    (:card, true) => look_at(tab, 0)
    (:question, true) => tab.press_in("Start afresh", "enter")
    (_, false) => tab.press("escape")
  }
}

// This keeps clear of any rounded corner.
fn somewhere_in(box: BoundingBox, edit rng: random.Rng) -> (F64, F64) {
  (box.x + 4.0 + (box.width - 8.0) * rng.float(), box.y + 4.0 + (box.height - 8.0) * rng.float())
}

fn all_that_shows(tab: BrowserTab) -> (Text, List<Text>) {
  (tab.screen(), tab.texts(css("button:focus")))
}

test "whatever comes or goes under a press that's held, letting go does nothing" {
  set_time_limit(40m)
  tool = each(Tool.finger, Tool.mouse)
  tab = with_lifts(9, tool: tool, size: (568, 320), growth: 0s)
  var rng = random.new(1)
  for overlay in Overlay.all {
    for _ in 0..16 {
      set_shown(tab, overlay, true)
      boxes = tab.bounding_boxes(css("{overlay.selector}, {overlay.selector} button"))
      at = somewhere_in(boxes[rng.below(boxes.size)], edit rng)
      is_coming = rng.below(2) == 0
      set_shown(tab, overlay, not is_coming)
      wait(600ms)

      press(tab, tool, at)
      set_shown(tab, overlay, is_coming)
      wait(100ms * rng.below(8))
      before = all_that_shows(tab)
      release(tab, tool)
      expect all_that_shows(tab) == before
      for it in Overlay.all { set_shown(tab, it, false) }
    }
  }
}

test "a message that came up under a finger still goes after its 30 seconds" {
  set_time_limit(40m)
  tab = with_lifts(9, tool: :finger, growth: 0s)
  for target in [css(".toast > :first-child"), "Undo", "Dismiss"] {
    set_shown(tab, :message, true)
    at = middle_of(tab, target)
    set_shown(tab, :message, false)
    press(tab, :finger, at)
    set_shown(tab, :message, true)
    release(tab, :finger)
    wait(29s)
    expect tab.is_visible("Undo")
    wait(2s)
    expect not tab.is_visible("Undo")
  }
}

type Swap = arrival | newcomer | other_card

test "a press that's held doesn't act on a specimen that has since taken its button" {
  set_time_limit(40m)
  swap = each(Swap.all)
  tab = with_lifts(if swap == :arrival { 0 } else { 9 }, growth: 0s)
  match swap {
    :arrival => {
      // It lands on a specimen that's still being carried, in front of its niche.
      lift_after(tab, 10s)
      wait(5.8s)
      press(tab, :mouse, middle_of(tab, css(".niche")))
    }
    :newcomer => {
      press(tab, :mouse, middle_of(tab, plates(tab)[0]))
      set_shown(tab, :message, true)
    }
    :other_card => {
      look_at(tab, 0)
      press(tab, :mouse, middle_of(tab, "Melt down"))
      look_at(tab, 1)
    }
  }

  wait(7s)
  before = tab.screen()
  release(tab, :mouse)
  expect tab.screen() == before
}

// ## Double clicks

fn double_click(tab: BrowserTab, tool: Tool, at: (F64, F64)) {
  click(tab, tool, at)
  wait(150ms)
  click(tab, tool, at)
}

// The shelf is full, and the clusters are 70 cells left and right of the pot's middle.
fn with_two_clusters(tool: Tool) -> BrowserTab {
  tab = with_lifts(9, tool: tool)
  for x in [-70.0, 70.0] { click(tab, tool, in_pot(tab, x, 0.0)) }
  wait(10s)
  tab
}

test "a double click on Lift lifts one cluster" {
  set_time_limit(40m)
  tool = each(Tool.mouse, Tool.finger)
  tab = with_two_clusters(tool)
  first = plates(tab)[0]
  double_click(tab, tool, middle_of(tab, "Lift"))
  expect numbers(tab) == [10, 2, 3, 4, 5, 6, 7, 8, 9] and messages(tab) == [made_room(first)]

  wait(1s)
  click(tab, tool, middle_of(tab, "Lift"))
  expect numbers(tab) == [10, 11, 3, 4, 5, 6, 7, 8, 9] and tab.is_disabled("Lift")
}

test "a double click on Undo undoes one melt, but U counts every press" {
  set_time_limit(40m)
  tab = with_lifts(10)
  tenth = plates(tab)[0]
  double_click(tab, :mouse, middle_of(tab, "Undo"))
  expect numbers(tab) == [1, 2, 3, 4, 5, 6, 7, 8, 9] and messages(tab) == [made_room(tenth)]

  wait(1s)
  tab.click("Undo")
  for first in [10, 1, 10] {
    expect numbers(tab)[0] == first
    wait(150ms)
    tab.press("u")
  }
}

test "a double click doesn't go through a button that vanishes, but two seeds can be dropped so" {
  set_time_limit(40m)
  tab = with_lifts(1, size: (568, 320))
  labels = plates(tab)
  look_at(tab, 0)
  melt = tab.bounding_box("Melt down")
  double_click(tab, :mouse, (melt.x + melt.width / 2.0, melt.y + 2.0))
  expect messages(tab) == [melted_down(labels[0])] and grams(tab)[0] == 15_000

  wait(1s)
  undo = tab.bounding_box("Undo")
  double_click(tab, :mouse, (undo.x + 3.0, undo.y + undo.height - 3.0))
  expect plates(tab) == labels and tab.is_disabled("Lift") and messages(tab) == []

  double_click(tab, :mouse, middle_of(tab, "Drop a seed"))
  for _ in 0..3 { tab.press("l") }
  expect numbers(tab) == [1, 2, 3]
}

test "a double click on a crystal doesn't press the message that comes up over it" {
  set_time_limit(40m)
  tool = each(Tool.mouse, Tool.finger)
  tab = with_lifts(9, tool: tool, growth: 0s)
  first = plates(tab)[0]
  click(tab, tool, (250.0, 60.0))
  wait(30s)
  double_click(tab, tool, (250.0, 49.0))
  expect numbers(tab) == [10, 2, 3, 4, 5, 6, 7, 8, 9] and messages(tab) == [made_room(first)]
  expect tab.bounding_box("Undo")
    .overlaps(BoundingBox { x: 250.0, y: 49.0, width: 1.0, height: 1.0 })
}

// Somewhere within 10 pixels of a place.
fn near(at: (F64, F64), edit rng: random.Rng) -> (F64, F64) {
  (at.0 + F64(rng.between(-7, 7)), at.1 + F64(rng.between(-7, 7)))
}

// Has the keys bring a button up, on a full shelf whose first specimen is the only kept one.
fn bring_up(tab: BrowserTab, button: Str, edit rng: random.Rng) {
  for it in [Overlay.question, Overlay.card, Overlay.message] { set_shown(tab, it, false) }
  while plates(tab).size < 9 {
    for key in ["s", "l"] { tab.press(key) }
  }

  if kept_plates(tab).is_empty() { keep(tab, 0) }
  match button {
    "Lift" => for _ in 0..2 { tab.press("s") }
    "Undo" | "Dismiss" => set_shown(tab, :message, true)
    "Put back" | "Melt down" => look_at(tab, rng.below(2))
    "Cancel" | "Melt everything" => set_shown(tab, :question, true)
    "Melt it" => {
      look_at(tab, 0)
      tab.press_in("Melt down", "enter")
    }
    else => {}
  }

  wait(600ms)
}

test "the second half of a double click changes nothing, on Lift, Undo or any button that goes" {
  set_time_limit(40m)
  tool = each(Tool.mouse, Tool.finger)
  tab = with_lifts(0, tool: tool, size: (568, 320))
  var rng = random.new(1)
  for button in [
    "Lift", "Undo", "Dismiss", "Put back", "Melt down", "Melt it", "Start afresh", "Cancel",
    "Melt everything",
  ] {
    for _ in 0..5 {
      bring_up(tab, button, edit rng)
      at = somewhere_in(tab.bounding_box(button), edit rng)
      at_first = tab.screen()
      click(tab, tool, at)
      expect tab.screen() != at_first

      wait(100ms * rng.below(5))
      press_time = 100ms * rng.below(8)
      before = all_that_shows(tab)
      press(tab, tool, near(at, edit rng))
      expect all_that_shows(tab) == before
      wait(press_time)
      held = all_that_shows(tab)
      release(tab, tool)
      expect all_that_shows(tab) == held
    }
  }
}

test "a double click doesn't move the slider that was behind a question" {
  set_time_limit(40m)
  tool = each(Tool.mouse, Tool.finger)
  tab = with_lifts(0, tool: tool, size: (740, 320))
  set_shown(tab, :question, true)
  cancel = tab.bounding_box("Cancel")
  at = (cancel.x + 10.0, cancel.y + cancel.height - 1.0)
  double_click(tab, tool, at)
  expect tab.value("Cooling") == "70" and not tab.is_visible("Cancel")
  wait(400ms)
  click(tab, tool, at)
  expect tab.value("Cooling") != "70"
}

test "Lift counts unless it's within half a second and 10 pixels of the last click that did" {
  set_time_limit(40m)
  tool = each(Tool.mouse, Tool.finger)
  tab = with_lifts(0, tool: tool)
  middle = middle_of(tab, "Lift")
  var rng = random.new(1), last = (0, 0), ms_since = 1000, lifts = 0
  for _ in 0..60 {
    if tab.is_disabled("Lift") { tab.press("s") }
    (pause, across, down) = (120 * rng.below(6), 4 * rng.below(4), 3 * rng.below(4))
    wait(1ms * pause)
    ms_since += pause
    click(tab, tool, (middle.0 + F64(across - 6), middle.1 + F64(down - 4)))
    if ms_since > 500 or (across - last.0).pow(2) + (down - last.1).pow(2) > 100 {
      (last, ms_since, lifts) = ((across, down), 0, lifts + 1)
    }

    expect numbers(tab).max() == lifts
  }
}

test "a button that stays where it is counts both halves of a double click" {
  set_time_limit(40m)
  tool = each(Tool.mouse, Tool.finger)
  tab = with_lifts(1, tool: tool, growth: 0s)
  for button in [plates(tab)[0][..], "Keep", "Tend it for me"] {
    set_shown(tab, :card, button == "Keep")
    at = middle_of(tab, button)
    state = if button == "Tend it for me" { css(":checked") } else { css("[aria-pressed=true]") }
    before = tab.count(state)
    for clicks in 1..=4 {
      click(tab, tool, at)
      expect tab.count(state) == before + clicks % 2
      wait(150ms)
    }
  }
}

fn grow_only(tab: BrowserTab, tool: Tool, seeds: [(F64, F64)], time: Duration) {
  while tab.is_enabled("Lift") { tab.press("l") }
  set_shown(tab, :message, false)
  wait(7s)
  for seed in seeds { click(tab, tool, seed) }
  wait(time)
}

// Each half of the double click is at `top`, or 9 pixels beneath it.
fn expect_one_melt(tab: BrowserTab, tool: Tool, top: (F64, F64), edit rng: random.Rng) {
  before = plates(tab)
  click(tab, tool, (top.0, top.1 + 9.0 * F64(rng.below(2))))
  after = plates(tab)
  wait(100ms * rng.below(5))
  click(tab, tool, (top.0, top.1 + 9.0 * F64(rng.below(2))))
  lost = before.filter(plate => not after.has(plate))
  expect lost.size == 1
  expect plates(tab) == after and messages(tab) == [made_room(lost[0])]
}

test "a double click on the picture melts one specimen at most, and names it with Undo" {
  set_time_limit(40m)
  tool = each(Tool.mouse, Tool.finger)
  tab = with_lifts(9, tool: tool, growth: 0s)
  set_shown(tab, :message, true)
  undo = tab.bounding_box("Undo")
  var rng = random.new(1)
  for _ in 0..5 {
    on_edge = (undo.x + F64(rng.between(6, 20)), undo.y + undo.height - 2.0)
    grow_only(tab, tool, [(on_edge.0, on_edge.1 + 14.0)], 6s)
    expect_one_melt(tab, tool, on_edge, edit rng)
  }

  // A cell is about half a pixel here, so two clusters can be that close.
  tab.resize(568, 320)
  for _ in 0..5 {
    top = (130.0, F64(rng.between(80, 140)))
    grow_only(tab, tool, [top, (top.0, top.1 + 9.0)], 510ms)
    expect_one_melt(tab, tool, top, edit rng)
  }
}

// ## Several fingers

fn put_down(tab: BrowserTab, finger: Int, at: (F64, F64)) {
  tab.finger_down(css("body"), at.0, at.1, finger: finger)
}

test "two fingers on two clusters lift only the first" {
  set_time_limit(40m)
  tab = with_two_clusters(:finger)
  (first, right) = (plates(tab)[0], in_pot(tab, 70.0, 0.0))
  put_down(tab, 1, in_pot(tab, -70.0, 0.0))
  put_down(tab, 2, right)
  for finger in [1, 2] { tab.finger_up(finger: finger) }
  expect numbers(tab) == [10, 2, 3, 4, 5, 6, 7, 8, 9] and messages(tab) == [made_room(first)]

  wait(1s)
  click(tab, :finger, right)
  expect numbers(tab) == [10, 11, 3, 4, 5, 6, 7, 8, 9] and tab.is_disabled("Lift")
}

// The shelf is part of the picture, and the bar isn't.
type Perch = pot | niche | bar

test "however fingers come and go, one counts just when no other is on the picture" {
  set_time_limit(40m)
  tab = with_lifts(1, tool: :finger, growth: 0s)
  var rng = random.new(1), down = Map<Int, Perch>(), counted = 0, ignored = 0
  for place in square_grid(10, 20) {
    finger = 1 + rng.below(3)
    if down.swap_remove(finger) is not none {
      if rng.below(4) > 0 {
        tab.finger_up(finger: finger)
      } else {
        tab.cancel_touch()
        down.clear()
      }

      continue
    }

    // Any touch that counts switches the attendant off.
    tab.press("escape")
    if not tab.is_checked("Tend it for me") { tab.press_in("Tend it for me", "space") }
    (before, perch) = (tab.screen(), [Perch.pot, :pot, :pot, :niche, :bar][rng.below(5)])
    put_down(tab, finger, match perch {
      :pot => in_pot(tab, F64(place.x), F64(place.y))
      :niche => middle_of(tab, css(".niche"))
      :bar => middle_of(tab, css(".balance"))
    })

    if perch == :pot and down.all((_, it) => it == :bar) {
      expect not tab.is_checked("Tend it for me")
      counted += 1
    } else {
      expect tab.screen() == before and tab.is_checked("Tend it for me")
      if perch == :pot { ignored += 1 }
    }

    down[finger] = perch
  }

  expect counted > 8 and ignored > 8
}

test "a second finger doesn't point, or press Lift" {
  set_time_limit(40m)
  tab = with_lifts(0, tool: :finger)
  (seed, outside) = (in_pot(tab, 0.0, 0.0), in_pot(tab, -180.0, 180.0))
  click(tab, :finger, seed)
  wait(3s)
  put_down(tab, 1, outside)
  put_down(tab, 2, middle_of(tab, "Lift"))
  tab.finger_up(finger: 2)
  put_down(tab, 2, (outside.0 + 20.0, outside.1))
  for finger in [2, 1] {
    tab.finger_move(css("body"), seed.0, seed.1, finger: finger)
    wait(250ms)
    expect tab.count(css("canvas.liftable")) == if finger == 1 { 1 } else { 0 }
  }

  expect plates(tab) == []
}
