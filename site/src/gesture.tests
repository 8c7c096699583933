// Which presses count. Double clicks are in double_click.tests.
import random
import test_tabs { BrowserTab, css, open_tab, wait }
import ./page_helpers {
  Overlay, Tool, aim, all_that_shows, click, in_pot, lift_after, look_at, made_room, messages,
  middle_of, numbers, open_empty_pot, plates, press, release, set_shown, somewhere_in, with_lifts,
  with_two_clusters,
}
import ./rules/grid { square_grid }

with test_tabs

// Whether the second of two is a slip, as a touch on the picture and as a click.
fn repeats_after(ms: F64, across: F32, down: F32) -> (Bool, Bool) {
  (first, second) = (vec2(30, -40), vec2(30 + across, -40 + down))
  (then, now) = (9000.0, 9000.0 + ms)
  (
    Touch { cells: second, time_stamp: now }.repeats(Touch { cells: first, time_stamp: then }),
    Click { pixels: second, time_stamp: now }.repeats(Click { pixels: first, time_stamp: then }),
  )
}

test repeats_after {
  0.0, 0, 0    => (true, true)
  500.0, -6, 8 => (true, true)
  501.0, 0, 0  => (false, false)
  0.0, -6, 8.1 => (false, false)
  200.0, 40, 0 => (false, false)
}

// ## A press acts on what it landed on

test "a tap on a crystal leaves the message that appears under the finger, with its Undo" {
  set_time_limit(40m)
  (width, height, seed, rim, held) = each(
    (1024, 600, (322.0, 72.0), (328.0, 50.0), 100ms),
    (1024, 600, (322.0, 72.0), (328.0, 50.0), 600ms),
    (800, 500, (267.0, 60.0), (267.0, 49.0), 100ms),
    (800, 500, (267.0, 60.0), (267.0, 49.0), 600ms),
  )
  tab = with_lifts(9, tool: :finger, size: (width, height))
  first_nine = plates(tab)
  click(tab, :finger, seed)
  wait(30s)
  press(tab, :finger, rim)
  wait(held)
  release(tab, :finger)
  expect numbers(tab) == [10, 2, 3, 4, 5, 6, 7, 8, 9]

  wait(25s)
  expect messages(tab) == [made_room(first_nine[0])]
  tab.tap("Undo")
  expect plates(tab) == first_nine
}

test "whatever comes or goes under a press that's held, letting go does nothing" {
  set_time_limit(40m)
  tool = each(Tool.finger, Tool.mouse)
  tab = with_lifts(9, tool: tool, size: (568, 320), growth: 0s)
  var rng = random.new(1)
  for overlay in Overlay.all {
    for _ in 0..16 {
      set_shown(tab, overlay, true)
      boxes = tab.bounding_boxes(css("{overlay.selector}, {overlay.selector} button"))
      at = somewhere_in(boxes[rng.below(boxes.size)], edit rng)
      is_coming = rng.below(2) == 0
      set_shown(tab, overlay, not is_coming)
      wait(600ms)

      press(tab, tool, at)
      set_shown(tab, overlay, is_coming)
      wait(100ms * rng.below(8))
      before = all_that_shows(tab)
      release(tab, tool)
      expect all_that_shows(tab) == before
      for it in Overlay.all { set_shown(tab, it, false) }
    }
  }
}

test "a message that came up under a finger still goes after its 30 seconds" {
  set_time_limit(40m)
  tab = with_lifts(9, tool: :finger, growth: 0s)
  for target in [css(".toast > :first-child"), "Undo", "Dismiss"] {
    set_shown(tab, :message, true)
    at = middle_of(tab, target)
    set_shown(tab, :message, false)
    press(tab, :finger, at)
    set_shown(tab, :message, true)
    release(tab, :finger)
    wait(29s)
    expect tab.is_visible("Undo")
    wait(2s)
    expect not tab.is_visible("Undo")
  }
}

type Swap = arrival | newcomer | other_card

test "a press that's held doesn't act on a specimen that has since taken its button" {
  set_time_limit(40m)
  swap = each(Swap.all)
  tab = with_lifts(if swap == :arrival { 0 } else { 9 }, growth: 0s)
  match swap {
    :arrival => {
      // It lands on a specimen that's still being carried, in front of its niche.
      lift_after(tab, 10s)
      wait(5.8s)
      press(tab, :mouse, middle_of(tab, css(".niche")))
    }
    :newcomer => {
      press(tab, :mouse, middle_of(tab, plates(tab)[0]))
      set_shown(tab, :message, true)
    }
    :other_card => {
      look_at(tab, 0)
      press(tab, :mouse, middle_of(tab, "Melt down"))
      look_at(tab, 1)
    }
  }

  wait(7s)
  before = tab.screen()
  release(tab, :mouse)
  expect tab.screen() == before
}

// ## Presses that miss the pot

test "a right click on the picture leaves the pot alone" {
  tab = open_tab("/")
  tab.right_click(css("canvas"))
  expect tab.is_checked("Tend it for me")
  tab.click(css("canvas"))
  expect not tab.is_checked("Tend it for me")
}

test "a touch on a specimen that's held up does nothing, but the pot around it still works" {
  set_time_limit(40m)
  tab = open_empty_pot(is_drawn: false)
  middle = in_pot(tab, 0.0, 0.0)
  click(tab, :mouse, middle)
  wait(10s)
  tab.click("Lift")
  wait(2s)
  tab.click("Tend it for me")
  click(tab, :mouse, middle)
  aim(tab, 1, 0)
  tab.press("enter")
  expect tab.is_disabled("Lift") and tab.is_checked("Tend it for me")

  click(tab, :mouse, in_pot(tab, -130.0, 0.0))
  expect not tab.is_disabled("Lift") and plates(tab).size == 1
}

test "a touch on a specimen that's being carried doesn't press the niche behind it" {
  set_time_limit(40m)
  tab = open_empty_pot(is_drawn: false)
  click(tab, :mouse, in_pot(tab, 0.0, 0.0))
  wait(10s)
  tab.click("Lift")
  wait(5.8s)
  niche = tab.bounding_box(css(".niche"))
  tab.point_at(css(".niche"), niche.width / 2.0, niche.height / 2.0)
  for is_there in [false, true] {
    tab.pointer_down()
    tab.pointer_up()
    expect tab.is_visible("Put back") == is_there
    wait(600ms)
  }
}

// ## Keys that are held down

test "holding L down lifts only one cluster" {
  tab = open_tab("/")
  tab.key_down("l")
  tab.key_repeat("l")
  tab.key_up("l")
  expect plates(tab).size == 5
}

// What the page shows after a key is held over a pot of three seeds.
fn after_holding(tab: BrowserTab, target: Str, key: Str, repeats: Int) -> Text {
  if tab.is_visible("Cancel") { tab.click("Cancel") }
  tab.click("Start afresh")
  tab.click("Melt everything")
  for _ in 0..3 { tab.click("Drop a seed") }
  tab.focus(target)
  tab.key_down(key)
  for _ in 0..repeats { tab.key_repeat(key) }
  tab.key_up(key)
  tab.screen()
}

test "holding any key on any control does no more than tapping it" {
  set_time_limit(5m)
  tab = open_tab("/")
  for target in ["Lift", "Drop a seed", "Start afresh"] {
    for key in ["l", "s", "enter", "space"] {
      expect after_holding(tab, target, key, 3) == after_holding(tab, target, key, 0)
    }
  }
}

// ## Several fingers

fn put_down(tab: BrowserTab, finger: Int, at: (F64, F64)) {
  tab.finger_down(css("body"), at.0, at.1, finger: finger)
}

test "two fingers on two clusters lift only the first" {
  set_time_limit(40m)
  tab = with_two_clusters(:finger)
  (first, right) = (plates(tab)[0], in_pot(tab, 70.0, 0.0))
  put_down(tab, 1, in_pot(tab, -70.0, 0.0))
  put_down(tab, 2, right)
  for finger in [1, 2] { tab.finger_up(finger: finger) }
  expect numbers(tab) == [10, 2, 3, 4, 5, 6, 7, 8, 9] and messages(tab) == [made_room(first)]

  wait(1s)
  click(tab, :finger, right)
  expect numbers(tab) == [10, 11, 3, 4, 5, 6, 7, 8, 9] and tab.is_disabled("Lift")
}

// The shelf is part of the picture, and the bar isn't.
type Perch = pot | niche | bar

test "however fingers come and go, one counts just when no other is on the picture" {
  set_time_limit(40m)
  tab = with_lifts(1, tool: :finger, growth: 0s)
  var rng = random.new(1), down = Map<Int, Perch>(), counted = 0, ignored = 0
  for place in square_grid(10, 20) {
    finger = 1 + rng.below(3)
    if down.swap_remove(finger) is not none {
      if rng.below(4) > 0 {
        tab.finger_up(finger: finger)
      } else {
        tab.cancel_touch()
        down.clear()
      }

      continue
    }

    // Any touch that counts switches the attendant off.
    tab.press("escape")
    if not tab.is_checked("Tend it for me") { tab.press_in("Tend it for me", "space") }
    (before, perch) = (tab.screen(), [Perch.pot, :pot, :pot, :niche, :bar][rng.below(5)])
    put_down(tab, finger, match perch {
      :pot => in_pot(tab, F64(place.x), F64(place.y))
      :niche => middle_of(tab, css(".niche"))
      :bar => middle_of(tab, css(".balance"))
    })

    if perch == :pot and down.all((_, it) => it == :bar) {
      expect not tab.is_checked("Tend it for me")
      counted += 1
    } else {
      expect tab.screen() == before and tab.is_checked("Tend it for me")
      if perch == :pot { ignored += 1 }
    }

    down[finger] = perch
  }

  expect counted > 8 and ignored > 8
}

test "a second finger doesn't point, or press Lift" {
  set_time_limit(40m)
  tab = with_lifts(0, tool: :finger)
  (seed, outside) = (in_pot(tab, 0.0, 0.0), in_pot(tab, -180.0, 180.0))
  click(tab, :finger, seed)
  wait(3s)
  put_down(tab, 1, outside)
  put_down(tab, 2, middle_of(tab, "Lift"))
  tab.finger_up(finger: 2)
  put_down(tab, 2, (outside.0 + 20.0, outside.1))
  for finger in [2, 1] {
    tab.finger_move(css("body"), seed.0, seed.1, finger: finger)
    wait(250ms)
    expect tab.count(css("canvas.liftable")) == if finger == 1 { 1 } else { 0 }
  }

  expect plates(tab) == []
}

test "a finger on the card is on the picture, so a second one doesn't put the specimen back" {
  set_time_limit(40m)
  tab = with_lifts(1, tool: :finger)
  look_at(tab, 0)
  place = in_pot(tab, 0.0, -60.0)
  put_down(tab, 1, middle_of(tab, css("#card h2")))
  put_down(tab, 2, place)
  tab.finger_up(finger: 2)
  expect tab.is_visible("Put back")

  tab.finger_up(finger: 1)
  wait(1s)
  expect tab.is_visible("Put back")
  click(tab, :finger, place)
  expect not tab.is_visible("Put back") and tab.is_disabled("Lift")
}
