import random
import test_tabs { BrowserTab, css, open_blank_tab, open_tab, wait }
import ./page_helpers {
  add, grams, keep, kept_plates, lift_after, messages, numbers, open_empty_pot, open_page, plates,
  reload,
}
import ./world_helpers { small_file }

with test_tabs

// ## A browser that won't save

const not_saving = "This browser isn't saving your shelf."

test "a browser that won't save is mentioned once, and keeps its last good save" {
  set_time_limit(40m)
  tab = open_empty_pot(is_drawn: false)
  lift_after(tab, 10s)
  wait(1s)
  (labels, balance) = (plates(tab), grams(tab))
  tab.set_storage_full(true)
  tab.type("Cooling", "20")
  for _ in 0..2 { lift_after(tab, 10s) }
  expect numbers(tab) == [1, 2, 3] and tab.texts(css(".toast")) == ["{not_saving} ×"]
  tab.click(css(".toast button"))
  lift_after(tab, 10s)
  expect messages(tab) == []

  reload(tab)
  expect plates(tab) == labels and grams(tab) == balance and tab.value("Cooling") == "70"
}

test "saving goes on as soon as the browser allows it" {
  tab = open_blank_tab()
  tab.set_storage_full(true)
  tab.visit("/")
  expect tab.is_visible(not_saving)
  keep(tab, 1)
  tab.set_storage_full(false)
  reload(tab)
  expect kept_plates(tab) == [plates(tab)[1]] and not tab.is_visible(not_saving)
}

// ## Two tabs

fn has_stopped(tab: BrowserTab) -> Bool {
  tab.is_visible("This pot is open in another tab.") and tab.is_visible("Use it here")
}

test "the tab opened last has the pot, and the other stops until it's used again" {
  set_time_limit(40m)
  first = open_empty_pot(is_drawn: false)
  lift_after(first, 10s)
  keep(first, 0)
  first.click("Tend it for me")
  wait(1s)
  second = open_page(is_drawn: false)
  expect numbers(second) == [1] and has_stopped(first) and not has_stopped(second)
  frozen = (plates(first), grams(first), first.value("Cooling"))

  lift_after(second, 10s)
  keep(second, 1)
  for key in ["s", "l", "escape", "escape", "s", "l"] { first.press(key) }
  wait(5m)
  expect has_stopped(first) and (plates(first), grams(first), first.value("Cooling")) == frozen

  first.press_in("Use it here", "enter")
  wait(250ms)
  expect numbers(first) == [1, 2] and kept_plates(first) == plates(second)
  expect has_stopped(second) and not has_stopped(first)
  before = (grams(first), grams(second))
  first.press("s")
  wait(10s)
  expect grams(first)[1] > before.0[1] + 10 and grams(second) == before.1
}

test "a second tab stops the first, even in a browser that won't save" {
  first = open_blank_tab()
  if each(true, false) { first.set_storage_full(true) }
  first.visit("/")
  first.set_storage_full(true)
  second = open_blank_tab()
  second.set_storage_full(true)
  second.visit("/")
  wait(100ms)
  expect has_stopped(first) and not has_stopped(second)
  first.click("Use it here")
  wait(100ms)
  expect has_stopped(second) and not has_stopped(first)
}

test "a tab that slept through another's opening stops, sooner than save over it" {
  tab = open_tab("/")
  good = tab.stored(:local, save_key)
  tab.hide()
  later = Turn { number: 1 << 50, tie_break: "" }
  if each(true, false) {
    tab.store(:local, turn_key, json.encode(later), is_heard: false)
    tab.show()
  } else {
    tab.show()
    tab.store(:local, turn_key, json.encode(later), is_heard: false)
    tab.click("Lift")
  }

  wait(1s)
  expect has_stopped(tab) and tab.stored(:local, save_key) == good

  // The other's clock was far ahead, which mustn't keep the pot from this one.
  tab.click("Use it here")
  keep(tab, 0)
  expect not has_stopped(tab) and tab.stored(:local, save_key) != good
}

test "a specimen that one tab keeps just as another opens isn't lost" {
  tab = open_tab("/")
  early = tab.stored(:local, save_key)
  keep(tab, 3)
  late = tab.stored(:local, save_key)
  tab.store(:local, save_key, early, is_heard: false)
  tab.reload()
  expect kept_plates(tab) == []
  tab.store(:local, save_key, late)
  wait(100ms)
  keep(tab, 0)
  reload(tab)
  expect kept_plates(tab) == [plates(tab)[0], plates(tab)[3]]
}

test "however three tabs take turns, one has the pot, and it has all that the last one had" {
  set_time_limit(20m)
  tabs = [open_tab("/"), open_tab("/"), open_tab("/")]
  var rng = random.new(1), holder = 2
  for _ in 0..120 {
    (tab, other) = (tabs[holder], rng.below(3))
    niche = rng.below(max(plates(tab).size, 1))
    match rng.below(4) {
      0 => lift_after(tab, 0s)
      1 => add(tab, small_file())
      2 => keep(tab, niche)
      else => tabs[other].press(if other == holder { "escape" } else { "l" })
    }

    (labels, kept) = (plates(tab), kept_plates(tab))
    if other == holder or rng.below(4) == 0 {
      tabs[other].reload()
    } else {
      // Turns come so fast that a click could be the second half of the last turn's.
      tabs[other].press_in("Use it here", "enter")
    }

    holder = other
    wait(50ms)
    expect plates(tabs[holder]) == labels and kept_plates(tabs[holder]) == kept
    for at, it in tabs {
      expect has_stopped(it) == (at != holder) and grams(it)[2] == 15_000
    }
  }
}
