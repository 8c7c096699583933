import random
import test_tabs { BrowserTab, css, open_blank_tab, open_tab, wait }
import ./page_helpers {
  add, click, colors_near, download_from, expect_to_fit, grams, in_niche, in_pot, is_vivid, keep,
  kept_plates, lift_after, look_at, messages, numbers, open_empty_pot, open_page, plates, reload,
  start_afresh,
}
import ./rules/collection { Collection }
import ./rules/grid { square_grid }
import ./specimen_file
import ./save_file
import ./world_helpers { small_file, with_most_steps }

with test_tabs

const not_saving = "This browser isn't saving your shelf."
const unreadable = "Your saved shelf couldn't be read."

fn files(tab: BrowserTab) -> List<Text> {
  List.filled_by(plates(tab).size, niche => download_from(tab, niche))
}

test "a reload brings back the shelf, the cooling and the count of lifts, and empties the pot" {
  set_time_limit(40m)
  tab = open_empty_pot(is_drawn: false)
  for _ in 0..3 { lift_after(tab, 20s) }
  keep(tab, 1)
  look_at(tab, 2)
  tab.click("Melt down")
  tab.type("Cooling", "35")
  (labels, balance, specimens) = (plates(tab), grams(tab), files(tab))
  tab.click("Drop a seed")
  wait(10s)
  look_at(tab, 0)
  reload(tab)
  expect not tab.is_visible("Put back") and messages(tab) == []
  expect plates(tab) == labels and kept_plates(tab) == [labels[1]] and files(tab) == specimens
  expect tab.is_disabled("Lift") and grams(tab) == balance
  expect tab.value("Cooling") == "35" and not tab.is_checked("Tend it for me")

  lift_after(tab, 10s)
  expect numbers(tab) == [1, 2, 4]
  wait(2s)
  tab.set_gpu_drawing(true)
  tab.reload()
  wait(250ms)
  expect numbers(tab) == [1, 2, 4]
  for niche in 0..3 {
    expect colors_near(tab, in_niche(tab, niche), 7.0).count(is_vivid) >= 12
  }
}

test "a first visit's samples are saved like any others, and a shelf that's emptied stays empty" {
  set_time_limit(10m)
  tab = open_tab("/")
  labels = plates(tab)
  expect labels.size == 4 and tab.is_enabled("Lift") and tab.is_checked("Tend it for me")
  expect messages(tab) == []
  for is_attended in [false, true] {
    tab.click("Tend it for me")
    reload(tab)
    expect plates(tab) == labels and tab.is_checked("Tend it for me") == is_attended
  }

  start_afresh(tab)
  reload(tab)
  expect plates(tab) == [] and grams(tab) == [15_000, 0, 15_000]
  lift_after(tab, 0s)
  expect numbers(tab) == [1]

  look_at(tab, 0)
  tab.click("Melt down")
  reload(tab)
  lift_after(tab, 0s)
  expect numbers(tab) == [2]
}

test "a specimen outlasts a reload that comes straight after it's kept" {
  tab = open_tab("/")
  keep(tab, 2)
  tab.reload()
  expect kept_plates(tab) == [plates(tab)[2]]
}

fn saved(tab: BrowserTab) -> Collection {
  save_file.read(tab.stored(:local, save_key) else "") else panic("there's a good save")
}

test "the attendant's changes are saved within a second, even while it keeps turning the cooling" {
  set_time_limit(40m)
  tab = open_page(is_drawn: false)
  var seen = List<(Text, List<Int>)>()
  for _ in 0..250 {
    seen.push((tab.value("Cooling"), numbers(tab)))
    last = saved(tab)
    lately = seen[max(seen.size - 5, 0)..]
    coolings = lately.filter_map(it => it.0.to_int())
    expect coolings.any(it => it <= last.cooling) and coolings.any(it => it >= last.cooling)
    expect last.niches.filter_map(it => it?.number) == numbers(tab)
    wait(200ms)
  }

  expect saved(tab).cooling == 100 and saved(tab).lifts > 4
}

test "a browser that won't save is mentioned once, and keeps its last good save" {
  set_time_limit(40m)
  tab = open_empty_pot(is_drawn: false)
  lift_after(tab, 10s)
  wait(1s)
  (labels, balance) = (plates(tab), grams(tab))
  tab.set_storage_full(true)
  tab.type("Cooling", "20")
  for _ in 0..2 { lift_after(tab, 10s) }
  expect numbers(tab) == [1, 2, 3] and tab.texts(css(".toast")) == ["{not_saving} ×"]
  tab.click(css(".toast button"))
  lift_after(tab, 10s)
  expect messages(tab) == []

  reload(tab)
  expect plates(tab) == labels and grams(tab) == balance and tab.value("Cooling") == "70"
}

test "saving goes on as soon as the browser allows it" {
  tab = open_blank_tab()
  tab.set_storage_full(true)
  tab.visit("/")
  expect tab.is_visible(not_saving)
  keep(tab, 1)
  tab.set_storage_full(false)
  reload(tab)
  expect kept_plates(tab) == [plates(tab)[1]] and not tab.is_visible(not_saving)
}

test "a save that's nonsense, or breaks a rule, is mentioned, and the page opens as at first" {
  tab = open_tab("/")
  start_afresh(tab)
  lift_after(tab, 0s)
  good = tab.stored(:local, save_key) else panic("it was saved")
  bad = each("nonsense", "", good[..good.size / 2], good.replace(`"lifts":1`, `"lifts":0`))
  for key in tab.stored_keys(:local) { tab.store(:local, key, bad) }
  reload(tab)
  expect tab.is_visible(unreadable) and numbers(tab) == [1, 2, 3, 4]
  expect tab.is_enabled("Lift") and tab.is_checked("Tend it for me")

  reload(tab)
  expect not tab.is_visible(unreadable)
}

test "nine heavy specimens come back step for step, and a phone still shows every control" {
  set_time_limit(40m)
  tab = open_empty_pot(is_drawn: false)
  tab.type("Cooling", "100")
  for _ in 0..9 {
    for seed in square_grid(4, 30) { click(tab, :mouse, in_pot(tab, F64(seed.x), F64(seed.y))) }

    wait(1m)
    tab.click("Lift")
    wait(7s)

    // A touch would lift a crystal that's been left behind, so that's melted back first.
    if tab.is_enabled("Lift") {
      tab.reload()
      wait(450ms)
    }
  }

  (labels, specimens) = (plates(tab), files(tab))
  reload(tab)
  expect labels.size == 9 and plates(tab) == labels and messages(tab) == []
  expect files(tab) == specimens and grams(tab)[1] > 14_500
  molds = specimens.filter_map(file => specimen_file.read(file))
  expect molds.sum(mold => mold.crystals.sum(crystal => crystal.steps.size)) > 40_000

  look_at(tab, 0)
  expect_to_fit(tab, [(320, 568)])
}

test "the shelf with the most steps is saved by a real browser" {
  set_time_limit(40m)
  tab = open_page(is_drawn: false)
  tab.click("Tend it for me")
  wait(1s)
  tab.store(:local, save_key, save_file.write(with_most_steps().collection()), is_heard: false)
  tab.reload()
  keep(tab, 8)
  reload(tab)
  expect kept_plates(tab) == [plates(tab)[8]] and messages(tab) == []
}

// ## Two tabs

fn has_stopped(tab: BrowserTab) -> Bool {
  tab.is_visible("This pot is open in another tab.") and tab.is_visible("Use it here")
}

test "the tab opened last has the pot, and the other stops until it's used again" {
  set_time_limit(40m)
  first = open_empty_pot(is_drawn: false)
  lift_after(first, 10s)
  keep(first, 0)
  first.click("Tend it for me")
  wait(1s)
  second = open_page(is_drawn: false)
  expect numbers(second) == [1] and has_stopped(first) and not has_stopped(second)
  frozen = (plates(first), grams(first), first.value("Cooling"))

  lift_after(second, 10s)
  keep(second, 1)
  for key in ["s", "l", "escape", "escape", "s", "l"] { first.press(key) }
  wait(5m)
  expect has_stopped(first) and (plates(first), grams(first), first.value("Cooling")) == frozen

  first.press_in("Use it here", "enter")
  wait(250ms)
  expect numbers(first) == [1, 2] and kept_plates(first) == plates(second)
  expect has_stopped(second) and not has_stopped(first)
  before = (grams(first), grams(second))
  first.press("s")
  wait(10s)
  expect grams(first)[1] > before.0[1] + 10 and grams(second) == before.1
}

test "a second tab stops the first, even in a browser that won't save" {
  first = open_blank_tab()
  if each(true, false) { first.set_storage_full(true) }
  first.visit("/")
  first.set_storage_full(true)
  second = open_blank_tab()
  second.set_storage_full(true)
  second.visit("/")
  wait(100ms)
  expect has_stopped(first) and not has_stopped(second)
  first.click("Use it here")
  wait(100ms)
  expect has_stopped(second) and not has_stopped(first)
}

test "a tab that slept through another's opening stops, sooner than save over it" {
  tab = open_tab("/")
  good = tab.stored(:local, save_key)
  tab.hide()
  later = Turn { number: 1 << 50, tie_break: "" }
  if each(true, false) {
    tab.store(:local, turn_key, json.encode(later), is_heard: false)
    tab.show()
  } else {
    tab.show()
    tab.store(:local, turn_key, json.encode(later), is_heard: false)
    tab.click("Lift")
  }

  wait(1s)
  expect has_stopped(tab) and tab.stored(:local, save_key) == good

  // The other's clock was far ahead, which mustn't keep the pot from this one.
  tab.click("Use it here")
  keep(tab, 0)
  expect not has_stopped(tab) and tab.stored(:local, save_key) != good
}

test "a specimen that one tab keeps just as another opens isn't lost" {
  tab = open_tab("/")
  early = tab.stored(:local, save_key)
  keep(tab, 3)
  late = tab.stored(:local, save_key)
  tab.store(:local, save_key, early, is_heard: false)
  tab.reload()
  expect kept_plates(tab) == []
  tab.store(:local, save_key, late)
  wait(100ms)
  keep(tab, 0)
  reload(tab)
  expect kept_plates(tab) == [plates(tab)[0], plates(tab)[3]]
}

test "however three tabs take turns, one has the pot, and it has all that the last one had" {
  set_time_limit(20m)
  tabs = [open_tab("/"), open_tab("/"), open_tab("/")]
  var rng = random.new(1), holder = 2
  for _ in 0..120 {
    (tab, other) = (tabs[holder], rng.below(3))
    niche = rng.below(max(plates(tab).size, 1))
    match rng.below(4) {
      0 => lift_after(tab, 0s)
      1 => add(tab, small_file())
      2 => keep(tab, niche)
      else => tabs[other].press(if other == holder { "escape" } else { "l" })
    }

    (labels, kept) = (plates(tab), kept_plates(tab))
    if other == holder or rng.below(4) == 0 {
      tabs[other].reload()
    } else {
      // Turns come so fast that a click could be the second half of the last turn's.
      tabs[other].press_in("Use it here", "enter")
    }

    holder = other
    wait(50ms)
    expect plates(tabs[holder]) == labels and kept_plates(tabs[holder]) == kept
    for at, it in tabs {
      expect has_stopped(it) == (at != holder) and grams(it)[2] == 15_000
    }
  }
}

test "a file from a pot whose clock ran for ages doesn't spoil the save" {
  tab = open_tab("/")
  start_afresh(tab)
  for clock in [1 << 24, (1 << 53) + 1, 1 << 56] {
    file = `{"lifted_at":LIFTED,"crystals":[{"origin":[0.1,0],"axis":[0,1],"steps":[`
      + `[-2,-2,4,4,0,4,0,0,SEEDED],[1,-2,5,4,4,3,1,0,1]]}]}`
    add(tab, file.replace("LIFTED", "{clock}").replace("SEEDED", "{clock - 1}"))
  }

  before = files(tab)
  reload(tab)
  expect numbers(tab) == [1, 2, 3] and files(tab) == before
}
