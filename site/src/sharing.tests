import test_tabs { open_tab, role, wait }
import ./page_helpers {
  add, click_anew, download_from, grams, kept_plates, lift_after, look_at, messages, open_empty_pot,
  plates, reload, start_afresh,
}
import ./world_helpers { lift_sixteen, mold_at, small_file }
import ./world { World }

with test_tabs

// A message that has no Undo is gone after this long.
const message_time = 6s

test "a specimen that's downloaded can be added again and again, in any browser" {
  set_time_limit(40m)
  tab = open_empty_pot(is_drawn: false)
  lift_after(tab, 10s)
  (weight, balance) = (plates(tab)[0].replace("No. 1 · ", ""), grams(tab))
  file = download_from(tab, 0)
  expect tab.downloads()[0].name == "bismuth-1.json" and grams(tab) == balance

  for _ in 0..2 { add(tab, file) }
  expect plates(tab) == [1, 2, 3].map(number => "No. {number} · {weight}")
  expect kept_plates(tab) == plates(tab)[1..]
  expect download_from(tab, 1) == file and download_from(tab, 2) == file
  for is_kept in [false, true, true] {
    look_at(tab, 0)
    click_anew(tab, "Melt down")
    if is_kept { tab.click("Melt it") }
  }

  expect grams(tab) == [15_000, 0, 15_000]

  other = open_empty_pot(is_drawn: false, browser: "a friend's")
  other.type("Cooling", "100")
  other.click("Drop a seed")
  wait(5m)
  add(other, file)
  for _ in 0..2 {
    expect plates(other) == ["No. 1 · {weight}"] and download_from(other, 0) == file
    reload(other)
  }
}

test "a download changes nothing, and an addition ends a look and takes over from the attendant" {
  tab = open_tab("/")
  look_at(tab, 2)
  before = tab.screen()
  tab.click("Download")
  expect tab.screen() == before and tab.is_checked("Tend it for me")
  expect tab.downloads()[0].name == "bismuth-3.json"

  add(tab, tab.downloads()[0].body)
  expect not tab.is_visible("Put back") and not tab.is_checked("Tend it for me")
  expect plates(tab)[4] == plates(tab)[2].replace("No. 3", "No. 5")
}

test "an addition is refused if the shelf is full, or else if the melt has too little metal" {
  set_time_limit(10m)
  var giver = World(1)
  _ = giver.perform(:cool(0))
  lift_sixteen(edit giver)
  weight = giver.pot.ledger.grams().1
  expect 5001 <= weight <= 6500
  heavy = specimen_file.write(mold_at(giver, 0) else panic("it was lifted"))

  tab = open_tab("/")
  start_afresh(tab)
  for _ in 0..2 { add(tab, heavy) }
  expect plates(tab) == [1, 2].map(number => "No. {number} · {weight.with_commas()} g")
  tab.click("Tend it for me")
  before = tab.screen()
  add(tab, heavy)
  expect messages(tab)
    == ["The melt has too little metal for this specimen ({weight.with_commas()} g)."]
  wait(message_time)
  expect tab.screen() == before and tab.is_checked("Tend it for me")

  for _ in 0..7 { add(tab, small_file()) }
  expect plates(tab).size == 9 and plates(tab)[8].starts_with("No. 9 ")
  full = tab.screen()
  for file in [heavy, small_file()] {
    add(tab, file)
    expect messages(tab) == ["The shelf is full. Melt a specimen down first."]
    wait(message_time)
    expect tab.screen() == full
  }
}

test "a file that isn't sound is refused, even by a full shelf, and nothing changes" {
  set_time_limit(10m)
  tab = open_tab("/")
  good = small_file()
  for _ in 0..each(0, 5) { add(tab, good) }
  if not tab.is_checked("Tend it for me") { tab.click("Tend it for me") }
  look_at(tab, 1)
  before = tab.screen()

  floating = specimen_file.with_step_raised(good)
  for file in [concat([""]), concat([good[..good.size / 2]]), concat([floating]), [0xff, 0xfe]] {
    add(tab, file)
    expect messages(tab) == ["That isn't a sound specimen file."]
    wait(message_time)
    expect tab.screen() == before
      and tab.is_checked("Tend it for me")
      and tab.is_visible("Put back")
  }
}

test "the keyboard reaches Download and Add a specimen" {
  tab = open_tab("/")
  look_at(tab, 0)
  tab.press_in("Keep", "tab")
  tab.press("enter")
  expect tab.downloads().size == 1

  tab.press_in("Lift", "tab")
  expect tab.is_focused(role(:button, "Add a specimen"))
  tab.press("tab")
  expect tab.is_focused("Tend it for me")
}
