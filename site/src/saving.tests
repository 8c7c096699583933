// What outlasts a reload. Full storage and second tabs are in vault.tests.
import test_tabs { BrowserTab, open_tab, wait }
import ./page_helpers {
  add, click, colors_near, download_from, expect_to_fit, grams, in_niche, in_pot, is_vivid, keep,
  kept_plates, lift_after, look_at, messages, numbers, open_empty_pot, open_page, plates, reload,
  start_afresh,
}
import ./rules/collection { Collection }
import ./rules/grid { square_grid }
import ./save_file
import ./specimen_file
import ./vault { save_key }
import ./world_helpers { with_most_steps }

with test_tabs

const unreadable = "Your saved shelf couldn't be read."

fn files(tab: BrowserTab) -> List<Text> {
  List.filled_by(plates(tab).size, niche => download_from(tab, niche))
}

test "a reload brings back the shelf, the cooling and the last number, and empties the pot" {
  set_time_limit(40m)
  tab = open_empty_pot(is_drawn: false)
  for _ in 0..3 { lift_after(tab, 20s) }
  keep(tab, 1)
  look_at(tab, 2)
  tab.click("Melt down")
  tab.type("Cooling", "35")
  (labels, balance, specimens) = (plates(tab), grams(tab), files(tab))
  tab.click("Drop a seed")
  wait(10s)
  look_at(tab, 0)
  reload(tab)
  expect not tab.is_visible("Put back") and messages(tab) == []
  expect plates(tab) == labels and kept_plates(tab) == [labels[1]] and files(tab) == specimens
  expect tab.is_disabled("Lift") and grams(tab) == balance
  expect tab.value("Cooling") == "35" and not tab.is_checked("Tend it for me")

  lift_after(tab, 10s)
  expect numbers(tab) == [1, 2, 4]
  wait(2s)
  tab.set_gpu_drawing(true)
  tab.reload()
  wait(250ms)
  expect numbers(tab) == [1, 2, 4]
  for niche in 0..3 {
    expect colors_near(tab, in_niche(tab, niche), 7.0).count(is_vivid) >= 12
  }
}

test "a first visit's samples are saved like any others, and a shelf that's emptied stays empty" {
  set_time_limit(10m)
  tab = open_tab("/")
  labels = plates(tab)
  expect labels.size == 4 and tab.is_enabled("Lift") and tab.is_checked("Tend it for me")
  expect messages(tab) == []
  for is_attended in [false, true] {
    tab.click("Tend it for me")
    reload(tab)
    expect plates(tab) == labels and tab.is_checked("Tend it for me") == is_attended
  }

  start_afresh(tab)
  reload(tab)
  expect plates(tab) == [] and grams(tab) == [15_000, 0, 15_000]
  lift_after(tab, 0s)
  expect numbers(tab) == [1]

  look_at(tab, 0)
  tab.click("Melt down")
  reload(tab)
  lift_after(tab, 0s)
  expect numbers(tab) == [2]
}

test "a specimen outlasts a reload that comes straight after it's kept" {
  tab = open_tab("/")
  keep(tab, 2)
  tab.reload()
  expect kept_plates(tab) == [plates(tab)[2]]
}

fn last_save(tab: BrowserTab) -> Collection {
  save_file.read(tab.stored(:local, save_key) else "") else panic("there's a good save")
}

test "the attendant's changes are saved within a second, even while it keeps turning the cooling" {
  set_time_limit(40m)
  tab = open_page(is_drawn: false)
  var seen = List<(Text, List<Int>)>()
  for _ in 0..250 {
    seen.push((tab.value("Cooling"), numbers(tab)))
    last = last_save(tab)
    lately = seen[max(seen.size - 5, 0)..]
    coolings = lately.filter_map(it => it.0.to_int())
    expect coolings.any(it => it <= last.cooling) and coolings.any(it => it >= last.cooling)
    expect last.niches.filter_map(it => it?.number) == numbers(tab)
    wait(200ms)
  }

  expect last_save(tab).cooling == 100 and last_save(tab).last_number > 4
}

test "a save that's nonsense, or breaks a rule, is mentioned, and the page opens as at first" {
  tab = open_tab("/")
  start_afresh(tab)
  lift_after(tab, 0s)
  good = tab.stored(:local, save_key) else panic("it was saved")
  bad = each("nonsense", "", good[..good.size / 2], good.replace(`"lifts":1`, `"lifts":0`))
  for key in tab.stored_keys(:local) { tab.store(:local, key, bad) }
  reload(tab)
  expect tab.is_visible(unreadable) and numbers(tab) == [1, 2, 3, 4]
  expect tab.is_enabled("Lift") and tab.is_checked("Tend it for me")

  reload(tab)
  expect not tab.is_visible(unreadable)
}

test "nine heavy specimens come back step for step, and a phone still shows every control" {
  set_time_limit(40m)
  tab = open_empty_pot(is_drawn: false)
  tab.type("Cooling", "100")
  for _ in 0..9 {
    for seed in square_grid(4, 30) { click(tab, :mouse, in_pot(tab, F64(seed.x), F64(seed.y))) }

    wait(1m)
    tab.click("Lift")
    wait(7s)

    // A touch would lift a crystal that's been left behind, so that's melted back first.
    if tab.is_enabled("Lift") {
      tab.reload()
      wait(450ms)
    }
  }

  (labels, specimens) = (plates(tab), files(tab))
  reload(tab)
  expect labels.size == 9 and plates(tab) == labels and messages(tab) == []
  expect files(tab) == specimens and grams(tab)[1] > 14_500
  molds = specimens.filter_map(file => specimen_file.read(file))
  expect molds.sum(mold => mold.crystals.sum(crystal => crystal.steps.size)) > 40_000

  look_at(tab, 0)
  expect_to_fit(tab, [(320, 568)])
}

test "the shelf with the most steps is saved by a real browser" {
  set_time_limit(40m)
  tab = open_page(is_drawn: false)
  tab.click("Tend it for me")
  wait(1s)
  tab.store(:local, save_key, save_file.write(with_most_steps().collection()), is_heard: false)
  tab.reload()
  keep(tab, 8)
  reload(tab)
  expect kept_plates(tab) == [plates(tab)[8]] and messages(tab) == []
}

test "a file from a pot whose clock ran for ages doesn't spoil the save" {
  tab = open_tab("/")
  start_afresh(tab)
  for clock in [1 << 24, (1 << 53) + 1, 1 << 56] {
    file = `{"lifted_at":LIFTED,"crystals":[{"origin":[0.1,0],"axis":[0,1],"steps":[`
      + `[-2,-2,4,4,0,4,0,0,SEEDED],[1,-2,5,4,4,3,1,0,1]]}]}`
    add(tab, file.replace("LIFTED", "{clock}").replace("SEEDED", "{clock - 1}"))
  }

  before = files(tab)
  reload(tab)
  expect numbers(tab) == [1, 2, 3] and files(tab) == before
}
