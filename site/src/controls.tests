// The cooling and the readings in the bar.
import test_tabs { BrowserTab, css, open_tab, wait }
import ./page_helpers {
  click, empty_the_pot, grams, in_pot, messages, open_empty_pot, open_page, plates,
}

with test_tabs

fn share(tab: BrowserTab, row: Int) -> Int {
  tab.texts(css(".shares li > :last-child"))[row].cut('%').0.to_int()
    else panic("it's a percentage")
}

fn shares(tab: BrowserTab) -> List<Int> { List.filled_by(3, row => share(tab, row)) }

test "the words beside the cooling change at 20, 50 and 85" {
  tab = open_tab("/")
  for (rate, word) in [
    (19, "Slow"), (20, "Gentle"), (49, "Gentle"), (50, "Fast"), (84, "Fast"), (85, "Quenching"),
  ] {
    tab.type("Cooling", "{rate}")
    expect tab.texts(css("#effect"))[0].starts_with("{word}: ")
  }
}

test "the cooling decides where the metal goes, and the balance always comes to 15 kg" {
  set_time_limit(40m)
  tab = open_empty_pot()
  tab.set_gpu_drawing(false)
  tab.type("Cooling", "100")
  expect tab.is_visible("Quenching: corners run ahead and bud")
  click(tab, :mouse, in_pot(tab, 20.0, 50.0))
  wait(8s)
  expect share(tab, 1) > share(tab, 0) > share(tab, 2)
  before = grams(tab)

  tab.type("Cooling", "0")
  expect tab.is_visible("Slow: faces fill in, and pyramids rise")
  wait(10s)
  expect share(tab, 2) > share(tab, 1) > share(tab, 0)
  after = grams(tab)
  expect after[1] > before[1] > 0
  for reading in [before, after] { expect reading[0] + reading[1] == reading[2] == 15_000 }
}

test "through ten attended minutes the shares come to 100 or 0, and the attendant is silent" {
  set_time_limit(40m)
  tab = open_page(is_drawn: false)
  for _ in 0..600 {
    wait(1s)
    expect shares(tab).sum() is 0 | 100
    expect messages(tab) == []
  }

  // Its lifts have had to make room.
  expect not plates(tab).any(plate => plate.starts_with("No. 1 "))

  tab.click("Tend it for me")
  _ = empty_the_pot(tab)
  expect shares(tab).sum() == 100
  for _ in 0..30 {
    expect shares(tab).sum() is 0 | 100
    wait(1s)
  }

  expect shares(tab) == [0, 0, 0]
}
