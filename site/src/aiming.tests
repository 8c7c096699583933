// The arrow keys, which stand in for the pointer.
import test_tabs { BrowserTab, TestColor, css, open_tab, wait }
import ./page_helpers {
  aim, click, colors_near, count_changes, grams, in_pot, look_at, messages, middle_of,
  open_empty_pot, open_page, plates, skip,
}

with test_tabs

test "the keyboard can lift a crystal that isn't in the heaviest cluster" {
  tab = open_tab("/")
  aim(tab, 17, 3)
  tab.press("enter")
  tab.press("l")
  labels = plates(tab)
  tab.press_in(labels[4], "enter")
  expect tab.is_visible("A single crystal")
  tab.press_in(labels[5], "enter")
  expect tab.is_visible("2 locked crystals")
}

fn expect_ring_at(tab: BrowserTab, place: (F64, F64)) {
  (x, y) = middle_of(tab, css(".sight"))
  expect (x - place.0).abs() < 1.0 and (y - place.1).abs() < 1.0
}

test "the ring stops at the wall, where a seed is refused, and comes straight back" {
  set_time_limit(40m)
  tab = open_empty_pot(is_drawn: false)
  for presses in [39, 11] {
    aim(tab, presses, 0)
    expect_ring_at(tab, in_pot(tab, 156.0, 0.0))
  }

  tab.press("enter")
  expect messages(tab) == ["A seed needs open melt, a little way from the wall."]
  expect grams(tab)[0] == 15_000

  wait(1s)
  aim(tab, -3, 0)
  tab.press("enter")
  expect tab.is_enabled("Lift") and grams(tab)[0] == 14_999
}

test "the keyboard and the mouse reach the same places, all over the pot" {
  set_time_limit(40m)
  tab = open_empty_pot(is_drawn: false)
  for lifted, (across, down) in [(1, 0), (36, 0), (-25, 25), (0, -36)] {
    place = in_pot(tab, F64(across) * 4.0, F64(down) * 4.0)
    aim(tab, across, down)
    expect_ring_at(tab, place)

    // Each lifts a seed that the other dropped.
    tab.key_down("enter")
    tab.key_repeat("enter")
    tab.key_up("enter")
    expect plates(tab).size == 2 * lifted

    // A click that comes too soon after Enter doesn't even take the keyboard's ring away.
    click(tab, :mouse, place)
    expect plates(tab).size == 2 * lifted and tab.count(css(".sight")) == 1
    wait(600ms)
    click(tab, :mouse, place)
    expect plates(tab).size == 2 * lifted + 1
    wait(6s)
    click(tab, :mouse, place)
    aim(tab, across, down)
    wait(600ms)
    expect tab.count(css("canvas.liftable")) == 1
    tab.press("enter")
    expect plates(tab).size == 2 * lifted + 2

    tab.press("tab")
    expect tab.count(css(".sight")) == 0
    wait(6s)
  }
}

// The colors all over a specimen that's being looked at. Its sway and its sheen repeat every 139.6
// seconds, so only the pointer can make one of these differ from the last.
fn close_look(tab: BrowserTab) -> List<TestColor> {
  skip(tab, 139.6s - 210ms)
  tab.set_gpu_drawing(false)
  colors_near(tab, in_pot(tab, 0.0, -30.0), 30.0)
}

test "the arrow keys turn and tip a specimen just as the mouse does" {
  set_time_limit(40m)
  tab = open_page(is_drawn: false)
  look_at(tab, 0)
  level = close_look(tab)

  tab.press("shift+tab")
  expect tab.is_focused(css("canvas"))
  for _ in 0..30 { tab.press("left") }
  by_keys = close_look(tab)
  expect tab.is_visible("Put back")

  tab.press("tab")
  place = in_pot(tab, -120.0, 0.0)
  tab.point_at(css("canvas"), place.0, place.1)
  by_mouse = close_look(tab)
  expect count_changes(level, by_keys) > 12 and count_changes(by_keys, by_mouse) <= 1

  expect tab.is_visible("Put back")
  aim(tab, -30, 0)
  tab.press("enter")
  expect not tab.is_visible("Put back")
}
