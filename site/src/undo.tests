// Undoing a melt, as it's done on the page.
import test_tabs { BoundingBox, BrowserTab, css, open_tab, wait }
import ./page_helpers {
  add, as_named, both_ways, click_anew, colors_near, download_from, grams, in_niche, is_inside,
  is_vivid, keep, kept_plates, lift_after, look_at, made_room, melt_down, melted_down, messages,
  numbers, open_empty_pot, open_page, phones, plates, reload, skip, start_afresh, window_box,
  with_lifts,
}
import ./save_file
import ./specimen_file
import ./vault { save_key }
import ./world_helpers { mold_of_weight, with_most_steps }

with test_tabs

// The number on each niche's label, by where it is on the screen. An empty niche is 0.
fn niches(tab: BrowserTab) -> List<Int> {
  (boxes, labels) = (tab.bounding_boxes(css(".niche")), numbers(tab))
  List.filled_by(9, niche => {
    (x, y) = in_niche(tab, niche)
    middle = BoundingBox { x, y, width: 1.0, height: 1.0 }
    boxes.find_where(box => box.overlaps(middle)).map(at => labels[at]) else 0
  })
}

test "Undo brings a specimen back as it was, and only once" {
  set_time_limit(40m)
  tab = with_lifts(3)
  (labels, balance, file) = (plates(tab), grams(tab), download_from(tab, 1))
  melt_down(tab, 1)
  expect messages(tab) == [melted_down(labels[1])] and numbers(tab) == [1, 3]

  wait(25s)
  tab.click("Undo")
  expect plates(tab) == labels and grams(tab) == balance and messages(tab) == []
  expect niches(tab) == [1, 2, 3, 0, 0, 0, 0, 0, 0] and kept_plates(tab) == []
  expect download_from(tab, 1) == file

  before = tab.screen()
  tab.press("u")
  expect tab.screen() == before
  lift_after(tab, 10s)
  expect numbers(tab) == [1, 2, 3, 4]
}

test "a kept specimen comes back kept, and is saved so" {
  set_time_limit(40m)
  tab = with_lifts(1)
  labels = plates(tab)
  keep(tab, 0)
  melt_down(tab, 0)
  tab.click("Cancel")
  expect messages(tab) == []

  tab.click("Melt down")
  tab.click("Melt it")
  expect plates(tab) == [] and messages(tab) == [melted_down(labels[0])]
  tab.press("u")
  expect kept_plates(tab) == labels and messages(tab) == []
  reload(tab)
  expect kept_plates(tab) == labels
}

test "on a full shelf, Undo melts the newcomer, and that can be undone too" {
  set_time_limit(40m)
  tab = with_lifts(9)
  first_nine = plates(tab)
  lift_after(tab, 10s)
  with_tenth = plates(tab)
  expect niches(tab) == [10, 2, 3, 4, 5, 6, 7, 8, 9] and messages(tab) == [made_room(first_nine[0])]

  tab.click("Undo")
  expect plates(tab) == first_nine and messages(tab) == [made_room(with_tenth[0])]
  click_anew(tab, "Undo")
  expect plates(tab) == with_tenth and messages(tab) == [made_room(first_nine[0])]
  lift_after(tab, 10s)
  expect niches(tab) == [10, 11, 3, 4, 5, 6, 7, 8, 9]

  // A key that's held down counts once.
  tab.key_down("u")
  tab.key_repeat("u")
  tab.key_up("u")
  expect niches(tab) == [10, 2, 3, 4, 5, 6, 7, 8, 9]
}

test "a specimen whose niche has been taken returns to the first empty one" {
  set_time_limit(40m)
  tab = with_lifts(3)
  melt_down(tab, 0)
  lift_after(tab, 10s)
  expect niches(tab) == [4, 2, 3, 0, 0, 0, 0, 0, 0]
  tab.click("Undo")
  expect niches(tab) == [4, 2, 3, 1, 0, 0, 0, 0, 0] and messages(tab) == []
}

test "only the latest melt can be undone, and it has 30 seconds of its own" {
  set_time_limit(40m)
  tab = with_lifts(2)
  labels = plates(tab)
  melt_down(tab, 0)
  wait(20s)
  melt_down(tab, 0)
  expect messages(tab) == [melted_down(labels[1])]
  wait(29s)
  for _ in 0..2 { tab.press("u") }
  expect niches(tab) == [0, 2, 0, 0, 0, 0, 0, 0, 0]
}

test "the message stays while the pointer or the focus is on it, and then has 30 seconds again" {
  set_time_limit(40m)
  is_by_pointer = each(true, false)
  tab = with_lifts(1)
  message = melted_down(plates(tab)[0])
  melt_down(tab, 0)
  wait(10s)
  if is_by_pointer { tab.hover(css(".toast")) } else { tab.focus("Undo") }
  wait(1m)
  expect messages(tab) == [message]

  if is_by_pointer { tab.hover(css(".balance")) } else { tab.focus("Drop a seed") }
  wait(29s)
  expect messages(tab) == [message]
  wait(2s)
  expect messages(tab) == []
  tab.press("u")
  expect plates(tab) == []
}

type Ending = time | dismissal | fresh_start | reload | other_tab

test "once the offer has ended, U does nothing" {
  set_time_limit(40m)
  tab = with_lifts(1)
  melt_down(tab, 0)
  expect tab.is_visible("Undo")
  match each(Ending.time, Ending.dismissal, Ending.fresh_start, Ending.reload, Ending.other_tab) {
    :time => wait(31s)
    :dismissal => tab.click("Dismiss")
    :fresh_start => start_afresh(tab)
    :reload => tab.reload()
    :other_tab => {
      _ = open_page(is_drawn: false)
      expect not tab.is_visible("Undo")
      tab.click("Use it here")
    }
  }

  expect not tab.is_visible("Undo")
  tab.click("Tend it for me")
  tab.press("u")
  expect plates(tab) == [] and tab.is_checked("Tend it for me")
}

test "the attendant melts in silence, and Undo takes the pot over from it and ends a look" {
  set_time_limit(40m)
  tab = open_page(is_drawn: false)
  for _ in 0..100 {
    wait(3s)
    expect messages(tab) == []
  }

  expect not numbers(tab).has(1)
  (labels, places) = (plates(tab), niches(tab))
  melt_down(tab, 1)
  look_at(tab, 0)
  tab.click("Tend it for me")
  expect tab.is_checked("Tend it for me") and tab.is_visible("Put back")
  tab.press("u")
  expect plates(tab) == labels and niches(tab) == places
  expect not tab.is_checked("Tend it for me") and not tab.is_visible("Put back")
}

test "Undo won't melt a newcomer that's kept, and works once that's been let go" {
  set_time_limit(10m)
  tab = open_tab("/")
  first = plates(tab)[0]
  for _ in 5..=10 { lift_after(tab, 0s) }
  keep(tab, 0)
  (labels, balance) = (plates(tab), grams(tab))
  wait(20s)
  if each(true, false) { tab.press_in("Undo", "enter") } else { tab.press("u") }
  refusal = "You're keeping {as_named(labels[0])} in that niche. Let it go first."
  expect messages(tab).sorted() == [made_room(first), refusal]
  expect plates(tab) == labels and grams(tab) == balance and kept_plates(tab) == [labels[0]]

  wait(20s)
  keep(tab, 0)
  tab.click("Undo")
  expect plates(tab)[0] == first and messages(tab) == [made_room(labels[0])]
}

test "Undo is refused if the specimen's metal has gone into another" {
  tab = open_tab("/")
  start_afresh(tab)
  heavy = specimen_file.write(mold_of_weight(800_000))
  add(tab, heavy)
  melt_down(tab, 0)
  tab.click("Melt it")
  add(tab, heavy)
  tab.click("Tend it for me")
  tab.click("Undo")
  expect messages(tab).sorted() == [
    "No. 1 (8,000 g) was melted down.",
    "The melt has too little metal for this specimen (8,000 g).",
  ]
  expect numbers(tab) == [2] and grams(tab) == [7000, 8000, 15_000]
  expect tab.is_checked("Tend it for me")
}

test "a specimen that's still melting is drawn in its niche straight after Undo" {
  set_time_limit(40m)
  tab = open_empty_pot(is_drawn: false)
  lift_after(tab, 10s)
  melt_down(tab, 0)
  for is_back in [false, true] {
    if is_back { tab.click("Undo") } else { wait(1s) }
    skip(tab, 0s)
    tab.set_gpu_drawing(false)
    vivid = colors_near(tab, in_niche(tab, 0), 7.0).count(is_vivid)
    expect if is_back { vivid >= 12 } else { vivid == 0 }
  }
}

test "the shelf with the most steps is saved just as it was, after a melt and its Undo" {
  set_time_limit(40m)
  tab = open_tab("/")
  tab.store(:local, save_key, save_file.write(with_most_steps().collection()), is_heard: false)
  tab.reload()
  (labels, balance, save) = (plates(tab), grams(tab), tab.stored(:local, save_key))
  melt_down(tab, 0)
  expect tab.stored(:local, save_key) != save
  tab.click("Undo")
  expect plates(tab) == labels and grams(tab) == balance and tab.stored(:local, save_key) == save
}

// ## Where the message goes

fn expect_clear_message(tab: BrowserTab, width: Int, height: Int) {
  display = window_box(width, height)
  message = tab.bounding_box(css(".toast", showing: "Undo"))
  expect is_inside(message, display) and is_inside(tab.bounding_box("Undo"), message)
  expect not tab.overflows_horizontally(css(".toast"))
  expect not tab.bounding_boxes(css(".niche, footer, #card")).any(box => box.overlaps(message))
}

test "the message covers no niche and nothing in the bar, and the keyboard reaches its Undo" {
  set_time_limit(40m)
  (width, height) = each((1100, 700), (568, 320), (320, 568))
  tab = open_empty_pot(is_drawn: false)
  tab.resize(width, height)
  for _ in 0..10 { lift_after(tab, 10s) }
  expect_clear_message(tab, width, height)

  for _ in 0..20 {
    if not tab.is_focused("Undo") { tab.press("tab") }
  }

  expect tab.is_focused("Undo")
  tab.press("enter")
  expect numbers(tab) == [1, 2, 3, 4, 5, 6, 7, 8, 9]
}

test "on any phone, other messages don't push the one with Undo onto the shelf or the bar" {
  set_time_limit(40m)
  tab = open_page(is_drawn: false, has_touch: true, is_storage_full: true)
  for _ in 5..=12 { lift_after(tab, 0s) }
  keep(tab, 2)
  look_at(tab, 2)
  for (width, height) in both_ways(phones) {
    tab.resize(width, height)
    for _ in 0..3 { tab.press("u") }
    wait(450ms)
    expect messages(tab).size == 5
    expect_clear_message(tab, width, height)
  }
}
