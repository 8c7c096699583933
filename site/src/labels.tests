import random
import test_tabs { BrowserTab, css, wait }
import ./page_helpers { both_ways, is_inside, keep, kept_plates, open_page, phones, window_box }
import ./rules/collection { Collection, Holding }
import ./save_file
import ./vault { save_key }
import ./world_helpers { mold_of_weight }

with test_tabs

fn awkward_windows(has_touch: Bool) -> List<(Int, Int)> {
  if has_touch {
    [(360, 596), (375, 568), (390, 624), (412, 648), (430, 664)]
  } else {
    [(768, 850), (960, 1040)]
  }
}

fn expect_clear_labels(tab: BrowserTab, width: Int, height: Int) {
  tab.resize(width, height)
  wait(450ms)
  display = window_box(width, height)
  labels = tab.bounding_boxes(css(".plate"))
  for at, label in labels {
    expect is_inside(label, display) and not labels[..at].any(other => other.overlaps(label))
  }

  expect not tab.overflows_horizontally(css(".plate"))
}

test "the first samples' labels are clear of each other once they're kept" {
  set_time_limit(40m)
  has_touch = each(true, false)
  tab = open_page(is_drawn: false, has_touch: has_touch)
  for niche in 0..3 { keep(tab, niche) }
  expect kept_plates(tab).size == 3
  for (width, height) in awkward_windows(has_touch) { expect_clear_labels(tab, width, height) }
}

// All nine are kept. The third weighs 10,000 g, and has the highest number.
fn with_long_labels(has_touch: Bool, highest: Size) -> BrowserTab {
  tab = open_page(is_drawn: false, has_touch: has_touch)
  tab.click("Tend it for me")
  wait(1s)
  niches = List.filled_by(9, niche => some(Holding {
    number: if niche == 2 { highest } else { highest - 1 - niche },
    is_kept: true,
    mold: mold_of_weight(if niche == 2 { 1_000_000 } else { 60_000 }),
  }))

  collection = Collection { niches, last_number: highest, cooling: 70, is_attended: false }
  tab.store(:local, save_key, save_file.write(collection), is_heard: false)
  tab.reload()
  expect kept_plates(tab).size == 9 and kept_plates(tab)[2] == "No. {highest} · 10,000 g"
  expect tab.screen().contains("[{kept_plates(tab)[2]}]")
  tab
}

test "nine kept labels are clear of each other, even with No. 100 at 10,000 g" {
  set_time_limit(40m)
  has_touch = each(true, false)
  tab = with_long_labels(has_touch, 100)
  for (width, height) in awkward_windows(has_touch) + [(320, 568), (568, 320)] {
    expect_clear_labels(tab, width, height)
  }
}

test "in any window, a label keeps to its own niche, in two lines at most of 9 pixels at least" {
  set_time_limit(40m)
  (has_touch, highest) = each((true, 10_000), (false, 100))
  tab = with_long_labels(has_touch, highest)
  var rng = random.new(1)
  var sizes = phones + [(320, 2000), (450, 568), (451, 568), (568, 568), (1080, 1920)]
  for _ in 0..20 {
    // Niches are narrowest where the picture is about square.
    width = rng.between(320, 1200)
    sizes.push((width, max(width + rng.between(0, 250), 568)))
    sizes.push((rng.between(320, 568), rng.between(568, 800)))
  }

  for (width, height) in both_ways(sizes) {
    expect_clear_labels(tab, width, height)

    // A star is as high as the type.
    (niches, stars) = (tab.bounding_boxes(css(".niche")), tab.bounding_boxes(css(".plate svg")))
    for at, label in tab.bounding_boxes(css(".plate")) {
      expect is_inside(label, niches[at]) and is_inside(stars[at], label)
      expect stars[at].height >= 9.0 and label.height < 3.0 * stars[at].height
    }
  }
}
