// Keeping specimens and melting them, as it's done on the page.
import random
import test_tabs { BrowserTab, css, open_tab, wait }
import ./page_helpers {
  add, as_named, click, click_anew, colors_near, count_changes, grams, in_niche, in_pot, is_glowing,
  is_vivid, keep, kept_plates, lift_after, made_room, melt_down, messages, numbers, open_empty_pot,
  plates, skip, with_lifts,
}
import ./specimen_file
import ./world_helpers { mold_of_weight }

with test_tabs

test "a specimen can be looked at, kept, put back and melted down" {
  set_time_limit(40m)
  tab = open_empty_pot()
  place = in_pot(tab, 20.0, 50.0)
  melt = grams(tab)[0]
  click(tab, :mouse, place)
  skip(tab, 14s)
  click(tab, :mouse, place)
  label = "No. 1 · {melt - grams(tab)[0]} g"
  tab.click(label)
  skip(tab, 7s)
  expect tab.texts(css("section hgroup")) == ["{label} A single crystal"]
  expect colors_near(tab, in_pot(tab, 0.0, 0.0), 25.0).count(is_vivid) >= 12
  expect not colors_near(tab, in_niche(tab, 0), 7.0).any(is_vivid)

  // The pointer turns it so far that most of these points are on another terrace a moment later.
  level = colors_near(tab, in_pot(tab, 0.0, 0.0), 40.0)
  tab.point_at(css("canvas"), 5.0, 5.0)
  skip(tab, 0s)
  tipped = colors_near(tab, in_pot(tab, 0.0, 0.0), 40.0)
  expect count_changes(level, tipped) > 12

  tab.click("Keep")
  expect tab.attribute("Keep", "aria-pressed") == "true"
  tab.click("Put back")
  skip(tab, 1s)
  expect colors_near(tab, in_niche(tab, 0), 7.0).count(is_vivid) >= 12

  tab.click(label)
  tab.click("Melt down")
  tab.click("Melt it")
  expect grams(tab)[0] == melt and not tab.is_visible(label)
  skip(tab, 1.4s)
  expect colors_near(tab, in_pot(tab, 0.0, 0.0), 6.0).any(is_glowing)
  skip(tab, 2s)
  expect not colors_near(tab, in_pot(tab, 0.0, 0.0), 6.0).any(is_glowing)
}

test "a specimen that's kept from its card outlasts a shelf full of new ones" {
  set_time_limit(5m)
  tab = open_tab("/")
  labels = plates(tab)
  tab.click(labels[1])
  tab.click("Keep")
  for _ in 0..14 {
    tab.click("Drop a seed")
    tab.click("Lift")
  }

  expect plates(tab).filter(plate => labels.has(plate)) == [labels[1]]
}

test "a shelf of kept specimens refuses a lift, until one is let go" {
  set_time_limit(40m)
  tab = with_lifts(9)
  for niche in 0..9 { keep(tab, niche) }
  labels = plates(tab)
  lift_after(tab, 10s)
  expect messages(tab) == ["The shelf is full of specimens that you're keeping. Let one go first."]
  expect not tab.is_visible("Undo") and kept_plates(tab) == labels and tab.is_enabled("Lift")

  wait(1s)
  keep(tab, 3)
  tab.click("Lift")
  expect numbers(tab) == [1, 2, 3, 10, 5, 6, 7, 8, 9] and tab.is_disabled("Lift")
  expect messages(tab).has(made_room(labels[3])) and tab.is_visible("Undo")
}

test "a dry pot refuses a seed, until a specimen is melted down" {
  set_time_limit(40m)
  tab = open_empty_pot(is_drawn: false)
  add(tab, specimen_file.write(mold_of_weight(1_500_000)))
  expect plates(tab) == ["No. 1 · 15,000 g"]
  tab.click("Drop a seed")
  expect messages(tab) == ["The pot is dry. Melt a specimen down to refill it."]
  expect tab.is_disabled("Lift") and grams(tab) == [0, 15_000, 15_000]

  melt_down(tab, 0)
  tab.click("Melt it")
  wait(1s)
  tab.click("Drop a seed")
  expect grams(tab) == [14_999, 1, 15_000]
}

// Tries "Melt down" on a specimen, and returns whether it should have gone.
fn try_melting(tab: BrowserTab, plate: Str, is_confirmed: Bool) -> Bool {
  tab.press_in(plate, "enter")
  is_kept = tab.attribute("Keep", "aria-pressed") == "true"
  click_anew(tab, "Melt down")
  expect tab.is_visible("Melt down {as_named(plate)}?") == is_kept
  if is_kept {
    tab.click(if is_confirmed { "Melt it" } else { "Cancel" })
  }

  is_confirmed or not is_kept
}

test "whatever I do, a specimen only goes if I chose it or a message names it" {
  set_time_limit(10m)
  tab = open_tab("/")
  var rng = random.new(1), latest: Text? = none, displaced = 0
  for _ in 0..300 {
    before = plates(tab)
    plate = before[rng.below(before.size)]
    var chosen = List<Text>()
    match rng.below(20) {
      0..=2 => if try_melting(tab, plate, rng.below(2) == 0) { chosen = [plate] }
      3..=5 => for target in [plate[..], "Keep"] { tab.press_in(target, "enter") }
      6 => {
        wait(31s)
        latest = none
      }
      7..=12 => for key in ["s", "l"] { tab.press(key) }
      else => for target in ["Drop a seed", "Lift"] { tab.click(target) }
    }

    tab.press("escape")
    after = plates(tab)
    expect not chosen.any(it => after.has(it)) and grams(tab)[2] == 15_000
    for lost in before.filter(it => not after.has(it)) {
      latest =
        "{as_named(lost)} was melted {if chosen.has(lost) { "down" } else { "to make room" }}."
      if not chosen.has(lost) { displaced += 1 }
      expect tab.is_visible(latest else "")
    }

    // Only the next melt's message pushes one out.
    if latest is some(message) { expect tab.is_visible(message) }
    expect tab.count(css(".toast"), showing: "melted") == if latest is none { 0 } else { 1 }
  }

  expect displaced > 3
}
