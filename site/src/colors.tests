// What the picture shows, read back from its pixels.
import test_tabs { BrowserTab, TestColor, css }
import ./page_helpers {
  click, color, colors_near, grams, in_niche, in_pot, is_glowing, is_silver, is_vivid,
  open_empty_pot, skip,
}

with test_tabs

fn is_purple(color: TestColor) -> Bool { min(color.r, color.b) > color.g + 20 }

fn is_golden(color: TestColor) -> Bool { color.r > color.g > color.b and color.r > color.b + 25 }

test "the melt mirrors the lamp, and flames ring the crucible" {
  set_time_limit(40m)
  tab = open_empty_pot()
  expect color(tab, in_pot(tab, -72.0, -96.0)).b > 110
  flame = color(tab, in_pot(tab, -187.5, 0.0))
  expect flame.r > flame.b + 40
  expect color(tab, in_pot(tab, -185.0, 185.0)).r < 50
}

test "a touch drops a glowing seed, which grows into a silver crystal" {
  set_time_limit(40m)
  tab = open_empty_pot()
  place = in_pot(tab, 20.0, 50.0)
  expect not colors_near(tab, place, 6.0).any(is_silver)
  click(tab, :mouse, place)
  skip(tab, 0s)
  expect is_glowing(color(tab, place))
  skip(tab, 15s)
  expect colors_near(tab, place, 6.0).count(is_silver) >= 8

  // Pointing at it shows the colors that a lift would give it.
  expect not colors_near(tab, place, 9.0).any(is_purple)
  tab.point_at(css("canvas"), place.0 + 1.0, place.1)
  skip(tab, 1s)
  expect colors_near(tab, place, 9.0).any(is_purple)
}

test "touching a crystal lifts it to the shelf, where a hot one is purple and a cold one gold" {
  set_time_limit(40m)
  tab = open_empty_pot()
  (hot, cold) = (in_pot(tab, 20.0, 50.0), in_pot(tab, 20.0, -100.0))
  click(tab, :mouse, hot)
  click(tab, :mouse, cold)
  skip(tab, 18s)
  click(tab, :mouse, hot)
  skip(tab, 200s)
  click(tab, :mouse, cold)
  skip(tab, 7s)

  expect not colors_near(tab, hot, 4.0).any(is_silver)
  expect colors_near(tab, in_niche(tab, 0), 13.0).count(is_purple) >= 4
  expect not colors_near(tab, in_niche(tab, 1), 13.0).any(is_purple)
  expect colors_near(tab, in_niche(tab, 1), 7.0).count(is_golden) >= 12
  expect not colors_near(tab, in_niche(tab, 2), 7.0).any(is_vivid)
}

// How much the brightness goes up and down along a short line.
fn roughness(tab: BrowserTab, from: (F64, F64)) -> Int {
  levels = List.filled_by(8, k => color(tab, (from.0, from.1 - F64(k) * 4.0)).g)
  List.filled_by(7, k => (levels[k + 1] - levels[k]).abs()).sum()
}

test "a ring of ripples spreads from a seed" {
  set_time_limit(40m)
  tab = open_empty_pot()
  nearby = in_pot(tab, 20.0, 25.0)
  calm = roughness(tab, nearby)
  click(tab, :mouse, in_pot(tab, 20.0, 50.0))
  skip(tab, 400ms)
  expect roughness(tab, nearby) > calm + 60
}

test "a crowded pot runs short of metal, its shore draws in, and its flames follow the cooling" {
  set_time_limit(40m)
  tab = open_empty_pot()
  flames = in_pot(tab, -189.0, 0.0)
  tab.type("Cooling", "100")
  skip(tab, 2s)
  low_flame = color(tab, flames)

  for _ in 0..14 { tab.press("s") }
  skip(tab, 8s)
  expect tab.texts(css(".shares li")).map(row => row.ends_with("short")) == [false, true, true]

  tab.type("Cooling", "0")
  skip(tab, 150s)
  expect color(tab, flames).r > low_flame.r + 80

  // The shore is a glowing line, which is 170 cells out in a full pot and 153 in an empty one.
  shore = 153.0 + 17.0 * F64(grams(tab)[0]) / 15_000.0
  expect shore < 165.0
  expect color(tab, in_pot(tab, 0.0, shore + 0.5)).r > color(tab, in_pot(tab, 0.0, 170.5)).r + 40
}
