// The page as a whole: its first screen, its GPU and its keys.
import test_tabs { css, open_tab, wait }
import ./page_helpers {
  click, click_anew, color, colors_near, grams, in_niche, in_pot, is_silver, is_vivid, kept_plates,
  open_empty_pot, open_page, plates, reload, skip, start_afresh,
}

with test_tabs

test "a browser with no GPU is told why there's no picture" {
  expect open_tab("/").is_visible("This page needs WebGPU.")
}

test "the steps in README.md grow, lift and keep a first crystal" {
  set_time_limit(40m)
  tab = open_page(is_drawn: false)
  start_afresh(tab)
  expect grams(tab)[0] == 15_000

  tab.click("Drop a seed")
  wait(10s)
  tab.click("Lift")
  wait(6s)
  label = "No. 1 · {grams(tab)[1]} g"
  expect plates(tab) == [label] and 50 < grams(tab)[1] < 200

  for target in [label[..], "Keep", "Put back"] { click_anew(tab, target) }
  reload(tab)
  expect kept_plates(tab) == [label]
}

test "the buttons and keys work the pot, and take it over from the attendant" {
  set_time_limit(40m)
  tab = open_empty_pot()
  tab.set_gpu_drawing(false)
  expect tab.is_disabled("Lift")
  tab.click("Drop a seed")
  tab.press("l")
  tab.press("s")
  tab.click("Lift")
  expect plates(tab) == ["No. 1 · 1 g", "No. 2 · 1 g"]

  tab.click("No. 2 · 1 g")
  expect tab.is_visible("Put back")
  tab.press("escape")
  expect not tab.is_visible("Put back")

  tab.click("Tend it for me")
  wait(10s)
  expect tab.is_checked("Tend it for me") and grams(tab)[1] > 50
  click(tab, :mouse, in_pot(tab, 0.0, 157.0))
  expect tab.is_visible("A seed needs open melt, a little way from the wall.")
  expect not tab.is_checked("Tend it for me")
}

test "the first screen has crystals in the pot and on the shelf, and they outlast the GPU" {
  set_time_limit(40m)
  tab = open_page()
  expect tab.texts(css("h1, .hint"))
    == ["Bismuth Staircases", "Touch the melt to drop a seed.", "Touch a crystal to lift it out."]
  expect tab.is_checked("Tend it for me") and plates(tab).size == 4
  expect colors_near(tab, in_pot(tab, 68.0, 8.0), 6.0).count(is_silver) >= 8

  // Only a niche that has a specimen has its lamp on.
  niche = tab.bounding_boxes(css(".niche"))[3]
  bulb = (niche.x + niche.width / 2.0, niche.y + 3.0)
  expect color(tab, bulb).r > color(tab, (bulb.0 + niche.width, bulb.1)).r + 50

  tab.lose_gpu(missing_for: 1s)
  skip(tab, 5s)
  expect colors_near(tab, in_niche(tab, 3), 9.0).count(is_vivid) >= 12
}
