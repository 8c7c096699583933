// How the page fits a small screen. The labels are in labels.tests.
import test_tabs { TestColor, css, wait }
import ./page_helpers {
  color, colors_near, expect_to_fit, expect_whole_card, is_vivid, look_at, open_page, phones,
  plates, skip,
}

with test_tabs

test "on a phone, the shelf is under the pot and everything fits" {
  set_time_limit(40m)
  tab = open_page()
  tab.resize(390, 800)
  skip(tab, 0s)
  expect not tab.overflows_horizontally(css("footer"))
  niche = tab.bounding_boxes(css(".niche"))[2]
  expect niche.y > 300.0 and niche.x + niche.width <= 390.0
  middle = (niche.x + niche.width / 2.0, niche.y + niche.height * 0.44)
  expect colors_near(tab, middle, 4.0).count(is_vivid) >= 12
}

test "an upright window has the shelf under the pot up to 450 pixels wide, and then beside it" {
  set_time_limit(40m)
  tab = open_page(is_drawn: false, has_touch: true)
  for width in [450, 451] {
    tab.resize(width, 568)
    wait(450ms)

    // The pot has a little over half of the picture, and the first niche starts where it ends.
    (picture, niche) = (tab.bounding_box(css("canvas")), tab.bounding_boxes(css(".niche"))[0])
    (is_under, is_beside) = (niche.y > picture.height / 2.0, niche.x > picture.width / 2.0)
    expect is_under == (width == 450) and is_beside == (width == 451)
  }
}

test "any phone, held either way, shows every control and reading and the whole card" {
  set_time_limit(40m)
  tab = open_page(is_drawn: false, has_touch: each(true, false))

  // These have the longest words.
  tab.type("Cooling", "100")
  look_at(tab, 2)
  expect_to_fit(tab, phones)
}

fn is_lit(color: TestColor) -> Bool { max(color.r, max(color.g, color.b)) > 110 }

test "on a phone, each of the first four specimens stands clear of a card that's whole" {
  set_time_limit(40m)
  (width, height, least) = each((667, 375, 225.0), (568, 320, 192.0), (390, 800, 480.0))
  tab = open_page(is_drawn: false)

  // The card is measured in the page's pixels, and a phone's canvas has more of its own.
  tab.resize(width, height, pixel_ratio: if width == 568 { 2.0 } else { 1.0 })
  tab.click("Tend it for me")
  expect tab.bounding_box(css("canvas")).height >= least
  for plate in plates(tab) {
    tab.press_in(plate, "enter")
    skip(tab, 1s)
    tab.set_gpu_drawing(false)
    expect_whole_card(tab)

    // The specimen is above the card, and would have to cross its top to lie beneath it.
    card = tab.bounding_box(css("section"))
    expect colors_near(tab, (card.width / 2.0, card.y / 2.0), card.y / 7.0).any(is_lit)
    for k in 1..40 {
      expect not is_lit(color(tab, (card.width * F64(k) / 40.0, card.y + 1.0)))
    }
  }
}
