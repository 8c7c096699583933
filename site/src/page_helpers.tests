// What the page's tests share. The geometry and the wording here are worked out apart from the
// page's own, so that they can check it.
import random
import test_tabs { BoundingBox, BrowserTab, TestColor, css, open_blank_tab, wait }

// ## Opening the page

pub fn open_page(
  is_drawn: Bool = true,
  browser: Str = "tab",
  has_touch: Bool = false,
  is_storage_full: Bool = false,
) -> BrowserTab {
  tab = open_blank_tab(browser: browser)
  if has_touch { tab.add_touch_screen() }
  if is_storage_full { tab.set_storage_full(true) }
  tab.add_gpu()
  tab.set_gpu_drawing(is_drawn)
  tab.resize(800, 500)
  tab.set_frame_rate(5)
  tab.visit("/")
  wait(450ms)
  tab
}

pub fn start_afresh(tab: BrowserTab) {
  tab.click("Start afresh")
  tab.click("Melt everything")
}

pub fn open_empty_pot(is_drawn: Bool = true, browser: Str = "tab") -> BrowserTab {
  tab = open_page(is_drawn: is_drawn, browser: browser)
  start_afresh(tab)
  wait(200ms)
  tab
}

// A fresh pot whose first specimens have reached their niches. Those that have no time to grow make
// a test quicker.
pub fn with_lifts(
  count: Int,
  tool: Tool = :mouse,
  size: (Int, Int) = (800, 500),
  growth: Duration = 10s,
) -> BrowserTab {
  tab = open_page(is_drawn: false, has_touch: tool == :finger)
  tab.resize(size.0, size.1)
  start_afresh(tab)
  for _ in 0..count { lift_after(tab, growth) }
  wait(7s)
  tab
}

// The shelf is full, and the clusters are 70 cells left and right of the pot's middle.
pub fn with_two_clusters(tool: Tool) -> BrowserTab {
  tab = with_lifts(9, tool: tool)
  for x in [-70.0, 70.0] { click(tab, tool, in_pot(tab, x, 0.0)) }
  wait(10s)
  tab
}

pub fn reload(tab: BrowserTab) {
  wait(1s)
  tab.reload()
}

// Drawing in software is slow, so only the last frame is drawn.
pub fn skip(tab: BrowserTab, time: Duration) {
  tab.set_gpu_drawing(false)
  wait(time)
  tab.set_gpu_drawing(true)
  wait(210ms)
}

// ## Places

// A place on the canvas, given in cells from the middle of the pot.
pub fn in_pot(tab: BrowserTab, x: F64, y: F64) -> (F64, F64) {
  canvas = tab.bounding_box(css("canvas"))
  scale = min(canvas.width * 0.56, canvas.height) * 0.48 / 186.0
  (canvas.width * 0.28 + x * scale, canvas.height / 2.0 + y * scale)
}

// The middle of a niche in the cabinet.
pub fn in_niche(tab: BrowserTab, niche: Int) -> (F64, F64) {
  canvas = tab.bounding_box(css("canvas"))
  (
    canvas.width * (0.642 + 0.138 * F64(niche % 3)),
    canvas.height * (0.165 + 0.317 * F64(niche / 3)),
  )
}

pub fn is_inside(box: BoundingBox, outer: BoundingBox) -> Bool {
  outer.x - 0.5 <= box.x
    and outer.y - 0.5 <= box.y
    and box.x + box.width <= outer.x + outer.width + 0.5
    and box.y + box.height <= outer.y + outer.height + 0.5
}

pub fn window_box(width: Int, height: Int) -> BoundingBox {
  BoundingBox { x: 0.0, y: 0.0, width: F64(width), height: F64(height) }
}

pub fn middle_of(tab: BrowserTab, target: Str) -> (F64, F64) {
  box = tab.bounding_box(target)
  (box.x + box.width / 2.0, box.y + box.height / 2.0)
}

// This keeps clear of any rounded corner.
pub fn somewhere_in(box: BoundingBox, edit rng: random.Rng) -> (F64, F64) {
  (box.x + 4.0 + (box.width - 8.0) * rng.float(), box.y + 4.0 + (box.height - 8.0) * rng.float())
}

// ## Pressing

pub type Tool = mouse | finger

// Places are in pixels from the window's top left corner.
pub fn press(tab: BrowserTab, tool: Tool, at: (F64, F64)) {
  // A step has to start from an element that no dialog shuts out.
  front = if tab.count(css("dialog")) > 0 { css("dialog") } else { css("body") }
  box = tab.bounding_box(front)
  match tool {
    :finger => tab.finger_down(front, at.0 - box.x, at.1 - box.y)
    :mouse => {
      tab.point_at(front, at.0 - box.x, at.1 - box.y)
      tab.pointer_down()
    }
  }
}

pub fn release(tab: BrowserTab, tool: Tool) {
  if tool == :finger { tab.finger_up() } else { tab.pointer_up() }
}

pub fn click(tab: BrowserTab, tool: Tool, at: (F64, F64)) {
  press(tab, tool, at)
  release(tab, tool)
}

// A click that came any sooner could be the second half of a double click.
pub fn click_anew(tab: BrowserTab, target: Str) {
  wait(510ms)
  tab.click(target)
}

// Moves the keyboard's aim by so many presses of the arrow keys.
pub fn aim(tab: BrowserTab, across: Int, down: Int) {
  tab.focus(css("canvas"))
  for _ in 0..across.abs() {
    tab.press(if across < 0 { "left" } else { "right" })
  }

  for _ in 0..down.abs() {
    tab.press(if down < 0 { "up" } else { "down" })
  }
}

// ## Working the pot and the shelf

pub fn lift_after(tab: BrowserTab, time: Duration) {
  tab.click("Drop a seed")
  wait(time)
  tab.click("Lift")
}

// Lifts everything, and returns how many clusters that was.
pub fn empty_the_pot(tab: BrowserTab) -> Int {
  var lifts = 0
  while not tab.is_disabled("Lift") {
    click_anew(tab, "Lift")
    lifts += 1
  }

  lifts
}

// Here and below, `at` counts only the niches that have a specimen.
pub fn look_at(tab: BrowserTab, at: Int) { tab.press_in(plates(tab)[at], "enter") }

// Presses Keep, which lets a specimen go if it was kept already.
pub fn keep(tab: BrowserTab, at: Int) {
  look_at(tab, at)
  tab.press_in("Keep", "enter")
  tab.press("escape")
}

pub fn melt_down(tab: BrowserTab, at: Int) {
  look_at(tab, at)
  tab.click("Melt down")
}

// A file has every step, angle and time of its specimen, and nothing else.
pub fn download_from(tab: BrowserTab, at: Int) -> Text {
  before = tab.downloads().size
  look_at(tab, at)
  tab.press_in("Download", "enter")
  wait(150ms)
  tab.press("escape")
  tab.downloads()[before].text()
}

pub fn add(tab: BrowserTab, contents: [u8]) {
  tab.add_file("gift.json", "application/json", contents)
  tab.type(css("input[type=file]"), "gift.json")
  wait(50ms)
}

// ## Reading the page

pub fn plates(tab: BrowserTab) -> List<Text> { tab.texts(css(".plate")) }

pub fn kept_plates(tab: BrowserTab) -> List<Text> { tab.texts(css(".plate:has(svg)")) }

pub fn numbers(tab: BrowserTab) -> List<Int> {
  plates(tab).filter_map(plate => plate.words().list()[1].to_int())
}

// The melt's, the crystals' and the total.
pub fn grams(tab: BrowserTab) -> List<Int> {
  tab.texts(css(".balance dd")).filter_map(text => text.replace(",", "").replace(" g", "").to_int())
}

pub fn messages(tab: BrowserTab) -> List<Text> { tab.texts(css(".toast > :first-child")) }

// How a message names the specimen that has this label: "No. 1 (111 g)" for "No. 1 · 111 g".
pub fn as_named(plate: Str) -> Text { plate.replace(" · ", " (") + ")" }

pub fn melted_down(plate: Str) -> Text { "{as_named(plate)} was melted down." }

pub fn made_room(plate: Str) -> Text { "{as_named(plate)} was melted to make room." }

// ## What comes and goes

// All that comes and goes over the rest of the page. The keys bring each one up and take it away.
pub table Overlay | selector: Str {
  message         | ".toast:has(button ~ button)"
  card            | "#card"
  question        | "dialog"
}

pub fn set_shown(tab: BrowserTab, overlay: Overlay, is_shown: Bool) {
  if (tab.count(css(overlay.selector)) > 0) == is_shown { return }
  match (overlay, is_shown) {
    (:message, true) => for key in ["s", "l"] { tab.press(key) }
    (:message, false) => tab.press_in(css("{overlay.selector} button ~ button"), "enter")
    (:card, true) => look_at(tab, 0)
    (:question, true) => tab.press_in("Start afresh", "enter")
    (_, false) => tab.press("escape")
  }
}

pub fn all_that_shows(tab: BrowserTab) -> (Text, List<Text>) {
  (tab.screen(), tab.texts(css("button:focus")))
}

// ## Colors

pub fn color(tab: BrowserTab, at: (F64, F64)) -> TestColor {
  tab.color_at(css("canvas"), at.0, at.1)
}

// The colors at 25 points around a place, `gap` pixels apart.
pub fn colors_near(tab: BrowserTab, at: (F64, F64), gap: F64) -> List<TestColor> {
  List.filled_by(25, k => color(tab, (at.0 + F64(k % 5 - 2) * gap, at.1 + F64(k / 5 - 2) * gap)))
}

pub fn is_silver(color: TestColor) -> Bool { color.g > 95 and (color.r - color.b).abs() < 45 }

pub fn is_glowing(color: TestColor) -> Bool { color.r > 200 and color.r > color.b + 60 }

pub fn is_vivid(color: TestColor) -> Bool {
  max(color.r, max(color.g, color.b)) - min(color.r, min(color.g, color.b)) > 50
}

pub fn count_changes(before: [TestColor], after: [TestColor]) -> Int {
  List.filled_by(before.size, k => (after[k].g - before[k].g).abs()).count(change => change > 20)
}

// ## Phones

pub const phones: List<(Int, Int)> = [
  (320, 568), (360, 640), (375, 667), (360, 740), (414, 736), (390, 800), (390, 844), (430, 932),
]

pub fn both_ways(sizes: List<(Int, Int)>) -> List<(Int, Int)> {
  sizes + sizes.map(((across, down)) => (down, across))
}

// The card and each thing on it are within the picture, and no niche is behind it.
pub fn expect_whole_card(tab: BrowserTab) {
  card = tab.bounding_box(css("section"))
  expect is_inside(card, tab.bounding_box(css("canvas")))
  expect not tab.bounding_boxes(css(".niche")).any(niche => niche.overlaps(card))
  parts = tab.bounding_boxes(css("section :is(h2, p, button)"))
  expect parts.size == 6 and parts.all(part => is_inside(part, card))
}

pub fn expect_to_fit(tab: BrowserTab, sizes: List<(Int, Int)>) {
  for (width, height) in both_ways(sizes) {
    tab.resize(width, height)
    wait(450ms)
    display = window_box(width, height)
    picture = tab.bounding_box(css("canvas"))
    if width > height { expect picture.height >= 0.6 * display.height }

    parts = tab.bounding_boxes(css("footer :is(label, #cooling, small, button, li, dt, dd)"))
    expect parts.size == 17
    for at, part in parts {
      expect is_inside(part, display) and not part.overlaps(picture)
      expect not parts[..at].any(other => other.overlaps(part))
    }

    expect not tab.overflows_horizontally(css("footer, footer :is(small, button, li, span, dd)"))
    expect_whole_card(tab)
  }
}
