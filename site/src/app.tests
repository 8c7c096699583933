import test_tabs { BrowserTab, TestColor, css, open_blank_tab, open_tab, wait }

with test_tabs

fn open_world() -> BrowserTab {
  tab = open_blank_tab()
  tab.add_gpu()
  tab.resize(800, 500)
  tab.set_frame_rate(5)
  tab.visit("/")
  wait(450ms)
  tab
}

// A place on the canvas, given in cells from the middle of the pot.
fn in_pot(tab: BrowserTab, x: F64, y: F64) -> (F64, F64) {
  canvas = tab.bounding_box(css("canvas"))
  scale = min(canvas.width * 0.56, canvas.height) * 0.48 / 186.0
  (canvas.width * 0.28 + x * scale, canvas.height / 2.0 + y * scale)
}

fn color(tab: BrowserTab, at: (F64, F64)) -> TestColor { tab.color_at(css("canvas"), at.0, at.1) }

test "a browser with no GPU is told why there's no picture" {
  expect open_tab("/").is_visible("This page needs WebGPU.")
}

test "the melt mirrors the lamp, and flames ring the crucible" {
  tab = open_world()
  expect color(tab, in_pot(tab, -72.0, -96.0)).b > 110
  flame = color(tab, in_pot(tab, -187.5, 0.0))
  expect flame.r > flame.b + 40
  expect color(tab, in_pot(tab, -185.0, 185.0)).r < 50
}
