// One tap, double click or pinch does one thing.
import test_tabs { BrowserTab, css, wait }
import ./app { open_page, start_afresh }
import ./session { lift_after, plates }
import ./undo { made_room, messages }
import ./vault { numbers }

with test_tabs

type Tool = mouse | finger

// Places are in pixels from the window's top left corner.
fn press(tab: BrowserTab, tool: Tool, at: (F64, F64)) {
  match tool {
    :finger => tab.finger_down(css("body"), at.0, at.1)
    :mouse => {
      tab.point_at(css("body"), at.0, at.1)
      tab.pointer_down()
    }
  }
}

fn release(tab: BrowserTab, tool: Tool) {
  if tool == :finger { tab.finger_up() } else { tab.pointer_up() }
}

fn click(tab: BrowserTab, tool: Tool, at: (F64, F64)) {
  press(tab, tool, at)
  release(tab, tool)
}

fn with_lifts(count: Int, tool: Tool, width: Int, height: Int) -> BrowserTab {
  tab = open_page(is_drawn: false, has_touch: tool == :finger)
  tab.resize(width, height)
  start_afresh(tab)
  for _ in 0..count { lift_after(tab, 10s) }
  wait(7s)
  tab
}

// ## A press acts on what it landed on

test "a tap on a crystal leaves the message that appears under the finger, with its Undo" {
  set_time_limit(40m)
  (width, height, seed, rim, held) = each(
    (1024, 600, (322.0, 72.0), (328.0, 50.0), 100ms),
    (1024, 600, (322.0, 72.0), (328.0, 50.0), 600ms),
    (800, 500, (267.0, 60.0), (267.0, 49.0), 100ms),
    (800, 500, (267.0, 60.0), (267.0, 49.0), 600ms),
  )
  tab = with_lifts(9, :finger, width, height)
  first_nine = plates(tab)
  click(tab, :finger, seed)
  wait(30s)
  press(tab, :finger, rim)
  wait(held)
  release(tab, :finger)
  expect numbers(tab) == [10, 2, 3, 4, 5, 6, 7, 8, 9]

  wait(25s)
  expect messages(tab) == [made_room(first_nine[0])]
  tab.tap("Undo")
  expect plates(tab) == first_nine
}
