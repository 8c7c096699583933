// The questions that "Start afresh" and "Melt down" ask.
import test_tabs { css, open_tab, wait }
import ./page_helpers {
  as_named, grams, keep, kept_plates, look_at, melt_down, melted_down, messages, numbers,
  open_empty_pot, plates, with_lifts,
}
import ./vault { save_key }

with test_tabs

test "starting afresh melts nothing unless it's confirmed" {
  tab = open_tab("/")
  (labels, balance) = (plates(tab), grams(tab))
  expect labels.size == 4
  tab.click("Start afresh")
  tab.click("Cancel")
  expect plates(tab) == labels and grams(tab) == balance

  tab.click("Start afresh")
  tab.click("Melt everything")
  expect plates(tab).size == 0 and grams(tab) == [15_000, 0, 15_000]
}

test "melting down a kept specimen asks first, and names it" {
  set_time_limit(40m)
  tab = open_empty_pot(is_drawn: false)
  tab.click("Drop a seed")
  wait(10s)
  tab.click("Lift")
  (labels, balance) = (plates(tab), grams(tab))
  tab.click(labels[0])
  tab.click("Keep")
  tab.click("Tend it for me")
  tab.click("Melt down")
  expect tab.is_visible("Melt down {as_named(labels[0])}?")

  // The keys can't change the shelf behind the question.
  for key in ["s", "l"] { tab.press(key) }
  tab.click("Cancel")
  expect plates(tab) == labels and grams(tab) == balance
  expect tab.attribute("Keep", "aria-pressed") == "true" and tab.is_checked("Tend it for me")

  tab.click("Melt down")
  tab.click("Melt it")
  expect plates(tab).size == 0 and grams(tab) == [15_000, 0, 15_000]
}

test "U does nothing while the page is asking, and works once the question has gone" {
  set_time_limit(40m)
  tab = with_lifts(2)
  offer = melted_down(plates(tab)[0])
  melt_down(tab, 0)
  tab.click("Start afresh")
  tab.press("u")
  expect numbers(tab) == [2] and tab.is_visible("Start afresh?") and messages(tab) == [offer]

  tab.click("Cancel")
  tab.press("u")
  expect numbers(tab) == [1, 2]
}

// ## Changes under a question

test "an Undo while Melt down is asking takes the question away, and it can then ask again" {
  set_time_limit(40m)
  tab = with_lifts(2)
  tab.resize(1100, 700)
  labels = plates(tab)
  keep(tab, 1)
  for _ in 0..2 {
    melt_down(tab, 0)
    wait(1s)
  }

  expect tab.is_visible("Melt it")
  tab.click("Undo")
  expect plates(tab) == labels and kept_plates(tab) == [labels[1]] and not tab.is_visible("Melt it")

  // No notice is left in its place.
  wait(1s)
  expect plates(tab) == labels and kept_plates(tab) == [labels[1]] and messages(tab) == []
  expect not tab.is_visible("Melt it") and not tab.has_text(css("body"), "This page changed")

  melt_down(tab, 1)
  expect tab.is_visible("Melt down {as_named(labels[1])}?")
}

// These can change the shelf while a question shuts out the controls. So can a file that's slow to
// read, but a test's never is.
type Upset = undo_by_click | undo_by_key | late_save | other_tab

test "whatever changes under a question, it's still asked or it's gone without a trace" {
  set_time_limit(10m)
  (question, upset) = (each("Melt down", "Start afresh"), each(Upset.all))
  tab = open_tab("/")
  keep(tab, 1)
  (kept, save) = (kept_plates(tab), tab.stored(:local, save_key))
  if upset == :late_save { tab.reload() } else { melt_down(tab, 0) }
  tab.press_in(kept[0], "enter")
  tab.press_in(question, "enter")
  expect tab.is_visible("Cancel")
  match upset {
    :undo_by_click => tab.click("Undo")
    :undo_by_key => tab.press_in("Undo", "enter")
    :late_save => tab.store(:local, save_key, save.map(it => it.replace(`"lifts":4`, `"lifts":5`)))
    :other_tab => {
      _ = open_tab("/")
      wait(100ms)
      tab.click("Use it here")
    }
  }

  // Each of those ends the look, and only "Melt down" was asking about that.
  wait(1s)
  expect not tab.is_visible("Put back") and kept_plates(tab).has(kept[0])
  expect tab.is_visible("Cancel") == (question == "Start afresh" and upset != :other_tab)
  if tab.is_visible("Cancel") { tab.click("Cancel") }
  if tab.is_visible("Undo") { wait(31s) }
  expect tab.screen().ends_with("In all\n15,000 g")
}

test "a question that's open goes when its tab stops" {
  first = open_tab("/")
  keep(first, 0)
  look_at(first, 0)
  first.click(each("Melt down", "Start afresh"))
  expect first.is_visible("Cancel")
  _ = open_tab("/")
  wait(100ms)
  first.click("Use it here")
  expect not first.is_visible("Cancel") and kept_plates(first).size == 1
}
