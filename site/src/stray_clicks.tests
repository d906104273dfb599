import test_tabs { BrowserTab, css, wait }
import ./audio/web_audio { Speakers }
import ./helpers {
  FakeSpeakers, fresh_page, hear_out, hold_for, keep_as, keep_triad, keys_down, open_rack, triad,
  tuning,
}

with test_tabs, Speakers = FakeSpeakers {}

// In a window of this size, the log's buttons and the end of a long rack lie over the keys.
fn laptop() -> BrowserTab {
  tab = fresh_page()
  tab.resize(1280, 900)
  tab
}

fn read_triad(tab: BrowserTab) {
  hold_for(tab, triad, 1s)
  tab.press("shift+l")
}

test "a double click on the log's replay button adds no note to the replay" {
  set_time_limit(120s)
  tab = laptop()
  read_triad(tab)
  tab.double_click("Play these notes again")
  hear_out(tab)
  expect tuning(tab) == "66% in tune (66% last time)"
}

test "a double click on the last Play of a long rack adds no note to the roll" {
  set_time_limit(120s)
  tab = laptop()
  keep_triad(tab, name: "Roll 1")
  for number in 2..=12 { keep_as(tab, "Roll {number}") }
  open_rack(tab)
  tab.double_click("Play Roll 1")
  hear_out(tab)
  expect tuning(tab) == "66% in tune (best 66%)"
}

test "once a click has closed the log, a key sounds at once elsewhere, and soon in the same place" {
  set_time_limit(120s)
  tab = laptop()
  read_triad(tab)
  tab.click("Close")
  wait(200ms)
  tab.click("C4")
  wait(200ms)
  tab.press("shift+l")
  expect tab.texts(css(".length")) == ["0.1 seconds"]

  tab.click("Play these notes again")
  wait(1s)
  tab.pointer_down()
  wait(200ms)
  expect keys_down(tab).size == 1
}
