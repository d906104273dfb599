import test_tabs { BrowserTab, becomes_true, css, open_tab, wait }
import ./audio/web_audio { Speakers }
import ./helpers { FakeSpeakers, hold_for }

with test_tabs, Speakers = FakeSpeakers {}

const triad = "z c b"
const c5 = "q"

// Frames are slow to simulate, and at ten a second each is just ten ticks.
fn fresh_page() -> BrowserTab {
  tab = open_tab("/")
  tab.set_frame_rate(10)
  wait(200ms)
  tab
}

fn hear_out(tab: BrowserTab) { expect becomes_true(2m, () => tab.count(css("dialog")) == 1) }

fn replay(tab: BrowserTab) {
  tab.click("Play these notes again")
  hear_out(tab)
}

fn tuning(tab: BrowserTab) -> Text { tab.texts(css(".tuning h3")).join("") }

// The bottleneck, its shortfall and the total.
fn blame(tab: BrowserTab) -> Text {
  pipe = tab.texts(css(".blame b")).join("")
  figures = tab.texts(css(".blame p")).join("").words().list().filter(word => word[0].is_digit())
  "{pipe}: {figures.reversed().join(" of ")}"
}

test "the time that's spent reading the log isn't put down to the pipes" {
  set_time_limit(120s)
  tab = fresh_page()
  hold_for(tab, triad, 1s)
  tab.press("shift+l")
  expect (tuning(tab), blame(tab)) == ("66% in tune", "Bass branch: 1,327 of 1,582")

  wait(30s)
  replay(tab)
  expect tuning(tab) == "66% in tune (66% last time)"
  expect blame(tab) == "Bass branch: 1,327 of 1,582"

  wait(30s)
  tab.click("Widen the Bass branch")
  replay(tab)
  expect tuning(tab) == "100% in tune (66% last time)"
  expect blame(tab) == "Bass branch: 338 of 602"
}

test "a replay isn't flattered by the warmth that the performance left in the brass" {
  set_time_limit(120s)
  tab = fresh_page()
  wait(40s)
  hold_for(tab, c5, 1s)
  tab.press("shift+l")
  expect tuning(tab) == "27% in tune"

  replay(tab)
  expect tuning(tab) == "27% in tune (27% last time)"
}
