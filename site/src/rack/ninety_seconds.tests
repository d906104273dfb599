import test_tabs { BrowserTab, css, wait }
import ../audio/web_audio { Speakers }
import ../helpers { FakeSpeakers, fresh_page, hear_out, hold_for, replay, tuning }
import ./rack_helpers { keep_as, listed, new_bests, play_from_rack, remarks }

with test_tabs, Speakers = FakeSpeakers {}

const c4 = "z"

fn read_log_after(tab: BrowserTab, silence: Duration) {
  wait(silence)
  tab.press("shift+l")
}

test "a performance of 88.2 seconds can be kept, though she waits before she reads the log" {
  set_time_limit(120s)
  tab = fresh_page()
  hold_for(tab, c4, 88200ms)
  read_log_after(tab, 5s)
  expect remarks(tab) == "" and tab.is_enabled("Keep this roll")
  expect tab.texts(css(".length")) == ["88.2 seconds"]
}

test "a performance of just 90 seconds can be kept and compared, and so can its replays" {
  set_time_limit(180s)
  tab = fresh_page()
  hold_for(tab, c4, 90s)
  read_log_after(tab, 5s)
  expect tuning(tab) == "28% in tune" and tab.is_enabled("Keep this roll")
  expect tab.attribute(css(".notes"), "viewBox") == "0 0 9000 33"
  expect tab.texts(css(".length")) == ["90.0 seconds"]
  for _ in 0..2 {
    replay(tab)
    expect tuning(tab) == "28% in tune (28% last time)" and remarks(tab) == ""
  }

  keep_as(tab, "Ninety")
  expect listed(tab) == ["Ninety | 28% | No wide pipes"]
}

test "a performance of 90.1 seconds is refused, even if the log is read at once" {
  set_time_limit(120s)
  tab = fresh_page()
  tab.set_frame_rate(10)
  hold_for(tab, c4, 90100ms)
  read_log_after(tab, 0s)
  expect remarks(tab) == "A performance of over 90 seconds was too long for this roll to be kept."
  expect tab.is_disabled("Keep this roll")
}

test "a rest between two notes counts as two seconds, and the one after the last as none" {
  set_time_limit(120s)
  tab = fresh_page()
  hold_for(tab, c4, 44s)
  wait(10s)
  hold_for(tab, c4, 44s)
  read_log_after(tab, 5s)
  expect remarks(tab) == "" and tab.texts(css(".length")) == ["90.0 seconds"]
  keep_as(tab, "Halves")
  expect listed(tab) == ["Halves | 79% | No wide pipes"]
}

test "a roll of 89.8 seconds isn't too long for its own page, whose replay can better it" {
  set_time_limit(180s)
  tab = fresh_page()
  hold_for(tab, c4, 89800ms)
  read_log_after(tab, 0s)
  keep_as(tab, "Long")
  play_from_rack(tab, "Long")
  expect tuning(tab) == "28% in tune (best 28%)" and remarks(tab) == ""

  // The leader takes three seconds.
  tab.click("Play these notes again")
  wait(13s)
  tab.click("Stoke")
  hear_out(tab)
  expect new_bests(tab) == ["A new best for “Long”."]
  expect listed(tab) == ["Long | 100% | No wide pipes"]
}

test "a performance that goes past both limits is refused for its length" {
  set_time_limit(180s)
  tab = fresh_page()
  tab.press("]")
  wait(62s)
  hold_for(tab, "]", 90s)
  read_log_after(tab, 0s)
  expect remarks(tab) == "A performance of over 90 seconds was too long for this roll to be kept."
}
