import test_tabs { css, wait }
import ../audio/web_audio { Speakers }
import ../helpers {
  FakeSpeakers, blame, c5, fresh_page, hear_out, hold_for, open_log, replay, toggle_widths, tuning,
}
import ./rack_helpers {
  keep_as, keep_triad, keep_two_triads, listed, new_bests, open_rack, play_from_rack,
}

with test_tabs, Speakers = FakeSpeakers {}

test "the log's replay of a kept page can better it, and the roll then takes its pipes" {
  set_time_limit(180s)
  tab = fresh_page()
  keep_triad(tab)
  toggle_widths(tab, ["Bass branch"])
  replay(tab)
  expect tuning(tab) == "100% in tune (66% last time)"
  expect new_bests(tab) == ["A new best for “Triad”."]
  expect listed(tab) == ["Triad | 100% | Bass branch"]

  tab.reload()
  play_from_rack(tab, "Triad")
  expect tuning(tab) == "66% in tune (best 100%)" and new_bests(tab) == []
  toggle_widths(tab, ["Main", "Aft run"])
  open_rack(tab)
  tab.click("Fit its pipes: Triad")
  expect tab.texts(css(".pipe.wide text")) == ["Bass branch ▲"]
  play_from_rack(tab, "Triad")
  expect (tuning(tab), blame(tab)) == ("100% in tune (best 100%)", "Bass branch: 338 of 602")

  // A tie changes nothing, even on other pipes.
  toggle_widths(tab, ["Main"])
  replay(tab)
  expect tuning(tab) == "100% in tune (100% last time)" and new_bests(tab) == []
  expect listed(tab) == ["Triad | 100% | Bass branch"]
}

test "a drain in the leader can better a roll, which then starts from the drained organ" {
  set_time_limit(180s)
  tab = fresh_page()
  wait(40s)
  hold_for(tab, c5, 1s)
  tab.press("shift+l")
  keep_as(tab, "Cold")
  expect listed(tab) == ["Cold | 27% | No wide pipes"]
  tab.click("Play Cold")
  wait(600ms)
  tab.click("Drain")
  hear_out(tab)
  expect tuning(tab) == "100% in tune (best 27%)" and new_bests(tab) == ["A new best for “Cold”."]

  tab.reload()
  play_from_rack(tab, "Cold")
  expect tuning(tab) == "100% in tune (best 100%)" and new_bests(tab) == []
}

test "only a playing that's whole and has nothing added betters a roll, and only that roll" {
  set_time_limit(180s)
  tab = fresh_page()
  keep_two_triads(tab)
  toggle_widths(tab, ["Bass branch"])
  open_rack(tab)
  tab.click("Play Two triads")
  wait(4400ms)
  tab.click("Stop the roll")
  expect tuning(tab) == "100% in tune" and new_bests(tab) == []
  keep_as(tab, "Copy")
  unchanged: List<Text> = ["Copy | 58% | No wide pipes", "Two triads | 58% | No wide pipes"]
  expect listed(tab) == unchanged

  tab.click("Play Two triads")
  wait(4400ms)
  hold_for(tab, c5, 1s)
  hear_out(tab)
  expect new_bests(tab) == [] and listed(tab) == unchanged

  play_from_rack(tab, "Two triads")
  expect tuning(tab) == "83% in tune (best 58%)"
  expect listed(tab) == ["Copy | 58% | No wide pipes", "Two triads | 83% | Bass branch"]

  // The copy has both chords.
  tab.click("Fit its pipes: Copy")
  play_from_rack(tab, "Copy")
  expect (tuning(tab), blame(tab)) == ("58% in tune (best 58%)", "Bass branch: 2,316 of 2,772")
}

test "a playing is judged however it ends after its last note, unless a note is added there" {
  set_time_limit(120s)
  ending = each("Stop the roll", "My rolls", "C5")
  tab = fresh_page()
  keep_triad(tab)
  toggle_widths(tab, ["Bass branch"])
  tab.click("Play these notes again")
  wait(4200ms)
  if ending == "C5" { tab.press(c5) } else { tab.click(ending) }
  wait(1s)
  is_bettered = ending != "C5"
  expect listed(tab)[0].contains("100%") == is_bettered

  // Reading the page again doesn't offer it as a best again.
  open_log(tab)
  expect new_bests(tab).size == Int(is_bettered)
}

test "a best that was set in another tab doesn't fall" {
  set_time_limit(180s)
  tab = fresh_page()
  keep_triad(tab)
  other = fresh_page()
  play_from_rack(other, "Triad")
  toggle_widths(other, ["Bass branch"])
  play_from_rack(other, "Triad")
  expect tuning(other) == "100% in tune (best 66%)"

  toggle_widths(tab, ["Main", "Aft run"])
  replay(tab)
  expect tuning(tab) == "86% in tune (66% last time)" and new_bests(tab) == []
  for either in [tab, other] { expect listed(either) == ["Triad | 100% | Bass branch"] }
}

test "two tabs that play a roll at the same time leave it with the higher score" {
  set_time_limit(180s)
  (first, second) = (fresh_page(), fresh_page())
  keep_triad(first)
  play_from_rack(second, "Triad")
  (higher, lower) = each((first, second), (second, first))
  toggle_widths(higher, ["Bass branch"])
  toggle_widths(lower, ["Main"])
  for tab in [first, second] { open_rack(tab) }
  for tab in [first, second] { tab.click("Play Triad") }
  for tab in [first, second] { hear_out(tab) }
  if lower == second { expect tuning(lower) == "86% in tune (best 100%)" }
  for tab in [first, second] { expect listed(tab) == ["Triad | 100% | Bass branch"] }
}

test "a new best that the browser won't save isn't called one" {
  set_time_limit(120s)
  tab = fresh_page()
  keep_triad(tab)
  toggle_widths(tab, ["Bass branch"])
  tab.set_storage_full(true)
  replay(tab)
  expect new_bests(tab) == ["That beat the best for “Triad”, but this browser wouldn't save it."]
  expect listed(tab) == ["Triad | 66% | No wide pipes"]
}

test "a roll that's started over is compared with its best, and a replay of that with last time" {
  set_time_limit(120s)
  tab = fresh_page()
  keep_triad(tab)
  open_rack(tab)
  tab.click("Play Triad")
  wait(3400ms)
  tab.click("Stop the roll")
  expect tuning(tab) == "66% in tune"
  tab.click("Play all the notes again")
  hear_out(tab)
  expect tuning(tab) == "66% in tune (best 66%)"
  replay(tab)
  expect tuning(tab) == "66% in tune (66% last time)" and tab.texts(css("dialog h2")) == ["Triad"]
}
