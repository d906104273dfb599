import test_tabs { BrowserTab, css, open_tab, wait }
import ./audio/web_audio { Speakers }
import ./helpers {
  FakeSpeakers, blame, c5, fresh_page, gauge, hear_out, hold_for, keys_down, numbers, read_triad,
  replay, tap_keys, triad, tuning,
}

with test_tabs, Speakers = FakeSpeakers {}

// The seconds of a roll, up to `seconds`, just after which the fire door was seen to be open.
fn watch_door(tab: BrowserTab, seconds: Int, stoking: [Int] = []) -> List<Int> {
  var openings = List<Int>()
  for second in 0..seconds {
    if stoking.has(second) { tab.click("Stoke") }
    wait(400ms)
    if tab.count(css(".door.open")) == 1 { openings.push(second) }
    wait(600ms)
  }

  openings
}

test "widening the bottleneck brings the same chord into tune when it's played again" {
  tab = open_tab("/")
  tap_keys(tab, triad)
  wait(300ms)
  tab.press("shift+l")
  tab.click("Widen the Bass branch")
  expect numbers(tab, ".units") == [29, 141, 0, 0, 0, 0, 0]
  tab.click("Play these notes again")
  expect tab.texts(css(".pipe.wide text")) == ["Bass branch"]
  wait(3050ms)
  expect keys_down(tab) == ["Z", "C", "B"]
  wait(1s)
  expect tab.texts(css(".tuning h3")) == ["100% in tune (66% last time)"]

  tab.press("escape")
  hold_for(tab, "z", 200ms)
  tab.press("shift+l")
  expect tab.texts(css(".tuning h3")) == ["100% in tune"]
}

test "the time that's spent reading the log isn't put down to the pipes" {
  set_time_limit(120s)
  tab = fresh_page()
  read_triad(tab)
  expect (tuning(tab), blame(tab)) == ("66% in tune", "Bass branch: 1,327 of 1,582")

  wait(30s)
  replay(tab)
  expect tuning(tab) == "66% in tune (66% last time)"
  expect blame(tab) == "Bass branch: 1,327 of 1,582"

  wait(30s)
  tab.click("Widen the Bass branch")
  replay(tab)
  expect tuning(tab) == "100% in tune (66% last time)"
  expect blame(tab) == "Bass branch: 338 of 602"
}

test "a replay isn't flattered by the warmth that the performance left in the brass" {
  set_time_limit(120s)
  tab = fresh_page()
  wait(40s)
  hold_for(tab, c5, 1s)
  tab.press("shift+l")
  expect tuning(tab) == "27% in tune"

  replay(tab)
  expect tuning(tab) == "27% in tune (27% last time)"

  // Her own chores are hers to try, so they're still compared.
  tab.click("Play these notes again")
  wait(600ms)
  tab.click("Drain")
  hear_out(tab)
  expect tuning(tab) == "100% in tune (27% last time)"
}

test "a replay puts the steam back at once, and the books say that it was made" {
  set_time_limit(180s)
  tab = fresh_page()
  tab.click("At the River")
  hear_out(tab)
  expect (tuning(tab), blame(tab)) == ("8% in tune", "Main: 9,280 of 19,593")

  tab.click("Widen the Main")
  expect gauge(tab) < 60
  before = numbers(tab, ".ledger b")
  tab.click("Play these notes again")
  [made, stored, vented, condensed] = numbers(tab, ".ledger b") else panic("no ledger")
  expect gauge(tab) == 85 and made >= before[0] + stored - before[1]
  expect made == stored + vented + condensed and vented == before[2] and condensed >= before[3]

  hear_out(tab)
  expect (tuning(tab), blame(tab)) == ("9% in tune (8% last time)", "Midship run: 4,041 of 12,358")
}

test "a replay that's stopped partway can still be played again in full" {
  tab = open_tab("/")
  hold_for(tab, "p", 500ms)
  hold_for(tab, triad, 500ms)
  tab.press("shift+l")
  tab.click("Play these notes again")
  wait(3300ms)
  tab.click("Stop the roll")
  tab.click("Play all the notes again")
  wait(3300ms)
  expect keys_down(tab) == ["P"]
  wait(500ms)
  expect keys_down(tab) == ["Z", "C", "B"]
}

test "a replay that's stopped early or played along with isn't compared with last time" {
  is_stopped = each(true, false)
  tab = open_tab("/")
  hold_for(tab, "p", 500ms)
  tap_keys(tab, triad)
  wait(300ms)
  tab.press("shift+l")
  tab.click("Play these notes again")
  wait(3300ms)
  if is_stopped { tab.click("Stop the roll") } else { hold_for(tab, "]", 100ms) }
  wait(2s)
  expect tab.has_text(css(".tuning h3"), "in tune") and tab.texts(css(".tuning small")) == []
}

test "a replay that's stopped and played again stokes where the first playing did" {
  set_time_limit(180s)
  tab = fresh_page()
  tab.click("Daisy Bell")
  stoking = [5, 10, 19, 28]
  expect watch_door(tab, 30, stoking: stoking) == stoking
  hear_out(tab)
  (score, tables) = (tuning(tab), tab.texts(css("dialog tr")))

  tab.click("Play these notes again")
  expect watch_door(tab, 18, stoking: [15]) == [5, 10, 15]
  tab.click("Stop the roll")
  wait(20s)
  tab.click("Play all the notes again")
  expect watch_door(tab, 30) == stoking
  hear_out(tab)
  expect tuning(tab) == "{score} ({score.cut(' ').0} last time)"
  expect tab.texts(css("dialog tr")) == tables
}

test "a long silence is cut to two seconds, but the brass cools for all of it" {
  set_time_limit(120s)
  tab = fresh_page()
  hold_for(tab, c5, 1s)
  wait(30s)
  hold_for(tab, c5, 1s)
  tab.press("shift+l")
  expect tuning(tab) == "80% in tune"

  // The notes run from three seconds to four, and from six to seven.
  tab.click("Play these notes again")
  for (time, keys) in [(3800ms, 1), (400ms, 0), (1600ms, 0), (400ms, 1)] {
    wait(time)
    expect keys_down(tab).size == keys
  }

  hear_out(tab)
  expect tuning(tab) == "80% in tune (80% last time)"
}

test "a drain in a long silence is repeated, and again in a replay of the replay" {
  set_time_limit(120s)
  tab = fresh_page()
  hold_for(tab, triad, 1s)
  wait(20s)
  tab.click("Drain")
  wait(2s)
  read_triad(tab)
  expect (tuning(tab), blame(tab)) == ("58% in tune", "Bass branch: 2,316 of 2,772")

  replay(tab)
  expect (tuning(tab), blame(tab)) == ("58% in tune (58% last time)", "Bass branch: 2,316 of 2,772")
  tab.click("Widen the Bass branch")
  replay(tab)
  expect tuning(tab) == "83% in tune (58% last time)"
}

test "after a silence of over a minute, a replay leaves the organ as it is and says why" {
  set_time_limit(120s)
  tab = fresh_page()
  hold_for(tab, c5, 1s)
  wait(70s)
  hold_for(tab, c5, 1s)
  tab.press("shift+l")
  expect tab.count(css(".overrun")) == 0

  (ledger, wet) = (numbers(tab, ".ledger b"), tab.count(css(".water.wet")))
  tab.click("Play these notes again")
  expect numbers(tab, ".ledger b") == ledger and tab.count(css(".water.wet")) == wet and wet == 31
  hear_out(tab)
  expect not tab.has_text(css("dialog"), "last time")
  expect tab.texts(css(".overrun")) == [
    "A silence of over 60 seconds was too long for a comparison, so this replay didn't put the organ back.",
  ]

  // That replay's own silence was only two seconds long.
  score = tuning(tab)
  replay(tab)
  expect tuning(tab) == "{score} ({score.cut(' ').0} last time)" and tab.count(css(".overrun")) == 0
}

test "a performance that began in a drain waits with the cocks open, and is replayed from there" {
  set_time_limit(120s)
  tab = fresh_page()
  tab.click("Drain")
  hold_for(tab, triad, 2s)
  tab.press("shift+l")
  expect tuning(tab) == "24% in tune"

  wait(10s)
  tab.click("Play these notes again")
  wait(2800ms)
  expect tab.count(css(".cock.open")) == 4 and gauge(tab) == 85
  hear_out(tab)
  expect (tuning(tab), blame(tab)) == ("24% in tune (24% last time)", "Bass branch: 1,448 of 1,716")
}

test "a long performance is replayed from partway, and so isn't compared with last time" {
  set_time_limit(180s)
  tab = fresh_page()
  hold_for(tab, "p", 10s)
  hold_for(tab, "]", 85s)
  tab.press("shift+l")
  tab.click("Play these notes again")

  // The first five seconds are gone, so after three of blank paper E6 has five more to sound.
  wait(7500ms)
  expect keys_down(tab) == ["P"]
  wait(1s)
  expect keys_down(tab) == ["]"]
  wait(86s)
  expect tab.texts(css(".tuning h3")) == ["99% in tune"]
  expect tab.has_text(
    css(".overrun"),
    "A performance of over 90 seconds was too long for a comparison",
  )
}

test "a long performance is replayed from 90 seconds before its last note ended" {
  set_time_limit(180s)
  tab = fresh_page()
  hold_for(tab, "p", 10s)
  hold_for(tab, "]", 85s)
  wait(5s)
  tab.press("shift+l")
  expect tab.texts(css(".length")) == ["The last 90.0 seconds"]
  tab.click("Play these notes again")
  wait(7800ms)
  expect keys_down(tab) == ["P"]
  wait(400ms)
  expect keys_down(tab) == ["]"]
}
