import crc { crc32 }
import test_tabs { BrowserTab, css, wait }
import ../audio/web_audio { Speakers }
import ../helpers {
  FakeSpeakers, fresh_page, hold_for, numbers, replay, toggle_widths, triad, tuning,
}
import ./rack_helpers {
  alerts, download, edited, keep_as, keep_triad, listed, new_bests, open_file, play_from_rack,
  remarks,
}

with test_tabs, Speakers = FakeSpeakers {}

fn shortfalls(tab: BrowserTab) -> List<Int> { numbers(tab, ".pipes .units") }

// A roll is tried without its idle pipes on another thread, which takes a moment.
fn wait_for_trial() { wait(200ms) }

// Holds the keys for a second on a fresh page, widens these pipes and replays.
fn replayed_on(pipes: [Str], keys: Str = triad) -> BrowserTab {
  tab = fresh_page()
  hold_for(tab, keys, 1s)
  toggle_widths(tab, pipes)
  replay(tab)
  tab
}

test "an idle pipe is left off a kept roll and its file, but stays wide on the organ" {
  set_time_limit(120s)
  tab = replayed_on(["Bass branch", "Treble branch"])
  expect (shortfalls(tab)[1], shortfalls(tab)[6]) == (338, 0)
  page = tab.texts(css(".findings, .tables, figure"))
  keep_as(tab, "Triad")
  wait_for_trial()
  expect remarks(tab) == "It's in My rolls, as “Triad”. It didn't need the Treble branch."
  expect tab.is_checked("Widen the Bass branch") and tab.is_checked("Widen the Treble branch")
  expect tab.texts(css(".findings, .tables, figure")) == page
  expect listed(tab) == ["Triad | 100% | Bass branch"]
  tab.reload()
  expect listed(tab) == ["Triad | 100% | Bass branch"]

  friend = fresh_page(browser: "friend")
  open_file(friend, download(tab, "Triad").text())
  expect listed(friend) == ["Triad | 100% | Bass branch"]
}

test "two idle pipes are named in the order of the log's table" {
  set_time_limit(120s)
  tab = replayed_on(["Treble branch", "Alto branch"])
  keep_as(tab, "Triad")
  wait_for_trial()
  expect remarks(tab)
    == "It's in My rolls, as “Triad”. It didn't need the Alto branch or the Treble branch."
  expect listed(tab) == ["Triad | 66% | No wide pipes"]
}

test "pipes that both have a shortfall are both kept, and the log says no more" {
  set_time_limit(120s)
  tab = replayed_on(["Main", "Bass branch"])
  expect shortfalls(tab)[..2] == [57, 335]
  keep_as(tab, "Triad")
  wait_for_trial()
  expect remarks(tab) == "It's in My rolls, as “Triad”."
  expect listed(tab) == ["Triad | 100% | Main and Bass branch"]
}

test "pipes with no shortfall stay on a roll that couldn't give its score without them" {
  set_time_limit(120s)
  tab = replayed_on(["Main", "Midship run"], keys: "i p ]")
  expect (shortfalls(tab)[0], shortfalls(tab)[2]) == (0, 0)
  keep_as(tab, "High")
  wait_for_trial()
  expect remarks(tab) == "It's in My rolls, as “High”."
  tab.reload()
  expect listed(tab) == ["High | 95% | Main and Midship run"]
  tab.click("Fit its pipes: High")
  play_from_rack(tab, "High")
  expect tuning(tab) == "95% in tune (best 95%)"
}

test "a replay that was stopped early is kept with the pipes that the whole performance needed" {
  set_time_limit(120s)
  (pipe, row, shortfall, said, facts) = each(
    ("Tenor branch", 3, 212, "", "100% | Bass branch and Tenor branch"),
    ("Treble branch", 6, 0, " It didn't need the Treble branch.", "83% | Bass branch"),
  )
  tab = fresh_page()
  hold_for(tab, triad, 1s)
  wait(1s)
  hold_for(tab, "n q w", 1s)
  toggle_widths(tab, ["Bass branch", pipe])
  replay(tab)
  expect (shortfalls(tab)[1], shortfalls(tab)[row]) == (338, shortfall)
  tab.click("Play these notes again")
  wait(4400ms)
  tab.click("Stop the roll")
  keep_as(tab, "Two")
  wait_for_trial()
  expect (shortfalls(tab)[1], shortfalls(tab)[row]) == (338, 0)
  expect remarks(tab) == "It's in My rolls, as “Two”.{said}"
  expect listed(tab) == ["Two | {facts}"]
}

test "nothing is said to be left off a roll that the browser won't save" {
  set_time_limit(120s)
  tab = replayed_on(["Treble branch"])
  tab.set_storage_full(true)
  keep_as(tab, "Triad")
  wait_for_trial()
  expect alerts(tab) == ["This browser wouldn't save the change, so your rack is as it was."]
  tab.click("Cancel")
  expect remarks(tab) == "" and listed(tab) == []
}

test "a name is refused before the roll is tried, and giving up while it's tried keeps nothing" {
  set_time_limit(120s)
  tab = replayed_on(["Treble branch"])
  keep_as(tab, " ")
  expect alerts(tab) == ["A roll needs a name."]
  tab.type("Name", "Triad")
  tab.click("Keep")
  expect alerts(tab) == [] and tab.attribute("Keep", "aria-busy") == "true"
  tab.click("Cancel")
  wait_for_trial()
  expect remarks(tab) == "" and listed(tab) == []
}

// Keeps the triad at 66%, and widens the main and the aft run.
fn ready_to_better() -> BrowserTab {
  tab = fresh_page()
  keep_triad(tab)
  toggle_widths(tab, ["Main", "Aft run"])
  tab
}

// Replays the triad, and presses this button just after its notes have ended.
fn end_replay_by(tab: BrowserTab, button: Str) {
  tab.click("Play these notes again")
  wait(4200ms)
  tab.click(button)
}

test "an idle pipe is left off a new best, but stays wide on the organ" {
  set_time_limit(120s)
  tab = ready_to_better()
  replay(tab)
  wait_for_trial()
  expect tuning(tab) == "86% in tune (66% last time)"
  expect new_bests(tab) == ["A new best for “Triad”. It didn't need the Aft run."]
  expect tab.is_checked("Widen the Main") and tab.is_checked("Widen the Aft run")
  expect listed(tab) == ["Triad | 86% | Main"]
  tab.click("Fit its pipes: Triad")
  expect tab.texts(css(".pipe.wide text")) == ["Main"]
  play_from_rack(tab, "Triad")
  expect tuning(tab) == "86% in tune (best 86%)"
}

test "a new best keeps the pipes that made it one, though they show no shortfall" {
  set_time_limit(120s)
  tab = replayed_on([], keys: "i p ]")
  keep_as(tab, "High")
  wait_for_trial()
  toggle_widths(tab, ["Main", "Midship run"])
  replay(tab)
  wait_for_trial()
  expect new_bests(tab) == ["A new best for “High”."]
  expect listed(tab) == ["High | 95% | Main and Midship run"]
}

test "a rack that's already open shows each new best without its idle pipe" {
  set_time_limit(120s)
  tab = ready_to_better()
  keep_as(tab, "Copy")
  wait_for_trial()
  end_replay_by(tab, "My rolls")
  wait_for_trial()
  expect listed(tab) == ["Copy | 86% | Main", "Triad | 86% | Main"]
}

test "nothing is said to be left off a new best that the browser won't save" {
  set_time_limit(120s)
  tab = ready_to_better()
  tab.set_storage_full(true)
  replay(tab)
  wait_for_trial()
  expect new_bests(tab) == ["That beat the best for “Triad”, but this browser wouldn't save it."]
  expect listed(tab) == ["Triad | 66% | No wide pipes"]
}

test "a new best isn't lost if the page is reloaded, or the storage fills, while it's tried" {
  set_time_limit(120s)
  tab = ready_to_better()
  end_replay_by(tab, "Stop the roll")
  is_reloaded = each(true, false)
  if is_reloaded { tab.reload() } else { tab.set_storage_full(true) }
  wait_for_trial()
  if not is_reloaded { expect new_bests(tab) == ["A new best for “Triad”."] }
  expect listed(tab) == ["Triad | 86% | Main and Aft run"]
}

test "a roll that was opened or saved with an idle pipe still lists it after a tie" {
  set_time_limit(120s)
  sender = replayed_on(["Bass branch", "Treble branch"])
  keep_as(sender, "Triad")
  wait_for_trial()
  file = edited(download(sender, "Triad").text(), `["bass"]`, `["bass","treble"]`)
  sender.close()

  tab = fresh_page(browser: "friend")
  if each(true, false) {
    open_file(tab, file)
  } else {
    tab.store(:unsent, "roll/old/0", "\{\"added\":1,\"checksum\":{crc32(0, file)},\"roll\":{file}}")
  }

  expect listed(tab) == ["Triad | 100% | Bass branch and Treble branch"]
  tab.click("Fit its pipes: Triad")
  play_from_rack(tab, "Triad")
  wait_for_trial()
  expect tuning(tab) == "100% in tune (best 100%)" and new_bests(tab) == [] and remarks(tab) == ""
  expect listed(tab) == ["Triad | 100% | Bass branch and Treble branch"]

  // A copy is a roll that's newly kept, even if it's taken from a playing that was stopped.
  tab.click("Play Triad")
  wait(3400ms)
  tab.click("Stop the roll")
  keep_as(tab, "Copy")
  wait_for_trial()
  expect listed(tab)
    == ["Copy | 100% | Bass branch", "Triad | 100% | Bass branch and Treble branch"]
}

test "a pipe stays if it went short only after the point where the replay was stopped" {
  set_time_limit(120s)
  tab = fresh_page()
  hold_for(tab, "z", 1s)
  wait(1s)
  hold_for(tab, "z c", 1s)
  toggle_widths(tab, ["Bass branch"])
  replay(tab)
  expect shortfalls(tab)[1] == 71
  tab.click("Play these notes again")
  wait(4400ms)
  tab.click("Stop the roll")
  expect shortfalls(tab)[1] == 0
  keep_as(tab, "Pair")
  wait_for_trial()
  expect remarks(tab) == "It's in My rolls, as “Pair”."
  expect listed(tab) == ["Pair | 100% | Bass branch"]
}

test "a page that was kept under two names has a new best for each, and says what each didn't need" {
  set_time_limit(120s)
  tab = ready_to_better()
  keep_as(tab, "Copy")
  wait_for_trial()
  replay(tab)
  wait_for_trial()
  expect new_bests(tab) == [
    "A new best for “Triad”. It didn't need the Aft run.",
    "A new best for “Copy”. It didn't need the Aft run.",
  ]
}
