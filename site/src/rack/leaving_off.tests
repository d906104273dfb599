import test_tabs { BrowserTab, css, wait }
import ../audio/web_audio { Speakers }
import ../helpers {
  FakeSpeakers, alerts, downloaded, fresh_page, hold_for, keep_as, listed, numbers, open_file,
  play_from_rack, replay, toggle, triad, tuning,
}

with test_tabs, Speakers = FakeSpeakers {}

fn keeping(tab: BrowserTab) -> Text { tab.texts(css(".keeping")).join("") }
fn shortfalls(tab: BrowserTab) -> List<Int> { numbers(tab, ".pipes .units") }

// A roll is tried without its idle pipes on another thread, which takes a moment.
fn wait_for_trial() { wait(200ms) }

fn keep(tab: BrowserTab, name: Str) {
  keep_as(tab, name)
  wait_for_trial()
}

// Holds the keys for a second on a fresh page, widens these pipes and replays.
fn replayed_on(pipes: [Str], keys: Str = triad) -> BrowserTab {
  tab = fresh_page()
  hold_for(tab, keys, 1s)
  toggle(tab, pipes)
  replay(tab)
  tab
}

test "an idle pipe is left off a kept roll and its file, but stays wide on the organ" {
  set_time_limit(120s)
  tab = replayed_on(["Bass branch", "Treble branch"])
  expect (shortfalls(tab)[1], shortfalls(tab)[6]) == (338, 0)
  page = tab.texts(css(".findings, .tables, figure"))
  keep(tab, "Triad")
  expect keeping(tab) == "It's in My rolls, as “Triad”. It didn't need the Treble branch."
  expect tab.is_checked("Widen the Bass branch") and tab.is_checked("Widen the Treble branch")
  expect tab.texts(css(".findings, .tables, figure")) == page
  expect listed(tab) == ["Triad | 100% | Bass branch"]
  tab.reload()
  expect listed(tab) == ["Triad | 100% | Bass branch"]

  friend = fresh_page(browser: "friend")
  open_file(friend, downloaded(tab, "Triad"))
  expect listed(friend) == ["Triad | 100% | Bass branch"]
}

test "two idle pipes are named in the order of the log's table" {
  set_time_limit(120s)
  tab = replayed_on(["Treble branch", "Alto branch"])
  keep(tab, "Triad")
  expect keeping(tab)
    == "It's in My rolls, as “Triad”. It didn't need the Alto branch or the Treble branch."
  expect listed(tab) == ["Triad | 66% | No wide pipes"]
}

test "pipes that both have a shortfall are both kept, and the log says no more" {
  set_time_limit(120s)
  tab = replayed_on(["Main", "Bass branch"])
  expect shortfalls(tab)[..2] == [57, 335]
  keep(tab, "Triad")
  expect keeping(tab) == "It's in My rolls, as “Triad”."
  expect listed(tab) == ["Triad | 100% | Main and Bass branch"]
}

test "pipes with no shortfall stay on a roll that couldn't give its score without them" {
  set_time_limit(120s)
  tab = replayed_on(["Main", "Midship run"], keys: "i p ]")
  expect (shortfalls(tab)[0], shortfalls(tab)[2]) == (0, 0)
  keep(tab, "High")
  expect keeping(tab) == "It's in My rolls, as “High”."
  tab.reload()
  expect listed(tab) == ["High | 95% | Main and Midship run"]
  tab.click("Fit its pipes: High")
  play_from_rack(tab, "High")
  expect tuning(tab) == "95% in tune (best 95%)"
}

test "a replay that was stopped early is kept with the pipes that the whole performance needed" {
  set_time_limit(120s)
  (pipe, row, shortfall, said, facts) = each(
    ("Tenor branch", 3, 212, "", "100% | Bass branch and Tenor branch"),
    ("Treble branch", 6, 0, " It didn't need the Treble branch.", "83% | Bass branch"),
  )
  tab = fresh_page()
  hold_for(tab, triad, 1s)
  wait(1s)
  hold_for(tab, "n q w", 1s)
  toggle(tab, ["Bass branch", pipe])
  replay(tab)
  expect (shortfalls(tab)[1], shortfalls(tab)[row]) == (338, shortfall)
  tab.click("Play these notes again")
  wait(4400ms)
  tab.click("Stop the roll")
  keep(tab, "Two")
  expect (shortfalls(tab)[1], shortfalls(tab)[row]) == (338, 0)
  expect keeping(tab) == "It's in My rolls, as “Two”.{said}"
  expect listed(tab) == ["Two | {facts}"]
}

test "nothing is said to be left off a roll that the browser won't save" {
  set_time_limit(120s)
  tab = replayed_on(["Treble branch"])
  tab.set_storage_full(true)
  keep(tab, "Triad")
  expect alerts(tab) == ["This browser wouldn't save the change, so your rack is as it was."]
  tab.click("Cancel")
  expect keeping(tab) == "" and listed(tab) == []
}

test "a name is refused before the roll is tried, and giving up while it's tried keeps nothing" {
  set_time_limit(120s)
  tab = replayed_on(["Treble branch"])
  keep_as(tab, " ")
  expect alerts(tab) == ["A roll needs a name."]
  tab.type("Name", "Triad")
  tab.click("Keep")
  expect alerts(tab) == [] and tab.attribute("Keep", "aria-busy") == "true"
  tab.click("Cancel")
  wait_for_trial()
  expect keeping(tab) == "" and listed(tab) == []
}
