import test_tabs { css, wait }
import ../audio/web_audio { Speakers }
import ../helpers { FakeSpeakers, fresh_page, hear_out, hold_for, keys_down, triad, tuning }
import ./rack_helpers { alerts, keep_as, keep_triad, listed, open_rack }

with test_tabs, Speakers = FakeSpeakers {}

test "an empty rack says how to fill it" {
  tab = fresh_page()
  expect listed(tab) == [] and tab.has_text(css(".rack"), "Your rack is empty.")
  expect tab.has_text(css(".rack"), "press “Keep this roll”")
}

test "opening the rack stops a roll, and ends the log's page" {
  set_time_limit(120s)
  tab = fresh_page()
  tab.click("At the River")
  wait(3400ms)
  expect keys_down(tab) != []
  tab.click("My rolls")
  wait(200ms)
  tab.click("Close")
  expect keys_down(tab) == [] and tab.count(css(".paper")) == 0
  hold_for(tab, "z", 200ms)
  tab.press("shift+l")
  expect tab.texts(css("dialog h2")) == ["Your own playing"]
  expect tab.texts(css(".length")) == ["0.2 seconds"]
}

test "a roll's pipes can be fitted in place of any others" {
  set_time_limit(120s)
  tab = fresh_page()
  keep_triad(tab, name: "Narrow")
  tab.click("Widen the Aft run")
  tab.click("Widen the Main")
  tab.click("Close")
  hold_for(tab, "{triad} e t i", 1s)
  tab.press("shift+l")
  keep_as(tab, "Wide")
  expect listed(tab)[0].ends_with(" | Main and Aft run")

  tab.click("Fit its pipes: Narrow")
  expect tab.count(css(".pipe.wide")) == 0 and tab.texts(css(".fitted b")) == ["No wide pipes"]
  tab.click("Fit its pipes: Wide")
  expect tab.texts(css(".pipe.wide text")) == ["Main", "Aft run"]
}

test "a roll that's kept in one tab appears in the other's open rack" {
  set_time_limit(120s)
  (tab, other) = (fresh_page(), fresh_page())
  expect listed(other) == []
  keep_triad(tab)
  expect listed(other) == ["Triad | 66% | No wide pipes"]
}

test "a roll is removed only once she has said so, and the keys stay shut off afterward" {
  set_time_limit(120s)
  tab = fresh_page()
  keep_triad(tab)
  keep_as(tab, "Spare")
  open_rack(tab)
  tab.click("Remove Triad")
  expect tab.has_text(css("dialog.confirm"), "Remove “Triad”?")
  tab.click("Cancel")
  expect listed(tab).size == 2

  for name in ["Triad", "Spare"] {
    tab.click("Remove {name}")
    tab.click("Remove")
    expect not listed(tab).any(row => row.starts_with(name))

    // The button that had the focus has gone.
    for key in ["z", "up", "?"] { tab.press(key) }
    wait(200ms)
    expect tab.count(css(".rack")) == 1 and tab.count(css(".door.open")) == 0
  }

  tab.click("Close")
  tab.click("Read the log")
  expect tab.texts(css(".length")) == ["1.0 seconds"]
  tab.reload()
  expect listed(tab) == []
}

test "a roll that's removed in another tab plays to its end, and stays removed" {
  set_time_limit(120s)
  (tab, other) = (fresh_page(), fresh_page())
  keep_triad(tab)
  tab.click("Widen the Bass branch")
  open_rack(tab)
  open_rack(other)
  tab.click("Play Triad")
  wait(3400ms)
  other.click("Remove Triad")
  other.click("Remove")
  hear_out(tab)
  expect tuning(tab) == "100% in tune (best 66%)" and not tab.has_text(css("dialog"), "A new best")
  expect listed(tab) == [] and listed(other) == []
}

test "a saved roll that can't be read is reported, and the organ and the other rolls still work" {
  set_time_limit(120s)
  tab = fresh_page()
  tab.store(:unsent, "roll/spoiled/0", "\{ not a roll")
  tab.reload()
  expect listed(tab) == [] and not tab.has_text(css(".rack"), "Your rack is empty.")
  tab.click("Close")
  keep_triad(tab)
  expect tuning(tab) == "66% in tune" and listed(tab) == ["Triad | 66% | No wide pipes"]
  expect alerts(tab) == ["1 saved roll can't be read."]
  expect tab.stored(:unsent, "roll/spoiled/0") == "\{ not a roll"

  tab.click("Remove what can't be read")
  tab.click("Remove")
  expect alerts(tab) == [] and listed(tab).size == 1
}
