import test_tabs { css, wait }
import ../audio/web_audio { Speakers }
import ../helpers {
  FakeSpeakers, fresh_page, hold_for, keep_as, keep_triad, keys_down, listed, open_rack, triad,
  tuning,
}

with test_tabs, Speakers = FakeSpeakers {}

test "an empty rack says how to fill it" {
  tab = fresh_page()
  expect listed(tab) == [] and tab.has_text(css(".rack"), "press “Keep this roll”")
}

test "opening the rack stops a roll, and ends the log's page" {
  set_time_limit(120s)
  tab = fresh_page()
  tab.click("At the River")
  wait(3400ms)
  expect keys_down(tab) != []
  tab.click("My rolls")
  wait(200ms)
  tab.click("Close")
  expect keys_down(tab) == [] and tab.count(css(".paper")) == 0
  hold_for(tab, "z", 200ms)
  tab.press("shift+l")
  expect tab.texts(css("dialog h2")) == ["Your own playing"]
  expect tab.texts(css(".length")) == ["0.2 seconds"]
}

test "a roll's pipes can be fitted in place of any others" {
  set_time_limit(120s)
  tab = fresh_page()
  keep_triad(tab, name: "Narrow")
  tab.click("Widen the Aft run")
  tab.click("Widen the Main")
  tab.click("Close")
  keep_triad(tab, name: "Wide")
  expect listed(tab)[0].ends_with(" | Main and Aft run")

  tab.click("Fit its pipes: Narrow")
  expect tab.count(css(".pipe.wide")) == 0 and tab.texts(css(".fitted b")) == ["No wide pipes"]
  tab.click("Fit its pipes: Wide")
  expect tab.texts(css(".pipe.wide text")) == ["Main", "Aft run"]
}

test "a roll that's kept in one tab appears in the other's open rack" {
  set_time_limit(120s)
  (tab, other) = (fresh_page(), fresh_page())
  expect listed(other) == []
  keep_triad(tab)
  expect listed(other) == ["Triad | 66% | No wide pipes"]
}
