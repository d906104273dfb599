import test_tabs { css, open_tab, wait }
import ./audio/web_audio { Speakers }
import ./helpers { FakeSpeakers, hold_for, keys_down, triad }

with test_tabs, Speakers = FakeSpeakers {}

test "the organ goes on cooling while the log is open, but the page that's being read stays as it is" {
  set_time_limit(120s)
  tab = open_tab("/")
  hold_for(tab, triad, 200ms)
  tab.press("shift+l")
  page = tab.texts(css("dialog"))
  tab.set_frame_rate(5)
  wait(25s)
  expect tab.count(css(".water.wet")) == 32
  expect tab.has_text(css(".length"), "0.2 seconds") and tab.texts(css("dialog")) == page
}

test "the organ stands still while its tab is hidden" {
  tab = open_tab("/")
  wait(100ms)
  tab.hide()
  wait(10m)
  tab.show()
  wait(100ms)
  expect tab.count(css(".water")) == 32 and tab.count(css(".water.wet")) == 0
}

test "reading the log stops the roll, whose title stays for a replay but not for her own notes" {
  set_time_limit(120s)
  tab = open_tab("/")
  tab.click("At the River")
  wait(3200ms)
  expect keys_down(tab) != []
  tab.click("Read the log")
  wait(100ms)
  expect keys_down(tab) == [] and tab.texts(css("dialog h2")) == ["At the River"]

  tab.click("Play these notes again")
  wait(4s)
  expect tab.texts(css("dialog h2")) == ["At the River"]

  tab.press("escape")
  hold_for(tab, "z", 200ms)
  tab.press("shift+l")
  expect tab.texts(css("dialog h2")) == ["Your own playing"]
}

test "a roll or a replay that's stopped before its first note leaves the log's page as it was" {
  is_replay = each(true, false)
  tab = open_tab("/")
  hold_for(tab, triad, 200ms)
  tab.press("shift+l")
  page = tab.texts(css("dialog"))
  if is_replay {
    tab.click("Play these notes again")
  } else {
    tab.press("escape")
    tab.click("Daisy Bell")
  }

  wait(1s)
  tab.click("Stop the roll")
  expect tab.count(css("dialog")) == 0
  tab.press("shift+l")
  expect tab.texts(css("dialog h2")) == ["Your own playing"] and tab.texts(css("dialog")) == page
}
