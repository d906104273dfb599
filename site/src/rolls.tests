import test_tabs { css, open_tab, wait }
import ./audio/web_audio { Speakers }
import ./helpers { FakeSpeakers, advice, keys_down }

with test_tabs, Speakers = FakeSpeakers {}

test "a roll waits three seconds, and then plays its notes as their holes reach the head" {
  tab = open_tab("/")
  tab.click("Daisy Bell")
  wait(2900ms)
  expect advice(tab).starts_with("The roll works the keys.")
  expect keys_down(tab) == []
  wait(200ms)

  // The first beat is C4 under E6 and G6, from tick 300. The head is 60 from the paper's edge.
  expect keys_down(tab) == ["Z", "P", "]"]
  expect (tab.attribute(css(".holes"), "d") else "").starts_with("M300 5H386M300 2H386")
  expect (tab.attribute(css(".holes"), "transform") else "").starts_with("translate(-2")
}

test "the player can join in, and stopping the roll shuts every valve for the log" {
  tab = open_tab("/")
  tab.click("At the River")
  tab.key_down("p")
  wait(3200ms)
  expect keys_down(tab) == ["X", "B", "M", "W", "U", "P"]
  tab.click("Stop the roll")
  wait(50ms)
  expect keys_down(tab) == [] and tab.has_text(css("dialog"), "At the River")
}

test "a roll that's started again begins at the beginning" {
  tab = open_tab("/")
  tab.click("At the River")
  wait(4s)
  tab.click("Stop the roll")
  tab.press("escape")
  tab.click("At the River")
  wait(1s)
  expect keys_down(tab) == []
}
