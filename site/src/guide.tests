import test_tabs { css, open_tab, role, wait }
import ./audio/web_audio { Speakers }
import ./helpers { FakeSpeakers, keys_down }

with test_tabs, Speakers = FakeSpeakers {}

test "the guide gives the organ's own limits, and the keys work again once it's closed" {
  tab = open_tab("/")
  tab.click("How it works")
  expect tab.has_text(
    css(".verdicts"),
    "needs over 30 psi to speak, and the highest over 45.5 psi.",
  )
  expect tab.has_text(css(".verdicts"), "below 75 psi")
  expect tab.has_text(css("dialog"), "A replay puts the organ back as it was at your first note")
  expect tab.has_text(css("dialog"), "Keep a good performance from the log")
  tab.click("Back to the organ")
  tab.key_down("z")
  wait(50ms)
  expect tab.count(role(:dialog)) == 0 and keys_down(tab) == ["Z"]
}

test "a roll that ends while the guide is open puts the log in its place" {
  tab = open_tab("/")
  tab.press("z")
  wait(200ms)
  tab.press("shift+l")
  tab.click("Play these notes again")
  tab.press("?")
  expect tab.texts(css("dialog h2")) == ["How it works"]
  wait(4s)
  expect tab.texts(css("dialog h2")) == ["Your own playing"]
}
