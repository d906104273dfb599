import test_tabs { css, open_tab, wait }
import ./helpers { FakeSpeakers, hold_for }

with test_tabs, Speakers = FakeSpeakers {}

test "the organ, its keys and the log fit a phone, a tablet and a small laptop" {
  set_time_limit(120s)
  (width, height) = each((360, 740), (820, 1100), (1280, 640))
  tab = open_tab("/")
  tab.set_frame_rate(10)
  tab.resize(width, height)
  hold_for(tab, "z c b q e t y i p", 200ms)
  keyboard = tab.bounding_box(css(".keyboard"))
  scene = tab.bounding_box(css(".scene"))
  expect keyboard.y + keyboard.height <= F64(height) and scene.y >= 0.0 and scene.width >= 360.0
  expect not tab.overflows_horizontally(css("html"))
  tab.click("Read the log")
  expect not tab.overflows_horizontally(css("dialog"))
}

test "nothing that's clicked or pressed at random breaks the page" {
  set_time_limit(180s)
  tab = open_tab("/")
  tab.set_frame_rate(5)
  tab.run_random_steps(40)
}

test "a hidden tab's roll waits for the player to come back" {
  tab = open_tab("/")
  tab.click("Oh! Susanna")
  tab.hide()
  wait(10m)
  tab.show()
  wait(2s)
  expect tab.is_visible("Stop the roll") and tab.count(css(".key[data-verdict]")) == 0
  wait(1s)
  expect tab.count(css(".key[data-verdict]")) > 0
}
