import test_tabs { css, open_tab, wait }
import ./helpers {
  FakeSpeakers, blame, fresh_page, hear_out, hold_for, phone, replay, triad, tuning,
}
import ./rack/rack_helpers { keep_as, listed }

with test_tabs, Speakers = FakeSpeakers {}

test "the README's example runs as shown, and its percentages fall if she waits to begin" {
  set_time_limit(120s)
  (delay, narrow, wide) = each((0s, 66, 100), (5s, 66, 100), (15s, 57, 86))
  tab = fresh_page()
  wait(delay)
  hold_for(tab, triad, 1s)
  tab.click("Read the log")
  expect tab.texts(css(".findings h3")) == ["Bottleneck: Bass branch", "{narrow}% in tune"]
  if delay <= 5s { expect blame(tab) == "Bass branch: 1,327 of 1,582" }

  tab.click("Widen the Bass branch")
  replay(tab)
  expect tuning(tab) == "{wide}% in tune ({narrow}% last time)"
  keep_as(tab, "Triad")
  expect listed(tab) == ["Triad | {wide}% | Bass branch"]
}

test "the organ, its keys and the log fit a phone, a tablet and a small laptop" {
  set_time_limit(120s)
  (width, height) = each((360, 740), (820, 1100), (1280, 640))
  tab = open_tab("/")
  tab.set_frame_rate(10)
  tab.resize(width, height)
  hold_for(tab, "{triad} q e t y i p", 200ms)
  keyboard = tab.bounding_box(css(".keyboard"))
  scene = tab.bounding_box(css(".scene"))
  expect keyboard.y + keyboard.height <= F64(height) and scene.y >= 0.0 and scene.width >= 360.0
  expect not tab.overflows_horizontally(css("html"))
  tab.click("Read the log")
  expect not tab.overflows_horizontally(css("dialog"))
}

test "nothing that's clicked or pressed at random breaks the page" {
  set_time_limit(180s)
  tab = fresh_page()
  tab.run_random_steps(40)
}

test "a hidden tab's roll waits for the player to come back" {
  tab = open_tab("/")
  tab.click("Oh! Susanna")
  tab.hide()
  wait(10m)
  tab.show()
  wait(2s)
  expect tab.is_visible("Stop the roll") and tab.count(css(".key[data-verdict]")) == 0
  wait(1s)
  expect tab.count(css(".key[data-verdict]")) > 0
}

test "on an upright phone the console's rows line up, and the pipes' names can be read" {
  set_time_limit(120s)
  (width, has_touch) = each((320, true), (360, true), (390, false), (430, true))
  tab = phone(width, 800, has_touch: has_touch)
  keyboard = tab.bounding_box(css(".keyboard"))
  controls = tab.bounding_boxes(css(".controls button, .volume"))
  for control in controls {
    row = controls.filter(
      other => other.y < control.y + control.height and control.y < other.y + other.height
    )
    expect row.any(other => (other.x - keyboard.x).abs() < 1.0)
    expect row.any(other => (other.x + other.width - keyboard.x - keyboard.width).abs() < 1.0)
  }

  names = tab.bounding_boxes(css(".pipe text"))
  expect names.size == 7
  for at, name in names {
    expect name.height >= 12.0 and not names[..at].any(other => other.overlaps(name))
  }
}

test "a phone on its side has room for the console's buttons in one row" {
  tab = phone(844, 390)
  expect tab.bounding_box(css(".controls")).height < 50.0
}

test "a roll with the widest name can be kept, played and removed by touch on an upright phone" {
  set_time_limit(180s)
  tab = phone(360, 740)
  name = "W".repeat(40)
  hold_for(tab, triad, 1s)
  tab.tap("Read the log")
  tab.tap("Keep this roll")
  tab.type("Name", name)
  tab.tap("Keep")
  tab.tap("Close")
  tab.tap("My rolls")
  expect not tab.overflows_horizontally(css("dialog"))
  for button in tab.bounding_boxes(css(".rack button")) {
    expect button.height >= 44.0 and button.x + button.width <= 352.0
  }

  tab.tap("Fit its pipes: {name}")
  tab.tap("Download {name}")
  expect tab.downloads().size == 1
  tab.tap("Play {name}")
  expect not tab.overflows_horizontally(css("html"))
    and tab.bounding_box(css(".paper")).width > 100.0
  hear_out(tab)
  expect tuning(tab) == "66% in tune (best 66%)" and not tab.overflows_horizontally(css("dialog"))
  for table in tab.bounding_boxes(css("dialog table")) { expect table.x + table.width <= 352.0 }
  tab.tap("Close")
  tab.tap("My rolls")
  tab.tap("Remove {name}")
  expect not tab.overflows_horizontally(css("dialog"))
  tab.tap("Remove")
  expect listed(tab) == []
}
