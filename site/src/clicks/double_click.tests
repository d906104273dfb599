import random
import test_tabs { BrowserTab, css, wait }
import ../audio/web_audio { Speakers }
import ../helpers { FakeSpeakers, fresh_page, hear_out, keys_down, read_triad, tuning }
import ../rack/rack_helpers { keep_as, keep_triad, open_rack }
import ./pointer_helpers { Pointer, Spot, lift, middle, press, put_down }

with test_tabs, Speakers = FakeSpeakers {}

// In a window of this size, the log's buttons and the end of a long rack lie over the keys.
fn laptop() -> BrowserTab {
  tab = fresh_page()
  tab.resize(1280, 900)
  tab
}

test "a double click on the log's replay button adds no note to the replay" {
  set_time_limit(120s)
  tab = laptop()
  read_triad(tab)
  tab.double_click("Play these notes again")
  hear_out(tab)
  expect tuning(tab) == "66% in tune (66% last time)"
}

test "a double click on the last Play of a long rack adds no note to the roll" {
  set_time_limit(120s)
  tab = laptop()
  keep_triad(tab, name: "Roll 1")
  for number in 2..=12 { keep_as(tab, "Roll {number}") }
  open_rack(tab)
  tab.double_click("Play Roll 1")
  hear_out(tab)
  expect tuning(tab) == "66% in tune (best 66%)"
}

test "once a click has closed the log, a key sounds at once elsewhere, and soon in the same place" {
  set_time_limit(120s)
  tab = laptop()
  read_triad(tab)
  tab.click("Close")
  wait(200ms)
  tab.click("C4")
  wait(200ms)
  tab.press("shift+l")
  expect tab.texts(css(".length")) == ["0.1 seconds"]

  tab.click("Play these notes again")
  wait(1s)
  tab.pointer_down()
  wait(200ms)
  expect keys_down(tab).size == 1
}

// Whatever a press on the console could change.
fn console(tab: BrowserTab) -> List<Text> {
  tab.texts(css("dialog h2, .rolls, .key[data-verdict], .chores [aria-disabled=true]"))
    + [tab.value("Volume")]
}

test "whatever closes the log, the rack or the guide, and whatever is beneath, a second press does nothing" {
  set_time_limit(240s)
  pointer = each(Pointer.mouse, Pointer.finger)
  (opener, names) = each(
    ("Read the log", "Close, Play these notes again"),
    ("My rolls", "Close, Play Triad"),
    ("How it works", "Back to the organ"),
  )
  buttons = names.split_text(", ").list()
  tab = laptop()
  keep_triad(tab)
  tab.press("escape")
  var rng = random.new(1)

  // In a tall window a press on any part of the console is outside the dialog, which closes it.
  for target in ["Stoke", "Daisy Bell", "My rolls", "Read the log", "Volume", "C4"] + buttons {
    tab.resize(1280, if buttons.has(target) { 800 } else { 1500 })
    tab.press_in(opener, "enter")
    spot = middle(tab.bounding_box(target))
    press(tab, pointer, spot)
    expect tab.count(css("dialog")) == 0
    wait(200ms * rng.below(3))
    closed = console(tab)

    // The press may outlast the half second.
    put_down(tab, pointer, Spot { x: spot.x + F64(rng.below(21) - 10), y: spot.y + 5.0 })
    wait(200ms * (1 + 3 * rng.below(2)))
    expect console(tab) == closed
    lift(tab, pointer)
    expect console(tab) == closed
    wait(600ms)
  }
}

test "the same place is within 24 pixels, for half a second, after a click or a tap but not a key" {
  set_time_limit(240s)
  pointer = each(Pointer.mouse, Pointer.finger)
  tab = laptop()
  tab.set_frame_rate(10)
  spot = middle(tab.bounding_box("C5"))
  for (delay, across, down, sounds) in [
    (490ms, 0.0, 0.0, false), (510ms, 0.0, 0.0, true), (0ms, -23.0, 0.0, false),
    (0ms, 0.0, 25.0, true), (0ms, 16.0, -16.0, false), (0ms, -18.0, 18.0, true),
  ] {
    tab.press_in("My rolls", "enter")
    press(tab, pointer, spot)
    wait(delay)
    put_down(tab, pointer, Spot { x: spot.x + across, y: spot.y + down })
    wait(200ms)
    expect keys_down(tab).size == Int(sounds)
    lift(tab, pointer)
    wait(600ms)
  }

  tab.press_in("My rolls", "enter")
  press(tab, pointer, spot)
  tab.press("z")
  wait(100ms)
  expect keys_down(tab) == ["Z"]

  // A click that left the log open doesn't count, however soon a key then closes it.
  for key in ["escape", "enter"] {
    wait(600ms)
    tab.press("shift+l")
    words = middle(tab.bounding_box(css(".spare")))
    press(tab, pointer, words)
    tab.press_in("Close", key)
    put_down(tab, pointer, words)
    wait(200ms)
    expect keys_down(tab).size == 1
    lift(tab, pointer)
  }
}
