import test_tabs { css, open_tab, wait }
import ./audio/web_audio { Speakers }
import ./helpers { FakeSpeakers, keys_down }

with test_tabs, Speakers = FakeSpeakers {}

test "a computer's keys hold a chord, and each lets go by itself" {
  tab = open_tab("/")
  for key in ["z", "2", "]"] { tab.key_down(key) }
  wait(300ms)
  expect keys_down(tab) == ["Z", "2", "]"]
  tab.key_up("2")
  wait(50ms)
  expect keys_down(tab) == ["Z", "]"]
}

test "a browser's shortcut plays nothing" {
  tab = open_tab("/")
  tab.press("ctrl+c")
  wait(50ms)
  expect keys_down(tab) == []
  tab.press("c")
  wait(50ms)
  expect keys_down(tab) == ["C"]
}

test "a held key is let go when Command goes down, since a Mac then hides its release" {
  tab = open_tab("/")
  tab.key_down("z")
  wait(200ms)
  expect keys_down(tab) == ["Z"]
  tab.key_down("meta")
  wait(50ms)
  expect keys_down(tab) == []
}

test "a held key is let go when the player leaves the tab" {
  tab = open_tab("/")
  tab.key_down("z")
  wait(200ms)
  tab.hide()
  tab.show()
  wait(200ms)
  expect keys_down(tab) == []
}

test "the mouse slides from key to key, into the other half, and plays nothing once it's up" {
  set_time_limit(120s)
  tab = open_tab("/")
  lower = css(".half.lower")
  width = tab.bounding_box(lower).width
  tab.point_at(lower, width * 0.05, 110.0)
  tab.pointer_down()
  for (x, y, key) in [(0.05, 110.0, "Z"), (0.1, 20.0, "S"), (1.05, 110.0, "R")] {
    tab.point_at(lower, width * x, y)
    wait(200ms)
    expect keys_down(tab) == [key]
  }

  tab.pointer_up()
  tab.point_at(lower, width * 0.5, 110.0)
  wait(50ms)
  expect keys_down(tab) == []
}

test "several fingers hold a chord, which ends if the touch is interrupted" {
  tab = open_tab("/")
  tab.finger_down("C4", 20.0, 110.0)
  tab.finger_down("G5", 20.0, 110.0, finger: 2)
  wait(200ms)
  expect keys_down(tab) == ["Z", "T"]
  tab.cancel_touch()
  wait(50ms)
  expect keys_down(tab) == []
}

test "a mouse that was down when the player left the tab plays nothing as it moves on" {
  tab = open_tab("/")
  tab.point_at("C4", 20.0, 110.0)
  tab.pointer_down()
  tab.hide()
  tab.show()
  tab.point_at("E4", 20.0, 110.0)
  wait(200ms)
  expect keys_down(tab) == []
}

test "a key that's pressed without a pointer, as by a screen reader, plays one short note" {
  tab = open_tab("/")
  tab.press_in("E4", "enter")
  wait(50ms)
  expect keys_down(tab) == ["C"]
  wait(100ms)
  expect keys_down(tab) == []
}

test "on a phone, a finger that slips off the end of a row doesn't play a key in the other" {
  set_time_limit(120s)
  tab = open_tab("/")
  tab.set_frame_rate(10)
  tab.resize(390, 800)
  width = tab.bounding_box("E5").width
  tab.finger_down("E5", width / 2.0, 100.0)
  wait(300ms)
  expect keys_down(tab) == ["E"]
  tab.finger_move("E5", width + 5.0, 100.0)
  wait(300ms)
  expect keys_down(tab) == []
}

test "a sliding finger plays just the key that's drawn under it, however the keys are laid out" {
  set_time_limit(180s)
  (width, height) = each((390, 800), (1280, 800))
  tab = open_tab("/")
  tab.set_frame_rate(10)
  tab.resize(width, height)
  start = each("C4", "G6")
  tab.finger_down(start, 10.0, 100.0)

  // These are each half's end keys and a sharp, and then the margins beside those ends.
  for (key, across, down, caps) in [
    ("C4", 0.5, 0.9, "Z"), ("E5", 0.5, 0.9, "E"), ("F5", 0.5, 0.9, "R"), ("G6", 0.5, 0.9, "]"),
    ("D♯4", 0.1, 0.5, "D"), ("A♯5", 0.9, 0.5, "7"), ("C4", -0.1, 0.9, ""), ("G6", 1.1, 0.9, ""),
  ] {
    box = tab.bounding_box(key)
    tab.finger_move(key, box.width * across, box.height * down)
    wait(300ms)
    expect keys_down(tab).join("") == caps
  }
}
