import random
import test_tabs { BrowserTab, becomes_true, css, wait }
import ../audio/web_audio { Speakers }
import ../helpers { FakeSpeakers, fresh_page, hear_out, phone, read_triad }
import ../rack/rack_helpers { keep_triad }
import ./pointer_helpers { Pointer, Spot, lift, middle, press, put_down }

with test_tabs, Speakers = FakeSpeakers {}

test "a pointer is remembered for a second after it leaves the keys, however it leaves them" {
  (ticks_held, way) = (each(0, 500), each("lift", "slide", "lift all"))
  var hands = Hands(), remembered = PointerMemory {}
  hands.press(:key("KeyZ"), 0)
  hands.press(:pointer(1), none)
  remembered.watch(hands)
  expect not remembered.was_on_key()
  hands.slide(:pointer(1), 4)
  remembered.watch(hands)
  for _ in 0..ticks_held { remembered.tick(hands) }
  match way {
    "lift" => hands.lift(:pointer(1))
    "slide" => hands.slide(:pointer(1), none)
    else => hands.lift_all()
  }

  for _ in 0..100 {
    expect remembered.was_on_key()
    remembered.tick(hands)
  }

  expect not remembered.was_on_key()
}

test "playing along through the end of a tune leaves its log open and untouched" {
  set_time_limit(240s)
  pointer = each(Pointer.mouse, Pointer.finger)
  tab = if pointer == :mouse { fresh_page() } else { phone(390, 800) }
  tab.set_frame_rate(4)
  c4 = middle(tab.bounding_box("C4"))
  tab.click("Oh! Susanna")
  wait(25s)
  while tab.count(css("dialog")) == 0 {
    press(tab, pointer, c4)
    wait(500ms)
  }

  page = tab.texts(css("dialog"))
  for _ in 0..6 {
    press(tab, pointer, c4)
    expect tab.texts(css("dialog h2")) == ["Oh! Susanna"] and tab.texts(css("dialog")) == page
    wait(500ms)
  }

  wait(1s)
  press(tab, pointer, middle(tab.bounding_box("Close")))
  expect tab.count(css("dialog")) == 0
}

test "if nobody played along, a click on Close works as soon as the log opens" {
  set_time_limit(120s)
  tab = fresh_page()
  tab.click("Oh! Susanna")
  hear_out(tab)
  tab.click("Close")
  expect tab.count(css("dialog")) == 0
}

// What she's doing as a roll ends.
table Ending     | holds_off: Bool {
  just_let_go    | true
  holding        | true
  slid_off       | true
  in_the_guide   | true
  let_go_earlier | false
  off_the_keys   | false
  typing         | false
  stopping       | false
}

// Plays the kept triad, whose log opens after 4.6 seconds.
fn end_roll(tab: BrowserTab, pointer: Pointer, ending: Ending) {
  c4 = middle(tab.bounding_box("C4"))
  tab.press_in("My rolls", "enter")
  tab.press_in("Play Triad", "enter")
  wait(2s)
  if ending != :typing { put_down(tab, pointer, c4) }
  wait(if ending is :let_go_earlier | :off_the_keys { 1400ms } else { 1800ms })
  match ending {
    :holding => {}
    :typing => tab.key_down("z")
    :slid_off | :off_the_keys => if pointer == :mouse {
      tab.point_at("C4", 20.0, -20.0)
    } else {
      tab.finger_move("C4", 20.0, -20.0)
    }
    else => lift(tab, pointer)
  }

  wait(600ms)
  if ending == :in_the_guide { tab.press("?") }
  if ending == :stopping {
    press(tab, pointer, middle(tab.bounding_box("Stop the roll")))
  }

  expect becomes_true(1s, () => tab.count(css(".report")) == 1)
  if ending == :holding { wait(1200ms) }
  if ending is :holding | :slid_off | :off_the_keys { lift(tab, pointer) }
  if ending == :typing { tab.key_up("z") }
}

fn ready_to_play() -> BrowserTab {
  tab = fresh_page()
  keep_triad(tab)
  tab.press("escape")
  tab
}

test "the log waits for a second with no press, just when a pointer was on a key as the roll ended" {
  set_time_limit(300s)
  pointer = each(Pointer.mouse, Pointer.finger)
  tab = ready_to_play()
  var rng = random.new(Int(pointer))
  for ending in Ending.all {
    end_roll(tab, pointer, ending)
    page = tab.texts(css("dialog"))
    targets: List<Text> = ["Close", "Widen the Main", "Keep this roll", "Play these notes again"]
    spots = targets.map(target => middle(tab.bounding_box(target))) + [Spot { x: 5.0, y: 5.0 }]
    if ending.holds_off {
      for _ in 0..4 {
        wait([0ms, 400ms, 990ms][rng.below(3)])
        put_down(tab, pointer, spots[rng.below(spots.size)])
        wait([0ms, 0ms, 1200ms][rng.below(3)])
        lift(tab, pointer)
        expect tab.texts(css("dialog")) == page
      }

      // Once it has taken a click, it takes the next at once.
      wait(1010ms)
      for is_wide in [true, false] {
        press(tab, pointer, spots[1])
        expect tab.is_checked("Widen the Main") == is_wide
      }
    }

    press(tab, pointer, spots[0])
    expect tab.count(css("dialog")) == 0
  }
}

test "the computer's keys work in a log that's waiting, and it waits no more once Escape has closed it" {
  set_time_limit(120s)
  tab = ready_to_play()
  end_roll(tab, :mouse, :just_let_go)
  tab.press_in("Widen the Main", "space")
  expect tab.is_checked("Widen the Main")
  tab.press("escape")
  tab.click("Read the log")
  expect tab.texts(css("dialog h2")) == ["Triad"]
  tab.click("Close")
  expect tab.count(css("dialog")) == 0
}

test "the log goes on waiting while one finger stays down, however slowly another taps" {
  set_time_limit(120s)
  tab = ready_to_play()
  tab.finger_down("G6", 20.0, 100.0, finger: 2)
  end_roll(tab, :finger, :just_let_go)
  wait(2s)
  press(tab, :finger, Spot { x: 5.0, y: 5.0 })
  tab.finger_up(finger: 2)
  press(tab, :finger, Spot { x: 5.0, y: 5.0 })
  expect tab.texts(css("dialog h2")) == ["Triad"]
}

test "a log that's waiting can be scrolled by a finger, and then goes on waiting" {
  set_time_limit(120s)
  tab = phone(390, 640)
  read_triad(tab)
  tab.press_in("Play these notes again", "enter")
  c4 = middle(tab.bounding_box("C4"))
  while tab.count(css("dialog")) == 0 {
    press(tab, :finger, c4)
    wait(200ms)
  }

  top = tab.bounding_box(css("dialog h2")).y
  tab.finger_down(css("dialog"), 180.0, 400.0)
  tab.finger_move(css("dialog"), 180.0, 200.0)
  tab.finger_up()
  expect tab.bounding_box(css("dialog h2")).y < top - 100.0
  press(tab, :finger, Spot { x: 3.0, y: 3.0 })
  expect tab.count(css(".report")) == 1

  wait(1010ms)
  press(tab, :finger, Spot { x: 3.0, y: 3.0 })
  expect tab.count(css(".report")) == 0
}

test "a pointer that's on a key only between two ticks has still played along" {
  set_time_limit(120s)
  tab = ready_to_play()
  tab.press_in("My rolls", "enter")
  tab.press_in("Play Triad", "enter")
  tab.point_at("C4", 20.0, 100.0)
  is_sliding = each(true, false)
  if is_sliding {
    tab.pointer_down()
    tab.point_at("C4", 20.0, -20.0)
  }

  wait(4s)
  if is_sliding {
    for y in [100.0, -20.0] { tab.point_at("C4", 20.0, y) }
  } else {
    tab.pointer_down()
  }

  tab.pointer_up()
  hear_out(tab)
  press(tab, :mouse, middle(tab.bounding_box("Close")))
  expect tab.texts(css("dialog h2")) == ["Triad"]
}
