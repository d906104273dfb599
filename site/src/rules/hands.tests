fn open_after(edit hands: Hands, ticks: Int) -> List<Note> {
  for _ in 1..ticks { _ = hands.tick() }
  hands.tick()
}

test "the quickest tap opens its valve for a tenth of a second" {
  var hands = Hands()
  hands.press(:key("KeyZ"), 0)
  hands.lift(:key("KeyZ"))
  expect open_after(edit hands, 10) == [0] and hands.tick() == []
}

test "a key that repeats while it's held doesn't make its note linger" {
  var hands = Hands()
  hands.press(:key("KeyZ"), 0)
  _ = open_after(edit hands, 50)
  hands.press(:key("KeyZ"), 0)
  hands.lift(:key("KeyZ"))
  expect hands.tick() == []
}

test "a note that two fingers hold lasts until both have lifted" {
  var hands = Hands()
  hands.press(:key("KeyZ"), 0)
  hands.press(:pointer(1), 0)
  hands.lift(:pointer(1))
  expect open_after(edit hands, 50) == [0]
  hands.lift(:key("KeyZ"))
  expect hands.tick() == []
}

test "a finger that slides lets go of the note that it left, and one that's up plays nothing" {
  var hands = Hands()
  hands.press(:pointer(1), 0)
  hands.slide(:pointer(1), none)
  hands.slide(:pointer(1), 2)
  hands.slide(:pointer(2), 4)
  expect open_after(edit hands, 11) == [2]
}

test "a pointer is remembered for a second after it leaves the keys, however it leaves them" {
  (ticks_held, way) = (each(0, 500), each("lift", "slide", "lift all"))
  var hands = Hands()
  hands.press(:key("KeyZ"), 0)
  hands.press(:pointer(1), none)
  expect not hands.was_pointer_on_key()
  hands.slide(:pointer(1), 4)
  for _ in 0..ticks_held { _ = hands.tick() }
  match way {
    "lift" => hands.lift(:pointer(1))
    "slide" => hands.slide(:pointer(1), none)
    else => hands.lift_all()
  }

  for _ in 0..100 {
    expect hands.was_pointer_on_key()
    _ = hands.tick()
  }

  expect not hands.was_pointer_on_key()
}
