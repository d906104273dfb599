fn open_after(edit hands: Hands, ticks: Int) -> List<Note> {
  for _ in 1..ticks { _ = hands.tick() }
  hands.tick()
}

test "the quickest tap opens its valve for a tenth of a second" {
  var hands = Hands()
  hands.press(:key("KeyZ"), 0)
  hands.lift(:key("KeyZ"))
  expect open_after(edit hands, 10) == [0] and hands.tick() == []
}

test "a key that repeats while it's held doesn't make its note linger" {
  var hands = Hands()
  hands.press(:key("KeyZ"), 0)
  _ = open_after(edit hands, 50)
  hands.press(:key("KeyZ"), 0)
  hands.lift(:key("KeyZ"))
  expect hands.tick() == []
}

test "a note that two fingers hold lasts until both have lifted" {
  var hands = Hands()
  hands.press(:key("KeyZ"), 0)
  hands.press(:pointer(1), 0)
  hands.lift(:pointer(1))
  expect open_after(edit hands, 50) == [0]
  hands.lift(:key("KeyZ"))
  expect hands.tick() == []
}

test "a finger that slides lets go of the note that it left, and one that's up plays nothing" {
  var hands = Hands()
  hands.press(:pointer(1), 0)
  hands.slide(:pointer(1), none)
  hands.slide(:pointer(1), 2)
  hands.slide(:pointer(2), 4)
  expect open_after(edit hands, 11) == [2]
}
