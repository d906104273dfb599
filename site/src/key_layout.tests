test "a press on any key plays that key, and one above or below the keyboard plays nothing" {
  for half in Half.all {
    for note in half.notes() {
      (left, width) = half.span(note)
      middle = left + width / 2.0
      expect half.note_at(middle, if is_sharp(note) { 0.3 } else { 0.8 }) == note
      expect half.note_at(middle, -0.01) is none and half.note_at(middle, 1.01) is none
    }
  }

  expect Half.lower.notes() + Half.upper.notes() == all_notes()
}
