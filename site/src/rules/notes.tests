test "the notes are named as on a piano, and the sharps are its black keys" {
  names = List.filled_by(note_count, note => name(Note(note)))
  expect names[..13].join(" ") == "C4 C♯4 D4 D♯4 E4 F4 F♯4 G4 G♯4 A4 A♯4 B4 C5"
  for note in 0..note_count { expect is_sharp(note) == names[note].contains("♯") }
}
