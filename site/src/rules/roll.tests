test "a score is punched with its chords, its rests and a pause between phrases" {
  phrase = Phrase { melody: "C4+F#4:2 | -", harmony: "-:2 G6" }
  roll = punch([phrase, phrase], 20)
  expect roll.open_at(299) == [] and roll.open_at(300) == [0, 6] and roll.open_at(335) == [0, 6]
  expect roll.open_at(336) == [] and roll.open_at(340) == [31]
  expect roll.open_at(529) == [] and roll.open_at(530) == [0, 6]
  expect roll.ticks == 586 + 60
}
