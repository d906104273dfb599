test "a score is punched with its chords, its rests and a pause between phrases" {
  phrase = Phrase { melody: "C4+F#4:2 | -", harmony: "-:2 G6" }
  roll = punch([phrase, phrase], 20)
  expect roll.open_at(299) == [] and roll.open_at(300) == [0, 6] and roll.open_at(335) == [0, 6]
  expect roll.open_at(336) == [] and roll.open_at(340) == [31]
  expect roll.open_at(529) == [] and roll.open_at(530) == [0, 6]
  expect roll.ticks == 586 + 60
}

test "holes for one note are joined if they touch or overlap, and not across a gap" {
  spans = [(3, 20, 30), (3, 0, 10), (5, 9, 12), (3, 10, 19), (3, 2, 4)]
  holes = spans.map(((note, start, end)) => Hole { note, start, end })
  expect joined(holes).map(hole => (hole.note, hole.start, hole.end))
    == [(3, 0, 19), (5, 9, 12), (3, 20, 30)]
}
