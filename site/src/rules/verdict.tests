import ./whistle { Tone }

fn judge_tone(chill_cents: Size, sag_cents: Size, sputter: Size = 0) -> Verdict? {
  judge(:speaking(Tone { pressure: 600, chill_cents, sag_cents, sputter }))
}

test "a note is in tune until its two kinds of flatness add up to over twenty cents" {
  expect judge_tone(10, 10) == :in_tune
  expect judge_tone(11, 10) == :cold and judge_tone(10, 11) == :sagging
}

test "sputtering drowns out flatness, and a shut whistle isn't judged" {
  expect judge_tone(80, 80, sputter: 1) == :sputtering
  expect judge(:choked(100)) == :choked and judge(:shut) is none
}
