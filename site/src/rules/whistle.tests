const hot = Whistle { warmth: 10_000, water: 0 }

fn tone_of(whistle: Whistle, pressure: Pressure) -> Tone {
  :speaking(tone) = whistle.voice(0, pressure) else panic("it didn't speak")
  tone
}

test "a whistle is choked at its minimum pressure, and speaks just above it" {
  expect hot.voice(0, 300) == :choked(300) and hot.voice(0, 301) is :speaking(_)
  expect hot.voice(31, 455) == :choked(455) and hot.voice(31, 456) is :speaking(_)
}

test "a hot whistle is in tune at 75 psi, and sags below that" {
  expect tone_of(hot, 1000).cents_flat() == 0 and tone_of(hot, 750).cents_flat() == 0
  expect tone_of(hot, 600).cents_flat() == 50
}

test "a cold whistle starts flat, and warms into tune within a second" {
  var whistle = Whistle { warmth: 0, water: 0 }
  expect tone_of(whistle, 800).cents_flat() == 80
  for _ in 0..25 { _ = whistle.blow(72, 800) }
  expect 20 < tone_of(whistle, 800).cents_flat() < 60
  for _ in 0..75 { _ = whistle.blow(72, 800) }
  expect tone_of(whistle, 800).cents_flat() == 0
}

test "an idle whistle goes flat first, and then collects water that sputters" {
  var whistle = hot
  for _ in 0..1500 { _ = whistle.rest(800) }
  expect tone_of(whistle, 800).chill_cents > 20 and whistle.water == 0
  for _ in 0..1500 { _ = whistle.rest(800) }
  expect tone_of(whistle, 800).sputter > 0
}

test "speaking or draining empties a full cup within a second" {
  var spoken = Whistle { warmth: 0, water: full_cup }, drained = copy spoken
  for _ in 0..100 { _ = spoken.spit() + drained.drain() }
  expect spoken.water == 0 and drained.water == 0
  expect drained.warmth > dew_point
}
