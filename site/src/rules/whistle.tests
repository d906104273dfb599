const hot = Whistle { warmth: 10_000, water: 0 }

fn tone_of(whistle: Whistle, pressure: Pressure) -> Tone {
  :speaking(tone) = whistle.voice(0, pressure) else panic("it didn't speak")
  tone
}

test "a whistle is choked at its minimum pressure, and speaks just above it" {
  expect hot.voice(0, 300) == :choked(300) and hot.voice(0, 301) is :speaking(_)
  expect hot.voice(31, 455) == :choked(455) and hot.voice(31, 456) is :speaking(_)
}

test "a hot whistle is in tune at 75 psi, and sags below that" {
  expect tone_of(hot, 1000).cents_flat() == 0 and tone_of(hot, 750).cents_flat() == 0
  expect tone_of(hot, 600).cents_flat() == 50
}

test "a cold whistle starts flat, and warms into tune within a second" {
  var whistle = Whistle { warmth: 0, water: 0 }
  expect tone_of(whistle, 800).cents_flat() == 80
  for _ in 0..25 { _ = whistle.blow(72, 800) }
  expect 20 < tone_of(whistle, 800).cents_flat() < 60
  for _ in 0..75 { _ = whistle.blow(72, 800) }
  expect tone_of(whistle, 800).cents_flat() == 0
}

test "an idle whistle goes flat first, and then collects water that sputters" {
  var whistle = hot
  for _ in 0..1500 { _ = whistle.rest(800) }
  expect tone_of(whistle, 800).chill_cents > 20 and whistle.water == 0
  for _ in 0..1500 { _ = whistle.rest(800) }
  expect tone_of(whistle, 800).sputter > 0
}

test "speaking or draining empties a full cup within a second" {
  var spoken = Whistle { warmth: 0, water: full_cup }, drained = copy spoken
  for _ in 0..100 { _ = spoken.spit() + drained.drain() }
  expect spoken.water == 0 and drained.water == 0
  expect drained.warmth > dew_point
}

test "a whistle sputters once it's over a quarter full, and more as it fills" {
  expect [500, 501, 2000].map(water => tone_of(Whistle { ..hot, water }, 800).sputter)
    == [0, 1, 1500]
}

test "a tick's warming, cooling, condensing and drying work out as they do by hand" {
  // Blowing closes a fortieth of the gap to full heat at 100 psi, and half of that at 50. Stone
  // cold brass would condense a fifth of the steam, and this is 60% cold.
  var blown = Whistle { warmth: 4000, water: 100 }
  expect blown.blow(50, 500) == 6 and blown == Whistle { warmth: 4075, water: 106 }

  var spoken = Whistle { warmth: 4000, water: 100 }, drained = copy spoken, idle = copy spoken
  expect spoken.spit() == 25 and spoken == Whistle { warmth: 4000, water: 75 }
  expect drained.drain() == 20 and drained == Whistle { warmth: 4060, water: 80 }
  expect idle.rest(800) == 1 and idle == Whistle { warmth: 3998, water: 101 }
}

fn leak(warmth: Warmth, water: Water, supply: Pressure) -> Units {
  var whistle = Whistle { warmth, water }
  whistle.rest(supply)
}

test "a shut valve leaks water only if there's steam, the brass is cold and the cup has room" {
  expect leak(5001, 0, 1) == 1 and leak(5002, 0, 1) == 0
  expect leak(0, 1999, 800) == 1 and leak(0, 2000, 800) == 0
  expect leak(0, 0, 0) == 0
}
