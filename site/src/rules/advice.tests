import ./notes { Note }

test "coal is called for from just below 75 psi, which is where notes begin to sag" {
  var organ = Organ()
  while organ.boiler.pressure() >= 750 {
    expect advise(organ, false) == :play and advise(organ, true) == :mind
    _ = organ.tick([0, 12, 24])
  }

  expect organ.boiler.pressure() == 749
  expect advise(organ, false) == :stoke and advise(organ, true) == :stoke
  _ = organ.stoke()
  expect advise(organ, false) == :recovering
  _ = organ.drain()
  expect advise(organ, false) == :draining
}

test "draining is called for once 28 whistles are wet, and not for those that a tune leaves idle" {
  (played, advice) = each((4, Advice.drain), (5, Advice.play))
  var organ = Organ()

  // The top whistles take turns, which keeps them warm and leaves the boiler its steam.
  for tick in 0..3000 { _ = organ.tick([Note(31 - tick % played)]) }
  expect organ.whistles.count(whistle => whistle.is_wet()) == 32 - played
  expect advise(organ, false) == advice
}
