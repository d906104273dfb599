fn burn_for(edit fire: Fire, ticks: Int) -> Int {
  var steam = 0
  for _ in 0..ticks { steam += fire.burn(900) }
  steam
}

test "a shovelful makes no steam until the door shuts, and then burns away" {
  var fire = Fire()
  _ = fire.stoke()
  expect burn_for(edit fire, 50) == 0
  expect fire.burn(900) == 120
  expect 80_000 < burn_for(edit fire, 4000) < 96_000
  expect fire.coal == 0
}

test "each tick burns an eight-hundredth of the coal, rounded up" {
  var fire = Fire { coal: 36_000, door_ticks: 0 }
  expect fire.burn(900) == 360 and fire.coal == 35_955
  expect fire.burn(799) == 359 + 60 and fire.coal == 35_910
}

test "a second shovel has to wait for the first" {
  var fire = Fire()
  expect fire.stoke()
  expect not fire.stoke()
  expect fire.coal == 12_000
}

test "the grate holds three shovelfuls" {
  var fire = Fire()
  for _ in 0..3 {
    _ = fire.stoke()
    _ = burn_for(edit fire, 50)
  }

  _ = fire.stoke()
  expect fire.coal == 36_000 and not fire.can_stoke()
}

test "the embers make steam only while the boiler is low" {
  var fire = Fire()
  expect fire.burn(799) == 60 and fire.burn(800) == 0
}
