fn air_after(edit organ: Organ, open: [Note], ticks: Int) -> Air {
  var air = Air()
  for _ in 0..ticks {
    tick = organ.tick(open)
    air.advance(0.01, organ, tick)
  }

  air
}

test "an idle organ only smokes" {
  var organ = Organ()
  puffs = air_after(edit organ, [], 200).puffs
  expect not puffs.is_empty() and puffs.all(puff => puff.kind == :smoke)
}

test "a plume rises from the whistle that speaks, with spray only if it's wet" {
  var organ = Organ()
  dry = air_after(edit organ, [20], 30).puffs
  plume = dry.filter(puff => puff.kind == :plume)
  expect plume.size > 5 and not dry.any(puff => puff.kind == :droplet)
  expect plume.all(puff => (puff.at.x - places.whistle_x(20)).abs() < 26.0)
  expect plume[0].at.y < places.bell_top(20) - 20.0

  for _ in 0..4000 { _ = organ.tick([]) }
  expect air_after(edit organ, [20], 30).puffs.any(puff => puff.kind == :droplet)
}

test "every key at once doesn't overfill the air" {
  var organ = Organ()
  every_note = List.filled_by(note_count, note => Note(note))
  expect air_after(edit organ, every_note, 200).puffs.size == most_puffs
}
