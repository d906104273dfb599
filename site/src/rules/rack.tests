import ./helpers { Bar, performance_of }

fn rack_of(names: [Text]) -> Rack {
  best = performance_of([Bar { keys: [0], ticks: 1 }])
  Rack { rolls: names.map(name => KeptRoll { id: name, name, best }), unreadable: ["lost"] }
}

test "a name is trimmed, and has from 1 to 40 characters as they're seen" {
  rack = rack_of([])
  expect rack.admit(" \t A  b\u{a0}") == "A  b" and rack.admit("x") == "x"
  expect rack.admit("") fails Refusal.blank_name
  expect rack.admit(" \u{3000} ") fails Refusal.blank_name
  for character in ["x", "é", "e\u{301}", "🎺", "🇺🇸"] {
    expect rack.admit(" {character.repeat(40)} ") == character.repeat(40)
    expect rack.admit(character.repeat(41)) fails Refusal.long_name
  }

  expect rack.admit("e" + "\u{301}".repeat(100_000)) fails Refusal.long_name
}

test "a name differs from the other rolls' and the tunes', ignoring case" {
  rack = rack_of(["Triad", "Été"])
  for name in ["  triad ", "TRIAD", "éTÉ"] { expect rack.admit(name) fails Refusal.rolls_name }
  for name in ["daisy bell", "OH! SUSANNA", "At the River "] {
    expect rack.admit(name) fails Refusal.tunes_name
  }

  for name in ["Triad 2", "Ete", "Daisy"] { expect rack.admit(name) == name }
}

test "there's room for a twentieth roll, and not for a twenty-first" {
  expect rack_of(List.filled_by(19, n => "Roll {n}")).admit("Last") == "Last"
  expect rack_of(List.filled_by(20, n => "Roll {n}")).admit("Last") fails Refusal.full_rack
}
