fn refit_of(wide: [Pipe]) -> Refit {
  var refit = Refit()
  for pipe in wide { refit.toggle(pipe) }
  refit
}

test "a chord is shared as it works out by hand" {
  flow = share(1000, [0, 4, 12], Refit())

  // C4 takes 90 units, which loses 11 in the main and 56 in the bass branch. E4 then takes 76, and
  // the 166 in the main loses 38 on the way to C5, which takes 63.
  expect (flow.pressures[0], flow.pressures[4], flow.pressures[12]) == (1000, 933, 962)
  expect flow.loads == [229, 166, 63, 63, 0, 0, 0]
  expect flow.shortfalls == [4, 5, 0, 0, 0, 0, 0]
}

// The claims take each pipe's resistance and each whistle's appetite as given, so this pins those.
test "a chord that loses pressure in all seven pipes is shared as it works out by hand" {
  chord: List<Note> = [6, 7, 8, 15, 16, 23, 24, 31]
  flow = share(1000, chord, Refit())

  // Each line has what's lost in the pipes of one route, from the main outward.
  expect chord.map(note => 1000 - flow.pressures[note]) == [
    0,
    8 + 42,
    31 + 0 + 0,
    68 + 18 + 45,
    104 + 54 + 0 + 0,
    144 + 105 + 29 + 29,
    172 + 145 + 79 + 0,
    197 + 183 + 137 + 16,
  ]
  expect flow.loads == [389, 150, 239, 123, 116, 78, 38]
  expect flow.shortfalls == [37, 3, 19, 2, 9, 1, 0]
}

test "a crowded branch is charged for what its last whistle goes without" {
  // C6 and C♯6 take 42 and 37 units. On the way to G6 that loses 8, 22 and 81 in the trunk and 162
  // in the treble branch, which cut the 28 units that it wants to 27, 27, 24 and 20. C♯6 lost 2, 6,
  // 22 and 45, which cut its 40 to 39, 39, 38 and 37.
  flow = share(1000, [24, 25, 31], Refit())
  expect (flow.pressures[25], flow.pressures[31]) == (925, 727)
  expect flow.shortfalls == [2, 0, 0, 0, 4, 0, 5]
}

test "a fistful of bass notes chokes a treble whistle that speaks well alone" {
  expect share(700, [31], Refit()).pressures[31] == 700
  expect share(700, [0, 2, 4, 7, 9, 12, 14, 16, 19, 24, 31], Refit()).pressures[31] < 455
}

test "a wide pipe loses a quarter as much" {
  expect share(1000, [0, 4], refit_of([:bass])).pressures[4] == 1000 - 11 - 14
}

test "only two pipes can be wide, and narrowing one frees its bore" {
  expect refit_of([:main, :aft, :bass]).wide == [:main, :aft]
  expect refit_of([:main, :aft, :main, :bass]).wide == [:aft, :bass]
}

test "farther whistles never change what a nearer one gets" (
  supply: Pressure,
  open: List<Note>,
  wide: List<Pipe>,
  note: Note,
) {
  refit = refit_of(wide)
  nearer = open.filter(other => other < note) + [note]
  expect share(supply, open + [note], refit).pressures[note]
    == share(supply, nearer, refit).pressures[note]
}

test "along a branch, a farther whistle never gets more than a nearer one" (
  supply: Pressure,
  open: List<Note>,
  wide: List<Pipe>,
) {
  pressures = share(supply, open, refit_of(wide)).pressures
  for near in open {
    for far in open {
      if near < far and near / 8 == far / 8 { expect pressures[far] <= pressures[near] }
    }
  }
}

test "the shortfalls add up to the steam that the whistles went without" (
  supply: Pressure,
  open: Set<Note>,
  wide: List<Pipe>,
) {
  var notes = List<Note>()
  for note in open { notes.push(note) }
  flow = share(supply, notes, refit_of(wide))
  expect flow.loads[0] == notes.sum(note => appetite(note, flow.pressures[note]))
  expect flow.loads[0] + flow.shortfalls.sum() == notes.sum(note => appetite(note, supply))
}
