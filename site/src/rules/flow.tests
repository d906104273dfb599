fn refit_of(wide: [Pipe]) -> Refit {
  var refit = Refit()
  for pipe in wide { refit.toggle(pipe) }
  refit
}

test "a chord is shared as it works out by hand" {
  flow = share(1000, [0, 4, 12], Refit())

  // C4 takes 90 units, which loses 11 in the main and 56 in the bass branch. E4 then takes 76, and
  // the 166 in the main loses 38 on the way to C5, which takes 63.
  expect (flow.pressures[0], flow.pressures[4], flow.pressures[12]) == (1000, 933, 962)
  expect flow.loads == [229, 166, 63, 63, 0, 0, 0]
  expect flow.shortfalls == [4, 5, 0, 0, 0, 0, 0]
}

test "a fistful of bass notes chokes a treble whistle that speaks well alone" {
  expect share(700, [31], Refit()).pressures[31] == 700
  expect share(700, [0, 2, 4, 7, 9, 12, 14, 16, 19, 24, 31], Refit()).pressures[31] < 455
}

test "a wide pipe loses a quarter as much" {
  expect share(1000, [0, 4], refit_of([:bass])).pressures[4] == 1000 - 11 - 14
}

test "only two pipes can be wide, and narrowing one frees its bore" {
  expect refit_of([:main, :aft, :bass]).wide == [:main, :aft]
  expect refit_of([:main, :aft, :main, :bass]).wide == [:aft, :bass]
}

test "farther whistles never change what a nearer one gets" (
  supply: Pressure,
  open: List<Note>,
  wide: List<Pipe>,
  note: Note,
) {
  refit = refit_of(wide)
  nearer = open.filter(other => other < note) + [note]
  expect share(supply, open + [note], refit).pressures[note]
    == share(supply, nearer, refit).pressures[note]
}

test "along a branch, a farther whistle never gets more than a nearer one" (
  supply: Pressure,
  open: List<Note>,
  wide: List<Pipe>,
) {
  pressures = share(supply, open, refit_of(wide)).pressures
  for near in open {
    for far in open {
      if near < far and near / 8 == far / 8 { expect pressures[far] <= pressures[near] }
    }
  }
}

test "the shortfalls add up to the steam that the whistles went without" (
  supply: Pressure,
  open: Set<Note>,
  wide: List<Pipe>,
) {
  var notes = List<Note>()
  for note in open { notes.push(note) }
  flow = share(supply, notes, refit_of(wide))
  expect flow.loads[0] == notes.sum(note => appetite(note, flow.pressures[note]))
  expect flow.loads[0] + flow.shortfalls.sum() == notes.sum(note => appetite(note, supply))
}
