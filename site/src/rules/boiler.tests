test "the safety valve lets go of just what doesn't fit" {
  var boiler = Boiler(999)
  expect boiler.raise(500) == 0 and boiler.pressure() == 1000
  expect boiler.raise(70) == 70
  expect (boiler.made, boiler.stored, boiler.vented) == (500_070, 500_000, 70)
}

test "venting and condensing both lower the pressure" {
  var boiler = Boiler(800)
  boiler.vent(40_000)
  boiler.condense(10_000)
  expect boiler.pressure() == 700
  expect (boiler.made, boiler.vented, boiler.condensed) == (400_000, 40_000, 10_000)
}

test "steam that's put back is made, and steam that's taken out is vented" {
  var boiler = Boiler(800)
  boiler.put_back(500_000)
  expect (boiler.made, boiler.stored, boiler.vented) == (500_000, 500_000, 0)
  boiler.put_back(450_000)
  expect (boiler.made, boiler.stored, boiler.vented) == (500_000, 450_000, 50_000)
}
