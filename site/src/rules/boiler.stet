// The boiler keeps the books. Steam comes and goes only through this file's methods.
import ./units { Pressure, Units, top_pressure }

const units_per_pressure = 500
const capacity = top_pressure * units_per_pressure

pub type Charge = Int where 0 <= it <= capacity

pub type Boiler {
  pub readonly made: Units,
  pub readonly stored: Units,
  pub readonly vented: Units = 0,
  pub readonly condensed: Units = 0,
}
  // All the steam that's made is stored, vented or condensed.
  claim @made == @stored + @vented + @condensed
  claim @stored <= capacity
  // The books are never rewound.
  claim every method { keeps_books(old self, self) }

pub spec fn keeps_books(before: Boiler, after: Boiler) -> Bool {
  after.made >= before.made
    and after.vented >= before.vented
    and after.condensed >= before.condensed
}

// The steam that it starts with counts as made.
pub fn Boiler.new(pressure: Pressure) -> Boiler {
  claim result.pressure() == pressure and result.condensed == 0

  Boiler { made: pressure * units_per_pressure, stored: pressure * units_per_pressure }
}

pub fn Boiler.pressure(self) -> Pressure {
  claim result == pressure_of(@stored)

  @stored / units_per_pressure
}

// A psi is 5,000 units of steam.
pub spec fn pressure_of(stored: Int) -> Int { stored * 10 / 5000 }

// Adds new steam, and returns how much of it the safety valve had to let go.
pub fn Boiler.raise(edit self, steam: Units) -> Units {
  claim @made == old @made + steam and @condensed == old @condensed
  claim @vented == old @vented + result
  claim result == 0 or @pressure() == top_pressure

  excess = max(0, steam - (capacity - @stored))
  @made += steam
  @stored += steam - excess
  @vented += excess
  excess
}

// Lets steam out into the air.
pub fn Boiler.vent(edit self, steam: Units) {
  proved require steam <= @stored
  claim identical(self, Boiler { ..old self, stored: @stored, vented: old @vented + steam })

  @stored -= steam
  @vented += steam
}

// Gives up steam that has turned to water in a whistle.
pub fn Boiler.condense(edit self, steam: Units) {
  proved require steam <= @stored
  claim identical(self, Boiler { ..old self, stored: @stored, condensed: old @condensed + steam })

  @stored -= steam
  @condensed += steam
}

// Steam that's put back counts as made, and steam that's taken out as vented.
pub fn Boiler.put_back(edit self, charge: Charge) {
  claim @stored == charge and @condensed == old @condensed
  claim @made == old @made + max(0, charge - old @stored)

  if charge > @stored { _ = @raise(charge - @stored) } else { @vent(@stored - charge) }
}

// Water that's put back into a whistle counts as made and condensed.
pub fn Boiler.supply_water(edit self, water: Units) {
  claim identical(self, Boiler {
    ..old self,
    made: old @made + water,
    condensed: old @condensed + water,
  })

  @made += water
  @condensed += water
}
