// The measures that all the rules share. Each is a whole number.

// The organ moves in ticks of a hundredth of a second.
pub const ticks_per_second = 100

// Pressure is counted in tenths of a pound per square inch.
pub const top_pressure = 1000
pub type Pressure = Int where 0 <= it <= top_pressure

// An amount of steam, or of the water that it has condensed into.
pub type Units = Int where it >= 0

// Rounds down, so that a gauge never shows more than there is.
pub fn psi(pressure: Pressure) -> Int { pressure / 10 }

pub fn exact_psi(pressure: Pressure) -> Text {
  if pressure % 10 == 0 { "{psi(pressure)}" } else { "{psi(pressure)}.{pressure % 10}" }
}

expect psi(top_pressure) == 100 and psi(799) == 79
expect exact_psi(300) == "30" and exact_psi(455) == "45.5"
