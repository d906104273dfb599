// The rank of whistles, and what's fixed about each one.
import ./units { Pressure, Units, top_pressure }

pub const note_count = 32

// Notes count in semitones from middle C. The higher a note, the farther its whistle stands from
// the boiler.
pub type Note = Int where 0 <= it < note_count

const letters: List<Text> = ["C", "C♯", "D", "D♯", "E", "F", "F♯", "G", "G♯", "A", "A♯", "B"]

pub fn name(note: Note) -> Text { "{letters[note % 12]}{4 + note / 12}" }

pub fn is_sharp(note: Note) -> Bool { note % 12 is 1 | 3 | 6 | 8 | 10 }

pub fn frequency(note: Note) -> F64 { 440.0 * (F64(note - 9) / 12.0).exp2() }

// A short whistle has to be blown harder than a long one before it will speak.
pub fn minimum_pressure(note: Note) -> Pressure {
  // It's 30 psi for the lowest whistle, and rises in even steps to 45.5 for the highest.
  claim 31 * (result - 300) == note * (455 - 300)

  300 + 5 * note
}

pub const greatest_appetite = 90

// The steam that goes through an open valve in a tick. Long whistles take the most.
pub fn appetite(note: Note, pressure: Pressure) -> Units {
  (greatest_appetite - 2 * note) * pressure / top_pressure
}

expect name(0) == "C4" and name(13) == "C♯5" and name(31) == "G6"
expect frequency(9) == 440.0 and frequency(21) == 880.0
expect appetite(0, 1000) == 90 and appetite(31, 500) == 14
