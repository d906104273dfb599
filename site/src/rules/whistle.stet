// One whistle: how it warms, cools and collects water, and how that makes it sound.
import json { Json }
import ./notes { Note, minimum_pressure }
import ./units { Pressure, Units, top_pressure }

pub const full_warmth = 10_000
pub type Warmth = Int where 0 <= it <= full_warmth

// A whistle is voiced to be in tune from this warmth and this pressure up.
const voiced_warmth = 8000
pub const voiced_pressure = 750

const cents_flat_when_cold = 80
const pressure_per_cent = 3

// Below this warmth, the steam that leaks past a shut valve turns to water.
const dew_point = 5000

pub const full_cup = 2000
pub type Water = Int where 0 <= it <= full_cup

// A whistle sputters if it holds more water than this.
pub const harmless_water = 500
const water_spat_per_tick = 25
const water_drained_per_tick = 20

// Flatness is in cents, which are hundredths of a semitone.
pub data Tone { pressure: Pressure, chill_cents: Size, sag_cents: Size, sputter: Size }

// A choked whistle has its valve open, but too little pressure to do more than hiss.
pub type Voice = shut | choked(Pressure) | speaking(Tone)

pub data Whistle { warmth: Warmth, water: Water }
pub Whistle is Json

pub fn Tone.cents_flat(self) -> Int { @chill_cents + @sag_cents }

// How this whistle sounds with its valve open.
pub fn Whistle.voice(self, note: Note, pressure: Pressure) -> Voice {
  // A whistle speaks only above its minimum pressure, and always does there.
  claim (result is :speaking(_)) == (pressure > minimum_pressure(note))
  claim match result {
    :shut => false
    :choked(given) => given == pressure
    :speaking(tone) => tone.pressure == pressure and (tone.sputter > 0) == @is_wet()
  }

  // It's never flat for want of steam from 75 psi up, or for cold once it's four fifths warm.
  claim if result is :speaking(tone) {
    (pressure < 750 or tone.sag_cents == 0) and (@warmth < 8000 or tone.chill_cents == 0)
  }

  // It's over 20 cents flat at 68 psi or less, and so it is when it's no more than half warm.
  claim if result is :speaking(tone) {
    (pressure > 680 or tone.sag_cents > 20) and (@warmth > 5000 or tone.chill_cents > 20)
  }

  if pressure <= minimum_pressure(note) { return :choked(pressure) }
  :speaking(Tone {
    pressure,
    chill_cents: @chill_cents(),
    sag_cents: max(0, voiced_pressure - pressure) / pressure_per_cent,
    sputter: max(0, @water - harmless_water),
  })
}

// More pressure, more warmth or less water never makes a whistle sound worse.
pub proof fn care_never_hurts(
  note: Note,
  worse: Whistle,
  low: Pressure,
  better: Whistle,
  high: Pressure,
) {
  require low <= high and worse.warmth <= better.warmth and worse.water >= better.water
  claim if worse.voice(note, low) is :speaking(before) {
    better.voice(note, high) is :speaking(after)
      and after.cents_flat() <= before.cents_flat()
      and after.sputter <= before.sputter
  }
}

pub fn Whistle.chill_cents(self) -> Size {
  max(0, voiced_warmth - @warmth) * cents_flat_when_cold / voiced_warmth
}

pub fn Whistle.is_wet(self) -> Bool {
  // Its cup holds 2,000 units, and up to a quarter of that does no harm.
  claim result == (4 * @water > 2000)

  @water > harmless_water
}

// Passes a tick's steam through the whistle, and returns the part that condenses on cold brass.
pub fn Whistle.blow(edit self, steam: Units, pressure: Pressure) -> Units {
  claim result <= steam and @water == old @water + result
  claim @warmth >= old @warmth

  // Any pressure that it could speak at warms it, for as long as the cold makes it flat.
  claim if pressure > 300 and old @warmth < 8000 { @warmth > old @warmth }

  chill = full_warmth - @warmth
  condensed = min(steam * chill / full_warmth / 5, full_cup - @water)
  @water += condensed
  @warmth += chill * pressure / top_pressure / 40
  condensed
}

// Returns the water that a tick of speaking throws out.
pub fn Whistle.spit(edit self) -> Units { @shed(water_spat_per_tick) }

// Returns the water that runs out of the drain cock in a tick. The steam behind it warms the brass.
pub fn Whistle.drain(edit self) -> Units {
  @warmth += (full_warmth - @warmth) / 100
  @shed(water_drained_per_tick)
}

fn Whistle.shed(edit self, most: Units) -> Units {
  claim result == min(most, old @water) and @water == old @water - result

  water = min(most, @water)
  @water -= water
  water
}

// Stands idle for a tick, and returns the steam that leaks in and condenses.
pub fn Whistle.rest(edit self, supply: Pressure) -> Units {
  claim @warmth < old @warmth or @warmth == 0
  claim @water == old @water + result

  @warmth -= @warmth.ceil_div(3000)
  leak = if supply > 0 and @warmth < dew_point and @water < full_cup { 1 } else { 0 }
  @water += leak
  leak
}
