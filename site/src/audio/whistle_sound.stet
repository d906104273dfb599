// The sound of one whistle: a hollow tone, with the rush of steam around it.
import math { tau }
import ../rules/notes { Note, note_count }
import ../rules/units { Pressure, top_pressure }
import ../rules/whistle { Tone, Voice, full_cup, harmless_water }
import ./signal { BandPass, Noise, easing }

const loudest = 0.22
const inaudible = 0.00001

// A whistle slides up to its pitch as the valve opens, and falls away as it shuts.
const scoop_cents = 70.0
const waver_cents = 20.0
const gurgle_cents = 110.0
const gurgles_per_second = 38.0

pub type WhistleSound {
  frequency: F64,
  rate: F64,
  rightward: F64,
  breath_filter: BandPass,
  phase: F64 = 0.0,
  cents: F64 = -scoop_cents,
  held_cents: F64 = 0.0,
  shriek: F64 = 0.0,
  gurgle: F64 = 0.0,
  level: F64 = 0.0,
  breath: F64 = 0.0,
}

// The low whistles are heard on the left, where they're drawn.
pub fn WhistleSound.new(note: Note, rate: F64) -> WhistleSound {
  frequency = notes.frequency(note)
  WhistleSound {
    frequency,
    rate,
    rightward: 0.3 + 0.4 * F64(note) / F64(note_count),
    breath_filter: BandPass(frequency * 2.0, 3.0, rate),
  }
}

fn strength(pressure: Pressure) -> F64 { F64(pressure) / F64(top_pressure) }

// Adds this whistle to a block in which left and right samples alternate.
pub fn WhistleSound.add_to(edit self, edit block: [F64], voice: Voice, edit noise: Noise) {
  if voice == :shut and @level + @breath < inaudible { return }
  seconds = F64(block.size / 2) / @rate
  match voice {
    :speaking(tone) => {
      @follow(tone, seconds, edit noise)
      level = loudest * (0.35 + 0.65 * strength(tone.pressure)) * (1.0 - @gurgle.abs())
      @render(edit block, level, loudest * (0.7 + 3.0 * @gurgle.abs()), edit noise)
    }
    :choked(pressure) => {
      @fall_away(seconds)
      @render(edit block, 0.0, loudest * 2.5 * strength(pressure), edit noise)
    }
    :shut => {
      @fall_away(seconds)
      @render(edit block, 0.0, 0.0, edit noise)
    }
  }
}

// Water breaks the tone up at random moments, and each break bends the pitch as well.
fn WhistleSound.follow(edit self, tone: Tone, seconds: F64, edit noise: Noise) {
  if noise.next().abs() < gurgles_per_second * seconds {
    wetness = F64(tone.sputter) / F64(full_cup - harmless_water)
    @gurgle = if tone.sputter > 0 { noise.next() * (0.6 + 0.4 * wetness) } else { 0.0 }
  }

  @held_cents = -F64(tone.cents_flat())
  target = @held_cents + gurgle_cents * @gurgle + waver_cents * noise.next()
  @cents += (target - @cents) * easing(seconds, 0.02)
  @shriek = strength(tone.pressure).powi(3)
}

fn WhistleSound.fall_away(edit self, seconds: F64) {
  @cents += (@held_cents - scoop_cents - @cents) * easing(seconds, 0.05)
}

fn WhistleSound.render(edit self, edit block: [F64], level: F64, breath: F64, edit noise: Noise) {
  step = tau * @frequency * (@cents / 1200.0).exp2() / @rate
  level_easing = easing(1.0 / @rate, 0.012)
  breath_easing = easing(1.0 / @rate, if breath > @breath { 0.003 } else { 0.03 })
  for at in 0..block.size by 2 {
    @phase += step
    @level += (level - @level) * level_easing
    @breath += (breath - @breath) * breath_easing
    hiss = noise.next()
    sample = @level * wave(@phase.sin(), @phase.cos(), @shriek)
      + @breath * (@breath_filter.next(hiss) + 0.05 * hiss)
    block[at] += sample * (1.0 - @rightward)
    block[at + 1] += sample * @rightward
  }

  @phase = @phase.floor_mod(tau)
}

// A stopped pipe has mostly odd harmonics, and they grow as it's blown harder.
fn wave(sine: F64, cosine: F64, shriek: F64) -> F64 {
  square = sine * sine
  second = 2.0 * sine * cosine
  third = sine * (3.0 - 4.0 * square)
  fifth = sine * (5.0 + square * (16.0 * square - 20.0))
  sine + 0.14 * second + (0.12 + 0.3 * shriek) * third + 0.14 * shriek * fifth
}
