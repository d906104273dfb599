import math { tau }
import ../rules/whistle { Tone }

const rate = 24_000.0
const in_tune = Tone { pressure: 800, chill_cents: 0, sag_cents: 0, sputter: 0 }

fn a5(voice: Voice) -> Cue {
  var cue = Cue {}
  cue.voices[21] = voice
  cue
}

// Returns the left channel. With no cue, the synthesizer is left to itself.
fn listen(edit synth: Synth, cue: Cue?, seconds: F64) -> List<F64> {
  var heard = List<F64>(), block = List.filled(256, F32(0.0))
  while F64(heard.size) < seconds * synth.rate {
    if cue is some(given) { synth.follow(given) }
    synth.fill(edit block)
    for at in 0..256 by 2 { heard.push(F64(block[at])) }
  }

  heard
}

// A tenth of a second from after the attack, and before the first echo.
fn steady(cue: Cue) -> List<F64> {
  var synth = Synth(rate)
  _ = listen(edit synth, cue, 0.08)
  listen(edit synth, cue, 0.1)
}

fn amplitude_at(samples: [F64], frequency: F64) -> F64 {
  var along = 0.0, across = 0.0
  for at, sample in samples {
    along += sample * (tau * frequency * F64(at) / rate).cos()
    across += sample * (tau * frequency * F64(at) / rate).sin()
  }

  2.0 * along.hypot(across) / F64(samples.size)
}

fn cents_from_a5(samples: [F64]) -> Int {
  candidates = List.filled_by(100, step => 3 * step - 200)
  candidates.max_by(cents => amplitude_at(samples, 880.0 * (F64(cents) / 1200.0).exp2())) else 0
}

fn peak(samples: [F64]) -> F64 { samples.map(sample => sample.abs()).max() else 0.0 }

test "a whistle sounds its note, and is as flat as the rules say" {
  expect cents_from_a5(steady(a5(:speaking(in_tune)))).abs() <= 5
  flat = Tone { ..in_tune, chill_cents: 40, sag_cents: 60 }
  expect (cents_from_a5(steady(a5(:speaking(flat)))) + 100).abs() <= 5
}

test "a choked whistle hisses, but has no note" {
  choked = steady(a5(:choked(400)))
  expect peak(choked) > 0.02 and amplitude_at(choked, 880.0) < 0.003
  expect amplitude_at(steady(a5(:speaking(in_tune))), 880.0) > 0.05
}

test "water breaks up the note" {
  wet = steady(a5(:speaking(Tone { ..in_tune, sputter: 1500 })))
  expect amplitude_at(wet, 880.0) < 0.7 * amplitude_at(steady(a5(:speaking(in_tune))), 880.0)
}

test "an idle organ is silent, and each chore can be heard" {
  expect peak(steady(Cue {})) == 0.0
  for cue in [Cue { is_draining: true }, Cue { is_blowing_off: true }, Cue { is_stoking: true }] {
    expect 0.02 < peak(steady(cue)) < 0.5
  }
}

test "a note dies away if the page stops sending cues" {
  var synth = Synth(rate)
  _ = listen(edit synth, a5(:speaking(in_tune)), 0.1)
  _ = listen(edit synth, none, 2.0)
  expect peak(listen(edit synth, none, 0.1)) < 0.001
}

test "every whistle at once stays in range, at any sample rate" {
  var synth = Synth(each(8000.0, 44_100.0, 96_000.0))
  loudest = Voice.speaking(Tone { ..in_tune, pressure: 1000 })
  cue = Cue { voices: List.filled(note_count, loudest), is_draining: true, is_blowing_off: true }
  expect listen(edit synth, cue, 0.1).all(sample => sample.abs() < 0.99)
}

test "a cue carries the organ's voices and its chores" {
  var organ = Organ()
  organ.drain()
  tick = organ.tick([3])
  drained = Cue.of_organ(organ, tick)
  expect drained.voices[3] is :speaking(_) and drained.voices.count(voice => voice != :shut) == 1
  expect drained.is_draining and not drained.is_stoking and not drained.is_blowing_off

  organ.stoke()
  stoked = Cue.of_organ(organ, Tick { ..tick, blown_off: 5 })
  expect stoked.is_stoking and stoked.is_blowing_off
}
