import math { tau }
import ../rules/whistle { Tone }

const rate = 24_000.0
const in_tune = Tone { pressure: 800, chill_cents: 0, sag_cents: 0, sputter: 0 }

// The pitches from C4 to G6, as a piano tuner's table gives them.
const concert_pitches: List<F64> = [
  261.63, 277.18, 293.66, 311.13, 329.63, 349.23, 369.99, 392.00, 415.30, 440.00, 466.16, 493.88,
  523.25, 554.37, 587.33, 622.25, 659.26, 698.46, 739.99, 783.99, 830.61, 880.00, 932.33, 987.77,
  1046.50, 1108.73, 1174.66, 1244.51, 1318.51, 1396.91, 1479.98, 1567.98,
]

fn solo(note: Note, voice: Voice) -> Cue {
  var cue = Cue {}
  cue.voices[note] = voice
  cue
}

fn a5(voice: Voice) -> Cue { solo(21, voice) }

// Returns the left channel. With no cue, the synthesizer is left to itself.
fn listen(edit synth: Synth, cue: Cue?, seconds: F64) -> List<F64> {
  var heard = List<F64>(), block = List.filled(256, F32(0.0))
  while F64(heard.size) < seconds * synth.rate {
    if cue is some(given) { synth.follow(given) }
    synth.fill(edit block)
    for at in 0..256 by 2 { heard.push(F64(block[at])) }
  }

  heard
}

// A tenth of a second from after the attack, and before the first echo.
fn steady(cue: Cue, sample_rate: F64 = rate) -> List<F64> {
  var synth = Synth(sample_rate)
  _ = listen(edit synth, cue, 0.08)
  listen(edit synth, cue, 0.1)
}

fn amplitude_at(samples: [F64], frequency: F64) -> F64 {
  var along = 0.0, across = 0.0
  for at, sample in samples {
    along += sample * (tau * frequency * F64(at) / rate).cos()
    across += sample * (tau * frequency * F64(at) / rate).sin()
  }

  2.0 * along.hypot(across) / F64(samples.size)
}

// A whistle wavers, so this listens within five cents of the frequency.
fn amplitude_near(samples: [F64], frequency: F64) -> F64 {
  [0.997, 1.0, 1.003].map(ratio => amplitude_at(samples, frequency * ratio)).max() else 0.0
}

fn cents_from(frequency: F64, samples: [F64]) -> Int {
  candidates = List.filled_by(100, step => 3 * step - 200)
  candidates.max_by(cents => amplitude_at(samples, frequency * (F64(cents) / 1200.0).exp2())) else 0
}

fn peak(samples: [F64]) -> F64 { samples.map(sample => sample.abs()).max() else 0.0 }

test "every whistle sounds its own note, and is as flat as the rules say" {
  note = Note(each(0..note_count))
  pitch = concert_pitches[note]
  sound = steady(solo(note, :speaking(in_tune)))
  expect cents_from(pitch, sound).abs() <= 5 and amplitude_at(sound, pitch) > 0.05
  flat = Tone { ..in_tune, chill_cents: 40, sag_cents: 60 }
  expect (cents_from(pitch, steady(solo(note, :speaking(flat)))) + 100).abs() <= 5
}

test "the pitch is the same at the sample rates that browsers use" {
  sample_rate = each(44_100.0, 48_000.0)
  sound = steady(a5(:speaking(in_tune)), sample_rate: sample_rate)

  // The measurement takes these for samples at `rate`, and so hears them slowed down.
  expect cents_from(880.0 * rate / sample_rate, sound).abs() <= 5
}

test "a chord sounds each of its notes, and none of the shut ones between them" {
  var cue = Cue {}
  for note in [0, 16, 31] { cue.voices[note] = :speaking(in_tune) }
  sound = steady(cue)
  expect concert_pitches.filter(pitch => amplitude_near(sound, pitch) > 0.05)
    == [261.63, 659.26, 1567.98]
}

test "a whistle is louder at a higher pressure" {
  weak = steady(a5(:speaking(Tone { ..in_tune, pressure: 450 })))
  strong = steady(a5(:speaking(Tone { ..in_tune, pressure: 1000 })))
  expect amplitude_at(strong, 880.0) > 1.4 * amplitude_at(weak, 880.0)
}

test "a choked whistle hisses, but has no note" {
  choked = steady(a5(:choked(400)))
  expect peak(choked) > 0.02 and amplitude_at(choked, 880.0) < 0.003
  expect amplitude_at(steady(a5(:speaking(in_tune))), 880.0) > 0.05
}

test "a whistle stops speaking as soon as it's choked or shut" {
  voice = each(Voice.choked(400), Voice.shut)
  var synth = Synth(rate)
  _ = listen(edit synth, a5(:speaking(in_tune)), 0.06)
  _ = listen(edit synth, a5(voice), 0.06)

  // This ends before the first echo, and allows for the pitch's fall as the note dies.
  after = listen(edit synth, a5(voice), 0.05)
  expect [845.0, 860.0, 880.0].all(pitch => amplitude_at(after, pitch) < 0.005)
}

test "water breaks up the note" {
  wet = steady(a5(:speaking(Tone { ..in_tune, sputter: 1500 })))
  expect amplitude_at(wet, 880.0) < 0.7 * amplitude_at(steady(a5(:speaking(in_tune))), 880.0)
}

test "the least water that the log calls sputtering can be heard" {
  damp = steady(a5(:speaking(Tone { ..in_tune, sputter: 1 })))
  expect amplitude_at(damp, 880.0) < 0.8 * amplitude_at(steady(a5(:speaking(in_tune))), 880.0)
}

test "the lowest whistle is heard on the left and the highest on the right, but both reach each ear" {
  (note, near_ear) = each((0, 0), (31, 1))
  var synth = Synth(rate), block = List.filled(4096, F32(0.0))
  synth.follow(solo(Note(note), :speaking(in_tune)))
  synth.fill(edit block)
  ears = [0, 1].map(ear => peak(block.chunks(2).map(pair => F64(pair[ear]))))
  expect 1.5 < ears[near_ear] / ears[1 - near_ear] < 3.0
}

test "an idle organ is silent, and each chore can be heard" {
  expect peak(steady(Cue {})) == 0.0
  for cue in [Cue { is_draining: true }, Cue { is_blowing_off: true }, Cue { is_stoking: true }] {
    expect 0.02 < peak(steady(cue)) < 0.5
  }
}

test "a chore's noise dies away once it's over" {
  var synth = Synth(rate)
  _ = listen(edit synth, Cue { is_draining: true, is_blowing_off: true, is_stoking: true }, 0.1)
  _ = listen(edit synth, Cue {}, 2.0)
  expect peak(listen(edit synth, Cue {}, 0.1)) < 0.001
}

test "a note dies away if the page stops sending cues" {
  var synth = Synth(rate)
  _ = listen(edit synth, a5(:speaking(in_tune)), 0.1)
  _ = listen(edit synth, none, 2.0)
  expect peak(listen(edit synth, none, 0.1)) < 0.001
}

test "every whistle at once stays in range, at any sample rate" {
  var synth = Synth(each(8000.0, 44_100.0, 96_000.0))
  loudest = Voice.speaking(Tone { ..in_tune, pressure: 1000 })
  cue = Cue { voices: List.filled(note_count, loudest), is_draining: true, is_blowing_off: true }
  expect listen(edit synth, cue, 0.1).all(sample => sample.abs() < 0.99)
}

test "a cue carries the organ's voices and its chores" {
  var organ = Organ()
  _ = organ.drain()
  tick = organ.tick([3])
  drained = Cue.of_organ(organ, tick)
  expect drained.voices[3] is :speaking(_) and drained.voices.count(voice => voice != :shut) == 1
  expect drained.is_draining and not drained.is_stoking and not drained.is_blowing_off

  _ = organ.stoke()
  stoked = Cue.of_organ(organ, Tick { ..tick, blown_off: 5 })
  expect stoked.is_stoking and stoked.is_blowing_off
}
