// Makes the organ's sound, a block of samples at a time. It runs on the browser's audio thread.
import ../rules/notes { Note, note_count }
import ../rules/organ { Organ, Tick }
import ../rules/whistle { Voice }
import ./signal { BandPass, Echo, Noise, easing, limit }
import ./whistle_sound { WhistleSound }

// A hidden tab stops sending cues, and its last chord mustn't sound for ever.
const cue_lifetime_seconds = 0.4

const echo_level = 0.24

// What the organ is doing, as far as it can be heard.
pub data Cue {
  voices: List<Voice> = List.filled(note_count, Voice.shut),
  is_draining: Bool = false,
  is_blowing_off: Bool = false,
  is_stoking: Bool = false,
}

pub fn Cue.of_organ(organ: Organ, tick: Tick) -> Cue {
  Cue {
    voices: tick.voices,
    is_draining: organ.is_draining(),
    is_blowing_off: tick.blown_off > 0,
    is_stoking: organ.fire.is_door_open(),
  }
}

// A band of noise that fades in and out.
type Rush { filter: BandPass, loudness: F64, level: F64 = 0.0 }

pub type Synth {
  rate: F64,
  whistles: List<WhistleSound>,
  drains: Rush,
  safety_valve: Rush,
  firebox: Rush,
  left_bank: Echo,
  right_bank: Echo,
  noise: Noise = Noise(),
  mix: List<F64> = [],
  cue: Cue = Cue {},
  cue_age: F64 = 0.0,
}

pub fn Synth.new(rate: F64) -> Synth {
  Synth {
    rate,
    whistles: List.filled_by(note_count, note => WhistleSound(Note(note), rate)),
    drains: Rush { filter: BandPass(1700.0, 1.2, rate), loudness: 0.2 },
    safety_valve: Rush { filter: BandPass(4500.0, 2.0, rate), loudness: 0.06 },
    firebox: Rush { filter: BandPass(170.0, 1.2, rate), loudness: 1.1 },
    left_bank: Echo(0.19, rate),
    right_bank: Echo(0.31, rate),
  }
}

pub fn Synth.follow(edit self, take cue: Cue) {
  @cue = cue
  @cue_age = 0.0
}

// Fills a block in which left and right samples alternate.
pub fn Synth.fill(edit self, edit block: [F32]) {
  if @cue_age > cue_lifetime_seconds { @follow(Cue {}) }
  @cue_age += F64(block.size / 2) / @rate
  if @mix.size == block.size { @mix.fill(0.0) } else { @mix = List.filled(block.size, 0.0) }

  for note in 0..note_count {
    @whistles[note].add_to(edit @mix, @cue.voices[note], edit @noise)
  }

  @drains.add_to(edit @mix, @cue.is_draining, @rate, edit @noise)
  @safety_valve.add_to(edit @mix, @cue.is_blowing_off, @rate, edit @noise)
  @firebox.add_to(edit @mix, @cue.is_stoking, @rate, edit @noise)

  for at in 0..block.size by 2 {
    (left, right) = (@mix[at], @mix[at + 1])
    block[at] = F32(limit(left + echo_level * @left_bank.next(right)))
    block[at + 1] = F32(limit(right + echo_level * @right_bank.next(left)))
  }
}

fn Rush.add_to(edit self, edit block: [F64], is_on: Bool, rate: F64, edit noise: Noise) {
  if not is_on and @level < 0.00001 { return }
  target = if is_on { @loudness } else { 0.0 }
  step = easing(1.0 / rate, 0.06)
  for at in 0..block.size by 2 {
    @level += (target - @level) * step
    sample = @level * @filter.next(noise.next())
    block[at] += sample
    block[at + 1] += sample
  }
}
