// The steam, spray and smoke in the air. It's only for show, and the rules know nothing of it.
import random { Rng }
import ../rules/fire { full_grate }
import ../rules/notes { Note, note_count }
import ../rules/organ { Organ, Tick }
import ../rules/units { top_pressure }
import ../rules/whistle { Voice }
import ./places { Point }

const most_puffs = 900

// The boat's own way through the air carries everything aft.
const wind = 46.0

// `lift` is the speed at which it ends up rising, and `growth` is how much its radius grows.
pub table Kind | lifetime: F64 | lift: F64 | growth: F64 | opacity: F64 {
  plume        | 2.8           | 52.0      | 36.0        | 0.26
  wisp         | 1.0           | 30.0      | 13.0        | 0.3
  smoke        | 5.0           | 22.0      | 34.0        | 0.25
  droplet      | 0.8           | -330.0    | 0.0         | 1.0
  spark        | 1.5           | 40.0      | 0.0         | 1.0
}

pub data Puff { kind: Kind, at: Point, velocity: Point, age: F64 = 0.0 }

pub fn Puff.radius(self) -> F64 { 2.5 + @kind.growth * (@age / @kind.lifetime).pow(0.7) }

pub fn Puff.opacity(self) -> F64 { @kind.opacity * (1.0 - @age / @kind.lifetime).pow(1.6) }

// Something that gives off `rate` puffs a second, at a velocity that varies by up to `spread`.
data Jet { kind: Kind, at: Point, rate: F64, rise: F64, spread: F64 }

pub type Air { pub readonly puffs: List<Puff> = [], rng: Rng }

pub fn Air.new() -> Air { Air { rng: random.new(1) } }

pub fn Air.advance(edit self, seconds: F64, organ: Organ, tick: Tick) {
  drag = 1.0 - (-2.2 * seconds).exp()
  for edit puff in @puffs {
    puff.velocity.x += (wind - puff.velocity.x) * drag * 0.5
    puff.velocity.y += (-puff.kind.lift - puff.velocity.y) * drag
    puff.at.x += puff.velocity.x * seconds
    puff.at.y += puff.velocity.y * seconds
    puff.age += seconds
  }

  @puffs.retain(puff => puff.age < puff.kind.lifetime)
  for jet in boiler_jets(organ, tick) { @emit(jet, seconds) }
  for note in 0..note_count {
    for jet in whistle_jets(note, tick.voices[note]) { @emit(jet, seconds) }
  }
}

fn Air.emit(edit self, jet: Jet, seconds: F64) {
  count = (jet.rate * seconds + @rng.float()).to_int_clamped(0, most_puffs)
  for _ in 0..count {
    // When the air is full, the oldest puff goes, so that a new note always shows.
    if @puffs.size >= most_puffs { _ = @puffs.remove(0) }
    sideways = @rng.normal() * jet.spread / 2.0
    upward = jet.rise + @rng.normal() * jet.spread
    @puffs.push(Puff { kind: jet.kind, at: jet.at, velocity: Point { x: sideways, y: -upward } })
  }
}

fn whistle_jets(note: Note, voice: Voice) -> List<Jet> {
  mouth = Point { x: places.whistle_x(note), y: places.mouth_y }
  leak = Jet { kind: :wisp, at: mouth, rate: 22.0, rise: 50.0, spread: 40.0 }
  match voice {
    :shut => []
    :choked(pressure) => if pressure > 0 { [leak] } else { [] }
    :speaking(tone) => {
      force = F64(tone.pressure) / F64(top_pressure)
      top = Point { ..mouth, y: places.bell_top(note) + 10.0 }
      spray = if tone.sputter > 0 { 70.0 } else { 0.0 }
      [
        leak,
        Jet { kind: :plume, at: top, rate: 60.0 * force, rise: 330.0 * force, spread: 34.0 },
        Jet { kind: :droplet, at: top, rate: spray, rise: 230.0, spread: 110.0 },
      ]
    }
  }
}

fn boiler_jets(organ: Organ, tick: Tick) -> List<Jet> {
  heat = F64(organ.fire.coal) / F64(full_grate)
  sparks = if organ.fire.is_door_open() { 70.0 } else { 8.0 * heat }
  var jets: List<Jet> = [
    Jet { kind: :smoke, at: places.chimney_top, rate: 8.0 + 18.0 * heat, rise: 60.0, spread: 14.0 },
    Jet { kind: :spark, at: places.chimney_top, rate: sparks, rise: 130.0, spread: 70.0 },
  ]
  if tick.blown_off > 0 {
    jets.push(Jet { kind: :plume, at: places.safety_valve, rate: 40.0, rise: 260.0, spread: 40.0 })
  }

  if organ.is_draining() {
    for branch in places.branches {
      end = places.branch_end(branch)
      cock = Point { x: end.x - 8.0, y: end.y + 24.0 }
      jets.push(Jet { kind: :plume, at: cock, rate: 26.0, rise: -130.0, spread: 70.0 })
      jets.push(Jet { kind: :droplet, at: cock, rate: 40.0, rise: -60.0, spread: 90.0 })
    }
  }

  jets
}
