import ./whistle { Tone }

const big_chord: List<Note> = [0, 4, 7, 12, 16, 19, 24, 28]

fn play(edit organ: Organ, open: [Note], ticks: Int) -> Tick {
  for _ in 1..ticks { _ = organ.tick(open) }
  organ.tick(open)
}

fn tone_of(tick: Tick, note: Note) -> Tone {
  :speaking(tone) = tick.voices[note] else panic("it didn't speak")
  tone
}

test "the top of a big chord sags at once, and the bottom follows as the boiler empties" {
  var organ = Organ()
  first = play(edit organ, big_chord, 1)
  expect tone_of(first, 0).sag_cents == 0 and tone_of(first, 28).sag_cents > 50
  later = play(edit organ, big_chord, 800)
  expect tone_of(later, 0).sag_cents > 50 and later.voices[28] is :choked(_)
}

test "stoking raises the pressure until the safety valve lifts" {
  var organ = Organ()
  for _ in 0..3 {
    _ = organ.stoke()
    expect play(edit organ, [], 50).blown_off == 0
  }

  expect play(edit organ, [], 400).blown_off > 0 and organ.boiler.pressure() >= 999
}

test "draining dries every whistle, but costs steam and starves a note that's played meanwhile" {
  var organ = Organ()
  _ = play(edit organ, [], 4000)
  expect organ.whistles.all(whistle => whistle.is_wet())
  before = organ.boiler.pressure()
  _ = organ.drain()
  expect tone_of(play(edit organ, [0], 120), 0).sag_cents > 50
  expect not organ.is_draining() and organ.boiler.pressure() < before - 50
  expect not organ.whistles.any(whistle => whistle.is_wet())
}

test "a wet whistle spits out its water while it speaks, but not while it's choked" {
  var organ = Organ()
  _ = play(edit organ, [], 4000)
  before = copy organ
  tick = organ.tick(List.filled_by(note_count, note => Note(note)))
  expect tick.voices[0] is :speaking(_) and organ.whistles[0].water < before.whistles[0].water
  expect tick.voices[31] is :choked(_) and organ.whistles[31].water >= before.whistles[31].water
  expect organ.water_shed == 25 * tick.voices.count(voice => voice is :speaking(_))
}

test "draining again doesn't keep the cocks open for longer" {
  var organ = Organ()
  _ = organ.drain()
  _ = play(edit organ, [], 100)
  _ = organ.drain()
  _ = play(edit organ, [], 20)
  expect not organ.is_draining()
}

test "an organ that's been played dry recovers on its embers" {
  var organ = Organ()
  _ = play(edit organ, List.filled_by(note_count, note => Note(note)), 6000)
  expect organ.boiler.pressure() < 300
  _ = play(edit organ, [], 8000)
  expect organ.boiler.pressure() >= 790
}

test "a neglected boiler comes back to 80 psi, and stays there" {
  var organ = Organ()
  _ = play(edit organ, big_chord, 1000)
  _ = play(edit organ, [], 10_000)
  expect 799 <= organ.boiler.pressure() <= 800
}

test "the open cocks take a third of the pressure, and about ten psi from the boiler" {
  var organ = Organ()
  _ = organ.drain()

  // At 85 psi they vent 425 of the 425,000 units. That leaves 84.9 psi, and two thirds is 56.6.
  tick = organ.tick([])
  expect (tick.supply, organ.boiler.vented, organ.boiler.stored) == (566, 425, 424_575)

  // Each of the 120 ticks takes a thousandth, which is 9.6 psi in all. The embers put back 0.7.
  _ = play(edit organ, [], 118)
  expect organ.is_draining() and organ.tick([]).supply == 506
  expect not organ.is_draining() and organ.tick([]).supply == 760
}

test "an organ that's put back keeps its pipes, and books each whistle's water by itself" {
  var organ = Organ(), condition = Organ().condition()
  condition.whistles[0].water = 700
  organ.put_back(condition)
  expect (organ.boiler.made, organ.boiler.condensed, organ.water_shed) == (425_700, 700, 0)

  // One whistle loses 600 and another gains 250, and the two aren't set against each other.
  organ.toggle_width(:aft)
  _ = organ.stoke()
  _ = organ.drain()
  condition.whistles[0].water = 100
  condition.whistles[9].water = 250
  organ.put_back(condition)
  expect (organ.boiler.made, organ.boiler.condensed, organ.water_shed) == (425_950, 950, 600)
  expect organ.condition() == condition and organ.refit.wide == [:aft]
  expect not organ.is_draining() and not organ.fire.is_door_open() and organ.fire.coal == 0
}

type Step = hold(List<Note>, u8) | stoke | drain | refit(Pipe) | neglect

test "the boiler gives up just the steam that the main carries, the cocks vent and the valves leak" (
  steps: List<Step>,
) {
  var organ = Organ()
  for step in steps {
    match step {
      :stoke => _ = organ.stoke()
      :drain => _ = organ.drain()
      :refit(pipe) => organ.toggle_width(pipe)
      :hold(open, ticks) => for _ in 0..ticks / 16 { check_tick(edit organ, open) }

      // A few steps are too short for the brass to cool, and only cold whistles leak.
      :neglect => for edit whistle in organ.whistles { whistle.warmth /= 2 }
    }
  }
}

fn check_tick(edit organ: Organ, open: [Note]) {
  before = copy organ
  tick = organ.tick(open)
  raised = before.boiler.stored + (organ.boiler.made - before.boiler.made) - tick.blown_off
  through_cocks = if before.is_draining() { raised / 1000 } else { 0 }
  var leaked = 0
  for note, voice in tick.voices {
    water = before.whistles[note].water
    undrained = if before.is_draining() { max(0, water - 20) } else { water }
    if voice == :shut { leaked += organ.whistles[note].water - undrained }
  }

  expect organ.boiler.stored == raised - through_cocks - tick.flow.loads[0] - leaked
}
