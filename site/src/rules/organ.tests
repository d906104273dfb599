import ./whistle { Tone }

const big_chord: List<Note> = [0, 4, 7, 12, 16, 19, 24, 28]

fn play(edit organ: Organ, open: [Note], ticks: Int) -> Tick {
  for _ in 1..ticks { _ = organ.tick(open) }
  organ.tick(open)
}

fn tone_of(tick: Tick, note: Note) -> Tone {
  :speaking(tone) = tick.voices[note] else panic("it didn't speak")
  tone
}

test "the top of a big chord sags at once, and the bottom follows as the boiler empties" {
  var organ = Organ()
  first = play(edit organ, big_chord, 1)
  expect tone_of(first, 0).sag_cents == 0 and tone_of(first, 28).sag_cents > 50
  later = play(edit organ, big_chord, 800)
  expect tone_of(later, 0).sag_cents > 50 and later.voices[28] is :choked(_)
}

test "stoking raises the pressure until the safety valve lifts" {
  var organ = Organ()
  for _ in 0..3 {
    organ.stoke()
    expect play(edit organ, [], 50).blown_off == 0
  }

  expect play(edit organ, [], 400).blown_off > 0 and organ.boiler.pressure() >= 999
}

test "draining dries every whistle, but costs steam and starves a note that's played meanwhile" {
  var organ = Organ()
  _ = play(edit organ, [], 4000)
  expect organ.whistles.all(whistle => whistle.is_wet())
  before = organ.boiler.pressure()
  organ.drain()
  expect tone_of(play(edit organ, [0], 120), 0).sag_cents > 50
  expect not organ.is_draining() and organ.boiler.pressure() < before - 50
  expect not organ.whistles.any(whistle => whistle.is_wet())
}

test "draining again doesn't keep the cocks open for longer" {
  var organ = Organ()
  organ.drain()
  _ = play(edit organ, [], 100)
  organ.drain()
  _ = play(edit organ, [], 20)
  expect not organ.is_draining()
}

test "an organ that's been played dry recovers on its embers" {
  var organ = Organ()
  _ = play(edit organ, List.filled_by(note_count, note => Note(note)), 6000)
  expect organ.boiler.pressure() < 300
  _ = play(edit organ, [], 8000)
  expect organ.boiler.pressure() >= 790
}

type Step = hold(List<Note>, u8) | stoke | drain | refit(Pipe)

test "the boiler gives up just the steam that the main carries, and the leaks" (steps: List<Step>) {
  var organ = Organ()
  for step in steps {
    match step {
      :stoke => organ.stoke()
      :drain => organ.drain()
      :refit(pipe) => organ.toggle_width(pipe)
      :hold(open, ticks) => for _ in 0..ticks / 16 { check_tick(edit organ, open) }
    }
  }
}

fn check_tick(edit organ: Organ, open: [Note]) {
  before = copy organ
  tick = organ.tick(open)
  if before.is_draining() { return }
  var leaked = 0
  for note, voice in tick.voices {
    if voice == :shut {
      leaked += organ.whistles[note].water - before.whistles[note].water
    }
  }

  made = organ.boiler.made - before.boiler.made
  expect organ.boiler.stored
    == before.boiler.stored + made - tick.blown_off - tick.flow.loads[0] - leaked
}
