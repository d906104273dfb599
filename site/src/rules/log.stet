// The engineer's log of one performance.
import ./bottleneck { Shortfalls }
import ./notes { Note, note_count }
import ./organ { Tick }
import ./pipes { Pipe }
import ./roll { Hole, Roll, leader_ticks }
import ./units { Pressure, Units, ticks_per_second }
import ./verdict { Verdict, judge }

const smallest_chord = 3

// Fingers land one after another, and the shapes that they pass through aren't chords.
const shortest_chord_ticks = 8
const chords_reported = 5

// The log's clock stops this far into a silence.
pub const longest_rest_ticks = 2 * ticks_per_second

// The totals cover the whole performance, but single notes are kept for only this long.
pub const kept_ticks = 90 * ticks_per_second
const ticks_per_reading = 20

// A replay takes the organ through a silence only if it's no longer than this.
pub const longest_repeated_silence = 60 * ticks_per_second

// All the times that one set of valves was open together. `delivered` is the steam that they got.
pub data Chord { notes: List<Note>, ticks: Size = 0, delivered: Units = 0, shortfalls: Shortfalls }

// A stretch of one note, all of which had the same verdict.
pub data Stroke { note: Note, start: Int, end: Int, verdict: Verdict }

pub data Reading { at: Int, pressure: Pressure }

// Why a performance can't be gone through again just as it was.
pub type Overrun = too_long | long_silence

// `ticks` is the log's clock, which starts with the first note. `length` is where it stood when the
// latest note ended, so a silence counts only once another note has come. `ticks_of_rest` starts
// as if two seconds of silence had gone by, so that the clock is stopped until the first note.
pub type Logbook {
  pub readonly ticks: Int = 0,
  pub readonly length: Int = 0,
  pub readonly shortfalls: Shortfalls = Shortfalls(),
  pub readonly strokes: List<Stroke> = [],
  pub readonly readings: List<Reading> = [],
  chords: Map<List<Note>, Chord> = Map(),
  verdict_ticks: Map<Verdict, Size> = Map(),
  ticks_of_rest: Int = longest_rest_ticks,
  longest_silence: Int = 0,
}
  claim every notes, chord in @chords { chord.notes == notes and notes.size >= 3 }
  claim 0 <= @length <= @ticks and every stroke in @strokes { stroke.start < stroke.end }

  // The chords are never charged with more than the whole performance went without.
  claim every pipe: Pipe {
    @chords.values().sum(chord => chord.shortfalls.of_pipe(pipe)) <= @shortfalls.of_pipe(pipe)
  }

pub fn Logbook.new() -> Logbook { Logbook {} }

pub fn Logbook.is_empty(self) -> Bool { @ticks == 0 }

// Whether the latest tick came too far into a silence to be counted.
pub fn Logbook.is_clock_stopped(self) -> Bool { @ticks_of_rest > longest_rest_ticks }

pub fn Logbook.record(edit self, tick: Tick) {
  claim every pipe: Pipe {
    @shortfalls.of_pipe(pipe) == old @shortfalls.of_pipe(pipe) + tick.flow.shortfalls[Int(pipe)]
  }

  // Three or more open valves are a chord, which is charged with this tick. No other chord changes.
  spec played = open_valves(tick, note_count)
  claim if played.size >= 3 {
    @chords.get(played) is some(chord) and is_charged(old @chords.get(played), chord, tick)
  }

  claim every notes: List<Note> {
    (notes == played and played.size >= 3) or @chords.get(notes) == old @chords.get(notes)
  }

  // Each open whistle counts once, toward its own verdict.
  claim every verdict: Verdict {
    @ticks_judged(verdict) == old @ticks_judged(verdict) + judged(tick, verdict, note_count)
  }

  // A silence is measured when a note ends it, so the ones before and after the playing don't
  // count.
  claim @ticks_of_rest == if played.is_empty() { old @ticks_of_rest + 1 } else { 0 }
  claim @longest_silence
    == if played.is_empty() or old @ticks == 0 {
      old @longest_silence
    } else {
      max(old @longest_silence, old @ticks_of_rest)
    }

  // The length runs to the end of the latest note, and takes in two seconds of a silence at most.
  claim @ticks == old @ticks + if @ticks_of_rest <= 200 { 1 } else { 0 }
  claim @length == if played.is_empty() { old @length } else { @ticks }

  // Until a note ends it, a silence makes nothing too long, and pushes no note out of what's kept.
  claim if played.is_empty() {
    @overrun() == old @overrun() and @oldest_kept() == old @oldest_kept()
  }

  // The strokes gain just this tick's open valves, and lose nothing from the last 90 seconds.
  claim every note: Note {
    every at: Int {
      if at >= @oldest_kept() {
        was_open(@strokes, note, at)
          == (was_open(old @strokes, note, at) or (at == old @ticks and played.has(note)))
      }
    }
  }

  @shortfalls.add(tick.flow.shortfalls)
  var open = List<Note>()
  for note in 0..note_count {
    invariant open == open_valves(tick, note)
    invariant every kind: Verdict {
      @ticks_judged(kind) == old @ticks_judged(kind) + judged(tick, kind, note)
    }

    invariant every other: Note {
      every at: Int {
        was_open(@strokes, other, at)
          == (was_open(old @strokes, other, at) or (at == @ticks and open.has(other)))
      }
    }

    verdict = judge(tick.voices[note]) else continue
    open.push(note)
    @record_note(note, verdict)
  }

  if open.size >= smallest_chord { @record_chord(open, tick) }
  if not open.is_empty() and not @is_empty() {
    @longest_silence = max(@longest_silence, @ticks_of_rest)
  }

  @ticks_of_rest = if open.is_empty() { @ticks_of_rest + 1 } else { 0 }
  if not @is_clock_stopped() { @advance_clock(tick.supply) }
  if not open.is_empty() { @length = @ticks }
}

// Those among the first `count` that were open, from the lowest up.
spec fn open_valves(tick: Tick, count: Int) -> [Note] {
  require 0 <= count <= note_count

  if count == 0 { return [] }
  note = count - 1
  open_valves(tick, note) + (if tick.voices.get(note) == some(:shut) { [] } else { [note] })
}

spec fn judged(tick: Tick, verdict: Verdict, count: Int) -> Int {
  require 0 <= count <= note_count

  if count == 0 { return 0 }
  is_so = tick.voices.get(count - 1) is some(voice) and judge(voice) == verdict
  judged(tick, verdict, count - 1) + (if is_so { 1 } else { 0 })
}

spec fn is_charged(before: Chord?, after: Chord, tick: Tick) -> Bool {
  after.ticks == (before?.ticks else 0) + 1
    and after.delivered == (before?.delivered else 0) + tick.flow.loads[Int(Pipe.main)]
    and every pipe: Pipe {
      after.shortfalls.of_pipe(pipe)
        == (before?.shortfalls.of_pipe(pipe) else 0) + tick.flow.shortfalls[Int(pipe)]
    }
}

fn Logbook.record_note(edit self, note: Note, verdict: Verdict) {
  claim every other: Note {
    every at: Int {
      was_open(@strokes, other, at)
        == (was_open(old @strokes, other, at) or (at == @ticks and other == note))
    }
  }

  @verdict_ticks.get_or_insert(verdict, 0) += 1
  now = @ticks
  if @strokes.find_last_where(stroke => stroke.note == note) is some(index)
      and @strokes[index].end == now
      and @strokes[index].verdict == verdict {
    @strokes[index].end += 1
  } else {
    @strokes.push(Stroke { note, start: now, end: now + 1, verdict })
  }
}

fn Logbook.record_chord(edit self, notes: List<Note>, tick: Tick) {
  proved require notes.size >= 3
  proved require every pipe: Pipe {
    @chords.values().sum(chord => chord.shortfalls.of_pipe(pipe)) + tick.flow.shortfalls[Int(pipe)]
      <= @shortfalls.of_pipe(pipe)
  }

  edit chord = @chords.get_or_insert(notes, Chord { notes, shortfalls: Shortfalls() })
  chord.ticks += 1
  chord.delivered += tick.flow.loads[Int(Pipe.main)]
  chord.shortfalls.add(tick.flow.shortfalls)
}

fn Logbook.advance_clock(edit self, pressure: Pressure) {
  if @ticks % ticks_per_reading == 0 {
    @readings.push(Reading { at: @ticks, pressure })
    oldest = @oldest_kept()
    @readings.retain(reading => reading.at >= oldest)
    @strokes.retain(stroke => stroke.end > oldest)
  }

  @ticks += 1
}

pub fn Logbook.oldest_kept(self) -> Int {
  claim result == max(0, @length - 9000)

  max(0, @length - kept_ticks)
}

spec fn was_open(strokes: [Stroke], note: Note, at: Int) -> Bool {
  any stroke in strokes { stroke.note == note and stroke.start <= at < stroke.end }
}

// The notes that are still kept, punched so that they can be played again.
pub fn Logbook.to_roll(self) -> Roll {
  // After the blank leader, it opens just the valves that were open, in their own time.
  claim every note: Note {
    every at: Int {
      result.is_punched(note, at)
        == (at >= leader_ticks and was_open(@strokes, note, @oldest_kept() + at - leader_ticks))
    }
  }

  // No hole runs backward, or past the end of the paper.
  claim every hole in result.holes { hole.start < hole.end < result.ticks }

  // Old strokes are cleared only now and then, so a few may have ended before this.
  oldest = @oldest_kept()
  kept = @strokes.filter(stroke => stroke.end > oldest)
  Roll.of_holes(kept.map(stroke => Hole {
    note: stroke.note,
    start: leader_ticks + max(0, stroke.start - oldest),
    end: leader_ticks + stroke.end - oldest,
  }))
}

pub fn Logbook.overrun(self) -> Overrun? {
  claim (result == :too_long) == (@length > 9000)
  claim (result is none) == (@length <= 9000 and @longest_silence <= 6000)

  if @oldest_kept() > 0 { return :too_long }
  if @longest_silence > longest_repeated_silence { :long_silence } else { none }
}

// The chords with the most notes, and among equals those that went shortest of steam.
pub fn Logbook.biggest_chords(self) -> List<Chord> {
  // It lists five of the chords that lasted 0.08 seconds, or all of them if there are fewer.
  claim result.size == min(5, @chords.values().count(chord => chord.ticks >= 8))
  claim every chord in result { chord.ticks >= 8 and @chords.get(chord.notes) == chord }

  // They're in order, and none is listed twice or passed over for a lesser one.
  claim every later in 0..result.size {
    every earlier in 0..later {
      not outranks(result[later], result[earlier]) and result[later].notes != result[earlier].notes
    }
  }

  claim every _, chord in @chords {
    chord.ticks < 8 or result.has(chord) or result.all(listed => not outranks(chord, listed))
  }

  var chords = @chords.values().filter(chord => chord.ticks >= shortest_chord_ticks)
  chords.sort_by(chord => (-chord.notes.size, -chord.shortfalls.total()))
  chords.truncate(chords_reported)
  chords
}

spec fn outranks(chord: Chord, other: Chord) -> Bool {
  if chord.notes.size != other.notes.size { return chord.notes.size > other.notes.size }
  chord.shortfalls.sum() > other.shortfalls.sum()
}

// The share of the steam that it asked for which the pipes failed to bring.
pub fn Chord.percent_short(self) -> Int {
  claim is_percent(result, @shortfalls.sum(), @shortfalls.sum() + @delivered)

  percent(@shortfalls.total(), @shortfalls.total() + @delivered)
}

// Each note of a chord counts by itself.
pub fn Logbook.ticks_judged(self, verdict: Verdict) -> Int { @verdict_ticks.get(verdict) else 0 }

pub fn Logbook.percent_judged(self, verdict: Verdict) -> Int {
  claim is_percent(result, @ticks_judged(verdict), @verdict_ticks.values().sum())

  percent(@ticks_judged(verdict), @verdict_ticks.values().sum())
}

pub fn Logbook.worst_fault(self) -> Verdict? {
  // It's the fault that was heard for longest, and there's none just when every note was in tune.
  claim every fault: Verdict {
    fault == :in_tune
      or @ticks_judged(fault) <= (if result is some(worst) { @ticks_judged(worst) } else { 0 })
  }

  claim if result is some(worst) { worst != :in_tune and @ticks_judged(worst) > 0 }

  Verdict.all
    .filter(verdict => verdict != :in_tune and @ticks_judged(verdict) > 0)
    .max_by(verdict => @ticks_judged(verdict))
}

// Rounds down, so that 100 means all of it.
fn percent(part: Int, whole: Int) -> Int {
  if whole == 0 { 0 } else { part * 100 / whole }
}

spec fn is_percent(figure: Int, part: Int, whole: Int) -> Bool {
  if whole == 0 { figure == 0 } else { figure * whole <= 100 * part < (figure + 1) * whole }
}
