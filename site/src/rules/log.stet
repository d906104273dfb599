// The engineer's log of one performance.
import ./bottleneck { Shortfalls }
import ./notes { Note, note_count }
import ./organ { Tick }
import ./pipes { Pipe }
import ./roll { Hole, Roll, leader_ticks }
import ./units { Pressure, Units, ticks_per_second }
import ./verdict { Verdict, judge }

const smallest_chord = 3

// Fingers land one after another, and the shapes that they pass through aren't chords.
const shortest_chord_ticks = 8
const chords_reported = 5

// The log's clock stops this far into a silence.
const longest_rest_ticks = 2 * ticks_per_second

// The totals cover the whole performance, but single notes are kept for only this long.
pub const kept_ticks = 90 * ticks_per_second
const ticks_per_reading = 20

// All the times that one set of valves was open together. `delivered` is the steam that they got.
pub data Chord { notes: List<Note>, ticks: Size = 0, delivered: Units = 0, shortfalls: Shortfalls }

// A stretch of one note, all of which had the same verdict.
pub data Stroke { note: Note, start: Int, end: Int, verdict: Verdict }

pub data Reading { at: Int, pressure: Pressure }

pub type Logbook {
  pub readonly ticks: Int = 0,
  pub readonly shortfalls: Shortfalls = Shortfalls(),
  pub readonly strokes: List<Stroke> = [],
  pub readonly readings: List<Reading> = [],
  chords: Map<List<Note>, Chord> = Map(),
  verdict_ticks: Map<Verdict, Size> = Map(),
  ticks_of_rest: Int = longest_rest_ticks,
}

pub fn Logbook.new() -> Logbook { Logbook {} }

pub fn Logbook.is_empty(self) -> Bool { @ticks == 0 }

pub fn Logbook.record(edit self, tick: Tick) {
  claim every pipe: Pipe {
    @shortfalls.of_pipe(pipe) == old @shortfalls.of_pipe(pipe) + tick.flow.shortfalls[Int(pipe)]
  }

  @shortfalls.add(tick.flow.shortfalls)
  var open = List<Note>()
  for note in 0..note_count {
    verdict = judge(tick.voices[note]) else continue
    open.push(note)
    @record_note(note, verdict)
  }

  if open.size >= smallest_chord { @record_chord(open, tick) }
  @ticks_of_rest = if open.is_empty() { @ticks_of_rest + 1 } else { 0 }
  if @ticks_of_rest <= longest_rest_ticks { @advance_clock(tick.supply) }
}

fn Logbook.record_note(edit self, note: Note, verdict: Verdict) {
  @verdict_ticks.get_or_insert(verdict, 0) += 1
  now = @ticks
  if @strokes.find_last_where(stroke => stroke.note == note) is some(index)
      and @strokes[index].end == now
      and @strokes[index].verdict == verdict {
    @strokes[index].end += 1
  } else {
    @strokes.push(Stroke { note, start: now, end: now + 1, verdict })
  }
}

fn Logbook.record_chord(edit self, notes: List<Note>, tick: Tick) {
  edit chord = @chords.get_or_insert(notes, Chord { notes, shortfalls: Shortfalls() })
  chord.ticks += 1
  chord.delivered += tick.flow.loads[Int(Pipe.main)]
  chord.shortfalls.add(tick.flow.shortfalls)
}

fn Logbook.advance_clock(edit self, pressure: Pressure) {
  if @ticks % ticks_per_reading == 0 {
    @readings.push(Reading { at: @ticks, pressure })
    oldest = @oldest_kept()
    @readings.retain(reading => reading.at >= oldest)
    @strokes.retain(stroke => stroke.end > oldest)
  }

  @ticks += 1
}

pub fn Logbook.oldest_kept(self) -> Int { max(0, @ticks - kept_ticks) }

// The notes that are still kept, punched so that they can be played again.
pub fn Logbook.to_roll(self) -> Roll {
  oldest = @oldest_kept()
  Roll.of_holes(@strokes.map(stroke => Hole {
    note: stroke.note,
    start: leader_ticks + max(0, stroke.start - oldest),
    end: leader_ticks + stroke.end - oldest,
  }))
}

// The chords with the most notes, and among equals those that went shortest of steam.
pub fn Logbook.biggest_chords(self) -> List<Chord> {
  var chords = @chords.values().filter(chord => chord.ticks >= shortest_chord_ticks)
  chords.sort_by(chord => (-chord.notes.size, -chord.shortfalls.total()))
  chords.truncate(chords_reported)
  chords
}

// The share of the steam that it asked for which the pipes failed to bring.
pub fn Chord.percent_short(self) -> Int {
  percent(@shortfalls.total(), @shortfalls.total() + @delivered)
}

// Each note of a chord counts by itself.
pub fn Logbook.ticks_judged(self, verdict: Verdict) -> Int { @verdict_ticks.get(verdict) else 0 }

pub fn Logbook.percent_judged(self, verdict: Verdict) -> Int {
  percent(@ticks_judged(verdict), @verdict_ticks.values().sum())
}

pub fn Logbook.worst_fault(self) -> Verdict? {
  Verdict.all
    .filter(verdict => verdict != :in_tune and @ticks_judged(verdict) > 0)
    .max_by(verdict => @ticks_judged(verdict))
}

// Rounds down, so that 100 means all of it.
fn percent(part: Int, whole: Int) -> Int {
  if whole == 0 { 0 } else { part * 100 / whole }
}
