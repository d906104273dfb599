// A punched paper roll, which works the valves while the player minds the boiler.
import ./notes { Note, note_count }

// Blank paper comes first, and between phrases. Each stretch is long enough to drain the whistles.
pub const leader_ticks = 300
const rest_ticks = 170
const trailer_ticks = 60

// A hole ends this much early, so that a repeated note is heard twice.
const gap_ticks = 4

pub data Hole { note: Note, start: Int, end: Int }

pub data Roll { holes: List<Hole>, ticks: Int }

// Each part is written as in "C4+E4:2 - F#5", which is a chord for two beats, a rest for one and a
// note for one. Bar lines are only for the reader.
pub data Phrase { melody: Text, harmony: Text }

pub fn Roll.of_holes(take holes: List<Hole>) -> Roll {
  claim result.holes == old holes and every hole in result.holes { hole.end < result.ticks }

  ticks = (holes.map(hole => hole.end).max() else 0) + trailer_ticks
  Roll { holes, ticks }
}

// Makes one hole of any that touch or overlap, and puts them in order of their starts.
pub fn joined(holes: [Hole]) -> List<Hole> {
  var whole = List<Hole>(), latest = Map<Note, Size>()
  for hole in holes.sorted_by(hole => (hole.start, hole.note)) {
    if latest.get(hole.note) is some(index) and hole.start <= whole[index].end {
      whole[index].end = max(whole[index].end, hole.end)
    } else {
      latest[hole.note] = whole.size
      whole.push(hole)
    }
  }

  whole
}

pub fn Roll.open_at(self, tick: Int) -> List<Note> {
  claim every note: Note { result.has(note) == @is_punched(note, tick) }

  @holes.filter(hole => hole.start <= tick < hole.end).map(hole => hole.note)
}

pub spec fn Roll.is_punched(self, note: Note, tick: Int) -> Bool {
  any hole in @holes { hole.note == note and hole.start <= tick < hole.end }
}

// The scores are part of the program, so a mistake in one is a panic.
pub fn punch(phrases: [Phrase], ticks_per_beat: Int) -> Roll {
  var holes = List<Hole>(), start = leader_ticks
  for phrase in phrases {
    melody_end = punch_part(edit holes, phrase.melody, start, ticks_per_beat)
    harmony_end = punch_part(edit holes, phrase.harmony, start, ticks_per_beat)
    if melody_end != harmony_end { panic("a phrase's parts differ in length") }
    start = melody_end + rest_ticks
  }

  Roll.of_holes(holes)
}

// Returns the tick at which the part ends.
fn punch_part(edit holes: List<Hole>, part: Str, from: Int, ticks_per_beat: Int) -> Int {
  var start = from
  for word in part.words() {
    if word == "|" { continue }
    (names, written_beats) = word.cut(':')
    beats = (written_beats else "1").to_int() else panic("a length isn't a number")
    end = start + beats * ticks_per_beat
    if names != "-" {
      for name in names.split('+') {
        holes.push(Hole { note: named(name), start, end: end - gap_ticks })
      }
    }

    start = end
  }

  start
}

fn named(name: Str) -> Note {
  for note in 0..note_count {
    if notes.name(note) == name.replace("#", "♯") { return note }
  }

  panic("the organ has no such note")
}
