// A roll as it's written down, in a file for a friend or in the browser's storage.
import json { Json }
import unicode
import ./history { Entry, History }
import ./log { kept_ticks }
import ./notes { Note }
import ./organ { Condition }
import ./performance { Performance, Playing }
import ./pipes { Pipe, Refit }
import ./refusal { Refusal }
import ./roll { Hole, Roll, joined, leader_ticks }
import ./trial

// Each note has the ticks of the log's clock at which it starts and ends.
pub data RollFile {
  name: Text,
  score: Int,
  wide_pipes: List<Pipe>,
  start: Condition,
  events: List<Entry>,
  notes: List<(Note, Int, Int)>,
}

pub RollFile is Json { is_saved = true }

pub data Opened { name: Text, performance: Performance }

// Every valve, opening and shutting at every tick for 90 seconds, takes under 3 MB. So a larger
// file needn't be read, and this leaves room for one that an editor has indented.
pub const largest_file_bytes = 16_000_000

// A disk allows a file's name 255 bytes, and a browser needs some of those for endings of its own.
const most_name_bytes = 200

pub fn file_name(name: Str) -> Text {
  claim result.ends_with(".roll.json") and 1 <= result.size - ".roll.json".size <= 200

  fitting = name[..unicode.grapheme_start(name, most_name_bytes)]
  "{if fitting.is_empty() { "Roll" } else { fitting }}.roll.json"
}

pub fn RollFile.of(name: Str, performance: Performance) -> RollFile {
  Performance { roll, playing } = performance
  RollFile {
    name,
    score: playing.score,
    wide_pipes: playing.refit.wide,
    start: playing.history.start,
    events: playing.history.entries,
    notes: joined(roll.holes)
      .map(hole => (hole.note, hole.start - leader_ticks, hole.end - leader_ticks)),
  }
}

// Checks everything but the score.
pub fn RollFile.performance(self) -> Performance {
  claim if succeeds {
    result.is_repeatable() and result.playing.refit.wide == @wide_pipes
  }

  claim if succeeds {
    result.playing.history == History { start: @start, entries: @events }
  }

  if @notes.is_empty() { fail Refusal.no_notes }
  refit = Refit.of(@wide_pipes) else fail Refusal.beyond_organ
  var holes = List<Hole>()
  for (note, start, end) in @notes {
    if not (0 <= start < end <= kept_ticks) { fail Refusal.beyond_replay }
    holes.push(Hole { note, start: leader_ticks + start, end: leader_ticks + end })
  }

  performance = Performance {
    roll: Roll.of_holes(joined(holes)),
    playing: Playing { history: History { start: @start, entries: @events }, refit, score: @score },
  }

  if not performance.is_repeatable() { fail Refusal.beyond_replay }
  performance
}

pub fn write(name: Str, performance: Performance) -> Text {
  json.encode(RollFile.of(name, performance))
}

// Reads a file that could have come from anyone, and finds its score by playing it.
pub fn open(text: Str) -> Opened {
  claim if succeeds {
    result.performance.playing.score == trial.score(result.performance)
  }

  file = json.decode<RollFile>(text) catch error {
    is_out_of_range = error.cause == :invalid and not error.has_wrong_form()
    fail if is_out_of_range { Refusal.beyond_organ } else { Refusal.not_a_roll }
  }

  var performance = file.performance()
  performance.playing.score = trial.score(performance)
  Opened { name: file.name, performance }
}
