import ./flow { share }
import ./pipes { Refit }
import ./whistle { Voice, Whistle }

// Records a stretch in which hot, dry whistles are played from a steady supply.
fn hold(edit log: Logbook, open: [Note], ticks: Int, supply: Pressure = 1000) {
  flow = share(supply, open, Refit())
  hot = Whistle { warmth: 10_000, water: 0 }
  var voices = List.filled(note_count, Voice.shut)
  for note in open { voices[note] = hot.voice(note, flow.pressures[note]) }
  for _ in 0..ticks { log.record(Tick { supply, flow, voices, blown_off: 0 }) }
}

test "a log is empty until the first note, and a long silence is cut short" {
  var log = Logbook()
  hold(edit log, [], 500)
  expect log.is_empty() and log.worst_fault() is none and log.percent_judged(:in_tune) == 0
  hold(edit log, [5], 30)
  hold(edit log, [], 5000)
  hold(edit log, [5], 10)
  expect log.strokes.map(stroke => (stroke.start, stroke.end)) == [(0, 30), (230, 240)]
}

test "a note is split where its verdict changes, and each part is counted" {
  var log = Logbook()
  hold(edit log, [0], 50)
  hold(edit log, [0], 30, supply: 500)
  hold(edit log, [0], 20, supply: 300)
  expect log.strokes.map(stroke => stroke.verdict) == [:in_tune, :sagging, :choked]
  expect Verdict.all.map(verdict => log.percent_judged(verdict)) == [50, 0, 30, 0, 20]
  expect log.worst_fault() == :sagging
  expect log.readings.map(reading => reading.pressure) == [1000, 1000, 1000, 500, 300]
  hold(edit log, [0], 11, supply: 300)
  expect log.worst_fault() == :choked
}

test "a chord that's played twice is one chord, with the shortfall of both times" {
  var log = Logbook()
  hold(edit log, [0, 4, 12], 10)
  hold(edit log, [], 10)
  hold(edit log, [12, 0, 4], 20)
  [chord] = log.biggest_chords() else panic("there should be one chord")

  // flow.tests works this chord out by hand. It gets 229 units a tick, and goes 4 + 5 short.
  expect chord.shortfalls.of_pipe(:main) == 120 and chord.shortfalls.of_pipe(:bass) == 150
  expect chord.shortfalls.bottleneck() == :bass and chord.percent_short() == 3
}

test "the biggest chords come first, without pairs or shapes that fingers passed through" {
  var log = Logbook()
  hold(edit log, [0, 4], 100)
  hold(edit log, [0, 4, 7], 10)
  hold(edit log, [2, 5, 9], 100)
  hold(edit log, [24, 26, 28, 31], 8)
  hold(edit log, [0, 1, 2, 3, 4], 7)
  expect log.biggest_chords().map(chord => chord.notes) == [[24, 26, 28, 31], [2, 5, 9], [0, 4, 7]]
}

test "only the five biggest chords are listed, whenever they were played" {
  var log = Logbook()
  for size in [3, 9, 4, 7, 5, 8, 6] { hold(edit log, List.filled_by(size, note => Note(note)), 10) }
  expect log.biggest_chords().map(chord => chord.notes.size) == [9, 8, 7, 6, 5]
}

test "each chord is starved by its own worst pipe, whatever the bottleneck of the whole" {
  var log = Logbook()
  hold(edit log, [0, 4, 12], 100)
  hold(edit log, [24, 25, 31], 10)
  hold(edit log, [0, 4], 10)

  // flow.tests works both chords out by hand. The pair is no chord, but counts toward the whole.
  expect log.biggest_chords().map(chord => Pipe.all.map(pipe => chord.shortfalls.of_pipe(pipe)))
    == [[400, 500, 0, 0, 0, 0, 0], [20, 0, 0, 0, 40, 0, 50]]
  expect log.biggest_chords().map(chord => chord.shortfalls.bottleneck())
    == [some(:bass), some(:treble)]
  expect Pipe.all.map(pipe => log.shortfalls.of_pipe(pipe)) == [430, 550, 0, 0, 40, 0, 50]
}

test "a chord's brief soundings add up, and a choked whistle is one of its notes" {
  var log = Logbook()
  hold(edit log, [0, 1, 31], 4, supply: 400)
  hold(edit log, [], 10)
  expect log.biggest_chords().is_empty()
  hold(edit log, [0, 1, 31], 4, supply: 400)
  expect log.biggest_chords().map(chord => chord.notes) == [[0, 1, 31]]
  expect log.ticks_judged(:choked) == 8
}

test "a long performance forgets its early notes, but not their shortfall" {
  var log = Logbook()
  hold(edit log, [0, 4, 12], 10)
  hold(edit log, [9], kept_ticks + 100)
  expect log.strokes.map(stroke => stroke.note) == [9] and log.readings.size == 451
  expect log.shortfalls.total() == 90 and log.biggest_chords().size == 1
}

test "a log is punched into a roll that opens the same valves, even where a note was split" {
  var log = Logbook()
  hold(edit log, [0, 7], 10)
  hold(edit log, [0], 10, supply: 500)
  roll = log.to_roll()
  expect [299, 300, 309, 310, 319, 320].map(tick => roll.open_at(tick))
    == [[], [0, 7], [0, 7], [0], [0], []]
}

test "a long performance is replayed from ninety seconds before its end" {
  var log = Logbook()
  hold(edit log, [3], 100)
  hold(edit log, [5], 4900)
  hold(edit log, [7], 4500)

  // The first 500 ticks are gone, so F4 is caught partway and G4 begins 4,500 ticks after it.
  roll = log.to_roll()
  expect roll.holes
    == [Hole { note: 5, start: 300, end: 4800 }, Hole { note: 7, start: 4800, end: 9300 }]
  expect roll.ticks == 9360
}

test "a note that has only just been forgotten leaves no hole in the replay" {
  var log = Logbook()
  hold(edit log, [3], 5)
  hold(edit log, [5], 9005)
  expect log.to_roll().holes == [Hole { note: 5, start: 300, end: 9300 }]
}

test "a performance is too long once any of its notes isn't kept" {
  var log = Logbook()
  hold(edit log, [5], 1, supply: 500)
  hold(edit log, [5], 8999)
  expect log.overrun() is none and log.percent_judged(:in_tune) == 99
  hold(edit log, [5], 1)
  expect log.overrun() == :too_long
}

test "a silence is too long only if it's over sixty seconds, and between two notes" {
  var log = Logbook()
  hold(edit log, [], 7000)
  hold(edit log, [5], 1)
  hold(edit log, [], 6000)
  hold(edit log, [5], 1)
  hold(edit log, [], 6001)
  expect log.overrun() is none
  hold(edit log, [5], 1)
  hold(edit log, [], 10)
  hold(edit log, [5], 1)
  expect log.overrun() == :long_silence
}
