import ./helpers {
  Bar, Bars, Heard, Keys, Lulls, ManyBars, Player, after_triad, silences, triad, without_last_rest,
}
import ./notes { Note }
import ./trial

// Plays the triad and then each bar's keys, with no lulls and for a tenth as long, so that a stop
// can fall anywhere in them. Returns what a replay should sound like.
fn perform_briefly(edit player: Player, bars: [Bar]) -> Heard {
  brief = [Bar { keys: triad, ticks: 5 }]
    + bars.map(bar => Bar { keys: bar.keys, ticks: bar.ticks.ceil_div(10) })
  player.perform(brief)
  var heard: Heard = List.filled(300, [])
  for bar in brief {
    open = List.filled_by(32, note => Note(note)).filter(note => bar.keys.has(note))
    heard += List.filled(bar.ticks, open)
  }

  without_last_rest(heard)
}

const long_e6: List<Bar> = [Bar { keys: [28], ticks: 150 }]

// A replay that's stopped this many ticks before its last note would have ended.
data Interruption { ticks_early: u8, along: Keys, along_ticks_earlier: u8 }
type Interruptions = List<Interruption> where it.size <= 3

// What's done next with the log's page. A stop comes before the last note has ended.
type Sequel = keep | replay(is_stopped: Bool, adds_note: Bool) | play_afresh
type Sequels = List<Sequel> where it.size <= 6

test "however its replays are broken off, every note of a performance can still be heard" (
  bars: ManyBars,
  interruptions: Interruptions,
) {
  var player = Player()
  performed = perform_briefly(edit player, bars)
  for stop in interruptions {
    limit = performed.size - 1 - stop.ticks_early / 4
    along_at = limit - 1 - stop.along_ticks_earlier / 4
    _ = player.replay(limit: limit, along: stop.along, along_at: along_at)
  }

  expect player.replay() == performed
}

test "a replay is compared with last time just when the very same notes were heard" (
  bars: ManyBars,
  ticks_early: i8,
  along: Keys,
  along_ticks_earlier: u8,
) {
  var player = Player()
  performed = perform_briefly(edit player, bars)
  score = player.page().logbook.percent_judged(:in_tune)
  expect player.page().score_to_beat() is none

  limit = performed.size - Int(ticks_early)
  heard = player.replay(limit: limit, along: along, along_at: limit - Int(along_ticks_earlier))
  expect player.page().score_to_beat()
    == if heard == performed { some(:last_time(score)) } else { none }
}

test "a replay that's stopped and then heard in full is compared with the first performance" {
  var player = Player()
  performed = perform_briefly(edit player, long_e6)
  _ = player.replay(limit: 303)

  // G4 sags for its five ticks, and the other 25 of the 30 are in tune.
  expect player.replay(along: [28], along_at: 310) == performed
  expect player.page().score_to_beat() == :last_time(83)
}

test "a replay that was stopped early is kept as the performance that it was repeating" {
  var player = Player()
  _ = perform_briefly(edit player, long_e6)
  first = player.kept()
  player.organ.toggle_width(:bass)
  _ = player.replay(limit: 303, along: [9], along_at: 301)
  expect player.kept() == first and first.playing.refit == Refit()
}

test "a playing counts for a kept roll only if its notes were heard, and always does unless others came between" (
  sequels: Sequels,
) {
  var player = Player()
  var on_page = perform_briefly(edit player, long_e6)
  var kept = Map<RollId, Heard>()
  for number, sequel in [Sequel.keep] + sequels {
    match sequel {
      :keep => {
        player.recital.add_kept("{number}")
        kept["{number}"] = on_page
      }
      :play_afresh =>
        on_page = perform_briefly(edit player, [Bar { keys: [Note(10 + number)], ticks: 1 }])
      :replay(is_stopped, adds_note) => {
        limit = if is_stopped { 304 } else { 10_000 }
        along: List<Note> = if adds_note { [Note(20 + number)] } else { [] }
        heard = player.replay(limit: limit, along: along, along_at: 302)
        expect player.page().rolls_heard() == kept.keys().filter(id => kept[id] == heard)
        if not is_stopped { on_page = heard }
      }
    }
  }
}

test "a roll that only just fits can be bettered, by its playing or by the replay of that" {
  var player = Player()
  player.hold(triad, 10)
  player.hold([31], 8990)
  long = player.kept()
  player.organ.toggle_width(:bass)
  player.play_kept("Long", long)
  expect player.page().overrun() is none and player.page().rolls_heard() == ["Long"]
  best = Performance { roll: long.roll, playing: player.page().playing() }
  expect best.is_repeatable() and trial.score(best) == best.playing.score

  _ = player.replay()
  expect player.page().rolls_heard() == ["Long"] and player.kept() == best
}

test "the silence after the last note changes nothing that's kept, replayed or compared" (
  bars: Bars,
  ticks_over: i8,
  afterward: Lulls,
) {
  set_time_limit(120s)
  opening = after_triad(bars + [Bar { keys: [31], ticks: 1 }])
  rests = silences(opening)

  // The notes end within three seconds of the 90, on either side. Only two seconds of a rest count.
  length = 9000 + 2 * Int(ticks_over)
  held = opening.sum(bar => if bar.keys.is_empty() { 0 } else { bar.ticks })
  var player = Player()
  player.play(opening)
  player.hold([31], length - held - rests.sum(rest => min(rest, 200)))

  at_once = player.page().to_piece()
  player.pass(afterward + [:pause(1)])
  expect player.page().to_piece() == at_once
  expect (player.page().to_keep() is not none)
    == (length <= 9000 and rests.all(rest => rest <= 6000))
}
