import ./bottleneck { Shortfalls }
import ./log { Chord, Overrun, Stroke }
import ./pipes { Refit }
import ./trial
import ./verdict { Verdict }

// Each of these is played for up to a quarter of a second. With no notes it's a rest.
type Keys = List<Note> where it.size <= 4
data Beat { keys: Keys, ticks: u8 }
type Beats = List<Beat> where it.size <= 4

// The valves that were open in each tick.
type Heard = List<List<Note>>

fn listen(edit recital: Recital, edit organ: Organ, edit heard: Heard, held: [Note]) {
  voices = recital.tick(edit organ, held).voices
  heard.push(List.filled_by(voices.size, note => Note(note)).filter(note => voices[note] != :shut))
}

fn without_last_rest(take heard: Heard) -> Heard {
  while heard.last() is some(open) and open.is_empty() { _ = heard.pop() }
  heard
}

// Plays a chord that sags and then the beats, and returns what a replay of them should sound like.
fn perform(edit recital: Recital, edit organ: Organ, beats: [Beat]) -> Heard {
  var heard: Heard = List.filled(300, [])
  for _ in 0..5 { listen(edit recital, edit organ, edit heard, [0, 4, 7]) }
  for beat in beats {
    for _ in 0..=beat.ticks / 10 { listen(edit recital, edit organ, edit heard, beat.keys) }
  }

  recital.finish()
  without_last_rest(heard)
}

// Replays the page until the roll runs out or `limit` ticks have gone by. The player holds `along`
// for the one tick `along_at`.
fn replay(
  edit recital: Recital,
  edit organ: Organ,
  limit: Int = 10_000,
  along: [Note] = [],
  along_at: Int = 0,
) -> Heard {
  var heard: Heard = []
  recital.play_again(edit organ)
  while heard.size < limit and not recital.has_roll_run_out() {
    listen(edit recital, edit organ, edit heard, if heard.size == along_at { along } else { [] })
  }

  recital.finish()
  without_last_rest(heard)
}

// A replay that's stopped this many ticks before its last note would have ended.
data Interruption { ticks_early: u8, along: Keys, along_ticks_earlier: u8 }
type Interruptions = List<Interruption> where it.size <= 3

test "however its replays are broken off, every note of a performance can still be heard" (
  beats: Beats,
  interruptions: Interruptions,
) {
  var recital = Recital(), organ = Organ()
  performed = perform(edit recital, edit organ, beats)
  for stop in interruptions {
    limit = performed.size - 1 - stop.ticks_early / 4
    along_at = limit - 1 - stop.along_ticks_earlier / 4
    _ = replay(edit recital, edit organ, limit: limit, along: stop.along, along_at: along_at)
  }

  expect replay(edit recital, edit organ) == performed
}

test "a replay is compared with last time just when the very same notes were heard" (
  beats: Beats,
  ticks_early: i8,
  along: Keys,
  along_ticks_earlier: u8,
) {
  var recital = Recital(), organ = Organ()
  performed = perform(edit recital, edit organ, beats)
  score = recital.page.logbook.percent_judged(:in_tune)
  expect recital.page.score_to_beat() is none

  limit = performed.size - Int(ticks_early)
  along_at = limit - Int(along_ticks_earlier)
  heard = replay(edit recital, edit organ, limit: limit, along: along, along_at: along_at)
  expect recital.page.score_to_beat()
    == if heard == performed { some(:last_time(score)) } else { none }
}

test "a replay that's stopped and then heard in full is compared with the first performance" {
  var recital = Recital(), organ = Organ()
  performed = perform(edit recital, edit organ, [Beat { keys: [28], ticks: 140 }])
  _ = replay(edit recital, edit organ, limit: 303)

  // G4 sags for its five ticks, and the other 25 of the 30 are in tune.
  expect replay(edit recital, edit organ, along: [28], along_at: 310) == performed
  expect recital.page.score_to_beat() == :last_time(83)
}

// Whatever can happen to the organ while no key is down.
type Lull = stoke | drain | pause(PauseTicks)
type PauseTicks = Int where 0 <= it <= 6100
type Lulls = List<Lull> where it.size <= 4

fn pass(edit recital: Recital, edit organ: Organ, lulls: [Lull]) {
  for lull in lulls {
    match lull {
      :stoke => recital.attend(edit organ, :stoke)
      :drain => recital.attend(edit organ, :drain)
      :pause(ticks) => for _ in 0..ticks { _ = recital.tick(edit organ, []) }
    }
  }
}

data Findings {
  tuning: List<Int>,
  shortfalls: Shortfalls,
  chords: List<Chord>,
  notes: List<Stroke>,
}

fn findings(recital: Recital) -> Findings {
  log = recital.page.logbook
  Findings {
    tuning: Verdict.all.map(verdict => log.ticks_judged(verdict)),
    shortfalls: log.shortfalls,
    chords: log.biggest_chords(),
    notes: log.strokes,
  }
}

// Keys that are held after some chores and pauses.
data Move { lulls: Lulls, beat: Beat }
type Moves = List<Move> where it.size <= 3

// Plays a chord that sags and then the moves, and returns the longest silence between two notes.
fn improvise(edit recital: Recital, edit organ: Organ, moves: [Move]) -> Int {
  var silence = 0, longest = 0
  _ = recital.tick(edit organ, [0, 4, 7])
  for move in moves {
    pass(edit recital, edit organ, move.lulls)
    for _ in 0..=move.beat.ticks / 10 { _ = recital.tick(edit organ, move.beat.keys) }
    silence += move.lulls.sum(lull => if lull is :pause(ticks) { ticks } else { 0 })
    if move.beat.keys.is_empty() {
      silence += Int(move.beat.ticks) / 10 + 1
    } else {
      longest = max(longest, silence)
      silence = 0
    }
  }

  recital.finish()
  longest
}

test "with the same pipes, a replay that's left alone finds just what was found last time" (
  wide: Pipe?,
  before: Lulls,
  moves: Moves,
  while_reading: Lulls,
) {
  var recital = Recital(), organ = Organ()
  if wide is some(pipe) { organ.toggle_width(pipe) }
  pass(edit recital, edit organ, before)
  if improvise(edit recital, edit organ, moves) > 6000 {
    // This one can't be put back, but its replay is a performance that can.
    _ = replay(edit recital, edit organ)
    expect recital.page.replayed_overrun() == :long_silence
  }

  last_time = findings(recital)

  // The second time around it's a replay of a replay.
  for _ in 0..2 {
    pass(edit recital, edit organ, while_reading)
    _ = replay(edit recital, edit organ)
    expect findings(recital) == last_time
  }
}

type Touch = stoke | drain | key | stop

test "the organ waits through the leader, until the player does something to it" {
  touch = each(Touch.stoke, Touch.drain, Touch.key, Touch.stop)
  var recital = Recital(), organ = Organ()
  pass(edit recital, edit organ, [:stoke, :pause(90)])
  start = organ.condition()
  _ = perform(edit recital, edit organ, [])
  pass(edit recital, edit organ, [:drain, :pause(2000)])

  recital.play_again(edit organ)
  put_back = copy organ
  pass(edit recital, edit organ, [:pause(200)])
  expect organ == put_back and organ.condition() == start

  match touch {
    :stoke => recital.attend(edit organ, :stoke)
    :drain => recital.attend(edit organ, :drain)
    :key => _ = recital.tick(edit organ, [9])
    :stop => recital.finish()
  }

  var running = copy organ
  for _ in 0..50 { expect recital.tick(edit organ, []) == running.tick([]) }
  expect organ == running
}

test "a chore that can't be done doesn't end the organ's wait" {
  chore = each(Chore.stoke, Chore.drain)
  var recital = Recital(), organ = Organ()
  recital.attend(edit organ, chore)
  start = organ.condition()
  _ = perform(edit recital, edit organ, [])

  recital.play_again(edit organ)
  recital.attend(edit organ, chore)
  for _ in 0..300 { _ = recital.tick(edit organ, []) }
  expect organ.condition() == start
}

test "a tune starts from the organ as it is, and doesn't keep it waiting" {
  var recital = Recital(), organ = Organ()
  _ = perform(edit recital, edit organ, [])
  recital.play_again(edit organ)
  var running = copy organ
  recital.play_tune(:daisy)
  for _ in 0..300 { expect recital.tick(edit organ, []) == running.tick([]) }
  expect organ == running
}

// Replays the page, and returns the ticks of the roll in which the fire door opened. The player
// stokes just before each of the ticks in `stoking`.
fn door_openings(edit recital: Recital, edit organ: Organ, stoking: [Int] = []) -> List<Int> {
  var openings = List<Int>()
  recital.play_again(edit organ)
  while not recital.has_roll_run_out() {
    (at, coal) = (recital.position, organ.fire.coal)
    if stoking.has(at) { recital.attend(edit organ, :stoke) }
    _ = recital.tick(edit organ, [])
    if organ.fire.coal > coal { openings.push(at) }
  }

  recital.finish()
  openings
}

// Holds C5 for two seconds and rests for one, and stokes just before each of these ticks.
fn hold_and_stoke(edit recital: Recital, edit organ: Organ, stoking: [Int]) {
  for at in 0..300 {
    if stoking.has(at) { recital.attend(edit organ, :stoke) }
    _ = recital.tick(edit organ, if at < 200 { [12] } else { [] })
  }

  recital.finish()
}

test "a replay repeats the stokes that took effect before its last note ended, and no others" {
  (stoking, repeated) =
    each(([10, 59, 60], [310, 360]), ([1, 2, 199], [301, 499]), ([5, 200, 250], [305]))
  var recital = Recital(), organ = Organ()
  hold_and_stoke(edit recital, edit organ, stoking)
  expect door_openings(edit recital, edit organ) == repeated
}

test "her own stoke can crowd out a repeated one, and is then the one that's repeated" {
  var recital = Recital(), organ = Organ()
  hold_and_stoke(edit recital, edit organ, [40, 150])
  score = recital.page.logbook.percent_judged(:in_tune)
  expect door_openings(edit recital, edit organ, stoking: [320]) == [320, 450]
  expect recital.page.score_to_beat() == :last_time(score)
  expect door_openings(edit recital, edit organ) == [320, 450]
}

// What the player does in one tick of a replay, which is three times `at`.
data Meddling { at: u8, chore: Chore?, keys: Keys }
type Meddlings = List<Meddling> where it.size <= 4

test "a replay that's played along with is a performance like any other" (
  moves: Moves,
  meddlings: Meddlings,
  held_throughout: Note?,
) {
  var recital = Recital(), organ = Organ()
  _ = improvise(edit recital, edit organ, moves)
  recital.play_again(edit organ)
  while not recital.has_roll_run_out() {
    var held: List<Note> = if held_throughout is some(note) { [note] } else { [] }
    for meddling in meddlings.filter(meddling => 3 * Int(meddling.at) == recital.position) {
      if meddling.chore is some(chore) { recital.attend(edit organ, chore) }
      held += meddling.keys
    }

    _ = recital.tick(edit organ, held)
  }

  recital.finish()
  last_time = findings(recital)
  expect recital.page.to_keep() is some(kept) and kept.is_repeatable()
  _ = replay(edit recital, edit organ)
  expect findings(recital) == last_time
}

test "a silence is heard for two seconds at most, and the organ goes through all of it" {
  silence = each(199, 200, 201, 6000)
  var recital = Recital(), organ = Organ()
  for at in 0..=silence + 1 {
    if at == silence - 60 { recital.attend(edit organ, :stoke) }
    _ = recital.tick(edit organ, if 0 < at <= silence { [] } else { [12] })
  }

  at_the_end = organ.condition()
  recital.finish()
  expect recital.page.to_keep() is some(kept) and kept.is_repeatable()
  heard = replay(edit recital, edit organ, limit: 302 + min(silence, 200))
  rest: Heard = List.filled(min(silence, 200), [])
  expect heard[300..] == [[12]] + rest + [[12]]
  expect organ.condition() == at_the_end
}

test "a performance that overran is replayed on the organ as it is, with no chores and no score" {
  (overrun, held, silence) = each((Overrun.too_long, 9000, 100), (Overrun.long_silence, 1, 6001))
  var recital = Recital(), organ = Organ()
  for _ in 0..held { _ = recital.tick(edit organ, [31]) }
  recital.attend(edit organ, :drain)
  for _ in 0..silence { _ = recital.tick(edit organ, []) }
  _ = recital.tick(edit organ, [31])
  recital.finish()

  // It's the same after a replay that was stopped early.
  for limit in [301, 10_000] {
    expect recital.page.to_keep() is none and recital.page.overrun() == overrun
    var running = copy organ
    for open in replay(edit recital, edit organ, limit: limit) { _ = running.tick(open) }
    if limit > 301 {
      for _ in 0..60 { _ = running.tick([]) }
    }

    expect organ == running
    expect recital.page.replayed_overrun() == overrun and recital.page.score_to_beat() is none
  }
}

fn is_true_to_its_score(performance: Performance) -> Bool {
  trial.score(performance) == performance.playing.score
}

test "a page is kept with the pipes that it was played on, and gives its score again on them" (
  wide: Pipe?,
  ticked_later: Pipe,
  before: Lulls,
  moves: Moves,
) {
  var recital = Recital(), organ = Organ()
  if wide is some(pipe) { organ.toggle_width(pipe) }
  refit = organ.refit
  pass(edit recital, edit organ, before)

  // One with too long a silence can't be kept, but its replay can.
  if improvise(edit recital, edit organ, moves) > 6000 { _ = replay(edit recital, edit organ) }
  organ.toggle_width(ticked_later)
  best = recital.page.to_keep() else panic("it can't be kept")
  expect best.playing.refit == refit
  expect best.playing.score == recital.page.logbook.percent_judged(:in_tune)
  expect is_true_to_its_score(best) and best.is_repeatable()

  // It's played on another day, on an organ that has been through something else.
  var later = Recital(), other = Organ()
  _ = improvise(edit later, edit other, moves.reversed())
  other.fit(refit)
  later.play_kept(edit other, KeptRoll { id: "a", name: "Mine", best })
  while not later.has_roll_run_out() { _ = later.tick(edit other, []) }
  expect findings(later) == findings(recital) and later.page.title == "Mine"
}

test "a replay that was stopped early is kept as the performance that it was repeating" {
  var recital = Recital(), organ = Organ()
  _ = perform(edit recital, edit organ, [Beat { keys: [28], ticks: 140 }])
  first = recital.page.to_keep()
  organ.toggle_width(:bass)
  _ = replay(edit recital, edit organ, limit: 303, along: [9], along_at: 301)
  expect recital.page.to_keep() == first and first?.playing.refit == Refit()
}

// What's done next with the log's page. A stop comes before the last note has ended.
type Sequel = keep | replay(is_stopped: Bool, adds_note: Bool) | play_afresh
type Sequels = List<Sequel> where it.size <= 6

test "a playing counts for a kept roll only if its notes were heard, and always does unless others came between" (
  sequels: Sequels,
) {
  var recital = Recital(), organ = Organ()
  var on_page = perform(edit recital, edit organ, [Beat { keys: [28], ticks: 140 }])
  var kept = Map<RollId, Heard>()
  for number, sequel in [Sequel.keep] + sequels {
    match sequel {
      :keep => {
        recital.add_kept("{number}")
        kept["{number}"] = on_page
      }
      :play_afresh =>
        on_page = perform(edit recital, edit organ, [Beat { keys: [Note(10 + number)], ticks: 0 }])
      :replay(is_stopped, adds_note) => {
        limit = if is_stopped { 304 } else { 10_000 }
        along: List<Note> = if adds_note { [Note(20 + number)] } else { [] }
        heard = replay(edit recital, edit organ, limit: limit, along: along, along_at: 302)
        expect recital.page.rolls_heard() == kept.keys().filter(id => kept[id] == heard)
        if not is_stopped { on_page = heard }
      }
    }
  }
}

test "a roll that only just fits can be bettered, by its playing or by the replay of that" {
  var recital = Recital(), organ = Organ()
  for at in 0..9000 {
    _ = recital.tick(edit organ, if at < 10 { [0, 4, 7] } else { [31] })
  }

  kept = KeptRoll { id: "a", name: "Long", best: recital.page.to_keep() else panic("too long") }
  organ.toggle_width(:bass)
  recital.play_kept(edit organ, kept)
  while not recital.has_roll_run_out() { _ = recital.tick(edit organ, []) }
  expect recital.page.overrun() is none and recital.page.rolls_heard() == ["a"]
  best = Performance { roll: kept.best.roll, playing: recital.page.playing() }
  expect best.is_repeatable() and is_true_to_its_score(best)

  _ = replay(edit recital, edit organ)
  expect recital.page.rolls_heard() == ["a"] and recital.page.to_keep() == best
}

test "the silence after the last note changes nothing that's kept, replayed or compared" (
  moves: Moves,
  ticks_over: i8,
  afterward: Lulls,
) {
  set_time_limit(120s)
  var recital = Recital(), organ = Organ()

  // The notes end within three seconds of the 90, on either side. Only two seconds of a rest count.
  length = 9000 + 2 * Int(ticks_over)
  var played = 1, rest = 0, longest_rest = 0
  _ = recital.tick(edit organ, [0, 4, 7])
  for move in moves + [Move { lulls: [], beat: Beat { keys: [31], ticks: 0 } }] {
    pass(edit recital, edit organ, move.lulls)
    rest += move.lulls.sum(lull => if lull is :pause(ticks) { ticks } else { 0 })
    if move.beat.keys.is_empty() { continue }
    _ = recital.tick(edit organ, move.beat.keys)
    (played, longest_rest, rest) = (played + min(rest, 200) + 1, max(longest_rest, rest), 0)
  }

  for _ in played..length { _ = recital.tick(edit organ, [31]) }
  at_once = recital.page.to_piece()
  pass(edit recital, edit organ, afterward + [:pause(1)])
  expect recital.page.to_piece() == at_once
  expect (recital.page.to_keep() is not none) == (length <= 9000 and longest_rest <= 6000)
}

test "an organ that waits with its cocks open offers two thirds of its 85 psi" {
  var recital = Recital(), organ = Organ()
  recital.attend(edit organ, :drain)
  for _ in 0..200 { _ = recital.tick(edit organ, [0, 4, 7]) }
  recital.finish()
  pass(edit recital, edit organ, [:pause(1000)])
  recital.play_again(edit organ)
  for _ in 0..300 { expect recital.tick(edit organ, []).supply == 566 }
}
