import ./bottleneck { Shortfalls }
import ./helpers { Bar, Bars, Heard, Keys, Lulls, Player, after_triad, triad }
import ./log { Chord, Overrun, Stroke }
import ./trial
import ./verdict { Verdict }

data Findings {
  tuning: List<Int>,
  shortfalls: Shortfalls,
  chords: List<Chord>,
  notes: List<Stroke>,
}

fn findings(player: Player) -> Findings {
  log = player.page().logbook
  Findings {
    tuning: Verdict.all.map(verdict => log.ticks_judged(verdict)),
    shortfalls: log.shortfalls,
    chords: log.biggest_chords(),
    notes: log.strokes,
  }
}

const short_triad: List<Bar> = [Bar { keys: triad, ticks: 5 }]

type Touch = stoke | drain | key | stop

// What the player does in one tick of a replay, which is three times `at`.
data Meddling { at: u8, chore: Chore?, keys: Keys }
type Meddlings = List<Meddling> where it.size <= 4

// Holds C5 for two seconds and rests for one, and stokes just before each of these ticks.
fn hold_and_stoke(stoking: [Int]) -> Player {
  var player = Player()
  for at in 0..300 {
    if stoking.has(at) { player.attend(:stoke) }
    _ = player.tick(if at < 200 { [12] } else { [] })
  }

  player.recital.finish()
  player
}

// Replays the page, and returns the ticks of the roll in which the fire door opened. The player
// stokes just before each of the ticks in `stoking`.
fn door_openings(edit player: Player, stoking: [Int] = []) -> List<Int> {
  var openings = List<Int>()
  player.play_again()
  while not player.recital.has_roll_run_out() {
    (at, coal) = (player.recital.position, player.organ.fire.coal)
    if stoking.has(at) { player.attend(:stoke) }
    _ = player.tick([])
    if player.organ.fire.coal > coal { openings.push(at) }
  }

  player.recital.finish()
  openings
}

test "with the same pipes, a replay that's left alone finds just what was found last time" (
  wide: Pipe?,
  before: Lulls,
  bars: Bars,
  while_reading: Lulls,
) {
  var player = Player()
  if wide is some(pipe) { player.organ.toggle_width(pipe) }
  player.pass(before)
  player.perform_to_keep(after_triad(bars))
  last_time = findings(player)

  // The second time around it's a replay of a replay.
  for _ in 0..2 {
    player.pass(while_reading)
    _ = player.replay()
    expect findings(player) == last_time
  }
}

test "a replay that's played along with is a performance like any other" (
  bars: Bars,
  meddlings: Meddlings,
  held_throughout: Note?,
) {
  var player = Player()
  player.perform(after_triad(bars))
  player.play_again()
  while not player.recital.has_roll_run_out() {
    var held: List<Note> = if held_throughout is some(note) { [note] } else { [] }
    for meddling in meddlings.filter(meddling => 3 * Int(meddling.at) == player.recital.position) {
      if meddling.chore is some(chore) { player.attend(chore) }
      held += meddling.keys
    }

    _ = player.tick(held)
  }

  player.recital.finish()
  last_time = findings(player)
  expect player.kept().is_repeatable()
  _ = player.replay()
  expect findings(player) == last_time
}

test "a page is kept with the pipes that it was played on, and gives its score again on them" (
  wide: Pipe?,
  ticked_later: Pipe,
  before: Lulls,
  bars: Bars,
) {
  var player = Player()
  if wide is some(pipe) { player.organ.toggle_width(pipe) }
  refit = player.organ.refit
  player.pass(before)
  player.perform_to_keep(after_triad(bars))
  player.organ.toggle_width(ticked_later)
  best = player.kept()
  expect best.playing.refit == refit
  expect best.playing.score == player.page().logbook.percent_judged(:in_tune)
  expect trial.score(best) == best.playing.score and best.is_repeatable()

  // It's played on another day, on an organ that has been through something else.
  var later = Player()
  later.perform(after_triad(bars.reversed()))
  later.organ.fit(refit)
  later.play_kept("Mine", best)
  expect findings(later) == findings(player) and later.page().title == "Mine"
}

test "the organ waits through the leader, until the player does something to it" {
  touch = each(Touch.stoke, Touch.drain, Touch.key, Touch.stop)
  var player = Player()
  player.pass([:stoke, :pause(90)])
  start = player.organ.condition()
  player.perform(short_triad)
  player.pass([:drain, :pause(2000)])

  player.play_again()
  put_back = copy player.organ
  player.pass([:pause(200)])
  expect player.organ == put_back and player.organ.condition() == start

  match touch {
    :stoke => player.attend(:stoke)
    :drain => player.attend(:drain)
    :key => _ = player.tick([9])
    :stop => player.recital.finish()
  }

  var running = copy player.organ
  for _ in 0..50 { expect player.tick([]) == running.tick([]) }
  expect player.organ == running
}

test "a chore that can't be done doesn't end the organ's wait" {
  chore = each(Chore.stoke, Chore.drain)
  var player = Player()
  player.attend(chore)
  start = player.organ.condition()
  player.perform(short_triad)

  player.play_again()
  player.attend(chore)
  player.pass([:pause(300)])
  expect player.organ.condition() == start
}

test "an organ that waits with its cocks open offers two thirds of its 85 psi" {
  var player = Player()
  player.perform([Bar { lulls: [:drain], keys: triad, ticks: 200 }])
  player.pass([:pause(1000)])
  player.play_again()
  for _ in 0..300 { expect player.tick([]).supply == 566 }
}

test "a tune starts from the organ as it is, and doesn't keep it waiting" {
  var player = Player()
  player.perform(short_triad)
  player.play_again()
  var running = copy player.organ
  player.recital.play_tune(:daisy)
  for _ in 0..300 { expect player.tick([]) == running.tick([]) }
  expect player.organ == running
}

test "a replay repeats the stokes that took effect before its last note ended, and no others" {
  (stoking, repeated) =
    each(([10, 59, 60], [310, 360]), ([1, 2, 199], [301, 499]), ([5, 200, 250], [305]))
  var player = hold_and_stoke(stoking)
  expect door_openings(edit player) == repeated
}

test "her own stoke can crowd out a repeated one, and is then the one that's repeated" {
  var player = hold_and_stoke([40, 150])
  score = player.page().logbook.percent_judged(:in_tune)
  expect door_openings(edit player, stoking: [320]) == [320, 450]
  expect player.page().score_to_beat() == :last_time(score)
  expect door_openings(edit player) == [320, 450]
}

test "a silence is heard for two seconds at most, and the organ goes through all of it" {
  silence = each(199, 200, 201, 6000)
  var player = Player()
  player.perform([
    Bar { keys: [12], ticks: 1 },
    Bar { lulls: [:pause(silence - 61), :stoke, :pause(61)], keys: [12], ticks: 1 },
  ])

  at_the_end = player.organ.condition()
  expect player.kept().is_repeatable()
  heard = player.replay(limit: 302 + min(silence, 200))
  rest: Heard = List.filled(min(silence, 200), [])
  expect heard[300..] == [[12]] + rest + [[12]]
  expect player.organ.condition() == at_the_end
}

test "a performance that overran is replayed on the organ as it is, with no chores and no score" {
  (overrun, held, silence) = each((Overrun.too_long, 9000, 100), (Overrun.long_silence, 1, 6001))
  var player = Player()
  player.hold([31], held)
  player.perform([Bar { lulls: [:drain, :pause(silence)], keys: [31], ticks: 1 }])

  // It's the same after a replay that was stopped early.
  for limit in [301, 10_000] {
    expect player.page().to_keep() is none and player.page().overrun() == overrun
    var running = copy player.organ
    for open in player.replay(limit: limit) { _ = running.tick(open) }
    if limit > 301 {
      for _ in 0..60 { _ = running.tick([]) }
    }

    expect player.organ == running
    expect player.page().replayed_overrun() == overrun and player.page().score_to_beat() is none
  }
}
