import ./helpers { Bar, Bars, Player, performance_of, triad }
import ./notes { Note }
import ./roll_file

fn for_a_second(keys: [Note]) -> List<Bar> { [Bar { keys, ticks: 100 }] }

// Holds a chord for a second. Gives the wide pipes that the log has 0 for, and those left off.
fn idle_and_left_off(keys: [Note], wide: [Pipe]) -> (List<Pipe>, List<Pipe>) {
  var player = Player(wide: wide)
  player.perform(for_a_second(keys))
  shortfalls = player.page().logbook.shortfalls
  (idle(player.page().refit, shortfalls), to_leave_off(player.kept(), shortfalls))
}

type BarsWithKeys = Bars where it.any(bar => not bar.keys.is_empty())

test "wide pipes with no shortfall are left off, in the order of the log's table" {
  expect idle_and_left_off(triad, []) == ([], [])
  expect idle_and_left_off(triad, [:bass, :treble]) == ([:treble], [:treble])
  expect idle_and_left_off(triad, [:treble, :alto]) == ([:alto, :treble], [:alto, :treble])

  // These two carry steam, and make no difference.
  expect idle_and_left_off([24, 28], [:aft, :main]) == ([:main, :aft], [:main, :aft])
}

test "a pipe with a shortfall stays, even if the score doesn't depend on it" {
  expect can_leave_off(performance_of(for_a_second(triad), wide: [:main, :bass]), [:main])
  expect idle_and_left_off(triad, [:main, :bass]) == ([], [])
}

test "a pipe with no shortfall stays if the score depends on it" {
  // This scores 95%, but 85% without the main and 67% without the midship run.
  expect idle_and_left_off([24, 28, 31], [:main, :midship]) == ([:main, :midship], [])

  // This scores 100% if the main or the treble branch is wide, and 94% if neither is.
  expect idle_and_left_off([16, 24, 28], [:main]) == ([:main], [])
  expect idle_and_left_off([16, 24, 28], [:main, :alto]) == ([:main, :alto], [:alto])
  expect idle_and_left_off([16, 24, 28], [:treble, :main]) == ([:main, :treble], [:main])
}

test "a pipe stays if the roll would give more than its listed score without it" {
  var played = performance_of(for_a_second(triad), wide: [:treble])
  played.playing.score -= 1
  expect to_leave_off(played, none) == []
}

test "whatever is played, its file opens with the same score on the pipes that remain" (
  first: Pipe,
  second: Pipe,
  bars: BarsWithKeys,
) {
  var player = Player(wide: [first, second])
  player.perform_to_keep(bars)
  page = player.page()
  left_off = to_leave_off(player.kept(), page.logbook.shortfalls)
  opened = roll_file.open(roll_file.write("Mine", player.kept().without(left_off))).performance
  expect opened.playing.score == page.logbook.percent_judged(:in_tune)
  expect opened.playing.refit.wide == page.refit.wide.filter(pipe => not left_off.has(pipe))

  // The same pipes go if the log is no longer at hand.
  expect to_leave_off(player.kept(), none) == left_off
}
