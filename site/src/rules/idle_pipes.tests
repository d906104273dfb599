import ./log_page { LogPage }
import ./notes { Note }
import ./organ { Chore, Organ }
import ./recital { Recital }
import ./roll_file

// A chore, and then some keys that are held.
type Keys = List<Note> where 1 <= it.size <= 4
data Bar { chore: Chore? = none, keys: Keys, ticks: u8 = 99 }
type Bars = List<Bar> where 1 <= it.size <= 3

fn play(wide: [Pipe], bars: [Bar]) -> LogPage {
  var recital = Recital(), organ = Organ()
  for pipe in wide { organ.toggle_width(pipe) }
  for bar in bars {
    if bar.chore is some(chore) { recital.attend(edit organ, chore) }
    for _ in 0..=Int(bar.ticks) { _ = recital.tick(edit organ, bar.keys) }
  }

  recital.page
}

fn kept(page: LogPage) -> Performance { page.to_keep() else panic("it can't be kept") }

// Holds a chord for a second. Gives the wide pipes that the log has 0 for, and those left off.
fn idle_and_left_off(keys: Keys, wide: [Pipe]) -> (List<Pipe>, List<Pipe>) {
  page = play(wide, [Bar { keys }])
  (idle(page.refit, page.logbook.shortfalls), to_leave_off(kept(page), page.logbook.shortfalls))
}

test "wide pipes with no shortfall are left off, in the order of the log's table" {
  expect idle_and_left_off([0, 4, 7], []) == ([], [])
  expect idle_and_left_off([0, 4, 7], [:bass, :treble]) == ([:treble], [:treble])
  expect idle_and_left_off([0, 4, 7], [:treble, :alto]) == ([:alto, :treble], [:alto, :treble])

  // These two carry steam, and make no difference.
  expect idle_and_left_off([24, 28], [:aft, :main]) == ([:main, :aft], [:main, :aft])
}

test "a pipe with a shortfall stays, even if the score doesn't depend on it" {
  expect can_leave_off(kept(play([:main, :bass], [Bar { keys: [0, 4, 7] }])), [:main])
  expect idle_and_left_off([0, 4, 7], [:main, :bass]) == ([], [])
}

test "a pipe with no shortfall stays if the score depends on it" {
  // This scores 95%, but 85% without the main and 67% without the midship run.
  expect idle_and_left_off([24, 28, 31], [:main, :midship]) == ([:main, :midship], [])

  // This scores 100% if the main or the treble branch is wide, and 94% if neither is.
  expect idle_and_left_off([16, 24, 28], [:main]) == ([:main], [])
  expect idle_and_left_off([16, 24, 28], [:main, :alto]) == ([:main, :alto], [:alto])
  expect idle_and_left_off([16, 24, 28], [:treble, :main]) == ([:main, :treble], [:main])
}

test "a pipe stays if the roll would give more than its listed score without it" {
  var played = kept(play([:treble], [Bar { keys: [0, 4, 7] }]))
  played.playing.score -= 1
  expect to_leave_off(played, none) == []
}

test "whatever is played, its file opens with the same score on the pipes that remain" (
  first: Pipe,
  second: Pipe,
  bars: Bars,
) {
  page = play([first, second], bars)
  left_off = to_leave_off(kept(page), page.logbook.shortfalls)
  opened = roll_file.open(roll_file.write("Mine", kept(page).without(left_off))).performance
  expect opened.playing.score == page.logbook.percent_judged(:in_tune)
  expect opened.playing.refit.wide == page.refit.wide.filter(pipe => not left_off.has(pipe))

  // The same pipes go if the log is no longer at hand.
  expect to_leave_off(kept(page), none) == left_off
}
