import ./helpers { Player }
import ./organ { Organ }

// C5 is held for each of these spans of the log's clock.
fn is_allowed(spans: [(Int, Int)], entries: [Entry] = []) -> Bool {
  holes = spans.map(((start, end)) => Hole { note: 12, start: 300 + start, end: 300 + end })
  history = History { start: Organ().condition(), entries }
  playing = Playing { history, refit: Refit(), score: 0 }
  Performance { roll: Roll.of_holes(holes), playing }.is_repeatable()
}

fn is_allowed_in_long_note(entries: [Entry]) -> Bool { is_allowed([(0, 1000)], entries: entries) }

fn unheard(at: Int, ticks: Size) -> Entry { Entry { at, event: :unheard(ticks) } }
fn stoke(at: Int) -> Entry { Entry { at, event: :chore(:stoke) } }
fn drain(at: Int) -> Entry { Entry { at, event: :chore(:drain) } }

test "the notes start at once, run forward, rest for two seconds at most and end by 90" {
  expect is_allowed([(0, 1), (201, 9000)])
  expect not is_allowed([]) and not is_allowed([(1, 2)]) and not is_allowed([(-1, 2)])
  expect not is_allowed([(0, 0)]) and not is_allowed([(0, 9), (5, 4)])
  expect not is_allowed([(0, 9), (20, 30), (10, 15)])
  expect not is_allowed([(0, 1), (202, 203)]) and not is_allowed([(0, 9001)])
}

test "chores come in order, during the notes, and no sooner than the organ could do them" {
  expect is_allowed_in_long_note([stoke(1), drain(1), stoke(51), drain(121), stoke(999)])
  expect is_allowed_in_long_note([drain(201), unheard(201, 120), drain(201)])
  expect not is_allowed_in_long_note([stoke(0)])
  expect not is_allowed_in_long_note([stoke(1000)])
  expect not is_allowed_in_long_note([stoke(2), drain(1)])
  expect not is_allowed_in_long_note([stoke(1), stoke(50)])
  expect not is_allowed_in_long_note([drain(1), drain(120)])
  expect not is_allowed_in_long_note([drain(201), unheard(201, 119), drain(201)])
}

test "an unheard silence follows two heard seconds, and makes a minute with them at most" {
  expect is_allowed_in_long_note([unheard(201, 5800), unheard(402, 5800)])
  expect is_allowed_in_long_note([unheard(201, 5000), stoke(201), unheard(201, 800)])
  expect not is_allowed_in_long_note([unheard(201, 5801)])
  expect not is_allowed_in_long_note([unheard(201, 5000), stoke(201), unheard(201, 801)])
  expect not is_allowed_in_long_note([unheard(200, 1)])
  expect not is_allowed_in_long_note([unheard(201, 1), stoke(300), unheard(401, 1)])
  expect not is_allowed_in_long_note([unheard(201, 1), unheard(201, 1)])
}

test "a performance that goes right up to every limit is repeatable" {
  var player = Player()
  for (held, silence) in [(1, 6000), (1, 6000), (8598, 0)] {
    for at in 0..held + silence {
      player.pass([:stoke, :drain])
      _ = player.tick(if at < held { [31] } else { [] })
    }
  }

  expect player.page().logbook.ticks == 9000
  expect player.kept().is_repeatable()
}
