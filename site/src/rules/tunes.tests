import ./log { Logbook }
import ./organ { Organ }
import ./pipes { Pipe }

// A careful engineer stokes whenever the roll is about to rest for long enough.
fn perform(tune: Tune, is_careful: Bool, wide: [Pipe]) -> Logbook {
  var organ = Organ(), log = Logbook()
  for pipe in wide { organ.toggle_width(pipe) }
  roll = tune.roll()
  for tick in 0..roll.ticks {
    open = roll.open_at(tick)
    if is_careful and open.is_empty() and roll.open_at(tick + 20).is_empty() { _ = organ.stoke() }
    log.record(organ.tick(open))
  }

  log
}

test "each tune strains a different pipe" {
  expect Tune.all.map(tune => perform(tune, true, []).shortfalls.bottleneck())
    == [some(:midship), some(:aft), some(:main)]
}

test "every tune rewards stoking between phrases" {
  tune = each(Tune.susanna, Tune.daisy, Tune.river)
  neglected = perform(tune, false, []).percent_judged(:in_tune)
  expect neglected < 70 and perform(tune, true, []).percent_judged(:in_tune) >= 80
}

test "widening the bottleneck does more for a hard tune than widening any other pipe" {
  tune = each(Tune.daisy, Tune.river)
  worst = perform(tune, true, []).shortfalls.bottleneck()
  expect Pipe.all.max_by(pipe => perform(tune, true, [pipe]).percent_judged(:in_tune)) == worst
}
