// Which wide pipes are left off a roll as it's kept or bettered.
import ./bottleneck { Shortfalls }
import ./performance { Performance }
import ./pipes { Pipe, Refit }
import ./trial

// The wide pipes that have no shortfall, in the order of the log's table.
pub fn idle(refit: Refit, shortfalls: Shortfalls) -> List<Pipe> {
  claim every pipe: Pipe {
    result.has(pipe) == (refit.wide.has(pipe) and shortfalls.of_pipe(pipe) == 0)
  }

  Pipe.all.filter(pipe => refit.wide.has(pipe) and shortfalls.of_pipe(pipe) == 0)
}

// Whether any pipe could be left off. `logged` is none if the shortfalls aren't known, and then any
// wide pipe may turn out to be idle.
pub fn needs_trial(refit: Refit, logged: Shortfalls?) -> Bool {
  claim result == any pipe in refit.wide {
    if logged is some(known) { known.of_pipe(pipe) == 0 } else { true }
  }

  shortfalls = logged else return not refit.wide.is_empty()
  not idle(refit, shortfalls).is_empty()
}

// The pipes to leave off. One may have no shortfall only because it's wide, so the roll is tried
// without it. Shortfalls that aren't known are found by a trial too.
pub fn to_leave_off(played: Performance, logged: Shortfalls?) -> List<Pipe> {
  spec all_idle = idle(played.playing.refit, logged else trial.logbook(played).shortfalls)

  // Only idle pipes go. They all do if the score allows, and otherwise one does if any can.
  claim every pipe in result { all_idle.has(pipe) }
  claim if can_leave_off(played, all_idle) { result == all_idle }
  claim if result.is_empty() {
    every pipe in all_idle { not can_leave_off(played, [pipe]) }
  }

  // What's then listed gives exactly its listed score on its listed pipes.
  spec listed = played.without(result)
  claim result.is_empty() or trial.score(listed) == listed.playing.score

  pipes = idle(played.playing.refit, logged else trial.logbook(played).shortfalls)
  if pipes.is_empty() or can_leave_off(played, pipes) { return pipes }
  if pipes.size == 1 { return [] }
  if pipes.first_where(pipe => can_leave_off(played, [pipe])) is some(one) { [one] } else { [] }
}

fn can_leave_off(played: Performance, pipes: [Pipe]) -> Bool {
  trial.score(played.without(pipes)) == played.playing.score
}
