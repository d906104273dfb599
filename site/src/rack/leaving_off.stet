// Chooses the pipes to leave off a roll, without holding up the page.
import worker
import ../rules/bottleneck { Shortfalls }
import ../rules/idle_pipes { to_leave_off }
import ../rules/performance { Performance }
import ../rules/pipes { Pipe }

// Trying a long roll takes seconds, so it's done on another thread if there is one.
pub fn choose(played: Performance, logged: Shortfalls?) -> List<Pipe> {
  await worker.run(() => to_leave_off(played, logged)) else to_leave_off(played, logged)
}
