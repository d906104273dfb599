// Saves the playing on the log's page as the best of each kept roll that it has beaten.
import ../rules/idle_pipes { needs_trial }
import ../rules/performance { Attempt, Performance }
import ../session
import ./leaving_off
import ./listing
import ./saved

pub fn offer_page() {
  for id in session.recital.page.rolls_heard() {
    attempt = saved.try_to_better(id, session.recital.page.playing()) else continue
    session.add_attempt(attempt)
  }

  new_bests = session.recital.page.attempts.filter(attempt => attempt.outcome == :new_best)
  if not new_bests.is_empty() { leave_off_idle_pipes(new_bests) }
}

// A new best is saved before it's tried without its idle pipes, so that closing the tab meanwhile
// can't lose it.
action leave_off_idle_pipes(new_bests: List<Attempt>) {
  overlap if running

  roll = session.recital.page.replay?.piece.roll else panic("only a replay can be a new best")
  played = Performance { roll, playing: session.recital.page.playing() }
  logged = session.recital.page.whole_shortfalls()
  if not needs_trial(played.playing.refit, logged) { return }
  left_off = await leaving_off.choose(played, logged)
  if left_off.is_empty() { return }
  for attempt in new_bests {
    if saved.leave_off(attempt.id, played.playing, left_off) {
      session.set_left_off(attempt, left_off)
    }
  }

  // She may have opened the rack by now.
  listing.reload()
}
