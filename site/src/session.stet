// The state of the page, and the clock that drives it.
import page
import worker
import ./rack/saved
import ./rules/bottleneck { Shortfalls }
import ./rules/hands { Finger, Hands }
import ./rules/idle_pipes { idle, to_leave_off }
import ./rules/notes { Note }
import ./rules/organ { Organ, Tick }
import ./rules/performance { KeptRoll, Performance }
import ./rules/pipes { Pipe, Refit }
import ./rules/recital { Recital }
import ./rules/tunes { Tune }
import ./rules/units { ticks_per_second }
import ./stray_clicks

const ms_per_tick = 1000.0 / F64(ticks_per_second)

// A hidden tab gets no frames, and the organ doesn't make up for a gap that's longer than this.
const longest_frame_ms = 250.0

pub var organ = Organ()
pub var latest = first_tick()
var hands = Hands()
pub var recital = Recital()

pub type Overlay = log | guide | rack
pub var overlay: Overlay? = none

// The rack may be open by the time that a new best loses its idle pipes, so it watches this count.
pub var bests_trimmed = 0

fn first_tick() -> Tick {
  var unplayed = Organ()
  unplayed.tick([])
}

pub fn press(finger: Finger, note: Note?) { @hands.press(finger, note) }
pub fn slide(finger: Finger, note: Note?) { @hands.slide(finger, note) }
pub fn tap(note: Note) { @hands.tap(note) }
pub fn lift(finger: Finger) { @hands.lift(finger) }
pub fn lift_all() { @hands.lift_all() }

pub fn stoke() { @recital.attend(edit @organ, :stoke) }
pub fn drain() { @recital.attend(edit @organ, :drain) }

pub fn toggle_width(pipe: Pipe) { @organ.toggle_width(pipe) }
pub fn fit(refit: Refit) { @organ.fit(refit) }

pub fn play_tune(tune: Tune) { @recital.play_tune(tune) }

pub fn play_again() {
  close_overlay()
  @recital.play_again(edit @organ)
}

pub fn play_kept(kept: KeptRoll) {
  close_overlay()
  @recital.play_kept(edit @organ, kept)
}

// The name that a roll is listed under, and the wide pipes that it didn't need.
pub data Kept { name: Text, left_off: List<Pipe> }

// Puts the log's page in the rack. The log has to stay open meanwhile, so that the page can't turn.
pub fn keep_page(typed: Str) -> Kept {
  played = @recital.page.to_keep() else panic("the log offered to keep a page that overran")
  logged = if @recital.page.is_cut_short() { none } else { some(@recital.page.logbook.shortfalls) }
  var left_off = List<Pipe>()
  if may_have_idle_pipes(played, logged) {
    // She shouldn't have to wait for a refusal.
    _ = saved.load().admit(typed)
    left_off = await choose_left_off(played, logged)
  }

  kept = saved.add(page.uuid(), typed, played.without(left_off))
  @recital.add_kept(kept.id)
  Kept { name: kept.name, left_off }
}

// Without the whole performance's log, any wide pipe may have had no shortfall.
fn may_have_idle_pipes(played: Performance, logged: Shortfalls?) -> Bool {
  not idle(played.playing.refit, logged else Shortfalls()).is_empty()
}

// Trying a long roll takes seconds, so it's done on another thread if there is one.
fn choose_left_off(played: Performance, logged: Shortfalls?) -> List<Pipe> {
  await worker.run(() => to_leave_off(played, logged)) else to_leave_off(played, logged)
}

// A roll that's stopped before its first note leaves nothing new to read.
pub fn stop_roll() {
  if @recital.is_page_finished { @recital.finish() } else { open_log() }
}

pub fn open_log() {
  finish_page()
  show(:log)
}

pub fn open_rack() {
  finish_page()
  show(:rack)
}

// A playing is offered as a best once, as its page ends, since until then a note could still be
// added.
fn finish_page() {
  ids = if @recital.is_page_finished { [] } else { @recital.page.rolls_heard() }
  @recital.finish()
  for id in ids {
    if saved.try_to_better(id, @recital.page.playing()) is some(attempt) {
      @recital.add_attempt(attempt)
    }
  }

  if not ids.is_empty() { trim_new_bests() }
}

// A new best is saved before it's tried without its idle pipes, so that closing the tab meanwhile
// can't lose it.
action trim_new_bests() {
  overlap if running

  new_bests = @recital.page.attempts.filter(attempt => attempt.outcome == :new_best)
  if new_bests.is_empty() { return }
  roll = @recital.page.replay?.piece.roll else panic("only a replay can be a new best")
  played = Performance { roll, playing: @recital.page.playing() }
  logged = @recital.page.logbook.shortfalls
  if not may_have_idle_pipes(played, logged) { return }
  left_off = await choose_left_off(played, logged)
  if left_off.is_empty() { return }
  for attempt in new_bests {
    if not saved.leave_off(attempt.id, played.playing, left_off) { continue }
    @recital.set_left_off(attempt, left_off)
    @bests_trimmed += 1
  }
}

// Any note that's held is let go, since the keyboard can't be reached behind a dialog.
pub fn show(chosen: Overlay) {
  lift_all()
  @overlay = chosen
}

pub fn close_overlay() {
  stray_clicks.note_closing()
  @overlay = none
}

task run_organ {
  var simulated_until = await Window.next_frame()
  loop {
    now = await Window.next_frame()
    simulated_until = max(simulated_until, now - longest_frame_ms)
    while simulated_until + ms_per_tick <= now {
      tick()
      simulated_until += ms_per_tick
    }
  }
}

fn tick() {
  @latest = @recital.tick(edit @organ, @hands.tick())
  if not @recital.has_roll_run_out() { return }
  stop_roll()
  if @hands.was_pointer_on_key() { stray_clicks.hold_off() }
}

// A key that's let go in another window is never reported.
task release_keys {
  loop {
    await Window.wait_for(["blur"])
    lift_all()
  }
}
