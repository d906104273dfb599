// The state of the page, and the clock that drives it.
import ./clicks/playing_along
import ./clicks/stray_clicks
import ./rack/bettering
import ./rules/hands { Finger, Hands }
import ./rules/notes { Note }
import ./rules/organ { Organ, Tick }
import ./rules/performance { Attempt, KeptRoll, RollId }
import ./rules/pipes { Pipe, Refit }
import ./rules/recital { Recital }
import ./rules/tunes { Tune }
import ./rules/units { ticks_per_second }

const ms_per_tick = 1000.0 / F64(ticks_per_second)

// A hidden tab gets no frames, and the organ doesn't make up for a gap that's longer than this.
const longest_frame_ms = 250.0

pub var organ = Organ()
pub var latest = first_tick()
var hands = Hands()
pub var recital = Recital()

pub type Overlay = log | guide | rack
pub var overlay: Overlay? = none

fn first_tick() -> Tick {
  var unplayed = Organ()
  unplayed.tick([])
}

pub fn press(finger: Finger, note: Note?) {
  @hands.press(finger, note)
  playing_along.watch(@hands)
}

pub fn slide(finger: Finger, note: Note?) {
  @hands.slide(finger, note)
  playing_along.watch(@hands)
}

pub fn tap(note: Note) { @hands.tap(note) }
pub fn lift(finger: Finger) { @hands.lift(finger) }
pub fn lift_all() { @hands.lift_all() }

pub fn stoke() { @recital.attend(edit @organ, :stoke) }
pub fn drain() { @recital.attend(edit @organ, :drain) }

pub fn toggle_width(pipe: Pipe) { @organ.toggle_width(pipe) }
pub fn fit(refit: Refit) { @organ.fit(refit) }

pub fn play_tune(tune: Tune) { @recital.play_tune(tune) }

pub fn play_again() {
  close_overlay()
  @recital.play_again(edit @organ)
}

pub fn play_kept(kept: KeptRoll) {
  close_overlay()
  @recital.play_kept(edit @organ, kept)
}

// The log's page says what the rack has made of it.
pub fn add_kept(id: RollId) { @recital.add_kept(id) }
pub fn add_attempt(attempt: Attempt) { @recital.add_attempt(attempt) }
pub fn set_left_off(attempt: Attempt, pipes: [Pipe]) { @recital.set_left_off(attempt, pipes) }

// A roll that's stopped before its first note leaves nothing new to read.
pub fn stop_roll() {
  if @recital.is_page_finished { @recital.finish() } else { open_log() }
}

pub fn open_log() {
  finish_page()
  show(:log)
}

// A playing is offered as a best once, as its page ends. Until then a note could still be added.
pub fn finish_page() {
  was_finished = @recital.is_page_finished
  @recital.finish()
  if not was_finished { bettering.offer_page() }
}

// Any note that's held is let go, since the keyboard can't be reached behind a dialog.
pub fn show(chosen: Overlay) {
  lift_all()
  @overlay = chosen
}

pub fn close_overlay() {
  stray_clicks.hear_closing()
  @overlay = none
}

task run_organ {
  var simulated_until = await Window.next_frame()
  loop {
    now = await Window.next_frame()
    simulated_until = max(simulated_until, now - longest_frame_ms)
    while simulated_until + ms_per_tick <= now {
      tick()
      simulated_until += ms_per_tick
    }
  }
}

fn tick() {
  @latest = @recital.tick(edit @organ, @hands.tick())
  playing_along.tick(@hands)
  if not @recital.has_roll_run_out() { return }
  stop_roll()
  stray_clicks.hear_log_open_by_itself()
}

// A key that's let go in another window is never reported.
task release_keys {
  loop {
    await Window.wait_for(["blur"])
    lift_all()
  }
}
