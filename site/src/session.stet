// The state of the page, and the clock that drives it.
import ./rules/hands { Finger, Hands }
import ./rules/log { Logbook }
import ./rules/notes { Note }
import ./rules/organ { Organ, Tick }
import ./rules/pipes { Pipe }
import ./rules/roll { Roll }
import ./rules/tunes { Tune }
import ./rules/units { ticks_per_second }

const ms_per_tick = 1000.0 / F64(ticks_per_second)

// A hidden tab gets no frames, and the organ doesn't make up for a gap that's longer than this.
const longest_frame_ms = 250.0

const own_title = "Your own playing"

pub var organ = Organ()
pub var latest = first_tick()
var hands = Hands()

// The roll that's playing, and how many ticks of it have gone by.
pub var roll: Roll? = none
pub var roll_position = 0

// A page of the log is finished when it's read, and the next note or roll begins a new one.
pub var logbook = Logbook()
pub var title = own_title
pub var score_to_beat: Int? = none
pub var is_log_finished = true

pub type Overlay = log | guide
pub var overlay: Overlay? = none

fn first_tick() -> Tick {
  var unplayed = Organ()
  unplayed.tick([])
}

pub fn press(finger: Finger, note: Note?) { @hands.press(finger, note) }
pub fn slide(finger: Finger, note: Note?) { @hands.slide(finger, note) }
pub fn tap(note: Note) { @hands.tap(note) }
pub fn lift(finger: Finger) { @hands.lift(finger) }
pub fn lift_all() { @hands = Hands() }

pub fn stoke() { @organ.stoke() }
pub fn drain() { @organ.drain() }

pub fn toggle_width(pipe: Pipe) { @organ.toggle_width(pipe) }

pub fn play_tune(tune: Tune) { play_roll(tune.roll(), tune.title) }

// Plays the log's notes over, so that a change to the pipes can be heard.
pub fn play_again() {
  score = @logbook.score_to_beat()
  close_overlay()
  play_roll(@logbook.to_roll(), copy @title)
  @score_to_beat = score
}

fn play_roll(take punched: Roll, heading: Str) {
  @roll = punched
  @roll_position = 0
  begin_log(heading)
}

// A roll that's stopped before its first note leaves nothing to read.
pub fn stop_roll() {
  @roll = none
  @is_log_finished = true
  if not @logbook.is_empty() { open_log() }
}

fn begin_log(heading: Str) {
  @logbook = Logbook()
  @title = heading
  @score_to_beat = none
  @is_log_finished = false
}

pub fn open_log() {
  @roll = none
  @is_log_finished = true
  show(:log)
}

// Any note that's held is let go, since the keyboard can't be reached behind a dialog.
pub fn show(chosen: Overlay) {
  lift_all()
  @overlay = chosen
}

pub fn close_overlay() { @overlay = none }

task run_organ {
  var simulated_until = await Window.next_frame()
  loop {
    now = await Window.next_frame()
    simulated_until = max(simulated_until, now - longest_frame_ms)
    while simulated_until + ms_per_tick <= now {
      tick()
      simulated_until += ms_per_tick
    }
  }
}

fn tick() {
  open = @hands.tick() + (@roll?.open_at(@roll_position) else [])
  @latest = @organ.tick(open)
  if @is_log_finished and not open.is_empty() { begin_log(own_title) }
  if not @is_log_finished { @logbook.record(@latest) }
  if @roll?.ticks is some(length) {
    @roll_position += 1
    if @roll_position >= length { stop_roll() }
  }
}

// A key that's let go in another window is never reported.
task release_keys {
  loop {
    await Window.wait_for(["blur"])
    lift_all()
  }
}
