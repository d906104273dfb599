// The state of the page, and the clock that drives it.
import ./rules/hands { Finger, Hands }
import ./rules/notes { Note }
import ./rules/organ { Organ, Tick }
import ./rules/roll { Roll }
import ./rules/tunes { Tune }
import ./rules/units { ticks_per_second }

const ms_per_tick = 1000.0 / F64(ticks_per_second)

// A hidden tab gets no frames, and the organ doesn't make up for a gap that's longer than this.
const longest_frame_ms = 250.0

pub var organ = Organ()
pub var latest = first_tick()
var hands = Hands()

// The roll that's playing, and how many ticks of it have gone by.
pub var roll: Roll? = none
pub var roll_position = 0
pub var title = ""

fn first_tick() -> Tick {
  var unplayed = Organ()
  unplayed.tick([])
}

pub fn press(finger: Finger, note: Note?) { @hands.press(finger, note) }
pub fn slide(finger: Finger, note: Note?) { @hands.slide(finger, note) }
pub fn tap(note: Note) { @hands.tap(note) }
pub fn lift(finger: Finger) { @hands.lift(finger) }
pub fn lift_all() { @hands = Hands() }

pub fn stoke() { @organ.stoke() }
pub fn drain() { @organ.drain() }

pub fn play_tune(tune: Tune) {
  @roll = tune.roll()
  @roll_position = 0
  @title = tune.title
}

pub fn stop_roll() { @roll = none }

task run_organ {
  var simulated_until = await Window.next_frame()
  loop {
    now = await Window.next_frame()
    simulated_until = max(simulated_until, now - longest_frame_ms)
    while simulated_until + ms_per_tick <= now {
      tick()
      simulated_until += ms_per_tick
    }
  }
}

fn tick() {
  punched = @roll?.open_at(@roll_position) else []
  @latest = @organ.tick(@hands.tick() + punched)
  if @roll?.ticks is some(length) {
    @roll_position += 1
    if @roll_position >= length { stop_roll() }
  }
}

// A key that's let go in another window is never reported.
task release_keys {
  loop {
    await Window.wait_for(["blur"])
    lift_all()
  }
}
