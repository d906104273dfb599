// Drops the clicks and taps that were meant for something which has just gone from under them.
// They're caught on their way down from the window, so no control has to know about this.
import browser

const double_click_time = 500ms
const same_place_pixels = 24.0
const quiet_time = 1s

data Click { event: browser.PointerEvent, at: MonotonicTime }

// The latest click or tap, and the latest that closed the log, the rack or the guide.
var latest: browser.PointerEvent? = none
var closing: Click? = none

// While presses are held off, this is when the last one was let go.
var quiet_since: MonotonicTime? = none

// A press is judged as it goes down, and its click goes the same way, however much later it comes.
var is_press_stray = false

// Drops any press that's down, and all others until a second passes with none or the log is closed.
pub fn hold_off() {
  @quiet_since = Clock.monotonic()
  @is_press_stray = true
}

pub fn note_closing() {
  @quiet_since = none

  // An event has a phase only while it's being handled, so it has none if a key did the closing.
  if @latest is some(event) and event.event_phase != event.none {
    @closing = Click { event, at: Clock.monotonic() }
  }
}

// A finger isn't the primary one if another is still down.
fn is_held_off(press: browser.PointerEvent) -> Bool {
  since = @quiet_since else return false
  Clock.monotonic() - since < quiet_time or not press.is_primary
}

fn repeats_closing(press: browser.PointerEvent) -> Bool {
  Click { event, at } = @closing else return false
  if Clock.monotonic() - at > double_click_time { return false }
  (press.client_x - event.client_x).hypot(press.client_y - event.client_y) <= same_place_pixels
}

fn drop_if_stray(event: browser.Event) {
  if not @is_press_stray { return }
  event.prevent_default()
  event.stop_immediate_propagation()
}

fn hear_press(event: browser.PointerEvent) {
  if not is_held_off(event) { @quiet_since = none }
  @is_press_stray = @quiet_since is not none or repeats_closing(event)
  drop_if_stray(event)
}

// The volume slider moves as soon as it's touched. A log that holds off taps can still be scrolled.
fn hear_touch(event: TouchEvent) {
  if @quiet_since is none { drop_if_stray(event) }
}

fn hear_release() {
  if @quiet_since is not none { @quiet_since = Clock.monotonic() }
}

fn hear_click(event: browser.PointerEvent) {
  // A click that no pointer made comes from a key or a screen reader.
  if event.detail == 0 { return }
  @latest = event
  drop_if_stray(event)
  @is_press_stray = false
}

pub fn listen() {
  window.on_pointerdown(event => hear_press(event), capture: true)
  window.on_mousedown(event => drop_if_stray(event), capture: true)
  window.on_touchstart(event => hear_touch(event), capture: true, passive: false)
  window.on_pointerup(_ => hear_release(), capture: true)
  window.on_pointercancel(_ => hear_release(), capture: true)
  window.on_click(event => hear_click(event), capture: true)
}
