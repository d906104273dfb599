// Drops the clicks and taps that were meant for something which has just gone from under them.
// They're caught on their way down from the window, so no control has to know about this.
import browser

const double_click_time = 500ms
const same_place_pixels = 24.0

data Click { event: browser.PointerEvent, at: MonotonicTime }

// The latest click or tap, and the latest that closed the log, the rack or the guide.
var latest: browser.PointerEvent? = none
var closing: Click? = none

// A press is judged as it goes down, and its click goes the same way, however much later it comes.
var is_press_stray = false

// An event has a phase only while it's being handled, so this does nothing if a key did the
// closing.
pub fn note_closing() {
  if @latest is some(event) and event.event_phase != event.none {
    @closing = Click { event, at: Clock.monotonic() }
  }
}

fn repeats_closing(press: browser.PointerEvent) -> Bool {
  Click { event, at } = @closing else return false
  if Clock.monotonic() - at > double_click_time { return false }
  (press.client_x - event.client_x).hypot(press.client_y - event.client_y) <= same_place_pixels
}

fn drop_if_stray(event: browser.Event) {
  if not @is_press_stray { return }
  event.prevent_default()
  event.stop_immediate_propagation()
}

fn hear_press(event: browser.PointerEvent) {
  @is_press_stray = repeats_closing(event)
  drop_if_stray(event)
}

fn hear_click(event: browser.PointerEvent) {
  // A click that no pointer made comes from a key or a screen reader.
  if event.detail == 0 { return }
  @latest = event
  drop_if_stray(event)
  @is_press_stray = false
}

pub fn listen() {
  window.on_pointerdown(event => hear_press(event), capture: true)
  window.on_mousedown(event => drop_if_stray(event), capture: true)
  window.on_touchstart(event => drop_if_stray(event), capture: true, passive: false)
  window.on_click(event => hear_click(event), capture: true)
}
