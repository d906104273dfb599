// When a click or tap closes the log, the rack or the guide, a second one in the same place within
// half a second is a stray.
import browser

const double_click_time = 500ms
const same_place_pixels = 24.0

data Click { event: browser.PointerEvent, at: MonotonicTime }

// The latest click or tap, and the latest that closed something.
var latest: browser.PointerEvent? = none
var closing: Click? = none

pub fn hear_click(event: browser.PointerEvent) { @latest = event }

pub fn hear_closing() {
  // An event has a phase only while it's being handled, so it has none if a key did the closing.
  if @latest is some(event) and event.event_phase != event.none {
    @closing = Click { event, at: Clock.monotonic() }
  }
}

pub fn is_second_press(press: browser.PointerEvent) -> Bool {
  Click { event, at } = @closing else return false
  if Clock.monotonic() - at > double_click_time { return false }
  (press.client_x - event.client_x).hypot(press.client_y - event.client_y) <= same_place_pixels
}
