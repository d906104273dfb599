// If the mouse or a finger was on a key in the second before the log opens by itself, the log holds
// off every press, until a second passes with none or it's closed.
import browser
import ../rules/hands { Hands }
import ../rules/units { ticks_per_second }

const quiet_time = 1s

// Counts down the second after a pointer was last on a key.
type PointerMemory { ticks_left: Int = 0 }

fn PointerMemory.watch(edit self, hands: Hands) {
  if hands.has_pointer_on_key() { @ticks_left = ticks_per_second }
}

fn PointerMemory.tick(edit self, hands: Hands) {
  if @ticks_left > 0 { @ticks_left -= 1 }
  @watch(hands)
}

fn PointerMemory.was_on_key(self) -> Bool { @ticks_left > 0 }

var memory = PointerMemory {}

// While presses are held off, this is when the log opened or the last one was let go.
var quiet_since: MonotonicTime? = none

// A pointer can come and go between two ticks, so the hands are also watched whenever one lands.
pub fn watch(hands: Hands) { @memory.watch(hands) }
pub fn tick(hands: Hands) { @memory.tick(hands) }

pub fn is_holding_off() -> Bool { @quiet_since is not none }

pub fn hear_log_open_by_itself() {
  if @memory.was_on_key() { @quiet_since = Clock.monotonic() }
}

// A finger isn't the primary one if another is still down.
pub fn hear_press(press: browser.PointerEvent) {
  since = @quiet_since else return
  if Clock.monotonic() - since >= quiet_time and press.is_primary { @quiet_since = none }
}

pub fn hear_release() {
  if is_holding_off() { @quiet_since = Clock.monotonic() }
}

pub fn hear_closing() { @quiet_since = none }
