// Drops the clicks and taps that were meant for something which has just gone from under them.
// They're caught on their way down from the window, so no control has to know about this.
// double_click.stet and playing_along.stet each have a rule for which presses those are.
import browser
import ./double_click
import ./playing_along

// A press is called a stray as it goes down, and its click goes the same way, however late it is.
var is_press_stray = false

pub fn listen() {
  window.on_pointerdown(event => hear_press(event), capture: true)
  window.on_mousedown(event => drop_if_stray(event), capture: true)
  window.on_touchstart(event => hear_touch(event), capture: true, passive: false)
  window.on_pointerup(_ => playing_along.hear_release(), capture: true)
  window.on_pointercancel(_ => playing_along.hear_release(), capture: true)
  window.on_click(event => hear_click(event), capture: true)
}

// A log that holds off presses also drops one that's already down.
pub fn hear_log_open_by_itself() {
  playing_along.hear_log_open_by_itself()
  if playing_along.is_holding_off() { @is_press_stray = true }
}

// The log, the rack or the guide is being closed.
pub fn hear_closing() {
  playing_along.hear_closing()
  double_click.hear_closing()
}

fn hear_press(event: browser.PointerEvent) {
  playing_along.hear_press(event)
  @is_press_stray = playing_along.is_holding_off() or double_click.is_second_press(event)
  drop_if_stray(event)
}

// The volume slider moves as soon as it's touched. A log that holds off taps can still be scrolled.
fn hear_touch(event: TouchEvent) {
  if not playing_along.is_holding_off() { drop_if_stray(event) }
}

fn hear_click(event: browser.PointerEvent) {
  // A click that no pointer made comes from a key or a screen reader.
  if event.detail == 0 { return }
  double_click.hear_click(event)
  drop_if_stray(event)
  @is_press_stray = false
}

fn drop_if_stray(event: browser.Event) {
  if not @is_press_stray { return }
  event.prevent_default()
  event.stop_immediate_propagation()
}
