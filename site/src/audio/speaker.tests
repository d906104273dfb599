import test_tabs { open_tab, role, wait }
import ../helpers { FakeSpeakers, keys_down }

with test_tabs, Speakers = FakeSpeakers {}

fn last_played() -> (Cue, F64) {
  call = Speakers.play.calls.last() else panic("nothing was played")
  (call.args.cue, call.args.gain)
}

test "sound starts at the first key, and follows the valves" {
  tab = open_tab("/")
  wait(100ms)
  expect Speakers.prepare.calls.size == 1 and Speakers.wake.calls.size == 0
  tab.key_down("y")
  wait(200ms)
  expect Speakers.wake.calls.size == 1
  expect last_played().0.voices.find_where(voice => voice is :speaking(_)) == 21
  tab.key_up("y")
  tab.click("Drain")
  wait(100ms)
  expect last_played().0.voices.all(voice => voice == :shut) and last_played().0.is_draining
}

test "each of the 32 keys sounds its own whistle, and no other" {
  set_time_limit(120s)
  tab = open_tab("/")
  keys = "z s x d c v g b h n j m q 2 w 3 e r 5 t 6 y 7 u i 9 o 0 p [ = ]".words().list()
  for note, key in keys {
    tab.key_down(key)
    wait(150ms)
    voices = last_played().0.voices
    expect voices[note] is :speaking(_) and voices.count(voice => voice != :shut) == 1
    tab.key_up(key)
  }
}

test "the mouse or a finger starts the sound too, going down, coming up and as a click" {
  tab = open_tab("/")
  tab.point_at("C4", 20.0, 110.0)
  tab.pointer_down()
  expect Speakers.wake.calls.size == 1
  tab.pointer_up()
  expect Speakers.wake.calls.size == 3
}

test "the slider sets the volume" {
  tab = open_tab("/")
  tab.click("Stoke")
  tab.type("Volume", "50")
  wait(50ms)
  expect last_played().1 == 0.25
}

test "a browser that can't make the sound says so, and the organ still works"
    with Speakers = FakeSpeakers { is_working: false } {
  tab = open_tab("/")
  tab.key_down("z")
  wait(100ms)
  expect tab.has_text(role(:alert), "No sound.") and keys_down(tab) == ["Z"]
}
