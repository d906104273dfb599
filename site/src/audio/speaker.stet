// Keeps the sound up with the organ, at the volume that the player has chosen.
import icons { Icon }
import ../session
import ./synth { Cue }
import ./web_audio { Speakers }

var has_failed = false
var volume = 90

task play {
  Speakers.prepare()
  loop {
    _ = await Window.next_frame()

    // The ear hears a squared slider as an even one.
    gain = (F64(@volume) / 100.0).powi(2)
    @has_failed = not Speakers.play(Cue.of_organ(session.organ, session.latest), gain)
  }
}

// A screen reader or voice control may send a click with no key or pointer before it.
task wake_on_click {
  loop {
    await Window.wait_for(["click"])
    Speakers.wake()
  }
}

pub view Volume() {
  if @has_failed {
    <span class="danger" role="alert">"No sound. It needs Web Audio, on an https address."</span>
  } else {
    <span class="volume">
      <Icon name={if @volume == 0 { icons.volume_x } else { icons.volume_2 }}/>
      <input type="range" aria-label="Volume" min="0" max="100" value={edit @volume}/>
    </span>
  }
}
