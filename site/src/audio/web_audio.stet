// The browser's speakers, behind a port so that a test can listen in.
import browser
import sound
import ./synth { Cue, Synth }

pub port Speakers {
  // Loads the synthesizer, which takes longer than a short note lasts.
  prepare()

  // A browser allows sound only after a key or a press, so each of those calls this.
  wake()

  // Returns false if this browser can't make the sound.
  play(cue: Cue, gain: F64) -> Bool
}

var context: AudioContext? = none
var unsent: (Cue, F64)? = none
var has_failed = false

pub data WebAudio {}

pub WebAudio is Speakers {
  fn prepare(self) { start() }
  fn wake(self) { resume_if_suspended() }
  fn play(self, cue: Cue, gain: F64) -> Bool { send(cue, gain) }
}

fn start() {
  if window.supports("AudioContext") { @context = AudioContext() } else { @has_failed = true }
}

fn resume_if_suspended() {
  if @context is some(started) and started.state != :running { resume(started) }
}

// A finger that's still down doesn't count as permission, so that call may never finish.
action resume(started: AudioContext) {
  restart if running

  await started.resume()
}

fn send(cue: Cue, gain: F64) -> Bool {
  @unsent = (cue, gain)
  not @has_failed
}

task feed_audio_thread {
  run while @context is not none

  started = @context else return
  rate = F64(started.sample_rate)
  var (node, synth) = await sound.keep(started, () => Synth(rate), Synth.fill, channels: 2) else {
    @has_failed = true
    return
  }

  amplifier = GainNode(started)
  node.connect(amplifier)
  amplifier.connect(started.destination)
  loop {
    await until @unsent is not none
    (cue, gain) = @unsent.take() else continue
    amplifier.gain.value = gain
    await synth.run((edit it) => it.follow(cue))
  }
}
