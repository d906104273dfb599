import widgets/shortcuts { Command }
import ./audio/web_audio { Speakers, WebAudio }
import ./controls { Controls, Ledger }
import ./keyboard { Keyboard }
import ./report/report { Report }
import ./rules/advice { advise }
import ./scene/scene { Scene }
import ./session

with Speakers = WebAudio {}

type Order = stoke | drain | read_log

const commands: List<Command<Order>> = [
  Command { id: :stoke, label: "Stoke the fire", keys: "up" },
  Command { id: :drain, label: "Drain the whistles", keys: "down" },
  Command { id: :read_log, label: "Read the log", keys: "l" },
]

var listener = shortcuts.Listener()

fn key_down(event: KeyEvent) {
  Speakers.wake()
  match @listener.press(event, commands) {
    some(:stoke) => session.stoke()
    some(:drain) => session.drain()
    some(:read_log) => session.open_log()
    none => keyboard.key_down(event)
  }
}

view Page() {
  <main
    class="dark"
    on.keydown={key_down(event)}
    on.keyup={keyboard.key_up(event)}
    on.pointerdown={Speakers.wake()}
    on.pointerup={Speakers.wake()}
  >
    <div class="stage">
      <Scene/>
      <header>
        <h1>"The Riverboat Steam Organ"</h1>
        <p class="advice" role="status">{advise(session.organ).text}</p>
      </header>
    </div>
    <div class="console">
      <Controls/>
      <Keyboard/>
      <Ledger/>
    </div>
    if session.is_log_open { <Report/> }
  </main>
}
