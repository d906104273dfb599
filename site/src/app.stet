// The page: a picture of the organ, with the player's console under it.
import widgets/dialog { ConfirmDialog }
import ./audio/web_audio { Speakers, WebAudio }
import ./clicks/stray_clicks
import ./controls { Controls, Ledger }
import ./guide { Guide }
import ./keyboard { Keyboard }
import ./orders
import ./rack/my_rolls { MyRolls }
import ./rack/saved
import ./report/report { Report }
import ./rules/advice { advise }
import ./rules/units { psi }
import ./scene/scene { Scene }
import ./session

with Speakers = WebAudio {}

// Only the rack writes to the browser's storage, and it removes a roll only when she has said yes.
claim never uses Storage.set except [saved.add, saved.try_to_better, saved.leave_off, saved.remove]
claim before saved.remove(_) { dialog.confirm returned true }

fn key_down(event: KeyEvent) {
  Speakers.wake()
  if not orders.obey(event) { keyboard.key_down(event) }
}

view Page() {
  <main
    class="dark"
    on.mount={stray_clicks.listen()}
    on.keydown={key_down(event)}
    on.keyup={keyboard.key_up(event)}
    on.pointerdown={Speakers.wake()}
    on.pointerup={Speakers.wake()}
  >
    <div class="stage">
      <Scene/>
      <header>
        <h1>"The Riverboat Steam Organ"</h1>
        <p class="advice" role="status">
          {advise(session.organ, session.recital.piece is not none).text}
        </p>
        <p class="pocket-gauge">"{psi(session.organ.boiler.pressure())} psi"</p>
      </header>
    </div>
    <div class="console">
      <Controls/>
      <Keyboard/>
      <Ledger/>
    </div>
    match session.overlay {
      some(:log) => <Report/>
      some(:guide) => <Guide/>
      some(:rack) => <MyRolls/>
      none => {}
    }
    <ConfirmDialog/>
  </main>
}
