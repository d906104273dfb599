import ./keyboard { Keyboard }
import ./scene/scene { Scene }

view Page() {
  <main class="dark" on.keydown={keyboard.key_down(event)} on.keyup={keyboard.key_up(event)}>
    <div class="stage">
      <Scene/>
      <header><h1>"The Riverboat Steam Organ"</h1></header>
    </div>
    <div class="console"><Keyboard/></div>
  </main>
}
