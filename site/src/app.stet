import ./keyboard { Keyboard }

view Page() {
  <main class="dark" on.keydown={keyboard.key_down(event)} on.keyup={keyboard.key_up(event)}>
    <div class="stage"><h1>"The Riverboat Steam Organ"</h1></div>
    <div class="console"><Keyboard/></div>
  </main>
}
