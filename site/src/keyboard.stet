// The brass keyboard, which a mouse, several fingers or a computer's keys can play.
import page
import ./key_layout { Half }
import ./rules/notes { Note }
import ./rules/verdict { judge }
import ./session

pub fn key_down(event: KeyEvent) {
  // A Mac doesn't report the keys that are let go while Command is held.
  if event.meta { session.lift_all() }
  if event.meta or event.ctrl or event.alt { return }
  note = key_layout.note_for_code(event.code) else return
  event.prevent_default()
  session.press(:key(event.code), note)
}

pub fn key_up(event: KeyEvent) { session.lift(:key(event.code)) }

pub view Keyboard() {
  <div class="keyboard" role="group" aria-label="Keyboard">
    for half in Half.all { <Keys half={half}/> }
  </div>
}

// A pointer stays with the half where it went down, but can slide to the other, which may be beside
// that one or above it.
fn note_under(event: PointerEvent) -> Note? {
  for half in Half.all {
    box = page.rect(".half.{half.name}") else panic("both halves are always drawn")
    (x, y) = ((event.client_x - box.x) / box.width, (event.client_y - box.y) / box.height)
    if half.note_at(x, y) is some(note) { return note }
  }

  none
}

view Keys(half: Half) {
  <div
    class="half {half.name}"
    style.flex-grow={half.white_keys()}
    on.pointerdown={if event.button == 0 { session.press(:pointer(event.id), note_under(event)) }}
    on.pointermove={session.slide(:pointer(event.id), note_under(event))}
    on.pointerup={session.lift(:pointer(event.id))}
    on.pointercancel={session.lift(:pointer(event.id))}
    on.contextmenu.prevent={}
  >
    for note in half.notes() { <Key half={half} note={note}/> }
  </div>
}

view Key(half: Half, note: Note) {
  live span = half.span(note)
  live verdict = judge(session.latest.voices[note])

  // A click that no pointer made comes from a screen reader.
  <button
    class="plain key"
    class.sharp={notes.is_sharp(note)}
    data-verdict={@verdict?.name}
    aria-label={notes.name(note)}
    tabindex="-1"
    style.left="{@span.0 * 100.0}%"
    style.width="{@span.1 * 100.0}%"
    on.click={if event.click_count == 0 { session.tap(note) }}
  >
    <span class="cap">{key_layout.cap(note)}</span>
    if not notes.is_sharp(note) { <small>{notes.name(note)}</small> }
  </button>
}
