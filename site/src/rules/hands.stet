// Which valves the player is holding open.
import ./notes { Note }

// A valve's spring takes this long to shut it, so even the quickest tap makes a sound.
const shortest_note_ticks = 10

pub type Finger = key(code: Text) | pointer(id: Int)

pub type Hands { held: Map<Finger, Note> = Map(), ticks_to_shut: Map<Note, Int> = Map() }

pub fn Hands.new() -> Hands { Hands {} }

// A finger that's already down slides to the new note.
pub fn Hands.press(edit self, finger: Finger, note: Note) {
  if @held.get(finger) == note { return }
  @held[finger] = note
  @tap(note)
}

pub fn Hands.tap(edit self, note: Note) { @ticks_to_shut[note] = shortest_note_ticks }

pub fn Hands.lift(edit self, finger: Finger) { _ = @held.swap_remove(finger) }

// Returns the valves that are open for this tick. A note may be listed more than once.
pub fn Hands.tick(edit self) -> List<Note> {
  open = @held.values() + @ticks_to_shut.keys()
  for _, edit ticks in @ticks_to_shut { ticks -= 1 }
  @ticks_to_shut.retain((_, ticks) => ticks > 0)
  open
}
