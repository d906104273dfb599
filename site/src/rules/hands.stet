// What the player has on the keys, and which valves that holds open.
import ./notes { Note }

// A valve's spring takes this long to shut it, so even the quickest tap makes a sound.
const shortest_note_ticks = 10

pub type Finger = key(code: Text) | pointer(id: Int)

// A finger that has slid off the keyboard is still down, but holds no note.
pub type Hands { held: Map<Finger, Note?> = Map(), ticks_to_shut: Map<Note, Int> = Map() }

pub fn Hands.new() -> Hands { Hands {} }

pub fn Hands.press(edit self, finger: Finger, note: Note?) {
  if @held.get(finger) == some(note) { return }
  @held[finger] = note
  if note is some(struck) { @tap(struck) }
}

// A finger that isn't down is only passing over the keys.
pub fn Hands.slide(edit self, finger: Finger, note: Note?) {
  if @held.has(finger) { @press(finger, note) }
}

pub fn Hands.tap(edit self, note: Note) { @ticks_to_shut[note] = shortest_note_ticks }

pub fn Hands.lift(edit self, finger: Finger) { _ = @held.swap_remove(finger) }

pub fn Hands.lift_all(edit self) {
  @held.clear()
  @ticks_to_shut.clear()
}

pub fn Hands.has_pointer_on_key(self) -> Bool {
  @held.any((finger, note) => finger is :pointer(_) and note is not none)
}

// Returns the valves that are open for this tick. A note may be listed more than once.
pub fn Hands.tick(edit self) -> List<Note> {
  open = @held.values().filter_map(note => note) + @ticks_to_shut.keys()
  for _, edit ticks in @ticks_to_shut { ticks -= 1 }
  @ticks_to_shut.retain((_, ticks) => ticks > 0)
  open
}
