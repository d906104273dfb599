// Which valves the player is holding open.
import ./notes { Note }
import ./units { ticks_per_second }

// A valve's spring takes this long to shut it, so even the quickest tap makes a sound.
const shortest_note_ticks = 10

pub type Finger = key(code: Text) | pointer(id: Int)

// A finger that has slid off the keyboard is still down, but holds no note. `pointer_ticks` counts
// down the second after a pointer was last on a key.
pub type Hands {
  held: Map<Finger, Note?> = Map(),
  ticks_to_shut: Map<Note, Int> = Map(),
  pointer_ticks: Int = 0,
}

pub fn Hands.new() -> Hands { Hands {} }

pub fn Hands.press(edit self, finger: Finger, note: Note?) {
  if @held.get(finger) == some(note) { return }
  @held[finger] = note
  if note is some(struck) { @tap(struck) }
  @note_pointers()
}

// A finger that isn't down is only passing over the keys.
pub fn Hands.slide(edit self, finger: Finger, note: Note?) {
  if @held.has(finger) { @press(finger, note) }
}

pub fn Hands.tap(edit self, note: Note) { @ticks_to_shut[note] = shortest_note_ticks }

pub fn Hands.lift(edit self, finger: Finger) { _ = @held.swap_remove(finger) }

pub fn Hands.lift_all(edit self) {
  @held.clear()
  @ticks_to_shut.clear()
}

// Whether the mouse, or a finger on the screen, has been on a key in the last second.
pub fn Hands.was_pointer_on_key(self) -> Bool { @pointer_ticks > 0 }

fn Hands.note_pointers(edit self) {
  if @held.any((finger, note) => finger is :pointer(_) and note is not none) {
    @pointer_ticks = ticks_per_second
  }
}

// Returns the valves that are open for this tick. A note may be listed more than once.
pub fn Hands.tick(edit self) -> List<Note> {
  open = @held.values().filter_map(note => note) + @ticks_to_shut.keys()
  for _, edit ticks in @ticks_to_shut { ticks -= 1 }
  @ticks_to_shut.retain((_, ticks) => ticks > 0)
  if @pointer_ticks > 0 { @pointer_ticks -= 1 }
  @note_pointers()
  open
}
