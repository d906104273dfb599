// The keyboard shortcuts. None is a bare letter, which a fistful of notes could hit by accident.
import widgets/shortcuts { Command }
import ./session

pub type Order = stoke | drain | read_log | read_guide

pub const commands: List<Command<Order>> = [
  Command { id: :stoke, label: "Stoke the fire", keys: "up" },
  Command { id: :drain, label: "Drain the whistles", keys: "down" },
  Command { id: :read_log, label: "Read the log", keys: "shift+l" },
  Command { id: :read_guide, label: "Read this guide", keys: "?" },
]

var listener = shortcuts.Listener()

// Returns false if the key isn't a shortcut.
pub fn obey(event: KeyEvent) -> Bool {
  order = @listener.press(event, commands) else return false
  match order {
    :stoke => session.stoke()
    :drain => session.drain()
    :read_log => session.open_log()
    :read_guide => session.show(:guide)
  }

  true
}
