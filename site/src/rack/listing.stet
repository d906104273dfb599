// What "My rolls" lists. Whatever can change the saved rack while it's open calls `reload`.
import ../rules/rack { Rack }
import ../session
import ./saved

pub var rack = Rack { rolls: [], unreadable: [] }

pub fn open() {
  session.finish_page()
  session.show(:rack)
  reload()
}

// Reading every roll takes time, so it isn't done while the rack is closed.
pub fn reload() {
  if session.overlay == :rack { @rack = saved.load() }
}
