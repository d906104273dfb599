// What the page tests share for pressing a place in the window, with the mouse or a finger.
import test_tabs { BoundingBox, BrowserTab, css }

pub type Pointer = mouse | finger

// A point in the window.
pub data Spot { x: F64, y: F64 }

pub fn middle(box: BoundingBox) -> Spot {
  Spot { x: box.x + box.width / 2.0, y: box.y + box.height / 2.0 }
}

// These press whatever is there.
pub fn put_down(tab: BrowserTab, pointer: Pointer, spot: Spot) {
  top = css(if tab.count(css("dialog")) == 0 { "main" } else { "dialog" })
  box = tab.bounding_box(top)
  (x, y) = (spot.x - box.x, spot.y - box.y)
  match pointer {
    :mouse => {
      tab.point_at(top, x, y)
      tab.pointer_down()
    }
    :finger => tab.finger_down(top, x, y)
  }
}

pub fn lift(tab: BrowserTab, pointer: Pointer) {
  if pointer == :mouse { tab.pointer_up() } else { tab.finger_up() }
}

pub fn press(tab: BrowserTab, pointer: Pointer, spot: Spot) {
  put_down(tab, pointer, spot)
  lift(tab, pointer)
}
