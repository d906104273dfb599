import test_tabs { BoundingBox, BrowserTab, TestFile, becomes_true, css, open_blank_tab, wait }
import ./audio/synth { Cue }
import ./audio/web_audio { Speakers }

pub data FakeSpeakers { is_working: Bool = true }

pub FakeSpeakers is Speakers {
  fn prepare(self) {}
  fn wake(self) {}
  fn play(self, _cue: Cue, _gain: F64) -> Bool { @is_working }
}

// The names of the keys that are down, from the lowest up.
pub fn keys_down(tab: BrowserTab) -> List<Text> { tab.texts(css(".key[data-verdict] .cap")) }

pub fn numbers(tab: BrowserTab, selector: Str) -> List<Int> {
  tab.texts(css(selector)).map(text => text.replace(",", "").to_int() else panic("not a number"))
}

pub fn gauge(tab: BrowserTab) -> Int { numbers(tab, ".gauge .figure")[0] }

pub fn advice(tab: BrowserTab) -> Text { tab.texts(css(".advice")).join("") }

pub fn hold_for(tab: BrowserTab, keys: Str, time: Duration) {
  for key in keys.words() { tab.key_down(key) }
  wait(time)
  for key in keys.words() { tab.key_up(key) }
}

pub const triad = "z c b"
pub const c5 = "q"

// Frames are slow to simulate, and at five a second each is just twenty ticks.
pub fn fresh_page(browser: Str = "tab") -> BrowserTab {
  tab = open_blank_tab(browser: browser)
  tab.set_frame_rate(5)
  tab.visit("/")
  tab
}

pub fn hear_out(tab: BrowserTab) { expect becomes_true(2m, () => tab.count(css("dialog")) == 1) }

pub fn replay(tab: BrowserTab) {
  tab.click("Play these notes again")
  hear_out(tab)
}

pub fn tuning(tab: BrowserTab) -> Text { tab.texts(css(".tuning h3")).join("") }

// The bottleneck, its shortfall and the total.
pub fn blame(tab: BrowserTab) -> Text {
  pipe = tab.texts(css(".blame b")).join("")
  figures = tab.texts(css(".blame p")).join("").words().list().filter(word => word[0].is_digit())
  "{pipe}: {figures.reversed().join(" of ")}"
}

// Keeps the page of the log that's open.
pub fn keep_as(tab: BrowserTab, name: Str) {
  tab.click("Keep this roll")
  tab.type("Name", name)
  tab.click("Keep")
}

// Plays the triad and keeps it, and leaves the log open.
pub fn keep_triad(tab: BrowserTab, name: Str = "Triad") {
  hold_for(tab, triad, 1s)
  tab.press("shift+l")
  keep_as(tab, name)
}

// The triad, 22 seconds of silence with a drain in it, and the triad again.
pub fn keep_two_triads(tab: BrowserTab) {
  hold_for(tab, triad, 1s)
  wait(20s)
  tab.click("Drain")
  wait(2s)
  keep_triad(tab, name: "Two triads")
}

// A click that comes just after one on Close is measured, which would move the test to Chromium.
pub fn close_dialog(tab: BrowserTab) { tab.press("escape") }

pub fn open_rack(tab: BrowserTab) {
  if tab.count(css(".rack")) == 1 { return }
  if tab.count(css("dialog")) == 1 { close_dialog(tab) }
  tab.click("My rolls")
}

// Opens the rack, and gives each roll's name, best score and wide pipes.
pub fn listed(tab: BrowserTab) -> List<Text> {
  open_rack(tab)
  tab.texts(css(".rack .fact")).chunks(3).map(facts => facts.join(" | "))
}

pub fn play_from_rack(tab: BrowserTab, name: Str) {
  open_rack(tab)
  tab.click("Play {name}")
  hear_out(tab)
}

pub fn alerts(tab: BrowserTab) -> List<Text> { tab.texts(css("dialog [role=alert]")) }

pub fn new_bests(tab: BrowserTab) -> List<Text> { tab.texts(css(".new-best")) }

// Opens the log, and ticks or unticks these pipes.
pub fn toggle(tab: BrowserTab, pipes: [Str]) {
  if tab.count(css(".rack")) == 1 { close_dialog(tab) }
  if tab.count(css("dialog")) == 0 { tab.click("Read the log") }
  for pipe in pipes { tab.click("Widen the {pipe}") }
}

pub fn download(tab: BrowserTab, name: Str) -> TestFile {
  open_rack(tab)
  tab.click("Download {name}")
  tab.downloads().last() else panic("nothing was downloaded")
}

pub fn downloaded(tab: BrowserTab, name: Str) -> Text {
  file = download(tab, name)
  expect file.name == "{name}.roll.json"
  file.text()
}

// The file is being read until the test next waits.
pub fn choose_file(tab: BrowserTab, contents: [u8]) {
  open_rack(tab)
  tab.add_file("sent.json", "application/json", contents)
  tab.type(css("input[type=file]"), "sent.json")
}

pub fn open_file(tab: BrowserTab, contents: [u8]) {
  choose_file(tab, contents)
  wait(200ms)
}

pub fn edited(file: Str, from: Str, to: Str) -> Text {
  expect file.contains(from)
  file.replace(from, to)
}

pub fn phone(width: Int, height: Int, has_touch: Bool = true) -> BrowserTab {
  tab = open_blank_tab()
  if has_touch { tab.add_touch_screen() }
  tab.set_frame_rate(5)
  tab.resize(width, height)
  tab.visit("/")
  tab
}

pub type Pointer = mouse | finger

// A point in the window.
pub data Spot { x: F64, y: F64 }

pub fn middle(box: BoundingBox) -> Spot {
  Spot { x: box.x + box.width / 2.0, y: box.y + box.height / 2.0 }
}

// These press whatever is there.
pub fn put_down(tab: BrowserTab, pointer: Pointer, spot: Spot) {
  top = css(if tab.count(css("dialog")) == 0 { "main" } else { "dialog" })
  box = tab.bounding_box(top)
  (x, y) = (spot.x - box.x, spot.y - box.y)
  match pointer {
    :mouse => {
      tab.point_at(top, x, y)
      tab.pointer_down()
    }
    :finger => tab.finger_down(top, x, y)
  }
}

pub fn lift(tab: BrowserTab, pointer: Pointer) {
  if pointer == :mouse { tab.pointer_up() } else { tab.finger_up() }
}

pub fn press(tab: BrowserTab, pointer: Pointer, spot: Spot) {
  put_down(tab, pointer, spot)
  lift(tab, pointer)
}
