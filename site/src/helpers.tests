// What the page tests share for playing the organ and reading its log.
import test_tabs { BrowserTab, becomes_true, css, open_blank_tab, wait }
import ./audio/synth { Cue }
import ./audio/web_audio { Speakers }

pub data FakeSpeakers { is_working: Bool = true }

pub FakeSpeakers is Speakers {
  fn prepare(self) {}
  fn wake(self) {}
  fn play(self, _cue: Cue, _gain: F64) -> Bool { @is_working }
}

// The names of the keys that are down, from the lowest up.
pub fn keys_down(tab: BrowserTab) -> List<Text> { tab.texts(css(".key[data-verdict] .cap")) }

pub fn numbers(tab: BrowserTab, selector: Str) -> List<Int> {
  tab.texts(css(selector)).map(text => text.replace(",", "").to_int() else panic("not a number"))
}

pub fn gauge(tab: BrowserTab) -> Int { numbers(tab, ".gauge .figure")[0] }

pub fn advice(tab: BrowserTab) -> Text { tab.texts(css(".advice")).join("") }

pub fn hold_for(tab: BrowserTab, keys: Str, time: Duration) {
  for key in keys.words() { tab.key_down(key) }
  wait(time)
  for key in keys.words() { tab.key_up(key) }
}

pub fn tap_keys(tab: BrowserTab, keys: Str) {
  for key in keys.words() { tab.press(key) }
}

// The computer's keys for C4 E4 G4, and for C5.
pub const triad = "z c b"
pub const c5 = "q"

// Frames are slow to simulate, and at five a second each is just twenty ticks.
pub fn fresh_page(browser: Str = "tab") -> BrowserTab {
  tab = open_blank_tab(browser: browser)
  tab.set_frame_rate(5)
  tab.visit("/")
  tab
}

pub fn phone(width: Int, height: Int, has_touch: Bool = true) -> BrowserTab {
  tab = open_blank_tab()
  if has_touch { tab.add_touch_screen() }
  tab.set_frame_rate(5)
  tab.resize(width, height)
  tab.visit("/")
  tab
}

// Holds the triad for a second, and opens the log.
pub fn read_triad(tab: BrowserTab) {
  hold_for(tab, triad, 1s)
  tab.press("shift+l")
}

pub fn hear_out(tab: BrowserTab) { expect becomes_true(2m, () => tab.count(css("dialog")) == 1) }

pub fn replay(tab: BrowserTab) {
  tab.click("Play these notes again")
  hear_out(tab)
}

pub fn tuning(tab: BrowserTab) -> Text { tab.texts(css(".tuning h3")).join("") }

// The bottleneck, its shortfall and the total.
pub fn blame(tab: BrowserTab) -> Text {
  pipe = tab.texts(css(".blame b")).join("")
  figures = tab.texts(css(".blame p")).join("").words().list().filter(word => word[0].is_digit())
  "{pipe}: {figures.reversed().join(" of ")}"
}

// A click that comes just after one on Close is measured, which would move the test to Chromium.
pub fn close_dialog(tab: BrowserTab) { tab.press("escape") }

pub fn open_log(tab: BrowserTab) {
  if tab.count(css(".rack")) == 1 { close_dialog(tab) }
  if tab.count(css("dialog")) == 0 { tab.click("Read the log") }
}

// Ticks or unticks these pipes in the log, which is opened if it has to be.
pub fn toggle_widths(tab: BrowserTab, pipes: [Str]) {
  open_log(tab)
  for pipe in pipes { tab.click("Widen the {pipe}") }
}
