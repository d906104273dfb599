import test_tabs { BrowserTab, css, wait }
import ./audio/synth { Cue }
import ./audio/web_audio { Speakers }

pub data FakeSpeakers { is_working: Bool = true }

pub FakeSpeakers is Speakers {
  fn prepare(self) {}
  fn wake(self) {}
  fn play(self, _cue: Cue, _gain: F64) -> Bool { @is_working }
}

// The names of the keys that are down, from the lowest up.
pub fn keys_down(tab: BrowserTab) -> List<Text> { tab.texts(css(".key[data-verdict] .cap")) }

pub fn numbers(tab: BrowserTab, selector: Str) -> List<Int> {
  tab.texts(css(selector)).map(text => text.replace(",", "").to_int() else panic("not a number"))
}

pub fn gauge(tab: BrowserTab) -> Int { numbers(tab, ".gauge .figure")[0] }

pub fn advice(tab: BrowserTab) -> Text { tab.texts(css(".advice")).join("") }

pub fn hold_for(tab: BrowserTab, keys: Str, time: Duration) {
  for key in keys.words() { tab.key_down(key) }
  wait(time)
  for key in keys.words() { tab.key_up(key) }
}
