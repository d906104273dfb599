// What the page tests share for keeping rolls, and for the rack and its files.
import test_tabs { BrowserTab, TestFile, css, wait }
import ../helpers { close_dialog, hear_out, hold_for, read_triad, triad }

// Keeps the page of the log that's open.
pub fn keep_as(tab: BrowserTab, name: Str) {
  tab.click("Keep this roll")
  tab.type("Name", name)
  tab.click("Keep")
}

// Plays the triad and keeps it, and leaves the log open.
pub fn keep_triad(tab: BrowserTab, name: Str = "Triad") {
  read_triad(tab)
  keep_as(tab, name)
}

// The triad, 22 seconds of silence with a drain in it, and the triad again.
pub fn keep_two_triads(tab: BrowserTab) {
  hold_for(tab, triad, 1s)
  wait(20s)
  tab.click("Drain")
  wait(2s)
  keep_triad(tab, name: "Two triads")
}

pub fn open_rack(tab: BrowserTab) {
  if tab.count(css(".rack")) == 1 { return }
  if tab.count(css("dialog")) == 1 { close_dialog(tab) }
  tab.click("My rolls")
}

// Opens the rack, and gives each roll's name, best score and wide pipes.
pub fn listed(tab: BrowserTab) -> List<Text> {
  open_rack(tab)
  tab.texts(css(".rack .fact")).chunks(3).map(facts => facts.join(" | "))
}

pub fn play_from_rack(tab: BrowserTab, name: Str) {
  open_rack(tab)
  tab.click("Play {name}")
  hear_out(tab)
}

pub fn alerts(tab: BrowserTab) -> List<Text> { tab.texts(css("dialog [role=alert]")) }

// What the log says about keeping its page, and about a replay that was too long to compare.
pub fn remarks(tab: BrowserTab) -> Text { tab.texts(css(".keeping, .overrun")).join("") }

pub fn new_bests(tab: BrowserTab) -> List<Text> { tab.texts(css(".new-best")) }

pub fn download(tab: BrowserTab, name: Str) -> TestFile {
  open_rack(tab)
  tab.click("Download {name}")
  tab.downloads().last() else panic("nothing was downloaded")
}

// The file is being read until the test next waits.
pub fn choose_file(tab: BrowserTab, contents: [u8]) {
  open_rack(tab)
  tab.add_file("sent.json", "application/json", contents)
  tab.type(css("input[type=file]"), "sent.json")
}

pub fn open_file(tab: BrowserTab, contents: [u8]) {
  choose_file(tab, contents)
  wait(200ms)
}

pub fn edited(file: Str, from: Str, to: Str) -> Text {
  expect file.contains(from)
  file.replace(from, to)
}
