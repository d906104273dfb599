import test_tabs { css, open_tab, role, wait }
import ../audio/web_audio { Speakers }
import ../helpers {
  FakeSpeakers, blame, c5, fresh_page, gauge, hold_for, keys_down, numbers, tap_keys, triad,
}
import ../rules/notes { Note }
import ../rules/organ { Organ }

with test_tabs, Speakers = FakeSpeakers {}

test "the log is blank until something has been played" {
  tab = open_tab("/")
  tab.click("Read the log")
  expect tab.is_visible("A blank page")
  tab.click("Close")
  expect tab.count(role(:dialog)) == 0
}

test "single notes leave no bottleneck and no chords" {
  tab = open_tab("/")
  hold_for(tab, "z", 300ms)
  tab.press("shift+l")
  expect tab.texts(css(".findings h3")) == ["No bottleneck", "100% in tune"]
  expect numbers(tab, ".units") == [0, 0, 0, 0, 0, 0, 0] and tab.count(css(".worst")) == 0
  expect tab.is_visible("No chords yet. Hold three or more keys together.")
}

test "a chord's shortfall is put down to the pipes that lost the pressure" {
  tab = open_tab("/")
  tap_keys(tab, triad)
  wait(300ms)
  tab.press("shift+l")

  // For each of ten ticks, at about 84.8 psi, E4 wants 69 units. The main cuts that to 68 and the
  // bass branch to 65. G4 wants 64, which they cut to 62 and then 51. So 17 of 209 go missing.
  // In the first tick, at 85 psi, the main leaves E4 its 69, and the branch takes all 4.
  expect numbers(tab, ".units") == [29, 141, 0, 0, 0, 0, 0]
  expect tab.texts(css(".blame h3")) == ["Bottleneck: Bass branch"]
  expect tab.texts(css(".pipes tr:has(.worst)")) == ["Bass branch 141"]
  expect (tab.attribute(css(".pipes tr:first-child i"), "style") else "").contains("20%")
  expect tab.has_text(css(".blame"), "170 units of steam short, and this one accounts for 141")
  expect tab.texts(css(".chords tbody tr")) == ["C4 E4 G4 8% Bass branch"]

  // G4 is left with 68 psi, which is over twenty cents flat.
  expect tab.texts(css(".tuning h3")) == ["66% in tune"]
  expect tab.has_text(css(".tuning"), "Low pressure was the main fault.")
}

test "five chords are listed, each with the pipe that starved it" {
  set_time_limit(120s)
  tab = open_tab("/")
  for chord in ["z x c", "z x c v", "q w e", "q w e r", "i o p ]", "z q i"] {
    hold_for(tab, chord, 200ms)
    wait(100ms)
  }

  // In a tick the chords of four go about 44, 13 and 15 units short, and the others 18, 6 and 2.
  tab.press("shift+l")
  expect tab.texts(css(".chords tbody td:first-child"))
    == ["C4 D4 E4 F4", "C6 D6 E6 G6", "C5 D5 E5 F5", "C4 D4 E4", "C5 D5 E5"]
  expect tab.texts(css(".chords tbody td:last-child"))
    == ["Bass branch", "Treble branch", "Midship run", "Bass branch", "Midship run"]
}

test "each fault has its own remedy" {
  expect Verdict.all[1..].map(fault => remedy(fault).cut_text(" the main fault").0)
    == ["Cold brass was", "Low pressure was", "Water was", "Choked whistles were"]
  expect remedy(none).starts_with("Not a sour note.")
}

test "the log can be read again, until the next note begins a new page" {
  tab = open_tab("/")
  hold_for(tab, triad, 200ms)
  expect tab.count(css(".blamed")) == 0
  tab.press("shift+l")
  tab.press("escape")
  wait(1s)
  expect tab.texts(css(".blamed text")) == ["Bass branch ▲"]
  tab.press("shift+l")
  expect tab.texts(css(".blame h3")) == ["Bottleneck: Bass branch"]
  tab.press("escape")
  hold_for(tab, c5, 200ms)
  tab.press("shift+l")
  expect tab.texts(css(".blame h3")) == ["No bottleneck"]
}

test "opening the log lets go of the keys, and typing in it plays nothing" {
  tab = open_tab("/")
  tab.key_down("z")
  wait(200ms)
  tab.press("shift+l")
  tab.key_down("x")
  wait(50ms)
  expect keys_down(tab) == []
}

test "the log opens by itself when a roll ends, but not if it's stopped before a note" {
  set_time_limit(120s)
  tab = fresh_page()
  tab.click("Daisy Bell")
  wait(1s)
  tab.click("Stop the roll")
  expect tab.count(role(:dialog)) == 0
  tab.click("Daisy Bell")
  wait(37s)
  expect tab.count(role(:dialog)) == 0
  wait(1s)
  expect tab.texts(css("dialog h2")) == ["Daisy Bell"]
  expect tab.texts(css(".blame h3")) == ["Bottleneck: Aft run"]

  // The tune has two chords of six notes. The last finds the boiler lower, and so asks for less.
  expect tab.texts(css(".chords tbody td:first-child"))[..2]
    == ["G4 D5 F5 G5 B5 D6", "C4 C5 E5 G5 C6 E6"]
}

test "a third pipe can be widened only by giving up one of the other two" {
  tab = open_tab("/")
  hold_for(tab, "z", 200ms)
  tab.press("shift+l")
  tab.click("Widen the Main")
  expect tab.has_text(css(".spare"), "for 1 more pipe.")
  tab.click("Widen the Aft run")
  expect tab.is_disabled("Widen the Bass branch") and tab.has_text(css(".spare"), "is in use")
  tab.click("Widen the Main")
  tab.click("Widen the Bass branch")
  expect tab.texts(css(".pipe.wide text")) == ["Bass branch", "Aft run"]
}

test "whistles that the pipes choke aren't put down to the boiler alone" {
  tab = open_tab("/")
  hold_for(tab, "e r 5 t 6 y 7 u i 9", 500ms)
  tab.press("shift+l")
  expect gauge(tab) >= 80 and tab.has_text(css(".tuning"), "Choked whistles were the main fault.")
  expect tab.has_text(css(".tuning"), "thin the chords")
}

test "when only the pipes can be at fault, the remedy is one that eases them" (open: List<Note>) {
  // A new organ is warm and dry, and its gauge stays in the green for this long.
  var organ = Organ(), log = Logbook()
  for _ in 0..10 { log.record(organ.tick(open)) }
  expect organ.boiler.pressure() >= 750
  expect log.worst_fault() is none or remedy(log.worst_fault()).contains("thin the chords")
}

test "shortfalls are counted in whole units, so a chord's bottleneck can depend on its length" {
  (is_tapped, found) = each((true, "Midship run: 9 of 13"), (false, "Main: 124 of 217"))
  tab = fresh_page()
  hold_for(tab, "z r ]", if is_tapped { 0s } else { 1s })
  wait(200ms)
  tab.press("shift+l")
  expect blame(tab) == found
}
