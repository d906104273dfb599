import test_tabs { css, wait }
import ../audio/web_audio { Speakers }
import ../helpers {
  FakeSpeakers, blame, c5, fresh_page, gauge, hear_out, hold_for, keys_down, numbers, read_triad,
  triad, tuning,
}
import ./rack_helpers { alerts, keep_as, keep_triad, listed, open_rack, play_from_rack, remarks }

with test_tabs, Speakers = FakeSpeakers {}

test "a roll is kept with the pipes that it was played on, and plays the same after a reload" {
  set_time_limit(120s)
  tab = fresh_page()
  read_triad(tab)
  tab.click("Widen the Bass branch")
  keep_as(tab, " Triad ")
  expect remarks(tab) == "It's in My rolls, as “Triad”."
  expect listed(tab) == ["Triad | 66% | No wide pipes"]

  tab.reload()
  expect numbers(tab, ".ledger b") == [425_000, 425_000, 0, 0] and tab.count(css(".pipe.wide")) == 0
  wait(40s)
  play_from_rack(tab, "Triad")
  expect tab.texts(css("dialog h2")) == ["Triad"]
  expect (tuning(tab), blame(tab)) == ("66% in tune (best 66%)", "Bass branch: 1,327 of 1,582")
  expect not tab.has_text(css("dialog"), "A new best")
}

test "a name that can't be used is refused with the reason, and she can try another" {
  set_time_limit(120s)
  tab = fresh_page()
  keep_triad(tab)
  tab.click("Keep this roll")
  for (name, reason) in [
    ("  triad ", "Another roll in your rack has that name."),
    ("daisy bell", "One of the boat's own tunes has that name."),
    ("   ", "A roll needs a name."),
    ("x".repeat(41), "A name can have 40 characters at most."),
  ] {
    tab.type("Name", name)
    tab.click("Keep")
    expect alerts(tab) == [reason]
  }

  tab.type("Name", "x".repeat(40))
  tab.press("enter")
  expect listed(tab) == ["{"x".repeat(40)} | 66% | No wide pipes", "Triad | 66% | No wide pipes"]
}

test "typing a name works nothing on the organ, and nor do the keys once it has been kept" {
  set_time_limit(120s)
  tab = fresh_page()
  read_triad(tab)
  page = tab.texts(css(".findings, .tables, figure"))
  tab.click("Keep this roll")
  for dialogs in [2, 1] {
    for key in ["z", "c", "b", "space", "shift+l", "?", "up", "down"] {
      if dialogs == 1 and key == "space" { continue }
      tab.press(key)
      wait(200ms)
      expect keys_down(tab) == [] and tab.count(css(".door.open, .cock.open")) == 0
      expect tab.count(css("dialog")) == dialogs and tab.count(css(".guide")) == 0
    }

    if dialogs == 2 {
      expect tab.value("Name") == "zcb L?"
      tab.press("enter")
    }
  }

  expect tab.texts(css(".findings, .tables, figure")) == page
}

test "giving up on a name keeps nothing, and leaves the log open" {
  tab = fresh_page()
  hold_for(tab, triad, 200ms)
  tab.press("shift+l")
  tab.click("Keep this roll")
  tab.type("Name", "Triad")
  if each(true, false) { tab.press("escape") } else { tab.click("Cancel") }
  expect tab.texts(css("dialog h2")) == ["Your own playing"] and listed(tab) == []
}

test "a browser that won't save is a refusal like any other" {
  tab = fresh_page()
  tab.set_storage_full(true)
  keep_triad(tab)
  expect alerts(tab) == ["This browser wouldn't save the change, so your rack is as it was."]
  tab.click("Cancel")
  expect listed(tab) == []
}

test "a performance with too long a silence can't be kept, and the log says why" {
  set_time_limit(120s)
  tab = fresh_page()
  hold_for(tab, c5, 1s)
  wait(70s)
  hold_for(tab, c5, 1s)
  tab.press("shift+l")
  expect tab.is_disabled("Keep this roll")
  expect remarks(tab) == "A silence of over 60 seconds was too long for this roll to be kept."
}

test "a tune can be kept, and its own button still starts from the organ as it is" {
  set_time_limit(180s)
  tab = fresh_page()
  tab.click("At the River")
  hear_out(tab)
  keep_as(tab, "My river")
  expect listed(tab) == ["My river | 8% | No wide pipes"]
  tab.click("Close")
  tab.click("At the River")
  expect gauge(tab) < 60
  open_rack(tab)
  tab.click("Play My river")
  expect gauge(tab) == 85
}
