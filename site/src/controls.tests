import test_tabs { css, open_tab, wait }
import ./audio/web_audio { Speakers }
import ./helpers { FakeSpeakers, advice, fresh_page, gauge, hold_for, numbers, triad }

with test_tabs, Speakers = FakeSpeakers {}

test "the ledger starts with 85 psi in store, and a note moves steam from stored to vented" {
  tab = open_tab("/")
  expect tab.texts(css(".ledger"))
    == ["425,000 units of steam made = 425,000 stored + 0 vented + 0 condensed"]
  tab.press("z")
  wait(500ms)

  // A tap lasts ten ticks of 76 units, and the brass is cool enough to condense 2 or 1 of each.
  [made, stored, vented, condensed] = numbers(tab, ".ledger b") else panic("no ledger")
  expect (made, stored) == (425_000, 424_240)
  expect vented + condensed == 760 and 10 <= condensed <= 20
}

test "the ledger balances after stoking, draining and playing all at once" {
  tab = open_tab("/")
  tab.click("Stoke")
  tab.click("Drain")
  hold_for(tab, "{triad} q e t i", 2s)
  [made, stored, vented, condensed] = numbers(tab, ".ledger b") else panic("no ledger")
  expect made == stored + vented + condensed and made > 425_000 and condensed > 0
}

test "stoking opens the fire door, and too much of it lifts the safety valve" {
  set_time_limit(120s)
  tab = open_tab("/")
  tab.press("up")
  expect tab.count(css(".door.open")) == 1 and tab.count(css(".weight.lifted")) == 0
  wait(600ms)
  expect tab.count(css(".door.open")) == 0 and gauge(tab) == 85
  tab.click("Stoke")
  wait(6s)
  expect gauge(tab) == 100 and tab.count(css(".weight.lifted")) == 1
  expect advice(tab).starts_with("The boiler is full.")
}

test "a chore's button is dimmed just while that chore is under way" {
  (chore, time) = each(("Stoke", 500ms), ("Drain", 1200ms))
  tab = open_tab("/")
  expect tab.attribute(chore, "aria-disabled") != "true"
  tab.click(chore)
  wait(time - 100ms)
  expect tab.attribute(chore, "aria-disabled") == "true"
  wait(200ms)
  expect tab.attribute(chore, "aria-disabled") != "true"
}

test "the page asks for coal when the boiler is low, and for patience once it has some" {
  set_time_limit(120s)
  tab = open_tab("/")
  expect advice(tab).starts_with("Play the keys.")
  hold_for(tab, "{triad} q e t i", 3s)
  expect gauge(tab) < 75 and advice(tab).ends_with("Stoke the fire.")
  tab.click("Stoke")
  expect advice(tab).ends_with("while the fire catches up.")
}

test "the page asks for wet whistles to be drained, which dries them" {
  set_time_limit(120s)
  tab = fresh_page()
  wait(22s)
  expect advice(tab).starts_with("The whistles are cold and wet.")
  expect tab.count(css(".water.wet")) == 32
  tab.press("down")
  expect advice(tab).starts_with("The cocks are open.") and tab.count(css(".cock.open")) == 4
  wait(1500ms)
  expect tab.count(css(".water.wet")) == 0 and tab.count(css(".cock.open")) == 0
}
