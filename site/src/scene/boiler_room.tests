import test_tabs { css, open_tab, wait }
import ../audio/web_audio { Speakers }
import ../helpers { FakeSpeakers }

expect needle_degrees(0) == -135.0 and needle_degrees(500) == 0.0 and needle_degrees(1000) == 135.0

test "the gauge starts at 85 psi, and falls under a chord"
    with test_tabs, Speakers = FakeSpeakers {} {
  tab = open_tab("/")
  expect tab.texts(css(".gauge .figure")) == ["85"]
  expect tab.attribute(css(".needle"), "transform") == "rotate(94.5)"
  for key in ["z", "c", "q"] { tab.key_down(key) }
  wait(1s)

  // The chord takes about 190 units a tick, and a psi is 5,000 units.
  expect tab.texts(css(".gauge .figure")) == ["81"]
  expect tab.texts(css(".pocket-gauge")) == []
  tab.resize(390, 800)
  expect tab.texts(css(".pocket-gauge")) == ["81 psi"]
}

test "the flames grow with the coal" with test_tabs, Speakers = FakeSpeakers {} {
  tab = open_tab("/")
  expect tab.attribute(css(".flames"), "transform") == "scale(1 0.2)"
  tab.click("Stoke")
  expect (tab.attribute(css(".flames"), "transform") else "").starts_with("scale(1 0.66")
}
