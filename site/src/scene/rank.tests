import test_tabs { BrowserTab, css, open_tab, wait }
import ../audio/web_audio { Speakers }
import ../helpers { FakeSpeakers, fresh_page }

with test_tabs, Speakers = FakeSpeakers {}

fn figure(tab: BrowserTab, selector: Str, attribute: Str) -> F64 {
  tab.attribute(css(selector), attribute)?.to_float() else panic("that isn't a number")
}

test "each open whistle shows the pressure that reaches it" {
  tab = open_tab("/")
  expect tab.texts(css(".reading")) == []
  for key in ["z", "c", "q"] { tab.key_down(key) }
  wait(50ms)

  // From 84.9 psi, C4 takes 76 units, which costs E4 0.8 psi in the main and 4.0 in the branch. E4
  // takes 65 more, and the 141 in the main cost C5 2.7 psi.
  expect tab.texts(css(".reading")) == ["84", "80", "82"]
}

test "steam is drawn in just the pipes that feed an open whistle" {
  tab = open_tab("/")
  tab.key_down("y")
  wait(50ms)
  expect tab.texts(css(".pipe:has(.steam) text"))
    == ["Main", "Midship run", "Aft run", "Alto branch"]
}

test "idle whistles turn blue and fill with water, while one that's played stays bright and dry" {
  set_time_limit(120s)
  tab = fresh_page()
  tab.key_down("q")
  wait(22s)
  expect figure(tab, "[data-note=C5] .chill", "opacity") < 0.05
  expect figure(tab, "[data-note=D5] .chill", "opacity") > 0.6
  expect figure(tab, "[data-note=C5] .water", "height") == 0.0
  expect figure(tab, "[data-note=D5] .water", "height") > 6.0
  expect tab.count(css(".water.wet")) == 31
}

test "an idle whistle sputters on its next note, and then comes into tune" {
  set_time_limit(120s)
  tab = fresh_page()
  wait(40s)
  tab.set_frame_rate(60)
  wait(200ms)
  tab.key_down("q")
  wait(100ms)
  expect tab.attribute(css("[data-note=C5]"), "data-verdict") == "sputtering"
  wait(1s)
  expect tab.attribute(css("[data-note=C5]"), "data-verdict") == "in_tune"
}

test "a far whistle is choked by nearer ones, and speaks when they let go" {
  tab = open_tab("/")
  nearer = ["z", "x", "c", "v", "q", "w", "e", "r", "t", "y", "u", "i"]
  tab.key_down("]")
  for key in nearer { tab.key_down(key) }
  wait(200ms)
  expect tab.attribute(css("[data-note=G6]"), "data-verdict") == "choked"
  for key in nearer { tab.key_up(key) }
  wait(50ms)
  expect tab.attribute(css("[data-note=G6]"), "data-verdict") == "in_tune"
}

test "a pipe reddens by the pressure that it loses, and not by the steam that it carries" {
  tab = open_tab("/")
  tab.key_down("z")
  wait(50ms)

  // Both carry C4's 76 units. That loses 0.8 psi in the main and 4.0 in the branch, out of 25.
  expect figure(tab, ".main .strain", "opacity") == 0.03
  expect figure(tab, ".bass .strain", "opacity") == 0.16
}
