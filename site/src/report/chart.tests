import test_tabs { css, open_tab, wait }
import ../audio/web_audio { Speakers }
import ../helpers { FakeSpeakers, fresh_page, tap_keys, triad }

with test_tabs, Speakers = FakeSpeakers {}

test "each note is drawn at its pitch and time, in the color of its verdict" {
  tab = open_tab("/")
  tap_keys(tab, triad)
  wait(5s)
  tab.press("z")
  wait(5s)
  tab.press("shift+l")

  // A tap lasts ten ticks. The chart has two seconds of the first silence, and none of the last.
  expect tab.attribute(css(".notes"), "viewBox") == "0 0 220 33"
  expect tab.attribute(css(".notes [data-verdict=in_tune]"), "d") == "M0 32H10M0 28H10M210 32H220"
  expect tab.attribute(css(".notes [data-verdict=sagging]"), "d") == "M0 25H10"
  trace = tab.attribute(css(".trace"), "d") else ""
  expect trace.starts_with("M0 100L0 15L20 16L40 16") and trace.ends_with("L200 16H220V100Z")
  expect tab.texts(css("figcaption span")) == [
    "In tune 75%", "Cold and flat 0%", "Sagging 25%", "Sputtering 0%", "Choked 0%", "2.2 seconds",
  ]
}

test "a long performance shows its last ninety seconds, and a brief fault isn't rounded away" {
  set_time_limit(120s)
  tab = fresh_page()
  tap_keys(tab, triad)
  tab.key_down("]")
  wait(95s)
  tab.press("shift+l")
  expect tab.texts(css(".length")) == ["The last 90.0 seconds"]

  // G6 is still held at the end, and both plots run for the 9,000 ticks up to there.
  held = tab.attribute(css(".notes [data-verdict=in_tune]"), "d") else ""
  end = held.cut_last('H').1?.to_int() else panic("G6 isn't drawn")
  expect 9450 <= end <= 9500
  expect tab.attribute(css(".notes"), "viewBox") == "{end - 9000} 0 9000 33"
  expect tab.attribute(css(".pressure"), "viewBox") == "{end - 9000} -4 9000 104"
  expect tab.texts(css(".share[data-verdict=sagging]")) == ["Sagging under 1%"]
  expect tab.attribute(css(".notes [data-verdict=sagging]"), "d") == ""
}
