import test_tabs { css, wait }
import ./audio/web_audio { Speakers }
import ./helpers { FakeSpeakers, Pointer, fresh_page, hear_out, middle, phone, press }

with test_tabs, Speakers = FakeSpeakers {}

test "playing along through the end of a tune leaves its log open and untouched" {
  set_time_limit(240s)
  pointer = each(Pointer.mouse, Pointer.finger)
  tab = if pointer == :mouse { fresh_page() } else { phone(390, 800) }
  tab.set_frame_rate(4)
  c4 = middle(tab.bounding_box("C4"))
  tab.click("Oh! Susanna")
  wait(25s)
  while tab.count(css("dialog")) == 0 {
    press(tab, pointer, c4)
    wait(500ms)
  }

  page = tab.texts(css("dialog"))
  for _ in 0..6 {
    press(tab, pointer, c4)
    expect tab.texts(css("dialog h2")) == ["Oh! Susanna"] and tab.texts(css("dialog")) == page
    wait(500ms)
  }

  wait(1s)
  press(tab, pointer, middle(tab.bounding_box("Close")))
  expect tab.count(css("dialog")) == 0
}

test "if nobody played along, a click on Close works as soon as the log opens" {
  set_time_limit(120s)
  tab = fresh_page()
  tab.click("Oh! Susanna")
  hear_out(tab)
  tab.click("Close")
  expect tab.count(css("dialog")) == 0
}
