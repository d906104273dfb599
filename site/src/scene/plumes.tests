import test_tabs { css, open_tab, wait }
import ../audio/web_audio { Speakers }
import ../helpers { FakeSpeakers }

test "steam is painted just above the whistle that speaks"
    with test_tabs, Speakers = FakeSpeakers {} {
  set_time_limit(120s)
  tab = open_tab("/")
  tab.key_down("y")
  wait(400ms)
  canvas = tab.bounding_box(css("canvas"))
  for (name, is_speaking) in [("A5", true), ("A4", false)] {
    whistle = tab.bounding_box(css("[data-note={name}] .chill"))
    x = whistle.x + whistle.width / 2.0 - canvas.x
    opacity = tab.color_at(css("canvas"), x, whistle.y - 25.0 - canvas.y).a
    expect if is_speaking { opacity > 40 } else { opacity == 0 }
  }
}
