import test_tabs
import ../audio/web_audio { Speakers }
import ../helpers { FakeSpeakers, fresh_page }
import ./rack_helpers { download, keep_triad, listed, open_file }

with test_tabs, Speakers = FakeSpeakers {}

test "a long name is cut to whole characters on the file, and is whole inside it" {
  set_time_limit(120s)
  (name, file_name) = each(
    ("🇬🇧".repeat(40), "🇬🇧".repeat(25)),
    ("की".repeat(40), "की".repeat(33)),
    ("e" + "\u{301}".repeat(150), Text("Roll")),
    (Text("Triad"), Text("Triad")),
    (Text("Two triads"), Text("Two triads")),
    (Text("Roll 1"), Text("Roll 1")),
  )
  tab = fresh_page()
  keep_triad(tab, name: name)
  file = download(tab, name)
  expect file.name == "{file_name}.roll.json"

  friend = fresh_page(browser: "friend")
  open_file(friend, file.body)
  expect listed(friend) == ["{name} | 66% | No wide pipes"]
}
