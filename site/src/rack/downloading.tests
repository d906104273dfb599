import test_tabs
import ../audio/web_audio { Speakers }
import ../helpers { FakeSpeakers, download, fresh_page, keep_triad, listed, open_file }

with test_tabs, Speakers = FakeSpeakers {}

test "a long name is cut to whole characters on the file, and is whole inside it" {
  set_time_limit(120s)
  (name, file_name) = each(
    ("🇬🇧".repeat(40), "🇬🇧".repeat(25)),
    ("की".repeat(40), "की".repeat(33)),
    ("e" + "\u{301}".repeat(150), Text("Roll")),
    (Text("Triad"), Text("Triad")),
  )
  tab = fresh_page()
  keep_triad(tab, name: name)
  file = download(tab, name)
  expect file.name == "{file_name}.roll.json"

  friend = fresh_page(browser: "friend")
  open_file(friend, file.body)
  expect listed(friend) == ["{name} | 66% | No wide pipes"]
}

// A name is made of runs of one character, which is a mark with some accents piled on it.
type Mark = letter | accented | syllable | flag | family
data Run { mark: Mark, accents: u8?, times: u8 }
type Runs = List<Run> where 1 <= it.size <= 4

table written(mark: Mark) -> Str {
  :letter   => "x"
  :accented => "é"
  :syllable => "की"
  :flag     => "🇬🇧"
  :family   => "👨\u{200d}👩\u{200d}👧\u{200d}👦"
}

test "any roll's file is named for all the characters that fit in 200 bytes, and opens whole" (
  runs: Runs,
) {
  set_time_limit(120s)
  characters = runs.flat_map(
    run => List.filled(
      1 + run.times % 10,
      written(run.mark) + "\u{301}".repeat((run.accents else 0) % 16),
    )
  )
  name = characters.join("")
  tab = fresh_page()
  keep_triad(tab, name: name)
  file = download(tab, name)
  fitting = List
    .filled_by(characters.size, last => characters[..=last].join(""))
    .last_where(start => start.size <= 200)
  expect file.name == "{fitting else "Roll"}.roll.json"

  friend = fresh_page(browser: "friend")
  open_file(friend, file.body)
  expect listed(friend) == ["{name} | 66% | No wide pipes"]
}
