import ./boiler
import ./helpers { Bar, ManyBars, Player, after_triad, performance_of, triad }
import ./organ { Chore }

// The triad, a silence of 22 seconds with a drain in it, and the triad again.
fn two_triads() -> Performance {
  performance_of([
    Bar { keys: triad, ticks: 100 },
    Bar { lulls: [:pause(2000), :drain, :pause(200)], keys: triad, ticks: 100 },
  ])
}

// Files like this one are in people's hands, so it has to go on opening with this score.
fn sent_file() -> Text {
  whistles = List.filled(32, `{"warmth":8500,"water":0}`).join(",")
  `{"name":"Two triads","score":58,"wide_pipes":[],"start":{"steam_in_boiler":425000,`
    + `"fire":{"coal":0,"door_ticks":0},"whistles":[`
    + whistles
    + `],"drain_ticks":0},"events":[{"at":300,"event":{"unheard":1800}},`
    + `{"at":300,"event":{"chore":"drain"}},{"at":300,"event":{"unheard":200}}],`
    + `"notes":[[0,0,100],[4,0,100],[7,0,100],[0,300,400],[4,300,400],[7,300,400]]}`
}

fn edited(from: Str, to: Str) -> Text {
  expect sent_file().contains(from)
  sent_file().replace(from, to)
}

fn refusal(text: Str) -> Refusal? {
  _ = open(text) catch why { return why }
  none
}

test "a file has the roll's name, start, chores and notes, and opens as it was" {
  expect write("Two triads", two_triads()) == sent_file()
  opened = open(sent_file())
  expect opened.name == "Two triads" and opened.performance.playing == two_triads().playing
  expect write(opened.name, opened.performance) == sent_file()
}

test "a file's name has just the characters that end within 200 bytes" {
  for size in [199, 200] {
    fitting = "e" + "\u{301}".repeat(98) + "x".repeat(size - 197)
    expect file_name(fitting) == "{fitting}.roll.json"
    expect file_name(fitting + "é") == "{fitting}.roll.json"
  }

  expect file_name("é" + "\u{301}".repeat(99)) == "é{"\u{301}".repeat(99)}.roll.json"
  expect file_name("e" + "\u{301}".repeat(100)) == "Roll.roll.json"
}

// A name is made of runs of one character, which is a mark with some accents piled on it.
type Mark = letter | accented | syllable | flag | family
data Run { mark: Mark, accents: u8?, times: u8 }
type Runs = List<Run> where 1 <= it.size <= 4

table written(mark: Mark) -> Str {
  :letter   => "x"
  :accented => "é"
  :syllable => "की"
  :flag     => "🇬🇧"
  :family   => "👨\u{200d}👩\u{200d}👧\u{200d}👦"
}

test "any roll's file is named for all the characters that fit in 200 bytes, and opens whole" (
  runs: Runs,
) {
  characters = runs.flat_map(
    run => List.filled(
      1 + run.times % 10,
      written(run.mark) + "\u{301}".repeat((run.accents else 0) % 16),
    )
  )
  name = characters.join("")
  fitting = List
    .filled_by(characters.size, last => characters[..=last].join(""))
    .last_where(start => start.size <= 200)
  expect file_name(name) == "{fitting else "Roll"}.roll.json"
  expect open(write(name, two_triads())).name == name
}

test "the score is what the roll gives on its listed pipes, whatever the file says" {
  for said in ["99", "0", "-5", "1000"] {
    expect open(edited(`"score":58`, `"score":` + said)).performance.playing.score == 58
  }

  expect open(edited(`"wide_pipes":[]`, `"wide_pipes":["bass"]`)).performance.playing.score == 83
}

test "no part of a file is a whole roll, and nor is some other JSON" {
  file = sent_file()
  for size in 0..file.size { expect refusal(file.first_bytes(size)) == :not_a_roll }
  for text in [
    "\{}",
    "[]",
    "7",
    "[".repeat(100_000),
    edited(`"events"`, `"x"`),
    edited(`"coal":0,`, ""),
  ] {
    expect refusal(text) == :not_a_roll
  }
}

test "a file that goes beyond the organ is refused" {
  (from, to) = each(
    (`"wide_pipes":[]`, `"wide_pipes":["main","bass","aft"]`),
    (`"wide_pipes":[]`, `"wide_pipes":["main","main"]`),
    ("425000", "500001"),
    ("425000", "-1"),
    (`"coal":0`, `"coal":36001`),
    (`"door_ticks":0`, `"door_ticks":51`),
    (`"drain_ticks":0`, `"drain_ticks":121`),
    ("8500", "10001"),
    (`"water":0`, `"water":2001`),
    (`"water":0`, `"water":-1`),
    (`"whistles":[`, `"whistles":[{"warmth":0,"water":0},`),
    ("[4,0,100]", "[32,0,100]"),
  )
  expect refusal(edited(from, to)) == :beyond_organ
}

test "a file that goes beyond a replay is refused" {
  (from, to) = each(
    ("[7,300,400]", "[7,300,9001]"),
    ("[7,300,400]", "[7,300,9007199254740991]"),
    ("[7,300,400]", "[7,601,602]"),
    ("[7,0,100]", "[7,50,40]"),
    ("1800", "5601"),
    ("1800", "9007199254740991"),
    (`"at":300`, `"at":400`),
  )
  expect refusal(edited(from, to)) == :beyond_replay
}

test "a file with no notes is refused" {
  notes = "[0,0,100],[4,0,100],[7,0,100],[0,300,400],[4,300,400],[7,300,400]"
  expect refusal(edited(notes, "")) == :no_notes
}

test "whatever is played, its file opens with the same notes, start, chores, pipes and score" (
  name: Text,
  wide: Pipe?,
  bars: ManyBars,
) {
  var player = Player()
  if wide is some(pipe) { player.organ.toggle_width(pipe) }
  player.perform_to_keep(after_triad(bars))
  kept = player.kept()
  opened = open(write(name, kept))
  expect opened.name == name and opened.performance.playing == kept.playing
  roll = opened.performance.roll
  expect roll.ticks == kept.roll.ticks
  for at in 0..roll.ticks {
    expect roll.open_at(at).sorted() == kept.roll.open_at(at).sorted()
  }
}

// These are drawn close enough to the limits that many pass them.
type Forged = List<(Note, u8, u8)> where it.size <= 4
type ForgedEvents = List<(u8, Chore?, u8)> where it.size <= 3

test "a made-up file is refused, or else plays to its listed score and could be kept again" (
  notes: Forged,
  events: ForgedEvents,
  charge: boiler.Charge,
) {
  var file = RollFile.of("Forged", two_triads())
  file.start.charge = charge
  file.notes += notes.map(((note, start, ticks)) => (note, 2 * Int(start), 2 * Int(start) + ticks))
  file.events = events.map(((at, chore, ticks)) => Entry {
    at: 150 + Int(at),
    event: if chore is some(done) { :chore(done) } else { :unheard(Size(ticks)) },
  })

  best = (open(json.encode(file)) catch _ { return }).performance
  var player = Player()
  player.play_kept("Forged", best)
  again = player.kept()
  expect again.playing.score == best.playing.score and joined(again.roll.holes) == best.roll.holes
  expect open(write("Again", again)).performance.playing == again.playing
}
