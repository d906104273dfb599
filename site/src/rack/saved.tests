import page { StorageArea }
import ../rules/helpers { Bar, performance_of }

// As in a browser, a tab reads its own copy of the texts, and sends its writes on to the disk.
data Tab { texts: Map<Text, Text> = Map(), writes: List<(Text, Text?)> = [], is_full: Bool = false }

Tab is Storage {
  forward set_if_unchanged, get_file, set_file, files

  fn get(self, _area: StorageArea, key: Str) -> Text? { @texts.get(key) }
  fn keys(self, _area: StorageArea) -> List<Text> { @texts.keys().sorted() }

  fn set(edit self, _area: StorageArea, key: Str, value: Str?) -> Bool {
    if @is_full { return false }
    put(edit @texts, key, value)
    @writes.push((key, value))
    true
  }
}

fn put(edit texts: Map<Text, Text>, key: Str, value: Str?) {
  if value is some(text) { texts[key] = text } else { _ = texts.swap_remove(key) }
}

fn scoring(score: Int, wide: [Pipe] = []) -> Performance {
  var performance = performance_of([Bar { keys: [0], ticks: 1 }], wide: wide)
  performance.playing.score = score
  performance
}

fn bests() -> List<(Text, Int)> {
  load().rolls.map(roll => (roll.name, roll.best.playing.score))
}

test "rolls are listed latest first, and a new best keeps its place and clears the one before"
    with Storage = Tab {} {
  for (id, name) in [("c", "First"), ("a", "Second"), ("b", "Third")] {
    _ = add(id, name, scoring(50))
  }

  expect try_to_better("a", scoring(60).playing)?.outcome == :new_best
  expect try_to_better("a", scoring(100).playing)
    == Attempt { id: "a", name: "Second", best: 60, outcome: :new_best }
  expect bests() == [("Third", 50), ("Second", 100), ("First", 50)]
  expect Storage.keys(area) == ["roll/a/0", "roll/a/100", "roll/b/0", "roll/c/0"]
  remove(["a"])
  expect Storage.keys(area) == ["roll/b/0", "roll/c/0"]
}

test "a tie, a worse playing, a removed roll and a refusal all change nothing" {
  var tab = Tab {}
  with Storage = edit tab {
    _ = add("a", "Mine", scoring(50))
    for score in [50, 49] {
      expect try_to_better("a", scoring(score).playing)?.outcome == :no_better
    }

    expect try_to_better("gone", scoring(99).playing) is none
    expect add("b", "MINE", scoring(1)) fails Refusal.rolls_name
  }

  expect tab.writes.size == 1
  with Storage = Tab { texts: tab.texts, is_full: true } {
    expect add("b", "Other", scoring(1)) fails Refusal.not_saved
    expect try_to_better("a", scoring(99).playing)?.outcome == :not_saved
    expect remove(["a"]) fails Refusal.not_saved
    expect bests() == [("Mine", 50)]
  }
}

test "pipes are left off a new best only while it's still the roll's best" with Storage = Tab {} {
  _ = add("a", "Mine", scoring(50))
  (first, second) = (scoring(60, wide: [:aft]).playing, scoring(70, wide: [:main, :aft]).playing)
  for playing in [first, second] { _ = try_to_better("a", playing) }
  expect not leave_off("a", first, [:aft])
  expect not leave_off("a", scoring(70, wide: [:main]).playing, [:main])
  expect load().rolls[0].best.playing == second

  expect leave_off("a", second, [:aft])
  expect load().rolls[0].best == scoring(70, wide: [:main])
  remove(["a"])
  expect not leave_off("a", second, [:aft]) and Storage.keys(area) == []
}

test "a saved roll that's damaged or forged is set aside, and is left as it is"
    with Storage = Tab {} {
  (from, to, is_checksum_mended) = each(
    ("\{", "", false),
    (`"score":50`, `"score":99`, false),
    ("425000", "500001", true),
    (`"wide_pipes":[]`, `"wide_pipes":["main","bass","aft"]`, true),
    (`"events":[]`, `"events":[{"at":1,"event":{"unheard":9999999999}}]`, true),
    ("Spoiled", "x".repeat(41), true),
  )
  _ = add("a", "Spoiled", scoring(50))
  var text = (Storage.get(area, "roll/a/0") else panic("it wasn't saved")).replace(from, to)
  if is_checksum_mended {
    entry = json.decode<Saved>(text)
    text = json.encode(Saved { ..entry, checksum: crc32(0, entry.roll.text()) })
  }

  _ = Storage.set(area, "roll/a/0", text)
  _ = add("b", "Sound", scoring(70))
  expect try_to_better("a", scoring(100).playing) is none
  expect bests() == [("Sound", 70)] and load().unreadable == ["a"]
  expect Storage.get(area, "roll/a/0") == text
}

type Score = Int where 0 <= it <= 100
type Which = Int where 0 <= it <= 1
type Deed = keep(Score) | play(Which, Score) | remove(Which)
data Turn { tab: Which, catches_up: Bool, deed: Deed }
type Turns = List<Turn> where it.size <= 14

// The model has each roll's best, by its name.
fn carry_out(deed: Deed, new_name: Str, edit model: Map<Text, Int>) {
  seen = load().rolls.map(roll => roll.id)
  match deed {
    :keep(score) => {
      _ = add(new_name, new_name, scoring(score))
      model[new_name] = score
    }
    :play(which, score) => if seen.get(which) is some(id) {
      playing = scoring(score, wide: [:aft]).playing
      if try_to_better(id, playing)?.outcome == :new_best { expect leave_off(id, playing, [:aft]) }
      if edit model.get(id) is some(best) { best = max(best, score) }
    }
    :remove(which) => if seen.get(which) is some(id) {
      remove([id])
      _ = model.swap_remove(id)
    }
  }
}

test "however far one tab lags behind the other, no roll is lost or revived and no best falls" (
  turns: Turns,
) {
  var first = Tab {}, model = Map<Text, Int>()
  with Storage = edit first { carry_out(:keep(0), "First", edit model) }
  var disk = first.texts, copies = [first.texts, first.texts]
  for number, turn in turns {
    var tab = Tab { texts: if turn.catches_up { disk } else { copies[turn.tab] } }
    with Storage = edit tab { carry_out(turn.deed, "{number}", edit model) }
    copies[turn.tab] = tab.texts

    // A tab that's opened after any of the writes sees all of the change.
    for (key, value) in tab.writes {
      put(edit disk, key, value)
      with Storage = Tab { texts: disk } {
        expect bests().sorted() == model.map((name, best) => (name, best)).sorted()
      }
    }
  }
}

test "storage that's crammed with spoiled rolls is still read in one pass" {
  var texts = Map<Text, Text>()
  for id in 0..50_000 { texts["roll/{id}/0"] = "" }
  with Storage = Tab { texts } {
    remove(load().unreadable[1..])
    expect load().unreadable.size == 1
  }
}
