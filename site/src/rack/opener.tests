import random
import test_tabs { css, wait }
import ../audio/web_audio { Speakers }
import ../helpers { FakeSpeakers, blame, fresh_page, numbers, tuning }
import ./rack_helpers {
  alerts, choose_file, download, edited, keep_as, keep_triad, keep_two_triads, listed, open_file,
  play_from_rack,
}

with test_tabs, Speakers = FakeSpeakers {}

test "a downloaded roll opens in another browser with its real score, and leaves the organ alone" {
  set_time_limit(180s)
  tab = fresh_page()
  keep_two_triads(tab)
  file = download(tab, "Two triads").text()
  tab.close()

  friend = fresh_page(browser: "friend")
  open_file(friend, file)
  expect listed(friend) == ["Two triads | 58% | No wide pipes"]
  expect numbers(friend, ".ledger b") == [425_000, 425_000, 0, 0]
  friend.click("Close")
  friend.click("Read the log")
  expect friend.texts(css("dialog h2")) == ["A blank page"]
  play_from_rack(friend, "Two triads")
  expect tuning(friend) == "58% in tune (best 58%)"
  expect blame(friend) == "Bass branch: 2,316 of 2,772"

  open_file(friend, edited(file, `"score":58`, `"score":99`))
  expect alerts(friend) == ["Another roll in your rack has that name."]
  friend.type("Name", "Daisy Bell")
  friend.click("Add")
  expect alerts(friend) == ["One of the boat's own tunes has that name."]
  expect friend.value("Name") == "Daisy Bell"
  friend.type("Name", "Boast")
  friend.click("Add")
  expect listed(friend) == ["Boast | 58% | No wide pipes", "Two triads | 58% | No wide pipes"]
}

test "a file that can't be added is refused with the reason, and changes nothing" {
  set_time_limit(180s)
  tab = fresh_page()
  keep_triad(tab)
  file = edited(download(tab, "Triad").text(), "Triad", "Sent")
  picture: List<u8> = [0x89, 0x50, 0x4e, 0x47, 0x0d, 0x0a, 0x1a, 0x0a, 0xff]
  not_whole = "That file isn't a whole roll."
  beyond_organ = "That roll goes beyond what the organ can do."
  open_file(tab, picture)
  expect alerts(tab) == [not_whole]
  for (contents, reason) in [
    (edited(file, `"wide_pipes":[]`, `"wide_pipes":["main","bass","aft"]`), beyond_organ),
    (Text(""), not_whole),
    (edited(file, "425000", "505000"), beyond_organ),
    (Text(file.first_bytes(file.size / 2)), not_whole),
    (edited(file, "[0,0,100],[4,0,100],[7,0,100]", ""), "That roll has no notes."),
    (
      edited(file, "[7,0,100]", "[7,0,9001]"),
      "That roll's notes, silences or chores go beyond a replay's limits.",
    ),
  ] {
    open_file(tab, contents)
    expect alerts(tab) == [reason]
  }

  tab.set_storage_full(true)
  open_file(tab, file)
  expect alerts(tab) == ["This browser wouldn't save the change, so your rack is as it was."]
  expect listed(tab) == ["Triad | 66% | No wide pipes"]
  tab.set_storage_full(false)
  open_file(tab, file)
  expect alerts(tab) == [] and listed(tab).size == 2
}

test "a file whose name can't be used asks for another, and adds nothing if she gives up" {
  set_time_limit(120s)
  tab = fresh_page()
  keep_triad(tab)
  file = download(tab, "Triad").text()
  for name in [Text(" "), "x".repeat(41), Text("at the river")] {
    open_file(tab, edited(file, "Triad", name))
    expect tab.is_visible("Give this roll another name")
    tab.click("Cancel")
    expect listed(tab).size == 1
  }
}

test "a twenty-first roll is refused, whether it's kept or opened, until one is removed" {
  set_time_limit(180s)
  tab = fresh_page()
  keep_triad(tab, name: "Roll 1")
  for number in 2..=20 { keep_as(tab, "Roll {number}") }
  full = "Your rack is full, so remove one of its 20 rolls first."
  keep_as(tab, "One more")
  expect alerts(tab) == [full]
  tab.click("Cancel")
  file = edited(download(tab, "Roll 1").text(), "Roll 1", "Sent")
  open_file(tab, file)
  expect alerts(tab) == [full]
  expect listed(tab) == List.filled_by(20, at => "Roll {20 - at} | 66% | No wide pipes")

  tab.click("Remove Roll 7")
  tab.click("Remove")
  open_file(tab, file)
  expect alerts(tab) == [] and listed(tab).size == 20 and listed(tab)[0].starts_with("Sent")
  tab.click("Remove Roll 8")
  tab.click("Remove")
  tab.click("Close")
  tab.click("Read the log")
  keep_as(tab, "One more")
  expect listed(tab).size == 20 and listed(tab)[0].starts_with("One more")
}

test "a file that's being read keeps out a second, and its question waits for her answer" {
  set_time_limit(120s)
  tab = fresh_page()
  keep_triad(tab)
  file = download(tab, "Triad").text()
  choose_file(tab, file)
  was_dimmed = tab.is_disabled("Open a roll")
  choose_file(tab, edited(file, "Triad", "Second"))
  wait(5s)
  expect tab.is_visible("Give this roll another name")
  expect was_dimmed and tab.count(css(".toolbar > button:disabled")) == 1
  tab.type("Name", "Triad 2")
  tab.click("Add")
  expect listed(tab) == ["Triad 2 | 66% | No wide pipes", "Triad | 66% | No wide pipes"]
  expect tab.is_enabled("Open a roll")
}

test "a file that was cut short keeps its refusal, though a second is chosen while it's read" {
  set_time_limit(120s)
  tab = fresh_page()
  keep_triad(tab)
  file = edited(download(tab, "Triad").text(), "Triad", "Sent")
  choose_file(tab, file.first_bytes(500))
  open_file(tab, file)
  expect alerts(tab) == ["That file isn't a whole roll."] and listed(tab).size == 1
  expect tab.is_enabled("Open a roll")
}

type Sent = new_name | taken_name | cut_short
type Step = choose(Sent) | wait | answer | cancel | reopen

// What has become of the file that was last taken.
type Fate = being_read(Sent) | asked_about | refused | over

test "whatever she does meanwhile, a file that's taken is added, refused or asked about" {
  set_time_limit(180s)
  var rng = random.new(each(1, 2, 3))
  tab = fresh_page()
  keep_triad(tab)
  file = download(tab, "Triad").text()
  var fate = Fate.over, names: List<Text> = ["Triad"]
  for turn in 0..50 {
    sent = Sent.all[rng.below(3)]
    steps: List<Step> = [:choose(sent), :choose(sent), :wait, :wait, :answer, :cancel, :reopen]
    match (steps[rng.below(steps.size)], fate) {
      (:choose(_), :being_read(_) | :refused | :over) => {
        choose_file(tab, match sent {
          :new_name => edited(file, "Triad", "Sent {names.size}")
          :taken_name => file
          :cut_short => Text(file.first_bytes(500))
        })

        if fate is :refused | :over { fate = :being_read(sent) }
      }
      (:wait, _) => {
        wait(200ms)
        if fate == :being_read(:new_name) { names.push("Sent {names.size}") }
        fate = match fate {
          :being_read(:new_name) => :over
          :being_read(:taken_name) => :asked_about
          :being_read(:cut_short) => :refused
          else => fate
        }
      }
      (:answer, :asked_about) => {
        names.push("Named {turn}")
        tab.type("Name", "Named {turn}")
        tab.click("Add")
        fate = :over
      }
      (:cancel, :asked_about) => {
        tab.click("Cancel")
        fate = :over
      }
      (:reopen, :being_read(_) | :refused | :over) => {
        tab.press("escape")
        tab.click("My rolls")
        fate = :over
      }
      else => continue
    }

    expect listed(tab) == names.reversed().map(name => "{name} | 66% | No wide pipes")
    expect alerts(tab).join("") == match fate {
      :asked_about => "Another roll in your rack has that name."
      :refused => "That file isn't a whole roll."
      else => ""
    }

    is_dimmed = tab.count(css(".toolbar > button:disabled")) == 1
    expect is_dimmed == (fate is :being_read(_) | :asked_about)
  }
}

test "closing the rack gives up the file that's being read" {
  tab = fresh_page()
  keep_triad(tab)
  choose_file(tab, edited(download(tab, "Triad").text(), "Triad", "Sent"))
  tab.click("Close")
  wait(1s)
  expect listed(tab) == ["Triad | 66% | No wide pipes"] and tab.is_enabled("Open a roll")
}

test "the button gets the focus back when it works again, unless she has moved on" {
  tab = fresh_page()
  keep_triad(tab)
  file = download(tab, "Triad").text()
  tab.focus("Open a roll")
  open_file(tab, file)
  tab.click("Cancel")
  expect tab.is_focused("Open a roll")
  open_file(tab, "")
  expect tab.is_focused("Open a roll")
  choose_file(tab, "")
  tab.focus("Play Triad")
  wait(200ms)
  expect tab.is_focused("Play Triad")
}
