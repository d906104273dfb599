// The rack as the browser keeps it. Each change is decided on what's saved at that moment, and is
// made by one write, so it happens or it doesn't.
import crc { crc32 }
import json { Json, RawJson }
import page
import ../rules/editions { Edition, as_kept, listed, superseded }
import ../rules/performance { Attempt, KeptRoll, Performance, Playing, RollId }
import ../rules/pipes { Pipe }
import ../rules/rack { Rack }
import ../rules/refusal { Refusal }
import ../rules/roll_file { RollFile }

// This area outlasts a crash, where :local can lose the last minute.
const area: page.StorageArea = :unsent
pub const key_prefix = "roll/"

// It would take too long to play every roll to check its score, so the checksum vouches for that.
data Saved { added: u32, checksum: u32, roll: RawJson }
Saved is Json { is_saved = true }

pub fn load() -> Rack {
  var rack = Rack { rolls: [], unreadable: [] }
  for id, saved in saved_editions() {
    edition = listed(saved) else continue
    if read(id, edition) is some(roll) { rack.rolls.push(roll) } else { rack.unreadable.push(id) }
  }

  rack.rolls.sort_by(roll => -Int(roll.added))
  rack
}

// The id has to be one that no roll has ever had.
pub fn add(id: RollId, typed: Str, best: Performance) -> KeptRoll {
  claim erase never called

  rack = load()
  name = rack.admit(typed)
  latest = rack.rolls.first()?.added else 0
  roll = KeptRoll { id, name, added: latest.checked_add(1) else latest, best }
  write(roll, as_kept)
  roll
}

// Saves the playing if it beats the roll's best. It's none if the roll has gone.
pub fn try_to_better(id: RollId, playing: Playing) -> Attempt? {
  // It erases only lesser bests of this roll, and only once the new one has been saved.
  claim before erase(erased, edition) {
    erased == id and 0 < edition < playing.score and write returned _
  }

  claim before write(roll, edition) {
    roll.id == id and roll.best.playing == playing and edition == playing.score
  }

  all = saved_editions()
  saved = try all.get(id)
  roll = try read(id, try listed(saved))
  attempt = Attempt { id, name: roll.name, best: roll.best.playing.score, outcome: :no_better }
  bettered = roll.bettered_by(playing) else return attempt
  write(bettered, playing.score) catch _ { return Attempt { ..attempt, outcome: :not_saved } }
  for edition in superseded(saved, playing.score) { _ = erase(id, edition) }
  Attempt { ..attempt, outcome: :new_best }
}

// Saves a new best again without these pipes. Returns false if the browser won't, or if that
// playing is no longer the roll's best.
pub fn leave_off(id: RollId, playing: Playing, pipes: [Pipe]) -> Bool {
  // Writing the edition that was kept could bring back a removed roll.
  require playing.score > as_kept
  claim erase never called
  claim before write(roll, edition) {
    roll.id == id
      and roll.best.playing == Playing { ..playing, refit: playing.refit.without(pipes) }
      and edition == playing.score
  }

  roll = read_listed(id) else return false
  if roll.best.playing != playing { return false }
  write(KeptRoll { ..roll, best: roll.best.without(pipes) }, playing.score) catch _ { return false }
  true
}

pub fn remove(ids: [RollId]) {
  all = saved_editions()
  for id in ids {
    if not erase(id, as_kept) { fail Refusal.not_saved }
    for edition in all.get(id) else continue { _ = erase(id, edition) }
  }
}

fn key_of(id: Str, edition: Edition) -> Text { "{key_prefix}{id}/{edition}" }

fn saved_editions() -> Map<RollId, List<Edition>> {
  var all = Map<RollId, List<Edition>>()
  for key in Storage.keys(area) {
    (id, number) = (key.strip_prefix(key_prefix) else continue).cut('/')
    edition = number?.to_int() else continue
    if key_of(id, edition) == key { all.get_or_insert(id, []).push(edition) }
  }

  all
}

fn read_listed(id: RollId) -> KeptRoll? {
  all = saved_editions()
  read(id, try listed(try all.get(id)))
}

fn read(id: RollId, edition: Edition) -> KeptRoll? {
  entry = try json.try_decode<Saved>(try Storage.get(area, key_of(id, edition)))
  if entry.checksum != crc32(0, entry.roll.text()) { return none }
  file = try json.try_decode<RollFile>(entry.roll.text())
  best = file.performance() catch _ { return none }
  if rack.is_too_long(file.name) { return none }
  KeptRoll { id, name: file.name, added: entry.added, best }
}

fn write(roll: KeptRoll, edition: Edition) {
  file = json.encode_raw(RollFile.of(roll.name, roll.best))
  entry = Saved { added: roll.added, checksum: crc32(0, file.text()), roll: file }
  if not Storage.set(area, key_of(roll.id, edition), json.encode(entry)) { fail Refusal.not_saved }
}

fn erase(id: RollId, edition: Edition) -> Bool { Storage.set(area, key_of(id, edition), none) }
