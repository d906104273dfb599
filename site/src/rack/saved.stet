// The rack as the browser keeps it. Each change is decided on what's saved at that moment, and is
// made by one write, so it happens or it doesn't.
import crc { crc32 }
import json { Json, RawJson }
import page
import ../rules/editions { Edition, as_kept, listed, superseded }
import ../rules/performance { Judged, KeptRoll, Performance, Playing, RollId }
import ../rules/rack { Rack }
import ../rules/refusal { Refusal }
import ../rules/roll_file { RollFile }

// This area outlasts a crash, where :local can lose the last minute.
const area: page.StorageArea = :unsent
pub const key_prefix = "roll/"

// It would take too long to play every roll to check its score, so the checksum vouches for that.
data Saved { added: u32, checksum: u32, roll: RawJson }
Saved is Json { is_saved = true }

pub fn load() -> Rack {
  saved = saved_editions()
  var rack = Rack { rolls: [], unreadable: [] }
  for first in saved.filter(edition => edition.number == 0) {
    if find(saved, first.id) is some(roll) {
      rack.rolls.push(roll)
    } else {
      rack.unreadable.push(first.id)
    }
  }

  rack.rolls.sort_by(roll => -Int(roll.added))
  rack
}

// The id has to be one that no roll has ever had.
pub fn add(id: RollId, typed: Str, best: Performance) -> KeptRoll {
  rack = load()
  name = rack.admit(typed)
  latest = rack.rolls.first()?.added else 0
  roll = KeptRoll { id, name, added: latest.checked_add(1) else latest, best }
  write(as_kept(id), roll)
  roll
}

// Saves the playing if it beats the roll's best. It's none if the roll has gone.
pub fn judge(id: RollId, playing: Playing) -> Judged? {
  saved = saved_editions()
  roll = try find(saved, id)
  judged = Judged { id, name: roll.name, best: roll.best.playing.score, outcome: :no_better }
  bettered = roll.bettered_by(playing) else return judged
  best = Edition { id, number: playing.score }
  write(best, bettered) catch _ { return Judged { ..judged, outcome: :not_saved } }
  for edition in superseded(saved, best) { _ = erase(edition) }
  Judged { ..judged, outcome: :new_best }
}

pub fn remove(id: RollId) {
  if not erase(as_kept(id)) { fail Refusal.not_saved }
  for edition in saved_editions().filter(edition => edition.id == id) { _ = erase(edition) }
}

fn key_of(edition: Edition) -> Text { "{key_prefix}{edition.id}/{edition.number}" }

fn edition_at(key: Str) -> Edition? {
  (id, number) = (try key.strip_prefix(key_prefix)).cut('/')
  edition = Edition { id, number: try (try number).to_int() }
  if key_of(edition) == key { edition } else { none }
}

fn saved_editions() -> List<Edition> { Storage.keys(area).filter_map(key => edition_at(key)) }

// It's none if the roll has gone, or can't be read.
fn find(saved: [Edition], id: RollId) -> KeptRoll? {
  entry = try json.try_decode<Saved>(try Storage.get(area, key_of(try listed(saved, id))))
  if entry.checksum != crc32(0, entry.roll.text()) { return none }
  file = try json.try_decode<RollFile>(entry.roll.text())
  best = file.performance() catch _ { return none }
  if rack.is_too_long(file.name) { return none }
  KeptRoll { id, name: file.name, added: entry.added, best }
}

fn write(edition: Edition, roll: KeptRoll) {
  file = json.encode_raw(RollFile.of(roll.name, roll.best))
  entry = Saved { added: roll.added, checksum: crc32(0, file.text()), roll: file }
  if not Storage.set(area, key_of(edition), json.encode(entry)) { fail Refusal.not_saved }
}

fn erase(edition: Edition) -> Bool { Storage.set(area, key_of(edition), none) }
