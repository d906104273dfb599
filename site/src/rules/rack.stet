// The player's rack of rolls, and what may be added to it.
import unicode
import ./performance { KeptRoll, RollId }
import ./refusal { Refusal }
import ./tunes { Tune }

pub const most_rolls = 20
const longest_name = 40

// Accents can be piled on one character without end. The longest emoji takes 35 bytes.
const most_bytes_in_a_character = 64

// The rolls are in the order that they're listed. Those that can't be read take no place.
pub data Rack { rolls: List<KeptRoll>, unreadable: List<RollId> }

// Returns the name that a new roll would be listed under, or fails if it can't be added.
pub fn Rack.admit(self, typed: Str) -> Text {
  spec wanted = unicode.trim(typed)
  spec is_taken = Tune.all.any(tune => unicode.name_key(tune.title) == unicode.name_key(wanted))
    or @rolls.any(roll => unicode.name_key(roll.name) == unicode.name_key(wanted))
  spec fits = 1 <= wanted.size <= 2560 and unicode.grapheme_count(wanted) <= 40
  claim succeeds == (@rolls.size < 20 and fits and not is_taken)
  claim if succeeds { result == wanted }

  if @rolls.size >= most_rolls { fail Refusal.full_rack }
  name = unicode.trim(typed)
  if name.is_empty() { fail Refusal.blank_name }
  if is_too_long(name) { fail Refusal.long_name }
  if Tune.all.any(tune => is_same_name(tune.title, name)) { fail Refusal.tunes_name }
  if @rolls.any(roll => is_same_name(roll.name, name)) { fail Refusal.rolls_name }
  name
}

pub fn is_too_long(name: Str) -> Bool {
  name.size > longest_name * most_bytes_in_a_character
    or unicode.grapheme_count(name) > longest_name
}

fn is_same_name(name: Str, other: Str) -> Bool { unicode.name_key(name) == unicode.name_key(other) }
