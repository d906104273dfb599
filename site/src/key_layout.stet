// Where each key is, on the screen and on a computer's keyboard.
import ./rules/notes { Note, is_sharp, note_count }

// The bottom two rows of letters play the lowest octave, and the top two rows play the rest.
const caps = "ZSXDCVGBHNJMQ2W3ER5T6Y7UI9O0P[=]"

// These are in widths of a white key, and as a share of its length.
const sharp_width = 0.62
const sharp_length = 0.6

// The keyboard comes in two halves, so that a phone can stack them.
pub table Half | first: Int | end: Int {
  lower        | 0          | 17
  upper        | 17         | 32
}

pub fn cap(note: Note) -> Text { "{Char(caps[note])}" }

// Goes by the key's position, so that the layout is the same in every language.
pub fn note_for_code(code: Str) -> Note? { all_notes().first_where(note => code_of(note) == code) }

fn code_of(note: Note) -> Text {
  match caps[note] {
    '[' => "BracketLeft"
    ']' => "BracketRight"
    '=' => "Equal"
    '0'..='9' => "Digit{cap(note)}"
    else => "Key{cap(note)}"
  }
}

fn all_notes() -> List<Note> { List.filled_by(note_count, note => Note(note)) }

fn white_keys_below(end: Int) -> F64 {
  F64(all_notes().count(note => note < end and not is_sharp(note)))
}

pub fn Half.notes(self) -> List<Note> { all_notes().filter(note => @first <= note < @end) }

pub fn Half.white_keys(self) -> F64 { white_keys_below(@end) - white_keys_below(@first) }

// A key's left edge and width, as shares of this half's width.
pub fn Half.span(self, note: Note) -> (F64, F64) {
  edge = white_keys_below(note) - white_keys_below(@first)
  (left, width) = if is_sharp(note) { (edge - sharp_width / 2.0, sharp_width) } else { (edge, 1.0) }
  (left / @white_keys(), width / @white_keys())
}

// Takes a point as shares of this half's size.
pub fn Half.note_at(self, x: F64, y: F64) -> Note? {
  if not (0.0 <= y <= 1.0) { return none }
  under = @notes().filter(note => {
    (left, width) = @span(note)
    left <= x < left + width and (y < sharp_length or not is_sharp(note))
  })

  under.max_by(note => Int(is_sharp(note)))
}

expect note_for_code("KeyZ") == 0 and note_for_code("Digit2") == 13
expect note_for_code("BracketRight") == 31 and note_for_code("KeyA") is none
expect Half.lower.note_at(0.11, 0.3) == 1 and Half.lower.note_at(0.11, 0.8) == 2
expect Half.lower.note_at(1.01, 0.8) is none and Half.upper.note_at(0.01, 0.8) == 17
