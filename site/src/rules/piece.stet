// What's put on the organ to be played.
import ./log { Overrun }
import ./performance { Playing, RollId }
import ./roll { Roll }

// A tune from the shelf, or the replay of an earlier page or a kept roll. A replay can be compared
// with last time only if the organ goes through all that it did then. If the page overran what's
// kept, its replay has only the notes.
pub type Origin = shelf | last_time(Playing) | overrun(Overrun)

// `counts_for` is the kept rolls that a playing of it could better, and `racked_as` is the one that
// it was taken from the rack as.
pub data Piece {
  title: Text,
  roll: Roll,
  origin: Origin,
  counts_for: List<RollId> = [],
  racked_as: RollId? = none,
}
