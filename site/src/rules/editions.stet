// How rolls are saved so that two tabs can't undo each other's work. A browser has no lock on its
// storage, so a tab may act on what was true a moment ago. Each new best is therefore saved beside
// the roll, as another edition of it, and is never written over a different score.

// A roll is kept as edition 0, and a new best is numbered by its score.
pub type Edition = Int
pub const as_kept = 0

// Which of a roll's saved editions the rack lists. A roll is in the rack for just as long as its
// edition 0 is saved, so a new best that comes too late can't bring it back.
pub fn listed(saved: [Edition]) -> Edition? {
  if saved.has(as_kept) { saved.max() } else { none }
}

// The editions that can go once `best` has been saved.
pub fn superseded(saved: [Edition], best: Edition) -> List<Edition> {
  saved.filter(edition => as_kept < edition < best)
}
