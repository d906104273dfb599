// How rolls are saved so that two tabs can't undo each other's work. A browser has no lock on its
// storage, so a tab may act on what was true a moment ago. Each new best is therefore saved beside
// the roll, as another edition of it, and is never written over a different score.

// A roll is kept as edition 0, and a new best is numbered by its score.
pub type Edition = Int
pub const as_kept = 0

// Which of a roll's saved editions the rack lists. A roll is in the rack for just as long as its
// edition 0 is saved, so a new best that comes too late can't bring it back.
pub fn listed(saved: [Edition]) -> Edition? {
  claim (result is none) == not saved.has(0)
  claim if result is some(best) {
    saved.has(best) and every other in saved { other <= best }
  }

  if saved.has(as_kept) { saved.max() } else { none }
}

// The editions that can go once `best` has been saved.
pub fn superseded(saved: [Edition], best: Edition) -> List<Edition> {
  claim every edition in result { 0 < edition < best }

  saved.filter(edition => as_kept < edition < best)
}

// A tab that saves a new best, however stale its view of the roll, doesn't lower what's listed or
// bring back a roll that has been removed.
pub proof fn saving_does_no_harm(before: [Edition], after: [Edition], best: Edition) {
  require best > 0
  require every edition: Edition {
    after.has(edition) == (before.has(edition) or edition == best)
  }

  claim if listed(before) is some(was) {
    listed(after) == max(was, best)
  } else {
    listed(after) is none
  }

  prove after.has(best) and after.has(0) == before.has(0)
}

// Nor does clearing away any of the editions that it saw and has superseded.
pub proof fn clearing_does_no_harm(
  before: [Edition],
  after: [Edition],
  seen: [Edition],
  best: Edition,
) {
  require any edition in before { edition >= best }
  require every edition in after { before.has(edition) }
  require every edition in before { after.has(edition) or superseded(seen, best).has(edition) }
  claim listed(after) == listed(before)
}
