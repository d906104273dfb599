// A performance that can be gone through again, just as it was.
import ./history { History }
import ./pipes { Refit }
import ./roll { Roll }

// One time through some notes. `refit` is the pipes that they were played on, and `score` is the
// percentage that was in tune.
pub data Playing { history: History, refit: Refit, score: Int }

pub data Performance { roll: Roll, playing: Playing }

pub type RollId = Text

// A roll in the player's rack, with its best playing.
pub data KeptRoll { id: RollId, name: Text, best: Performance }
