// One page of the log: what was played, what it's compared with, and how it can be played again.
import ./history { History }
import ./log { Logbook, Overrun }
import ./organ { Organ }
import ./performance { Judged, Performance, Playing, RollId }
import ./piece { Piece }
import ./pipes { Refit }

pub const own_title = "Your own playing"

// A replay is whole once its last note has been heard to the end. It's joined once the player has
// opened a valve that the roll didn't.
pub data Replay { piece: Piece, is_whole: Bool = false, is_joined: Bool = false }

pub data LogPage {
  title: Text = own_title,
  logbook: Logbook = Logbook(),
  history: History,
  refit: Refit,
  replay: Replay? = none,
  kept_as: List<RollId> = [],
  judged: List<Judged> = [],
}

pub fn LogPage.new(piece: Piece?, organ: Organ) -> LogPage {
  history = History { start: organ.condition() }
  playing = piece else return LogPage { history, refit: organ.refit }
  LogPage {
    title: playing.title,
    history,
    refit: organ.refit,
    replay: if playing.origin is not :shelf { Replay { piece: playing } } else { none },
  }
}

// A replay that was stopped early has only some of the notes, and mustn't take the place of them
// all.
pub fn LogPage.is_cut_short(self) -> Bool { @replay is some(replay) and not replay.is_whole }

// Two scores can be compared only if they're for the same notes.
pub fn LogPage.score_to_beat(self) -> Int? {
  replay = try @replay
  :last_time(last_time) = replay.piece.origin else return none
  if replay.is_whole and not replay.is_joined { last_time.score } else { none }
}

// A roll from the rack is compared with its best, which another tab may have raised since it began.
pub fn LogPage.best_to_beat(self) -> Int? {
  at_start = try @score_to_beat()
  id = try @replay?.piece.racked_as
  @judged.first_where(judged => judged.id == id)?.best else at_start
}

// The kept rolls whose notes were heard to the end on this page, with none added.
pub fn LogPage.rolls_heard(self) -> List<RollId> {
  claim result.is_empty() or (@replay is some(replay) and replay.is_whole and not replay.is_joined)

  if @score_to_beat() is not none and @replay is some(replay) {
    replay.piece.counts_for
  } else {
    []
  }
}

// If this is the page of a replay that didn't put the organ back, says why it didn't.
pub fn LogPage.replayed_overrun(self) -> Overrun? {
  if @replay?.piece.origin is some(:overrun(overrun)) { overrun } else { none }
}

pub fn LogPage.to_piece(self) -> Piece {
  if @replay is some(replay) and not replay.is_whole {
    return Piece { ..replay.piece, counts_for: replay.piece.counts_for + @kept_as }
  }

  (title, roll) = (@title, @logbook.to_roll())
  if @logbook.overrun() is some(overrun) { return Piece { title, roll, origin: :overrun(overrun) } }
  Piece { title, roll, origin: :last_time(@playing()), counts_for: @rolls_heard() + @kept_as }
}

pub fn LogPage.playing(self) -> Playing {
  Playing {
    history: @history.before(@logbook.length),
    refit: @refit,
    score: @logbook.percent_judged(:in_tune),
  }
}

// What the replay button would play. It's none if that's too long for a comparison.
pub fn LogPage.to_keep(self) -> Performance? {
  piece = @to_piece()
  :last_time(playing) = piece.origin else return none
  Performance { roll: piece.roll, playing }
}

pub fn LogPage.why_not_kept(self) -> Overrun? {
  if @is_cut_short() { @replayed_overrun() } else { @logbook.overrun() }
}
