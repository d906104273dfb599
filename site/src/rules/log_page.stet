// One page of the log: what was played, what it's compared with, and how it can be played again.
import ./bottleneck { Shortfalls }
import ./history { History }
import ./log { Logbook, Overrun }
import ./organ { Chore, Organ, Tick }
import ./performance { Attempt, Performance, Playing, RollId }
import ./piece { Piece, Rematch }
import ./pipes { Refit }

const own_title = "Your own playing"

// A replay is whole once its last note has been heard to the end. It's joined once the player has
// opened a valve that the roll didn't.
pub data Replay { piece: Piece, is_whole: Bool = false, is_joined: Bool = false }

// `kept_as` is the rolls that were kept from this page, and `attempts` is what this playing did for
// each roll that it was heard for.
pub data LogPage {
  title: Text = own_title,
  logbook: Logbook = Logbook(),
  history: History,
  refit: Refit,
  replay: Replay? = none,
  kept_as: List<RollId> = [],
  attempts: List<Attempt> = [],
}

pub fn LogPage.new(piece: Piece?, organ: Organ) -> LogPage {
  history = History { start: organ.condition() }
  playing = piece else return LogPage { history, refit: organ.refit }
  is_replay = playing.origin is :rematch(_) | :overrun(_)
  LogPage {
    title: playing.title,
    history,
    refit: organ.refit,
    replay: if is_replay { Replay { piece: playing } } else { none },
  }
}

// A tick that the log's clock doesn't count will go unheard in a replay.
pub fn LogPage.record(edit self, tick: Tick) {
  @logbook.record(tick)
  if @logbook.is_clock_stopped() { @add_unheard(1) }
}

pub fn LogPage.add_unheard(edit self, ticks: Size) { @history.add_unheard(@logbook.ticks, ticks) }
pub fn LogPage.add_chore(edit self, chore: Chore) { @history.add_chore(@logbook.ticks, chore) }

// `position` is how many ticks of the roll have gone by.
pub fn LogPage.follow_replay(edit self, position: Int, is_note_added: Bool) {
  if edit @replay is some(replay) {
    replay.is_whole = replay.piece.roll.holes.all(hole => hole.end <= position)
    if is_note_added { replay.is_joined = true }
  }
}

pub fn LogPage.playing(self) -> Playing {
  Playing {
    history: @history.before(@logbook.length),
    refit: @refit,
    score: @logbook.percent_judged(:in_tune),
  }
}

// A replay that was stopped early has only some of the notes, and mustn't take the place of them
// all.
pub fn LogPage.is_cut_short(self) -> Bool { @replay is some(replay) and not replay.is_whole }

// If this is the page of a replay that didn't put the organ back, says why it didn't.
pub fn LogPage.replayed_overrun(self) -> Overrun? {
  if @replay?.piece.origin is some(:overrun(overrun)) { overrun } else { none }
}

// A rematch counts only if just its own notes were heard, and all of them.
fn LogPage.fair_rematch(self) -> read Rematch? {
  some(Replay { piece, is_whole: true, is_joined: false }) = @replay else return none
  if piece.origin is :rematch(rematch) { rematch } else { none }
}

pub type ScoreToBeat = last_time(Int) | best(Int)

pub fn LogPage.score_to_beat(self) -> ScoreToBeat? {
  rematch = try @fair_rematch()
  :best_of(id) = rematch.rival else return :last_time(rematch.earlier.score)

  // Another tab may have raised the roll's best since this playing began.
  :best(@attempts.first_where(attempt => attempt.id == id)?.best else rematch.earlier.score)
}

// The kept rolls that this playing could better.
pub fn LogPage.rolls_heard(self) -> List<RollId> {
  claim result.is_empty() or (@replay is some(replay) and replay.is_whole and not replay.is_joined)
  claim result.is_empty() or @replay?.piece.origin is some(:rematch(_))

  @fair_rematch()?.rolls else []
}

// What the replay button plays.
pub fn LogPage.to_piece(self) -> Piece {
  Piece {
    title: @title,
    roll: if @replay is some(replay) and not replay.is_whole {
      replay.piece.roll
    } else {
      @logbook.to_roll()
    },
    origin: if @overrun() is some(overrun) { :overrun(overrun) } else { :rematch(@next_rematch()) },
  }
}

// Why the replay button can't put the organ back, which is also why the page can't be kept.
pub fn LogPage.overrun(self) -> Overrun? {
  if @is_cut_short() { @replayed_overrun() } else { @logbook.overrun() }
}

// One that was stopped early is started over. Otherwise it's against this page, and is for the same
// rolls that this page was. Either way it's also for any that have been kept from this page.
fn LogPage.next_rematch(self) -> Rematch {
  if @is_cut_short() and @replay?.piece.origin is some(:rematch(stopped)) {
    return Rematch { ..stopped, rolls: stopped.rolls + @kept_as }
  }

  Rematch { earlier: @playing(), rival: :last_time, rolls: @rolls_heard() + @kept_as }
}

// The shortfalls of all that would be kept. A page that was cut short doesn't know them.
pub fn LogPage.whole_shortfalls(self) -> Shortfalls? {
  if @is_cut_short() { none } else { @logbook.shortfalls }
}

// What's kept is what the replay button plays.
pub fn LogPage.to_keep(self) -> Performance? {
  claim (result is none) == (@overrun() is not none)

  piece = @to_piece()
  :rematch(rematch) = piece.origin else return none
  Performance { roll: piece.roll, playing: rematch.earlier }
}
