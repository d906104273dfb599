// Plays the organ and any roll that's on it, and turns the log's pages.
import ./boiler { keeps_books }
import ./log_page { LogPage }
import ./notes { Note }
import ./organ { Chore, Organ, Tick }
import ./performance { Attempt, KeptRoll, Performance, RollId }
import ./piece { Piece, Rematch }
import ./pipes { Pipe }
import ./roll { leader_ticks }
import ./tunes { Tune }

// A page is finished when it's read or a roll starts, and only the next note replaces it.
// `position` is how many ticks of the piece have gone by. An organ that has been put back waits for
// the first note, unless the player does something to it.
pub type Recital {
  pub readonly page: LogPage = LogPage(none, Organ()),
  pub readonly is_page_finished: Bool = true,
  pub readonly piece: Piece? = none,
  pub readonly position: Int = 0,
  is_organ_waiting: Bool = false,
}
  // The organ waits only for the first note of a replay that put it back.
  claim if @is_organ_waiting {
    @is_page_finished and @piece?.origin is some(:rematch(_) | :trial(_))
  }
  // Only a replay's page keeps its piece, and it has that piece's title.
  claim if @page.replay is some(replay) {
    replay.piece.title == @page.title and replay.piece.origin is :rematch(_) | :overrun(_)
  }

// Nothing that's played winds the books back or changes which pipes are wide.
spec fn keeps_books_and_pipes(before: Organ, after: Organ) -> Bool {
  keeps_books(before.boiler, after.boiler) and after.refit == before.refit
}

pub fn Recital.new() -> Recital { Recital {} }

pub fn Recital.play_tune(edit self, tune: Tune) {
  claim identical(@page, old @page)

  @play(Piece { title: tune.title, roll: tune.roll(), origin: :shelf })
}

// Plays the page's notes over on the organ as it was, so that a change to the pipes can be heard.
pub fn Recital.play_again(edit self, edit organ: Organ) {
  claim identical(@page, old @page) and keeps_books_and_pipes(old organ, organ)

  // A replay that was stopped early is started over. Any other page is played from its own start,
  // with its own score to beat, unless it overran.
  claim @piece is some(piece) and match @page.replay {
    some(replay) if not replay.is_whole => starts_over(replay.piece, piece, @page.kept_as)
    else => match piece.origin {
      :shelf | :trial(_) => false
      :overrun(overrun) => @page.logbook.overrun() == overrun
      :rematch(rematch) => @page.logbook.overrun() is none
        and rematch.rival == :last_time
        and rematch.earlier.history.start == @page.history.start
        and rematch.earlier.score == @page.logbook.percent_judged(:in_tune)
    }
  }

  // It's just what would be kept, which has the page's own pipes unless it's started over.
  claim if @piece is some(Piece { roll, origin: :rematch(rematch), .. }) {
    @page.to_keep() == Performance { roll, playing: rematch.earlier }
      and (@page.is_cut_short() or rematch.earlier.refit == @page.refit)
  } else {
    @page.to_keep() is none
  }

  // With a score to beat, the organ is put back and waits. Without one it's left alone.
  claim if @piece?.origin is some(:rematch(rematch)) {
    organ.condition() == rematch.earlier.history.start and @is_organ_waiting
  } else {
    identical(organ, old organ)
  }

  @replay(edit organ, @page.to_piece())
}

// It's the same piece, and can also better the rolls that were kept meanwhile.
spec fn starts_over(stopped: Piece, next: Piece, kept: [RollId]) -> Bool {
  :rematch(before) = stopped.origin else return next == stopped
  next.title == stopped.title
    and next.roll == stopped.roll
    and next.origin is :rematch(after)
    and after.earlier == before.earlier
    and after.rival == before.rival
    and after.rolls == before.rolls + kept
}

pub fn Recital.play_kept(edit self, edit organ: Organ, kept: KeptRoll) {
  claim identical(@page, old @page) and keeps_books_and_pipes(old organ, organ)
  claim organ.condition() == kept.best.playing.history.start and @is_organ_waiting
  claim @piece is some(piece)
    and piece.roll == kept.best.roll
    and piece.origin is :rematch(rematch)
    and rematch.earlier == kept.best.playing
    and rematch.rolls == [kept.id]

  rematch = Rematch { earlier: kept.best.playing, rival: :best_of(kept.id), rolls: [kept.id] }
  @replay(edit organ, Piece { title: kept.name, roll: kept.best.roll, origin: :rematch(rematch) })
}

pub fn Recital.add_kept(edit self, id: RollId) { @page.kept_as.push(id) }
pub fn Recital.add_attempt(edit self, attempt: Attempt) { @page.attempts.push(attempt) }

// This does nothing if the page of that attempt has given way to another.
pub fn Recital.set_left_off(edit self, attempt: Attempt, pipes: [Pipe]) {
  claim identical(@page, LogPage { ..old @page, attempts: @page.attempts })

  if @page.attempts.find(attempt) is some(index) { @page.attempts[index].left_off = pipes }
}

// Starts the piece, with the organ put back if it has a history to go through.
pub fn Recital.replay(edit self, edit organ: Organ, take piece: Piece) {
  if piece.history() is some(history) { organ.put_back(history.start) }
  @play(piece)
}

fn Recital.play(edit self, take piece: Piece) {
  @is_page_finished = true
  @is_organ_waiting = piece.history() is not none
  @piece = piece
  @position = 0
}

// Stops any roll, and finishes the page.
pub fn Recital.finish(edit self) {
  claim identical(@page, old @page) and @is_page_finished and @piece is none

  @piece = none
  @is_page_finished = true
  @is_organ_waiting = false
}

pub fn Recital.attend(edit self, edit organ: Organ, chore: Chore) {
  claim keeps_books_and_pipes(old organ, organ) and @page.history.start == old @page.history.start
  claim identical(@page, LogPage { ..old @page, history: @page.history })
  claim if @is_page_finished { identical(@page, old @page) }
  claim if @is_organ_waiting { identical(organ, old organ) }

  if not organ.attend(chore) { return }
  @is_organ_waiting = false
  if not @is_page_finished { @page.add_chore(chore) }
}

// Takes the organ through whatever came just before this tick of the performance that's being
// replayed.
fn Recital.repeat_history(edit self, edit organ: Organ) {
  history = @piece?.history() else return
  for event in history.due(@position - leader_ticks) {
    match event {
      :chore(chore) => @attend(edit organ, chore)
      :unheard(ticks) => @pass_unheard(edit organ, ticks)
    }
  }
}

// Every valve is shut for these ticks, even one that the player is holding.
fn Recital.pass_unheard(edit self, edit organ: Organ, ticks: Size) {
  for _ in 0..ticks { _ = organ.tick([]) }
  @page.add_unheard(ticks)
}

pub fn Recital.has_roll_run_out(self) -> Bool {
  @piece is some(piece) and @position >= piece.roll.ticks
}

// Plays the organ for a tick, with the valves that the player holds and those that the roll opens.
pub fn Recital.tick(edit self, edit organ: Organ, held: [Note]) -> Tick {
  // Just those valves open.
  claim every note: Note {
    (result.voices[note] != :shut)
      == (held.has(note)
        or (old @piece is some(piece) and piece.roll.is_punched(note, old @position)))
  }

  // A finished page is kept as it is until a valve opens, and only then gives way to a new one.
  spec is_silent = every voice in result.voices { voice == :shut }
  claim @is_page_finished == (old @is_page_finished and is_silent)
  claim if @is_page_finished { identical(@page, old @page) }

  // Each tick's shortfall goes on the page, which starts from nothing and loses none of it.
  claim @is_page_finished or every pipe: Pipe {
    @page.logbook.shortfalls.of_pipe(pipe)
      == (if old @is_page_finished { 0 } else { old @page.logbook.shortfalls.of_pipe(pipe) })
        + result.flow.shortfalls[Int(pipe)]
  }

  // A page's start is the organ as its first note began, and it stays so.
  claim @is_page_finished
    or @page.history.start
      == if old @is_page_finished { old organ.condition() } else { old @page.history.start }

  // Its pipes are those that were wide then.
  claim @is_page_finished
    or @page.refit == if old @is_page_finished { old organ.refit } else { old @page.refit }

  // A replay's page keeps the piece that it's repeating, in case it's stopped early.
  spec replaying = if (old @piece)?.origin is some(:shelf | :trial(_)) { none } else { old @piece }
  claim @is_page_finished
    or @page.replay?.piece
      == if old @is_page_finished { replaying } else { old @page.replay?.piece }

  // A waiting organ doesn't change at all until a valve opens.
  claim @is_organ_waiting == (old @is_organ_waiting and is_silent)
  claim if @is_organ_waiting { identical(organ, old organ) }
  claim keeps_books_and_pipes(old organ, organ)

  if not @is_page_finished { @repeat_history(edit organ) }
  punched = @piece?.roll.open_at(@position) else []
  open = held + punched
  if @is_page_finished and not open.is_empty() {
    @page = LogPage(@piece, organ)
    @is_page_finished = false
    @is_organ_waiting = false
  }

  tick = if @is_organ_waiting { organ.still_tick() } else { organ.tick(open) }
  prove if open.first() is some(note) { tick.voices[note] != :shut }
  if @piece is not none { @position += 1 }
  if @is_page_finished { return tick }
  @page.record(tick)
  @page.follow_replay(@position, held.any(note => not punched.has(note)))
  tick
}
