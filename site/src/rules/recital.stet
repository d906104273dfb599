// The roll that's playing, and the page of the log that the organ's notes are written on.
import ./log { Logbook }
import ./notes { Note }
import ./organ { Organ, Tick }
import ./pipes { Pipe }
import ./roll { Roll }
import ./tunes { Tune }

const own_title = "Your own playing"

// A tune from the shelf, or the replay of an earlier page.
pub data Piece { title: Text, roll: Roll, is_replay: Bool = false, score_to_beat: Int? = none }

// A replay is whole once its last note has been heard to the end. It's joined once the player has
// opened a valve that the roll didn't.
pub data Replay { piece: Piece, is_whole: Bool = false, is_joined: Bool = false }

pub data LogPage { title: Text = own_title, logbook: Logbook = Logbook(), replay: Replay? = none }

fn LogPage.new(piece: Piece?) -> LogPage {
  playing = piece else return LogPage {}
  LogPage {
    title: playing.title,
    replay: if playing.is_replay { Replay { piece: playing } } else { none },
  }
}

// A replay that was stopped early has only some of the notes, and mustn't take the place of them
// all.
pub fn LogPage.is_cut_short(self) -> Bool { @replay is some(replay) and not replay.is_whole }

// Two scores can be compared only if they're for the same notes.
pub fn LogPage.score_to_beat(self) -> Int? {
  replay = try @replay
  if replay.is_whole and not replay.is_joined { replay.piece.score_to_beat } else { none }
}

fn LogPage.to_piece(self) -> Piece {
  if @replay is some(replay) and not replay.is_whole { return replay.piece }
  Piece {
    title: @title,
    roll: @logbook.to_roll(),
    is_replay: true,
    score_to_beat: @logbook.score_to_beat(),
  }
}

// A page is finished when it's read or a roll starts, and only the next note replaces it.
// `position` is how many ticks of the piece have gone by.
pub type Recital {
  pub readonly page: LogPage = LogPage {},
  pub readonly is_page_finished: Bool = true,
  pub readonly piece: Piece? = none,
  pub readonly position: Int = 0,
}

pub fn Recital.new() -> Recital { Recital {} }

pub fn Recital.play_tune(edit self, tune: Tune) {
  claim identical(@page, old @page)

  @play(Piece { title: tune.title, roll: tune.roll() })
}

// Plays the page's notes over, so that a change to the pipes can be heard.
pub fn Recital.play_again(edit self) {
  claim identical(@page, old @page)

  @play(@page.to_piece())
}

fn Recital.play(edit self, take piece: Piece) {
  @is_page_finished = true
  @piece = piece
  @position = 0
}

// Stops any roll, and finishes the page.
pub fn Recital.finish(edit self) {
  claim identical(@page, old @page) and @is_page_finished and @piece is none

  @piece = none
  @is_page_finished = true
}

pub fn Recital.has_roll_run_out(self) -> Bool {
  @piece is some(piece) and @position >= piece.roll.ticks
}

// Plays the organ for a tick, with the valves that the player holds and those that the roll opens.
pub fn Recital.tick(edit self, edit organ: Organ, held: [Note]) -> Tick {
  // Just those valves open.
  claim every note: Note {
    (result.voices[note] != :shut)
      == (held.has(note)
        or (old @piece is some(piece) and piece.roll.is_punched(note, old @position)))
  }

  // A finished page is kept as it is until a valve opens, and only then gives way to a new one.
  spec is_silent = every voice in result.voices { voice == :shut }
  claim @is_page_finished == (old @is_page_finished and is_silent)
  claim if @is_page_finished { identical(@page, old @page) }

  // Each tick's shortfall goes on the page, which starts from nothing and loses none of it.
  claim @is_page_finished or every pipe: Pipe {
    @page.logbook.shortfalls.of_pipe(pipe)
      == (if old @is_page_finished { 0 } else { old @page.logbook.shortfalls.of_pipe(pipe) })
        + result.flow.shortfalls[Int(pipe)]
  }

  punched = @piece?.roll.open_at(@position) else []
  open = held + punched
  tick = organ.tick(open)
  if @is_page_finished and not open.is_empty() {
    @page = LogPage(@piece)
    @is_page_finished = false
  }

  if @piece is not none { @position += 1 }
  if @is_page_finished { return tick }
  @page.logbook.record(tick)
  if edit @page.replay is some(replay) {
    replay.is_whole = replay.piece.roll.holes.all(hole => hole.end <= @position)
    if held.any(note => not punched.has(note)) { replay.is_joined = true }
  }

  tick
}
