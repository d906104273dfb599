// What's put on the organ to be played, and on what terms.
import ./history { History }
import ./log { Overrun }
import ./performance { Playing, RollId }
import ./roll { Roll }

pub data Piece { title: Text, roll: Roll, origin: Origin }

// A tune from the shelf is played on the organ as it is. So is the replay of a page that overran
// what the log keeps, which has only the notes. Every other replay is a rematch. A trial is played
// like one, but on a spare organ, and is compared with nothing.
pub type Origin = shelf | overrun(Overrun) | rematch(Rematch) | trial(History)

// A replay that takes the organ through all that it did in the `earlier` playing, so that their
// scores can be compared. `rolls` is every kept roll that it could better.
pub data Rematch { earlier: Playing, rival: Rival, rolls: List<RollId> }

// The earlier playing is a page of the log, or the best of a roll that was taken from the rack.
pub type Rival = last_time | best_of(RollId)

// It's none if the piece is played on the organ as it is.
pub fn Piece.history(self) -> read History? {
  match @origin {
    :shelf | :overrun(_) => none
    :rematch(rematch) => rematch.earlier.history
    :trial(history) => history
  }
}
