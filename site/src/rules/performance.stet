// A performance that can be gone through again, just as it was.
import ./fire { ticks_to_shovel }
import ./history { Entry, History }
import ./log { kept_ticks, longest_repeated_silence, longest_rest_ticks }
import ./organ { Chore, ticks_to_drain }
import ./pipes { Pipe, Refit }
import ./roll { Hole, Roll, leader_ticks }

// One time through some notes. `refit` is the pipes that they were played on, and `score` is the
// percentage that was in tune.
pub data Playing { history: History, refit: Refit, score: Int }

pub data Performance { roll: Roll, playing: Playing }

pub fn Performance.without(self, pipes: [Pipe]) -> Performance {
  // It gains no pipe, loses only these, and is otherwise the same.
  claim every pipe: Pipe {
    result.playing.refit.wide.has(pipe) == (@playing.refit.wide.has(pipe) and not pipes.has(pipe))
  }

  claim result.roll == @roll and result.playing.history == @playing.history
  claim result.playing.score == @playing.score

  Performance { roll: @roll, playing: Playing { ..@playing, refit: @playing.refit.without(pipes) } }
}

pub type RollId = Text

// A roll in the player's rack, with its best playing. `added` is higher for later rolls.
pub data KeptRoll { id: RollId, name: Text, added: u32 = 0, best: Performance }

// What came of playing a roll's notes. `best` is its score before that, and `left_off` is the wide
// pipes that a new best has been saved without.
pub data Attempt { id: RollId, name: Text, best: Int, outcome: Outcome, left_off: List<Pipe> = [] }
pub type Outcome = no_better | new_best | not_saved

// The roll as it would be with this playing of its notes, if that's better than its best.
pub fn KeptRoll.bettered_by(self, playing: Playing) -> KeptRoll? {
  claim (result is not none) == (playing.score > @best.playing.score)
  claim if result is some(bettered) {
    bettered.best.playing == playing
      and bettered.best.roll == @best.roll
      and (bettered.id, bettered.name, bettered.added) == (@id, @name, @added)
  }

  if playing.score <= @best.playing.score { return none }
  KeptRoll { ..self, best: Performance { roll: @best.roll, playing } }
}

// Whether a page of the log could have left this, with its holes in order of their starts. That
// also limits the work of playing it.
pub fn Performance.is_repeatable(self) -> Bool {
  // It has notes, which all lie within the 90 seconds after the leader.
  claim if result {
    @roll.holes.size > 0 and every hole in @roll.holes { 300 <= hole.start < hole.end <= 9300 }
  }

  end = end_of_notes(@roll.holes) else return false
  is_in_time(@playing.history.entries, end)
}

// Where the last note ends on the log's clock. That starts with the first note, stops two seconds
// into a silence, and mustn't pass 90 seconds.
fn end_of_notes(holes: [Hole]) -> Int? {
  if holes.first()?.start != leader_ticks { return none }
  var start = leader_ticks, end = leader_ticks
  for hole in holes {
    if not (start <= hole.start < hole.end <= leader_ticks + kept_ticks) { return none }
    if hole.start > end + longest_rest_ticks { return none }
    (start, end) = (hole.start, max(end, hole.end))
  }

  end - leader_ticks
}

// A key may have been held across an unheard silence in a replay, so the notes can't show where the
// silences were. But each came after two seconds that were heard, and lasted a minute at most.
fn is_in_time(entries: [Entry], end: Int) -> Bool {
  var clock = 1, unheard = 0, silence_at = 0, silence = 0, was_unheard = false
  var busy_until = Map<Chore, Int>()
  for entry in entries {
    if not (clock <= entry.at < end) { return false }
    clock = entry.at
    match entry.event {
      :chore(chore) => {
        if clock + unheard < (busy_until.get(chore) else 0) { return false }
        busy_until[chore] = clock + unheard + ticks_taken(chore)
      }
      :unheard(ticks) => {
        if clock > silence_at + longest_rest_ticks {
          (silence_at, silence) = (clock, longest_rest_ticks)
        } else if clock != silence_at or was_unheard {
          // Only a chore divides a silence.
          return false
        }

        if ticks > longest_repeated_silence - silence { return false }
        silence += ticks
        unheard += ticks
      }
    }

    was_unheard = entry.event is :unheard(_)
  }

  true
}

table ticks_taken(chore: Chore) -> Int {
  :stoke => ticks_to_shovel
  :drain => ticks_to_drain
}
