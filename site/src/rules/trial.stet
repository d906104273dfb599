// Tries a performance on a spare organ, left alone, by the same code that plays any replay.
import ./log { Logbook }
import ./organ { Organ }
import ./performance { Performance, Playing }
import ./piece { Piece }
import ./pipes { Refit }
import ./recital { Recital }

// The score that it really gives on its pipes.
pub fn score(performance: Performance) -> Int { logbook(performance).percent_judged(:in_tune) }

// The score that's listed may have been made up, and makes no difference.
pub proof fn ignores_listed_score(performance: Performance, listed: Int) {
  spec playing = Playing { ..performance.playing, score: listed }
  claim score(Performance { ..performance, playing }) == score(performance)
}

pub fn logbook(performance: Performance) -> Logbook {
  Performance { roll, playing } = performance
  play(Piece { title: "A trial", roll, origin: :trial(playing.history) }, playing.refit)
}

fn play(take piece: Piece, refit: Refit) -> Logbook {
  var recital = Recital(), organ = Organ()
  organ.fit(refit)
  recital.replay(edit organ, piece)
  while not recital.has_roll_run_out() { _ = recital.tick(edit organ, []) }
  recital.page.logbook
}
