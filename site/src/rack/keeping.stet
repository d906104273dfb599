// "Keep this roll", which puts the log's page in the rack.
import page
import ../rules/idle_pipes { needs_trial }
import ../rules/pipes { Pipe }
import ../session
import ./leaving_off
import ./saved

// The name that a roll is listed under, and the wide pipes that were left off it.
pub data Kept { name: Text, left_off: List<Pipe> }

// The log has to stay open meanwhile, so that the page can't turn.
pub fn keep_page(typed: Str) -> Kept {
  played = session.recital.page.to_keep() else panic("the log offered to keep a page that overran")
  logged = session.recital.page.whole_shortfalls()
  var left_off = List<Pipe>()
  if needs_trial(played.playing.refit, logged) {
    // She shouldn't have to wait for a refusal.
    _ = saved.load().admit(typed)
    left_off = await leaving_off.choose(played, logged)
  }

  kept = saved.add(page.uuid(), typed, played.without(left_off))
  session.add_kept(kept.id)
  Kept { name: kept.name, left_off }
}
