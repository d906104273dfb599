// What the organ most needs from its player just now.
import ./organ { Organ }
import ./whistle { voiced_pressure }

// A few wet whistles are probably ones that the tune doesn't use.
const many_whistles = 28

const nearly_full_pressure = 985
const lively_coal = 9000

pub table Advice | text: Str {
  draining       | "The cocks are open. Rest until they shut, or your notes will sag."
  stoke          | "The boiler is low, so notes will sag. Stoke the fire."
  recovering     | "The boiler is low. Go easy while the fire catches up."
  drain          | "The whistles are cold and wet. Drain them, or they'll sputter."
  full           | "The boiler is full. More coal only feeds the safety valve."
  mind           | "The roll works the keys. Stoke and drain in its rests."
  play           | "Play the keys. A big chord leaves little for the far whistles."
}

pub fn advise(organ: Organ, is_roll_playing: Bool) -> Advice {
  pressure = organ.boiler.pressure()
  if organ.is_draining() { return :draining }
  if pressure < voiced_pressure {
    return if organ.fire.coal < lively_coal { :stoke } else { :recovering }
  }

  if organ.whistles.count(whistle => whistle.is_wet()) >= many_whistles { return :drain }
  if pressure >= nearly_full_pressure { return :full }
  if is_roll_playing { :mind } else { :play }
}
