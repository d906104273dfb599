// How a note would strike someone listening from the bank.
import ./whistle { Voice }

// Nobody expects better of a calliope.
pub const tolerated_cents = 20

pub table Verdict | label: Str {
  in_tune         | "In tune"
  cold            | "Cold and flat"
  sagging         | "Sagging"
  sputtering      | "Sputtering"
  choked          | "Choked"
}

// A note with several faults is put down to the one that's easiest to hear.
pub fn judge(voice: Voice) -> Verdict? {
  claim (result is none) == (voice == :shut)
  claim (result == :choked) == (voice is :choked(_))

  // A note is in tune if it's dry and within 20 cents of its pitch.
  claim (result == :in_tune)
    == (voice is :speaking(tone) and tone.sputter == 0 and tone.chill_cents + tone.sag_cents <= 20)

  match voice {
    :shut => none
    :choked(_) => :choked
    :speaking(tone) if tone.sputter > 0 => :sputtering
    :speaking(tone) if tone.cents_flat() <= tolerated_cents => :in_tune
    :speaking(tone) => if tone.chill_cents > tone.sag_cents { :cold } else { :sagging }
  }
}
