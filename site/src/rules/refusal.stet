// Why the rack wouldn't do something, in a sentence for the player.

pub table Refusal | sentence: Str {
  blank_name      | "A roll needs a name."
  long_name       | "A name can have 40 characters at most."
  rolls_name      | "Another roll in your rack has that name."
  tunes_name      | "One of the boat's own tunes has that name."
  full_rack       | "Your rack is full, so remove one of its 20 rolls first."
  not_saved       | "This browser wouldn't save the change, so your rack is as it was."
  not_a_roll      | "That file isn't a whole roll."
  no_notes        | "That roll has no notes."
  beyond_organ    | "That roll goes beyond what the organ can do."
  beyond_replay   | "That roll's notes, silences or chores go beyond a replay's limits."
}

pub fn Refusal.is_about_name(self) -> Bool {
  self is :blank_name | :long_name | :rolls_name | :tunes_name
}
