// Why the rack wouldn't do something, in a sentence for the player.

pub table Refusal | sentence: Str {
  not_a_roll    | "That file isn't a whole roll."
  no_notes      | "That roll has no notes."
  beyond_organ  | "That roll goes beyond what the organ can do."
  beyond_replay | "That roll's notes, silences or chores go beyond a replay's limits."
}
