// What counts as seen, and as a repeat, as the claims state it.
part of notebook

// A side's birds, whichever of them leads.
spec fn members(side: flock.Side) -> (Int, Int?) {
  ally = side.ally else return (side.bird, none)
  (min(side.bird, ally), some(max(side.bird, ally)))
}

// The note has the same two sides, and either the same side challenged or the note says "beat".
spec fn is_note_of(note: Outcome, outcome: Outcome) -> Bool {
  (attack, defense) = (members(note.challenger), members(note.holder))
  sides = (members(outcome.challenger), members(outcome.holder))
  says_beat = note.challenger_won or (note.challenger.ally is none and note.holder.ally is none)
  sides == (attack, defense) or (sides == (defense, attack) and says_beat)
}

spec fn agrees(note: Outcome, outcome: Outcome) -> Bool {
  is_note_of(note, outcome) and members(note.winner()) == members(outcome.winner())
}

spec fn is_seen_in(notes: [Outcome], outcome: Outcome) -> Bool {
  any note in notes { is_note_of(note, outcome) }
}

spec fn is_borne_out_by(notes: [Outcome], outcome: Outcome) -> Bool {
  any note in notes { agrees(note, outcome) }
}

// A result is a repeat if a note of an earlier one would agree with it.
spec fn has_no_repeats(outcomes: [Outcome]) -> Bool {
  every later in 0..outcomes.size {
    every earlier in 0..later { not agrees(outcomes[earlier], outcomes[later]) }
  }
}
