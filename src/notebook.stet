// What the player has witnessed, and the pecking order that she has penciled in from it.
part notebook_spec

import ./day { Turn }
import ./flock { Bird, Outcome, PeckingOrder }

pub type Notebook {
  pub readonly results: List<Outcome> = [],  // each one once, the oldest first
  pub readonly ladder: List<Bird>,           // her guess, the top bird first
}

pub fn Notebook.new(take birds: List<Bird>) -> Notebook {
  claim result.results.is_empty() and result.ladder == old birds

  Notebook { ladder: birds }
}

pub fn Notebook.record(edit self, turn: Turn) {
  // It gains the results of the squabbles that she could see, gains no other, and loses none.
  claim every outcome: Outcome {
    @results.has(outcome)
      == ((old @results).has(outcome) or any squabble in turn.squabbles() {
        squabble.outcome == outcome and turn.seen_from.can_see(squabble.perch)
      })
  }

  for squabble in turn.squabbles() {
    if turn.seen_from.can_see(squabble.perch) { @results.push_unique(squabble.outcome) }
  }
}

pub fn Notebook.swap_rungs(edit self, first: Size, second: Size) {
  claim @results == old @results
  claim @ladder == (old @ladder)
    .with_item_at(first, old @ladder[second])
    .with_item_at(second, old @ladder[first])

  @ladder.swap(first, second)
}

// One of the two birds backed the other.
spec fn shows_mates(outcome: Outcome, bird: Bird, other: Bird) -> Bool {
  any side in [outcome.challenger, outcome.holder] {
    (side.bird == bird and side.ally == other) or (side.bird == other and side.ally == bird)
  }
}

// Her ladder, with the mates that she has seen back each other up.
pub fn Notebook.guess(self) -> PeckingOrder {
  claim result.ladder == @ladder
  claim every bird: Bird {
    every other: Bird {
      result.are_mates(bird, other) == any outcome in @results { shows_mates(outcome, bird, other) }
    }
  }

  var pairs = List<(Bird, Bird)>()
  for outcome in @results {
    for side in [outcome.challenger, outcome.holder] {
      if side.ally is some(ally) {
        pairs.push_unique((min(side.bird, ally), max(side.bird, ally)))
      }
    }
  }

  PeckingOrder { ladder: @ladder, pairs }
}

// The results that her tricks count on, and that no note agrees with.
pub data Doubts {
  contradicted: List<Outcome>,  // She saw these go the other way, so she has to sort.
  unseen: List<Outcome>,        // She has yet to watch these.
}

pub fn Notebook.doubts(self, counted_on: [Outcome]) -> Doubts {
  // Nothing that she has seen is called unseen, and she did see the others go the other way.
  claim every outcome in result.unseen { not is_seen_in(@results, outcome) }
  claim every outcome in result.contradicted {
    is_seen_in(@results, outcome) and not is_borne_out_by(@results, outcome)
  }

  claim every outcome in result.contradicted + result.unseen { counted_on.has(outcome) }
  claim has_no_repeats(result.contradicted) and has_no_repeats(result.unseen)

  // A result is only left off if a note agrees with it, or it's a repeat.
  claim every outcome in counted_on {
    is_borne_out_by(@results, outcome)
      or is_borne_out_by(result.contradicted, outcome)
      or is_borne_out_by(result.unseen, outcome)
  }

  var contradicted = List<Outcome>(), unseen = List<Outcome>()
  for outcome in counted_on {
    is_repeat = is_implied(outcome, contradicted) or is_implied(outcome, unseen)
    if is_repeat or is_implied(outcome, @results) { continue }

    is_seen = @results.any(note => note.settles(outcome))
    if is_seen { contradicted.push(outcome) } else { unseen.push(outcome) }
  }

  Doubts { contradicted, unseen }
}

fn is_implied(outcome: Outcome, known: [Outcome]) -> Bool {
  claim result == is_borne_out_by(known, outcome)

  known.any(other => other.implies(outcome))
}

// Returns the results that would have gone the other way if her guess were right.
pub fn Notebook.misfits(self) -> List<Outcome> {
  guess = @guess()
  @results.filter(seen => guess.beats(seen.challenger, seen.holder) != seen.challenger_won)
}
