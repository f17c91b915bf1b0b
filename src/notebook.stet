// What the player has witnessed, and the pecking order that she has penciled in from it.
part notebook_spec

import ./day { Turn }
import ./flock { Bird, Outcome, PeckingOrder }

pub type Notebook {
  pub readonly results: List<Outcome> = [],  // each one once, the oldest first
  pub readonly ladder: List<Bird>,           // her guess, the top bird first
}

pub fn Notebook.new(take birds: List<Bird>) -> Notebook {
  claim result.results.is_empty() and result.ladder == old birds

  Notebook { ladder: birds }
}

pub fn Notebook.record(edit self, turn: Turn) {
  // It gains the results of the squabbles that she could see, gains no other, and loses none.
  claim every outcome: Outcome {
    @results.has(outcome)
      == ((old @results).has(outcome) or any squabble in turn.squabbles() {
        squabble.outcome == outcome and turn.seen_from.can_see(squabble.perch)
      })
  }

  for squabble in turn.squabbles() {
    if turn.seen_from.can_see(squabble.perch) { @results.push_unique(squabble.outcome) }
  }
}

pub fn Notebook.swap_rungs(edit self, first: Size, second: Size) {
  claim @results == old @results
  claim @ladder == (old @ladder)
    .with_item_at(first, old @ladder[second])
    .with_item_at(second, old @ladder[first])

  @ladder.swap(first, second)
}

// One of the two birds backed the other.
spec fn shows_mates(outcome: Outcome, bird: Bird, other: Bird) -> Bool {
  any side in [outcome.challenger, outcome.holder] {
    (side.bird == bird and side.ally == other) or (side.bird == other and side.ally == bird)
  }
}

// Her ladder, with the mates that she has seen back each other up.
pub fn Notebook.guess(self) -> PeckingOrder {
  claim result.ladder == @ladder
  claim every bird: Bird {
    every other: Bird {
      result.are_mates(bird, other) == any outcome in @results { shows_mates(outcome, bird, other) }
    }
  }

  var pairs = List<(Bird, Bird)>()
  for outcome in @results {
    for side in [outcome.challenger, outcome.holder] {
      if side.ally is some(ally) {
        pairs.push_unique((min(side.bird, ally), max(side.bird, ally)))
      }
    }
  }

  PeckingOrder { ladder: @ladder, pairs }
}

// Returns the outcomes that her notes don't settle. Each is listed once, whichever bird started it.
pub fn Notebook.unwitnessed(self, outcomes: [Outcome]) -> List<Outcome> {
  // Nothing that she has seen is called unseen.
  claim every outcome in result { not is_seen_in(@results, outcome) }
  claim has_no_repeats(result)

  // A result is only left off if a note agrees with it, or it's a repeat.
  claim every outcome in outcomes { is_borne_out_by(@results + result, outcome) }

  var covered = copy @results
  for outcome in outcomes {
    if not covered.any(known => known.implies(outcome)) { covered.push(outcome) }
  }

  covered.split_off(@results.size)
}

// Returns the results that would have gone the other way if her guess were right.
pub fn Notebook.misfits(self) -> List<Outcome> {
  guess = @guess()
  @results.filter(seen => guess.beats(seen.challenger, seen.holder) != seen.challenger_won)
}
