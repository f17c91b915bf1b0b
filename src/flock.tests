import ./fixtures { ada, at, bix, cal, dot }

// Ada has rank 4, and Dot has rank 1.
fn order_with(pair: (Bird, Bird)) -> PeckingOrder {
  PeckingOrder { ladder: [ada, bix, cal, dot], pairs: [pair] }
}

fn huddle() -> List<Perch> { [at(0, 0), at(0, 1), at(1, 0), at(1, 1)] }

test "the higher bird wins, whichever starts it" {
  order = order_with((cal, dot))
  expect order.squabble(huddle(), ada, bix).outcome.winner() == Side { bird: ada }
  expect order.squabble(huddle(), bix, ada).outcome.winner() == Side { bird: ada }
}

test "a mate within reach adds its rank, on either side" {
  order = order_with(each((bix, cal), (cal, bix)))
  expect order.squabble(huddle(), bix, ada).outcome.winner() == Side { bird: bix, ally: cal }
  expect order.squabble(huddle(), ada, cal).outcome.winner() == Side { bird: cal, ally: bix }
}

test "a mate has to be within reach of the contested perch, and not just of the bird" {
  perches = [at(0, 0), at(0, 1), at(0, 2), at(3, 3)]
  outcome = order_with((bix, cal)).squabble(perches, bix, ada).outcome
  expect outcome.loser() == Side { bird: bix }
}

test "a tie goes to the holder" {
  order = order_with((bix, dot))
  expect not order.squabble(huddle(), bix, ada).outcome.challenger_won
  expect not order.squabble(huddle(), ada, bix).outcome.challenger_won
}

test "mates that squabble with each other go by rank" {
  outcome = order_with((bix, cal)).squabble(huddle(), bix, cal).outcome
  expect outcome.winner() == Side { bird: bix } and outcome.loser() == Side { bird: cal }
}

test "holding off a pair doesn't show that a bird could oust them" {
  (single, pair) = (Side { bird: ada }, Side { bird: bix, ally: dot })
  held = Outcome { challenger: pair, holder: single, challenger_won: false }
  ousted = Outcome { challenger: single, holder: pair, challenger_won: true }
  expect ousted.implies(held) and not held.implies(ousted)
}
