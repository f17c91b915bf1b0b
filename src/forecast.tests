import ./fixtures { ada, bix, cal, dot, plain_order, sample_day }
import ./flock { Bird, PeckingOrder, Side }

test "a right guess foretells the chain" {
  var today = sample_day([8, 19, 20, 22], you: 14)
  expected = Forecast.new(today, Notebook.new([ada, bix, cal, dot]), :crowd(ada))
  expect expected.hops == today.play(plain_order(), :crowd(ada)).hops()
  expect expected.watchers.is_empty() and expected.unseen.size == 3
}

test "a wrong guess foretells another" {
  today = sample_day([8, 19, 20, 22], you: 14)
  expect Forecast.new(today, Notebook.new([dot, ada, bix, cal]), :crowd(ada)).watchers == [dot]
}

test "what she has witnessed is no longer a guess" {
  var today = sample_day([8, 19, 20, 22], you: 14), notes = Notebook.new([ada, bix, cal, dot])
  for _ in 0..3 { notes.record(today.play(plain_order(), :wait)) }
  expect Forecast.new(today, notes, :crowd(ada)).unseen.is_empty()
}

// Cal gives way to Eko before each of its two hops.
test "a result that a chain counts on twice is listed once" {
  eko: Bird = 4
  order = PeckingOrder { ladder: [eko, ada, bix, cal, dot], pairs: [(ada, dot)] }
  var today = sample_day([12, 21, 16, 22, 23], you: 10), notes = Notebook.new(order.ladder)
  backed = order.squabble(today.perches, dot, bix)
  notes.record(day.Turn { events: [:bickered(backed)], seen_from: backed.perch })

  loss = order.squabble(today.perches, cal, eko)
  expect Forecast.new(today, notes, :crowd(cal)).unseen.count(outcome => outcome == loss.outcome)
    == 1
  expect today.play(order, :crowd(cal)).squabbles().count(squabble => squabble == loss) == 2
}

test "holding off a pair doesn't show that a bird could oust them" {
  (single, pair) = (Side { bird: ada }, Side { bird: bix, ally: dot })
  held = Outcome { challenger: pair, holder: single, challenger_won: false }
  ousted = Outcome { challenger: single, holder: pair, challenger_won: true }
  expect ousted.implies(held) and not held.implies(ousted)
}
