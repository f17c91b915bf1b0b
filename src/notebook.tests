import ./fixtures { ada, bix, cal, domino_day, dot, plain_order, plant_note, sample_day }
import ./flock { Side }

// Ada, Bix and Cal sit together at the right of the tree.
fn after_watching(order: PeckingOrder, you: Int) -> Notebook {
  var today = sample_day([8, 7, 6, 9], you)
  var notebook = Notebook.new(today.birds())
  for _ in 0..20 { notebook.record(today.play(order, :wait)) }
  notebook
}

test "a squabble out of sight isn't recorded, and gives away no mates" {
  notebook = after_watching(PeckingOrder { ..plain_order(), pairs: [(bix, cal)] }, you: 1)
  expect notebook.results.is_empty() and notebook.guess().pairs.is_empty()
}

test "it's the contested perch that has to be in sight" {
  notebook = after_watching(plain_order(), you: 3)
  expect notebook.results.map(outcome => outcome.holder.bird) == [ada, ada]
}

test "a result that's seen again is listed once" {
  expect after_watching(plain_order(), you: 14).results.size == 6
}

test "only the part of a chain that's in sight is recorded" {
  var today = domino_day(you: 7)
  var notebook = Notebook.new(today.birds())
  turn = today.play(plain_order(), :crowd(ada))
  notebook.record(turn)
  expect turn.squabbles().size == 3
  expect notebook.results.map(outcome => outcome.loser()) == [Side { bird: bix }]
}

test "mates are learned by seeing one back up the other" {
  order = PeckingOrder { ..plain_order(), pairs: [(bix, cal)] }
  notebook = after_watching(order, you: 14)
  expect notebook.guess() == order and notebook.misfits().is_empty()
}

test "a result is a misfit until the ladder explains it" {
  var notebook = after_watching(PeckingOrder { ladder: [bix, ada, cal, dot] }, you: 14)
  expect notebook.misfits().map(outcome => outcome.winner().bird) == [bix, bix]
  notebook.swap_rungs(0, 1)
  expect notebook.misfits().is_empty()
}

test "a repeat of a contradicted result is on neither list" {
  (single, pair) = (Side { bird: ada }, Side { bird: bix, ally: cal })
  held = Outcome { challenger: pair, holder: single, challenger_won: false }
  var notebook = Notebook.new(plain_order().ladder)
  plant_note(edit notebook, held)

  ousted = Outcome { ..held, challenger_won: true }
  led_by_cal = Outcome { ..ousted, challenger: Side { bird: cal, ally: bix } }
  repelled = Outcome { challenger: single, holder: pair, challenger_won: false }
  expect notebook.doubts([ousted, led_by_cal, repelled])
    == Doubts { contradicted: [ousted], unseen: [] }

  // This way round the first could be a tie, so the second is no repeat.
  expect notebook.doubts([repelled, ousted])
    == Doubts { contradicted: [ousted], unseen: [repelled] }
}
