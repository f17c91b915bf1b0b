import ./fixtures {
  ada, bix, cal, could_open_nut, domino_day, dot, plain_order, plant_note, sample_day,
}
import ./flock { Bird, PeckingOrder }
import ./puzzle
import ./solver

test "a right guess foretells the chain" {
  var today = domino_day()
  expected = Forecast.new(today, Notebook.new([ada, bix, cal, dot]), :crowd(ada))
  expect expected.hops == today.play(plain_order(), :crowd(ada)).hops()
  expect expected.outlook is :free_in_time and expected.doubts.unseen.size == 3
}

test "a wrong guess foretells another" {
  today = domino_day()
  expect Forecast.new(today, Notebook.new([dot, ada, bix, cal]), :crowd(ada)).outlook
    == :watched([dot])
}

test "what she has witnessed is no longer a guess" {
  var today = domino_day(), notes = Notebook.new([ada, bix, cal, dot])
  for _ in 0..3 { notes.record(today.play(plain_order(), :wait)) }
  expect Forecast.new(today, notes, :crowd(ada)).doubts.unseen.is_empty()
}

// Cal gives way to Eko before each of its two hops.
test "a result that a chain counts on twice is listed once" {
  eko: Bird = 4
  order = PeckingOrder { ladder: [eko, ada, bix, cal, dot], pairs: [(ada, dot)] }
  var today = sample_day([12, 21, 16, 22, 23], you: 10), notes = Notebook.new(order.ladder)
  plant_note(edit notes, order.squabble(today.perches, dot, bix).outcome)

  loss = order.squabble(today.perches, cal, eko)
  expect Forecast.new(today, notes, :crowd(cal)).doubts.unseen
      .count(outcome => outcome == loss.outcome)
    == 1
  expect today.play(order, :crowd(cal)).squabbles().count(squabble => squabble == loss) == 2
}

test "a trick frees the nut exactly if sidles, waits and cracks could then open it" {
  set_time_limit(120s)
  (seed, number) = each((2, 1), (1, 2), (1, 3))
  secret = puzzle.generate(u32(seed), number)
  var today = copy secret.dawn, notes = Notebook.new(secret.order.ladder)
  var (freed, too_brief) = (0, 0)
  while not today.is_over() {
    for later in solver.strolls(today, secret.order) {
      for trick in later.possible_crowds() + later.possible_scraps() {
        foretold = Forecast.new(later, notes, trick).outlook
        var imagined = copy later
        _ = imagined.play(notes.guess(), trick)
        if not imagined.watchers().is_empty() {
          expect foretold == :watched(imagined.watchers())
        } else if could_open_nut(imagined, notes.guess()) {
          expect foretold is :free_in_time
          freed += 1
        } else {
          expect foretold is :free_too_briefly
          too_brief += 1
        }
      }
    }

    notes.record(today.play(secret.order, :wait))
  }

  expect freed > 0 and too_brief > 0
}
