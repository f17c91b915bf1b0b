import ./fixtures { ada, bix, cal, domino_day, dot, numbered, plain_order, sample_day }

test "she sidles to the next free perch, under any birds in her way" {
  var day = sample_day([17, 18, 19, 4], you: 11)
  _ = day.play(plain_order(), :sidle(:right))
  expect day.you == numbered(14) and day.turn == 1
}

test "a refused action takes no time" {
  var day = sample_day([1, 18, 19, 4], you: 11)
  expect day.play(plain_order(), :sidle(each(Direction.left, Direction.down))) fails :no_room
  expect day.play(plain_order(), :crack) fails :not_at_nut
  expect day.turn == 0
}

test "neighbors bicker in turn and both ways round, and keep their perches" {
  var day = sample_day([18, 17, 11, 4], you: 1)
  for (challenger, holder) in [(cal, bix), (bix, ada), (bix, cal), (ada, bix), (cal, bix)] {
    squabble = plain_order().squabble(day.perches, challenger, holder)
    expect day.play(plain_order(), :wait).events == [:bickered(squabble)]
  }

  expect day.perches == [18, 17, 11, 4].map(numbered)
}

test "a bird that's watching the nut chases her off the twig" {
  var day = sample_day([1, 7, 4, 20], you: 16)
  expect day.play(plain_order(), :sidle(:right)).events == [:chased(dot, numbered(23))]
  expect day.you == numbered(23)
}

test "three cracks in a row open the nut" {
  var day = sample_day([1, 7, 4, 3], you: 16)
  for action in [Action.sidle(:right), :crack, :crack, :wait, :crack, :crack] {
    _ = day.play(plain_order(), action)
    expect not day.is_over()
  }

  _ = day.play(plain_order(), :crack)
  expect day.is_won()
  expect day.play(plain_order(), :wait) fails :day_over
}

test "dusk falls after sixty turns" {
  var day = sample_day([1, 7, 4, 3], you: 16)
  for _ in 0..60 { _ = day.play(plain_order(), :wait) }
  expect day.is_over() and not day.is_won()
}

test "she can crowd only a neighbor, and only while her nerve lasts" {
  var day = sample_day([8, 6, 20, 22], you: 7)
  expect day.play(plain_order(), :crowd(each(cal, Bird(9)))) fails :not_neighbor
  _ = day.play(plain_order(), :crowd(ada))
  expect day.play(plain_order(), :crowd(bix)) fails :no_nerve
}

test "a crowded bird takes her perch if that's the best" {
  var day = sample_day([1, 7, 4, 6], you: 17)
  turn = day.play(plain_order(), :crowd(ada))
  expect turn.events.last() == :bumped(ada, numbered(18))
  expect day.you == numbered(18) and turn.seen_from == numbered(17)
}

test "a chain through the watchers buys six quiet turns, and no more" {
  var day = domino_day()
  expect day.watchers() == [bix, cal, dot]
  _ = day.play(plain_order(), :crowd(ada))
  expect day.watchers().is_empty()

  wasted = each(0..=2)
  for _ in 0..wasted { _ = day.play(plain_order(), :wait) }
  for action in [Action.sidle(:left), :sidle(:up), :crack, :crack] {
    _ = day.play(plain_order(), action)
  }

  if wasted == 2 {
    expect day.cracks == 0
    expect day.play(plain_order(), :crack) fails :not_at_nut
  } else {
    _ = day.play(plain_order(), :crack)
    expect day.is_won()
  }
}

test "a scrap on a free perch draws the neighbor from the poorest perch" {
  var day = sample_day([19, 17, 4, 7], you: 11)
  _ = day.play(plain_order(), :drop_scrap(numbered(3)))
  expect day.perches == [19, 3, 4, 7].map(numbered)
  expect day.play(plain_order(), :drop_scrap(numbered(18))) fails :no_scraps
}

test "the first bird that can beat the holder takes the scrap, and starts a chain" {
  var day = sample_day([15, 18, 2, 20], you: 11)
  turn = day.play(plain_order(), :drop_scrap(numbered(18)))
  expect turn.events[1] is :begged(squabble) and squabble.outcome.loser().bird == cal
  expect day.perches == [18, 20, 2, 22].map(numbered)
}

test "a scrap is wasted if nobody can beat the holder" {
  var day = sample_day([18, 15, 2, 20], you: 11)
  _ = day.play(plain_order(), :drop_scrap(numbered(18)))
  expect day.perches == [18, 15, 2, 20].map(numbered)
  expect day.tricks.scraps == 0 and day.watchers() == [ada, dot]
}

test "a scrap can't go up, out of sight, on the twig, on her own perch or unnoticed" {
  var day = sample_day([23, 15, 19, 20], you: 10)
  expect day.play(plain_order(), :drop_scrap(numbered(each(9, 19, 1, 0, 10)))) fails :out_of_range
  expect day.play(plain_order(), :drop_scrap(numbered(11))) fails :nobody_tempted
}

test "preening birds ignore scraps, and don't bicker" {
  var day = domino_day()
  _ = day.play(plain_order(), :crowd(ada))
  expect day.play(plain_order(), :drop_scrap(numbered(15))) fails :nobody_tempted
  expect day.next_quarrel() is none
}
