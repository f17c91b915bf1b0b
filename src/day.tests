import ./fixtures { ada, bix, cal, dot, numbered, plain_order, sample_day }

test "she sidles to the next free perch, under any birds in her way" {
  var day = sample_day([17, 18, 19, 4], you: 11)
  _ = day.play(plain_order(), :sidle(:right))
  expect day.you == numbered(14) and day.turn == 1
}

test "a refused action takes no time" {
  var day = sample_day([1, 18, 19, 4], you: 11)
  expect day.play(plain_order(), :sidle(each(Direction.left, Direction.down))) fails :no_room
  expect day.play(plain_order(), :crack) fails :not_at_nut
  expect day.turn == 0
}

test "neighbors bicker in turn and both ways round, and keep their perches" {
  var day = sample_day([18, 17, 11, 4], you: 1)
  for (challenger, holder) in [(cal, bix), (bix, ada), (bix, cal), (ada, bix), (cal, bix)] {
    squabble = plain_order().squabble(day.perches, challenger, holder)
    expect day.play(plain_order(), :wait).events == [:bickered(squabble)]
  }

  expect day.perches == [18, 17, 11, 4].map(numbered)
}

test "a bird that's watching the nut chases her off the twig" {
  var day = sample_day([1, 7, 4, 20], you: 16)
  expect day.play(plain_order(), :sidle(:right)).events == [:chased(dot, numbered(23))]
  expect day.you == numbered(23)
}

test "three cracks in a row open the nut" {
  var day = sample_day([1, 7, 4, 3], you: 16)
  for action in [Action.sidle(:right), :crack, :crack, :wait, :crack, :crack] {
    _ = day.play(plain_order(), action)
    expect not day.is_over()
  }

  _ = day.play(plain_order(), :crack)
  expect day.is_won()
  expect day.play(plain_order(), :wait) fails :day_over
}

test "dusk falls after sixty turns" {
  var day = sample_day([1, 7, 4, 3], you: 16)
  for _ in 0..60 { _ = day.play(plain_order(), :wait) }
  expect day.is_over() and not day.is_won()
}
