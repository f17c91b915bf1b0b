import ./forecast { Forecast }
import ./tree { Direction }

test "a tree starts with its nut watched, and its solution wins with time left to watch" {
  set_time_limit(120s)
  number = each(1..=6)
  made = generate(u32(each(0..3)), number)
  stage = stage_of(number)
  expect made.dawn.watchers().size == stage.watchers
  expect made.order.ladder.sorted() == made.dawn.birds() and made.order.pairs.size == stage.pairs

  var today = copy made.dawn
  for action in made.solution { _ = today.play(made.order, action) }
  expect today.is_won() and today.turn <= 20 and today.tricks == Tricks {}
}

test "a seed always gives the same tree" {
  expect generate(7, 1) == generate(7, 1) and generate(7, 1) != generate(8, 1)
}

test "no tree can be won without a trick" (seed: u32, stage: Stage, actions: List<Action>) {
  var rng = random.new(seed)
  var today = random_dawn(stage, edit rng)
  order = random_order(stage, today, edit rng)
  for action in actions.filter(action => action is :wait | :sidle(_) | :crack) {
    _ = today.play(order, action) catch _ { continue }
    expect today.cracks == 0
  }
}

test "if she does reach the twig with no trick, she's chased off at once" {
  made = generate(1, each(1..=3))
  var arrivals = 0
  for stroll in solver.strolls(made.dawn, made.order) {
    for way in Direction.all.filter(way => stroll.sidle_target(way) == stroll.tree.twig) {
      var today = copy stroll
      expect today.play(made.order, :sidle(way)).events.last() is some(:chased(_, _))
      expect today.play(made.order, :crack) fails :not_at_nut
      arrivals += 1
    }
  }

  expect arrivals > 0
}

test "each bird has one rank and at most one mate, and each perch its own number" (
  seed: u32,
  stage: Stage,
) {
  var rng = random.new(seed)
  dawn = random_dawn(stage, edit rng)
  order = random_order(stage, dawn, edit rng)
  expect order.ladder.sorted() == dawn.birds()
  expect Set.of(order.pairs.map(pair => pair.0) + order.pairs.map(pair => pair.1)).size
    == 2 * stage.pairs
  expect Set.of(all_perches.map(perch => dawn.tree.comfort(perch))).size == all_perches.size
}

// Now and then all the watchers sit along the tree's edge, with no room beside them.
test "there's always a perch for every bird" {
  var rng = random.new(0)
  for _ in 0..2000 { expect random_dawn(:cashew, edit rng).perches.size == 6 }
}

// Returns the unsorted ladder with each set of the true pairs. It doesn't use `subsets`, since
// that's part of what it checks.
fn unsorted_guesses(made: Puzzle) -> List<PeckingOrder> {
  var guesses: List<PeckingOrder> = [PeckingOrder { ladder: made.dawn.birds() }]
  for pair in made.order.pairs {
    guesses += guesses.map(guess => PeckingOrder { ..guess, pairs: guess.pairs + [pair] })
  }

  guesses
}

// Each of these seeds once gave a tree that the unsorted ladder solved, in the way that's noted.
test "the ladder that she starts with foretells no win, whichever mates she knows" {
  set_time_limit(120s)
  (seed, number) = each(
    // once she knew all the pairs
    (1, 3),
    // once she knew just one pair
    (381, 3),
    (23, 4),
    (27, 5),
    // by a win that wasn't the shortest
    (113, 1),
    (50, 2),
    (268, 3),
    // by luck, with a forecast that had the chain wrong
    (175, 2),
  )
  made = generate(u32(seed), number)
  (dawn, truth) = (made.dawn, made.order)
  wins = solver.wins(dawn, truth)
  for guess in unsorted_guesses(made) {
    expect not solver.is_winning(dawn, guess, made.solution)
    expect not wins.any(win => solver.ever_leaves_nut_unwatched(dawn, guess, win.actions))
    expect not solver.wins(dawn, guess).any(win => solver.is_winning(dawn, truth, win.actions))
  }

  for win in wins {
    var today = copy dawn
    opening = win.actions.find_where(action => action.is_trick()) else panic("a win has a trick")
    for action in win.actions[..opening] { _ = today.play(truth, action) }

    forecast = Forecast.new(today, Notebook.new(today.birds()), win.actions[opening])
    expect forecast.outlook is :watched(_)
  }
}
