import random
import ./fixtures { random_outing, trickless_actions }
import ./two_flocks

test "a new day puts the flock and her tricks back, and keeps the notebook" {
  var game = Game.new(1, 1)
  dawn = game.day
  plan = game.secret.solution
  for action in plan[..plan.size - 1] { _ = game.play(action) }
  notes = game.notebook
  game.start_next_day()
  expect game.day == dawn and game.day_number == 2
  expect game.notebook == notes and not notes.results.is_empty()
}

test "the hint comes on the fourth day" {
  var game = Game.new(1, 1)
  for _ in 0..3 {
    expect game.hint() is none
    game.start_next_day()
  }

  expect game.hint() is some(:crowd(_))
}

test "the truth explains every note, whatever she does" {
  set_time_limit(120s)
  var game = Game.new(0, 5), rng = random.new(0)
  truth = game.secret.order
  for _ in 0..2000 {
    if game.day.is_over() { game.start_next_day() }
    actions = trickless_actions + game.day.possible_crowds() + game.day.possible_scraps()
    _ = game.play(actions[rng.below(actions.size)]) catch _ { continue }
  }

  results = game.notebook.results
  expect results.size > 40
  expect results.all(seen => truth.beats(seen.challenger, seen.holder) == seen.challenger_won)
  expect game.notebook.guess().pairs.all(pair => truth.mate(pair.0) == pair.1)
}

// Plays the actions in this game, and in one whose secret is as different as they allow. Returns
// the events that differed, all of them out of sight.
fn expect_no_leak(
  game: Game,
  actions: [Action],
  edit rng: random.Rng,
) -> List<(day.Event, day.Event)> {
  (dawn, truth) = (game.secret.dawn, game.secret.order)
  order = two_flocks.lookalike(dawn, truth, actions, edit rng)
  expect order != truth

  twin = Game { ..game, secret: Puzzle { dawn, order, solution: [] } }
  two_flocks.expect_same_screens(game, twin, actions)
  two_flocks.expect_same_rehearsals(game, twin, actions)
  two_flocks.differences(dawn, truth, order, actions)
}

test "two orders give the same screens, if the moves and the witnessed results are the same" {
  set_time_limit(480s)
  var rng = random.new(0), hidden = List<(day.Event, day.Event)>()
  for number in 1..=5 {
    game = Game.new(1, number)
    for _ in 0..12 {
      actions = random_outing(game.day, game.secret.order, edit rng)
      hidden += expect_no_leak(game, actions, edit rng)
    }

    for _ in 0..3 {
      hidden += expect_no_leak(game, game.secret.solution, edit rng)
    }
  }

  // There was something to give away, in each kind of squabble that can be out of sight.
  expect hidden.any(pair => pair.0 is :bickered(_))
  expect hidden.any(pair => pair is (:hopped(one), :hopped(other)) and one.lost != other.lost)
  expect hidden.any(pair => pair is (:hopped(one), :hopped(other)) and one.won != other.won)
}

test "dusk gives nothing away" {
  var rng = random.new(0)
  expect not expect_no_leak(Game.new(1, 3), List.filled(60, Action.wait), edit rng).is_empty()
}
