import random
import ./fixtures { trickless_actions }
import ./flock { PeckingOrder }

// Only this file sees inside a Game, so it lends these two to secret_leaks.tests.
pub fn secret_of(game: Game) -> Puzzle { game.secret }

pub fn with_true_order(game: Game, order: PeckingOrder) -> Game {
  Game { ..game, secret: Puzzle { dawn: game.secret.dawn, order, solution: [] } }
}

test "a new day puts the flock and her tricks back, and keeps the notebook" {
  var game = Game.new(1, 1)
  dawn = game.day
  solution = game.secret.solution
  for action in solution[..solution.size - 1] { _ = game.play(action) }
  notes = game.notebook
  game.start_next_day()
  expect game.day == dawn and game.day_number == 2
  expect game.notebook == notes and not notes.results.is_empty()
}

test "the hint comes on the fourth day" {
  var game = Game.new(1, 1)
  for _ in 0..3 {
    expect game.hint() is none
    game.start_next_day()
  }

  expect game.hint() is some(:crowd(_))
}

test "the truth explains every note, whatever she does" {
  set_time_limit(120s)
  var game = Game.new(0, 5), rng = random.new(0)
  truth = game.secret.order
  for _ in 0..2000 {
    if game.day.is_over() { game.start_next_day() }
    actions = trickless_actions + game.day.possible_crowds() + game.day.possible_scraps()
    _ = game.play(actions[rng.below(actions.size)]) catch _ { continue }
  }

  results = game.notebook.results
  expect results.size > 40
  expect results.all(seen => truth.beats(seen.challenger, seen.holder) == seen.challenger_won)
  expect game.notebook.guess().pairs.all(pair => truth.mate(pair.0) == pair.1)
}
