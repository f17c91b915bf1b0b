// A player who knows only what the screen shows should be able to work a flock out.
import random { Rng }
import ./day { Action }
import ./game { Game }
import ./solver
import ./tree { Direction }

// Wanders, and steps within sight of the next quarrel when she can.
fn watch(edit game: Game, edit rng: Rng) {
  for _ in 0..40 {
    today = game.day
    var ways = Direction.all.filter(way => today.sidle_target(way) is not none)
    rng.shuffle(edit ways)
    (_, holder) = today.next_quarrel() else panic("a flock always has neighbors")
    with_view =
      ways.first_where(way => today.sidle_target(way)?.can_see(today.perches[holder]) == true)
    _ = game.play(Action.sidle(with_view else ways[0]))
  }
}

// Swaps birds at random, and keeps each swap that leaves no more misfits than before.
fn sort_ladder(edit game: Game, edit rng: Rng) {
  size = game.notebook.ladder.size
  for _ in 0..1000 {
    misfits = game.notebook.misfits().size
    (first, second) = (rng.below(size), rng.below(size))
    game.swap_rungs(first, second)
    if game.notebook.misfits().size > misfits { game.swap_rungs(first, second) }
  }
}

// Follows a plan that would win if her guess were right, for as long as the flock lets her.
fn try_plan(edit game: Game) {
  plans = solver.wins(game.day, game.notebook.guess())
  plan = plans.first() else return
  for action in plan.actions {
    _ = game.play(action) catch _ { return }
  }
}

// Seed 16 once stranded her in tree 2. Seeds 5 and 2 once hung on mates that she could never see.
test "watching, sorting and planning win a tree within three days" {
  set_time_limit(120s)
  (seed, number) = each((0, 1), (16, 2), (0, 3), (5, 4), (2, 5))
  var game = Game.new(u32(seed), number), rng = random.new(0)
  for _ in 0..3 {
    watch(edit game, edit rng)
    sort_ladder(edit game, edit rng)
    try_plan(edit game)
    if game.day.is_won() { break }
    game.start_next_day()
  }

  expect game.day.is_won()
}
