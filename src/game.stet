// The player's stay in one tree, over as many days as it takes. The true pecking order is private
// to this module, so the screen can only learn of it through squabbles.
import ./day { Action, Day, Turn }
import ./flock { Outcome }
import ./notebook { Notebook }
import ./puzzle { Puzzle, TreeNumber }

const first_day_with_hint = 4

pub type Game {
  secret: Puzzle,
  pub readonly seed: u32,
  pub readonly tree_number: TreeNumber,
  pub readonly day_number: Int = 1,
  pub readonly day: Day,
  pub readonly notebook: Notebook,
}

pub fn Game.new(seed: u32, tree_number: TreeNumber) -> Game {
  claim result.notebook.results.is_empty()

  secret = puzzle.generate(seed, tree_number)
  Game { secret, seed, tree_number, day: secret.dawn, notebook: Notebook.new(secret.dawn.birds()) }
}

pub fn Game.play(edit self, action: Action) -> Turn {
  // Whatever is new in the notebook happened in this turn, and in her sight.
  claim every outcome: Outcome {
    if @notebook.results.has(outcome) and not (old @notebook.results).has(outcome) {
      succeeds and any squabble in result.squabbles() {
        squabble.outcome == outcome and result.seen_from.can_see(squabble.perch)
      }
    }
  }

  turn = @day.play(@secret.order, action)
  @notebook.record(turn)
  turn
}

// Every morning finds the flock on the same perches, so the notebook is still good.
pub fn Game.start_next_day(edit self) {
  @day = @secret.dawn
  @day_number += 1
}

pub fn Game.swap_rungs(edit self, first: Size, second: Size) { @notebook.swap_rungs(first, second) }

// Returns the first trick of a solution, once she has gone hungry for a few days.
pub fn Game.hint(self) -> Action? {
  if @day_number >= first_day_with_hint { puzzle.first_trick(@secret.solution) } else { none }
}
