// The player's stay in one tree, over as many days as it takes. The true pecking order is private
// to this module, so the screen can only learn of it through squabbles.
import ./chain
import ./day { Action, Day, Turn }
import ./flock { Outcome }
import ./notebook { Notebook }
import ./puzzle { Puzzle, TreeNumber }
import ./solver

const first_day_with_hint = 4

// A turn that she has played today, and not taken back. Only the claims read its action.
pub data KeptTurn { before: Day, action: Action }

pub type Game {
  secret: Puzzle,
  pub readonly seed: u32,
  pub readonly tree_number: TreeNumber,
  pub readonly day_number: Int = 1,
  pub readonly day: Day,
  pub readonly kept: List<KeptTurn> = [],
  pub readonly notebook: Notebook,
}
  // No note is ever false of this flock.
  claim every outcome in @notebook.results { @secret.order.explains(outcome) }
  // Nothing but a turn adds a result or takes one away.
  claim every method except [play] { @notebook.results == old @notebook.results }
  // Each morning the nut is guarded, and the puzzle is the same.
  claim @secret.dawn.is_nut_guarded()
  claim every method { identical(@secret, old @secret) }
  // Any turn that she starts on the twig is a quiet one.
  claim if @day.you == @day.tree.twig and @day.cracks < 3 { not @day.is_nut_watched() }
  claim every turn in @kept {
    if turn.before.you == turn.before.tree.twig { not turn.before.is_nut_watched() }
  }
  // Today is what the turns that she kept lead to, one after another from dawn.
  claim (@kept.first()?.before else @day) == @secret.dawn
  claim every index, turn in @kept {
    turn.before.after(@secret.order, turn.action) == (@kept.get(index + 1)?.before else @day)
  }

pub spec fn Game.differs_only_in_ladder(self, other: Game) -> Bool {
  identical(@secret, other.secret)
    and (@seed, @tree_number, @day_number) == (other.seed, other.tree_number, other.day_number)
    and @day == other.day
    and @kept == other.kept
    and @notebook.results == other.notebook.results
}

pub fn Game.new(seed: u32, tree_number: TreeNumber) -> Game {
  claim result.notebook.results.is_empty()
  claim identical(result.day, result.secret.dawn)
  claim result.kept.is_empty()
  claim solver.is_winning(result.day, result.secret.order, result.secret.solution)

  // Her first ladder is in the order of the names, whatever the ranks are.
  claim every rung, bird in result.notebook.ladder { bird == rung }
  claim result.notebook.ladder.size == result.day.perches.size

  secret = puzzle.generate(seed, tree_number)
  Game { secret, seed, tree_number, day: secret.dawn, notebook: Notebook.new(secret.dawn.birds()) }
}

pub fn Game.play(edit self, action: Action) -> Turn {
  // The turn is played by the true order, and a refused action changes nothing.
  claim fails == ((old @day).refusal(action) is not none)
  claim if fails { identical(self, old self) }
  claim if succeeds { (old @day).leads_to(@secret.order, action, result.events) }
  claim if succeeds { result.seen_from == (old @day).viewpoint(action) }

  // No other turn is played, and the flock is left as this one says.
  claim Day.play.calls.size == 1
  claim if succeeds { (old @day).after(@secret.order, action) == @day }
  claim if succeeds { @kept == old @kept + [KeptTurn { before: old @day, action }] }
  claim if succeeds {
    chain.are_moved_by(old @day.perches, @day.perches, result.hops())
  }

  // The notebook gains each result that she could see, gains no other, and loses none.
  claim if succeeds {
    every outcome: Outcome {
      @notebook.results.has(outcome)
        == ((old @notebook.results).has(outcome) or any squabble in result.squabbles() {
          squabble.outcome == outcome and result.seen_from.can_see(squabble.perch)
        })
    }
  }

  // Only she sorts her ladder.
  claim @notebook.ladder == old @notebook.ladder

  before = @day
  turn = @day.play(@secret.order, action)
  @kept.push(KeptTurn { before, action })
  @notebook.record(turn)
  turn
}

pub table TakeBackRefusal | message: Str {
  at_dawn                 | "There's nothing to take back."
  nut_open                | "The nut is already yours."
}

// She has still witnessed the turn's squabbles, so they stay in her notebook.
pub fn Game.take_back(edit self) {
  claim fails == ((old @day).is_won() or old @kept.is_empty())
  claim if fails { identical(self, old self) }

  // It drops her last turn, and doing the same again would bring back the day that she left.
  claim if succeeds {
    (old @kept).last() is some(last)
      and @kept + [last] == old @kept
      and @day == last.before
      and @day.after(@secret.order, last.action) == old @day
  }

  // It never costs her a note, or undoes a roost or a flight.
  claim identical(self, Game { ..old self, day: @day, kept: @kept })

  if @day.is_won() { fail TakeBackRefusal.nut_open }
  turn = @kept.pop() else fail TakeBackRefusal.at_dawn
  @day = turn.before
}

// Every morning finds the flock on the same perches, so the notebook is still good.
pub fn Game.start_next_day(edit self) {
  claim identical(@day, @secret.dawn)
  claim @kept.is_empty()

  @day = @secret.dawn
  @kept = []
  @day_number += 1
}

pub fn Game.swap_rungs(edit self, first: Size, second: Size) { @notebook.swap_rungs(first, second) }

// Returns the first trick of a solution, once she has gone hungry for a few days.
pub fn Game.hint(self) -> Action? {
  if @day_number >= first_day_with_hint { puzzle.first_trick(@secret.solution) } else { none }
}
