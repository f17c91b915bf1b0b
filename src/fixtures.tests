// The days, notes and actions that several tests share. players.tests has the helpers for screens.
import random { Rng }
import ./day { Action, Day, Tricks, Turn }
import ./flock { Bird, Outcome, PeckingOrder, Squabble }
import ./notebook { Notebook }
import ./tree { Branch, Direction, Perch, Spot, Tree }

pub const ada: Bird = 0
pub const bix: Bird = 1
pub const cal: Bird = 2
pub const dot: Bird = 3

pub fn at(branch: Branch, spot: Spot) -> Perch { Perch { branch, spot } }

pub fn sample_tree() -> Tree {
  Tree {
    comforts: [
      [9, 23, 22, 21, 12, 4],
      [10, 16, 0, 20, 13, 5],
      [11, 17, 18, 19, 14, 6],
      [1, 2, 3, 15, 8, 7],
    ],
    twig: at(1, 2),
  }
}

// Returns the perch of the sample tree that has this number.
pub fn numbered(comfort: Int) -> Perch {
  tree.all_perches.first_where(perch => sample_tree().comfort(perch) == comfort)
    else panic("no such perch")
}

pub fn plain_order() -> PeckingOrder { PeckingOrder { ladder: [ada, bix, cal, dot] } }

// Ada, Bix, Cal and Dot sit on the perches that have these numbers.
pub fn sample_day(numbers: [Int], you: Int) -> Day {
  Day.new(sample_tree(), numbers.map(numbered), numbered(you), Tricks { crowds: 1, scraps: 1 })
}

// Each of these birds sits beside the next, which has a better perch and, by the plain order, a
// lower rank. So crowding Ada moves all four, including the three that watch the nut.
pub const dominoes: List<Int> = [8, 19, 20, 22]

// From 14 she can crowd Ada or Bix, and get to the twig in two turns.
pub fn domino_day(you: Int = 14) -> Day { sample_day(dominoes, you) }

// Adds a result to her notebook, as if she had watched that squabble.
pub fn plant_note(edit notes: Notebook, outcome: Outcome) {
  perch = numbered(1)
  notes.record(Turn { events: [:bickered(Squabble { perch, outcome })], seen_from: perch })
}

pub const trickless_actions: List<Action> =
  Direction.all.map(way => Action.sidle(way)) + [:wait, :crack]

// Returns a few possible actions, with a trick now and then.
pub fn random_outing(take today: Day, order: PeckingOrder, edit rng: Rng) -> List<Action> {
  var actions = List<Action>()
  while actions.size < 8 and not today.is_over() {
    tricks = today.possible_crowds() + today.possible_scraps()
    choices = if not tricks.is_empty() and rng.below(3) == 0 { tricks } else { trickless_actions }
    action = choices[rng.below(choices.size)]
    _ = today.play(order, action) catch _ { continue }
    actions.push(action)
  }

  actions
}

// A slow model, which tries every series of sidles, waits and cracks until dusk.
pub fn could_open_nut(start: Day, order: PeckingOrder) -> Bool {
  var days: List<Day> = [start]
  while not days.is_empty() {
    var next_days = List<Day>()
    for today in days {
      for action in trickless_actions {
        var next = copy today
        _ = next.play(order, action) catch _ { continue }
        if next.is_won() { return true }
        next_days.push_unique(next)
      }
    }

    days = next_days
  }

  false
}
