// What the tests of several modules share.
import ./day { Action, Day, Tricks }
import ./flock { Bird, PeckingOrder }
import ./tree { Branch, Direction, Perch, Spot, Tree }

pub const ada: Bird = 0
pub const bix: Bird = 1
pub const cal: Bird = 2
pub const dot: Bird = 3

pub fn at(branch: Branch, spot: Spot) -> Perch { Perch { branch, spot } }

pub fn sample_tree() -> Tree {
  Tree {
    comforts: [
      [9, 23, 22, 21, 12, 4],
      [10, 16, 0, 20, 13, 5],
      [11, 17, 18, 19, 14, 6],
      [1, 2, 3, 15, 8, 7],
    ],
    twig: at(1, 2),
  }
}

// Returns the perch of the sample tree that has this number.
pub fn numbered(comfort: Int) -> Perch {
  tree.all_perches.first_where(perch => sample_tree().comfort(perch) == comfort)
    else panic("no such perch")
}

pub fn plain_order() -> PeckingOrder { PeckingOrder { ladder: [ada, bix, cal, dot] } }

// Ada, Bix, Cal and Dot sit on the perches that have these numbers.
pub fn sample_day(numbers: [Int], you: Int) -> Day {
  Day.new(sample_tree(), numbers.map(numbered), numbered(you), Tricks { crowds: 1, scraps: 1 })
}

// Each of these birds sits beside the next, which has a better perch and, by the plain order, a
// lower rank. So crowding Ada moves all four, including the three that watch the nut.
pub const dominoes: List<Int> = [8, 19, 20, 22]

// From 14 she can crowd Ada or Bix, and get to the twig in two turns.
pub fn domino_day(you: Int = 14) -> Day { sample_day(dominoes, you) }

// A slow model, which tries every series of sidles, waits and cracks until dusk.
pub fn could_open_nut(start: Day, order: PeckingOrder) -> Bool {
  actions = Direction.all.map(way => Action.sidle(way)) + [:wait, :crack]
  var days: List<Day> = [start]
  while not days.is_empty() {
    var next_days = List<Day>()
    for today in days {
      for action in actions {
        var next = copy today
        _ = next.play(order, action) catch _ { continue }
        if next.is_won() { return true }
        next_days.push_unique(next)
      }
    }

    days = next_days
  }

  false
}
