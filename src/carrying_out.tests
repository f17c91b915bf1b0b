// Compares carrying out a random plan with typing its steps, one at a time.
import random
import ./day { Action, Day }
import ./fixtures { random_outing }
import ./players { Player }
import ./tree { Perch }

fn positions(today: Day) -> (Perch, List<(Perch, Size)>) {
  (today.you, today.birds().map(bird => (today.perches[bird], today.preening_left(bird))))
}

// Returns the number of the step at which she stops, because her guess had it otherwise.
fn type_until_surprised(edit player: Player, steps: [Action]) -> Int? {
  guess = player.app.game.notebook.guess()
  var imagined = copy player.app.game.day
  for index, step in steps {
    player.type_action(step)
    _ = imagined.play(guess, step)
    if positions(player.app.game.day) != positions(imagined) { return index + 1 }
  }

  none
}

test "rehearsing changes nothing, and g does what typing would, up to the first surprise" {
  set_time_limit(240s)
  number = each(1..=5)
  var planner = Player.new(number), typist = Player.new(number), rng = random.new(0), surprises = 0
  rounds = 30
  for _ in 0..rounds {
    // They start a new day, move a bird up the ladder, and wander a little.
    sorting = "n{"j".repeat(rng.below(10))} {"k".repeat(rng.below(10))}n"
    warm_up = "r{sorting}{"hjkl."[rng.below(6)..]}"
    expect planner.press(warm_up) == typist.press(warm_up)

    outing = random_outing(typist.app.game.day, typist.app.game.notebook.guess(), edit rng)
    steps = outing[..rng.between(1, outing.size)]
    _ = planner.press("px")
    for step in steps { planner.type_action(step) }
    expect planner.app.plan == steps
    expect planner.app.game == typist.app.game and planner.app.log == typist.app.log

    screen = planner.carry_out()
    if type_until_surprised(edit typist, steps) is some(last) {
      expect screen.contains("Step {last} didn't go as you rehearsed.")
        and planner.app.plan == steps
      surprises += 1
    } else {
      expect screen == typist.press("") and planner.app.plan.is_empty()
    }

    expect planner.app.game == typist.app.game and planner.app.log == typist.app.log
  }

  expect 0 < surprises < rounds
}
