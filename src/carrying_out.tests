// Carrying out a plan with g, by the keys and the screens.
import random
import ./day { Action, Day }
import ./fixtures { random_outing }
import ./ink
import ./players { Player, keys_but_q, page_down, page_up, rehearse_win, steps_on }
import ./story
import ./tree { Perch }

test "g wins the real nut, shows its chain as usual, and empties the plan" {
  var player = rehearse_win()
  expect player.press("g").contains("Carrying out your plan: step 1 of 6.")

  screens = player.watch_plan()
  expect screens.any(screen => screen.contains("You lean on Ada") and not screen.contains("ousts"))
  expect screens.all(
    screen => not screen.contains("Rehearsal") and not screen.contains("didn't go")
  )

  last = player.press("")
  expect last.contains("The best nut is yours") and last.contains("54 turns to dusk")
  expect player.app.plan.is_empty() and player.press("rp").contains("No steps yet.")
  expect player.press("g").contains("Your plan has no steps.") and player.app.phase is :rehearsing
}

test "g is refused while a step is marked" {
  var player = rehearse_win()
  _ = player.sort("Ada Bix Cal Dot Eko")
  expect player.press("g").contains("You can't carry out a plan that has a marked step.")
  expect player.app.phase is :rehearsing and player.app.game.day.turn == 0
}

test "a plan stops at the first step that goes differently, and is kept whole" {
  var player = Player.new(1, seed: 2)
  _ = player.press("phj")
  _ = player.play_trick("crowd Bix")
  steps = steps_on(player.press("h"))
  expect steps.size == 4 and player.perches_of("Bix you") == [19, 15]

  screen = player.carry_out()
  expect screen.contains("Step 3 didn't go as you rehearsed.")
    and screen.contains("57 turns to dusk")
  expect player.perches_of("you Bix Ada Cal Dot") == [19, 21, 22, 18, 23]
  expect Set.of(player.app.game.notebook.results.map(seen => ink.plain(story.result(seen))))
      .keys()
      .sorted()
    == ["Bix beat Ada", "Bix beat Cal"]
  expect steps_on(player.press("rp")) == steps
}

test "mates that she hasn't seen upset even a plan's last step" {
  var player = Player.new(3)
  _ = player.sort("Hob Eko Bix Gus Ada Flo Cal Dot")
  _ = player.press("pk")
  expect player.play_trick("crowd Flo").contains("Watching the nut: Bix.")
  expect player.perches_of("Flo Cal Dot") == [23, 21, 19]

  expect player.carry_out().contains("Step 2 didn't go as you rehearsed.")
  expect player.perches_of("Bix Cal Flo Dot") == [23, 22, 21, 19] and player.app.plan.size == 2
}

test "mates that she sees along the way don't change what she rehearsed" {
  var player = Player.new(3, seed: 3)
  _ = player.sort("Ada Eko Hob Flo Gus Cal Bix Dot")
  _ = player.press("ph")  // In the real day, this shows the mates that the chain hangs on.
  _ = player.play_trick("crowd Hob")
  expect player.carry_out().contains("Step 2 didn't go as you rehearsed.")

  // The next day, she knows better.
  _ = player.press("rp")
  expect player.carry_out().contains("Nobody is watching the nut") and player.app.plan.is_empty()
}

test "while a plan plays, q quits, and other keys only hurry it" {
  set_time_limit(120s)
  var patient = rehearse_win()
  ready = copy patient.app
  _ = patient.carry_out()

  var player = Player.new(1)
  for key in keys_but_q() + [page_up, page_down] {
    player.app = ready
    expect player.press("g{key}").contains("Feathers fly!")
    expect player.press(key).contains("The best nut is yours") and player.app == patient.app
  }

  player.app = ready
  _ = player.press(each("gq", "g q"))
  expect player.session.has_quit()
}

fn positions(today: Day) -> (Perch, List<(Perch, Size)>) {
  (today.you, today.birds().map(bird => (today.perches[bird], today.preening_left(bird))))
}

// Returns the number of the step at which she stops, because her guess had it otherwise.
fn type_until_surprised(edit player: Player, steps: [Action]) -> Int? {
  guess = player.app.game.notebook.guess()
  var imagined = copy player.app.game.day
  for index, step in steps {
    player.type_action(step)
    _ = imagined.play(guess, step)
    if positions(player.app.game.day) != positions(imagined) { return index + 1 }
  }

  none
}

test "rehearsing changes nothing, and g does what typing would, up to the first surprise" {
  set_time_limit(240s)
  number = each(1..=5)
  var planner = Player.new(number), typist = Player.new(number), rng = random.new(0), surprises = 0
  rounds = 30
  for _ in 0..rounds {
    // They start a new day, move a bird up the ladder, and wander a little.
    sorting = "n{"j".repeat(rng.below(10))} {"k".repeat(rng.below(10))}n"
    warm_up = "r{sorting}{"hjkl."[rng.below(6)..]}"
    expect planner.press(warm_up) == typist.press(warm_up)

    outing = random_outing(typist.app.game.day, typist.app.game.notebook.guess(), edit rng)
    steps = outing[..rng.between(1, outing.size)]
    _ = planner.press("px")
    for step in steps { planner.type_action(step) }
    expect planner.app.plan == steps
    expect planner.app.game == typist.app.game and planner.app.log == typist.app.log

    screen = planner.carry_out()
    if type_until_surprised(edit typist, steps) is some(last) {
      expect screen.contains("Step {last} didn't go as you rehearsed.")
        and planner.app.plan == steps
      surprises += 1
    } else {
      expect screen == typist.press("") and planner.app.plan.is_empty()
    }

    expect planner.app.game == typist.app.game and planner.app.log == typist.app.log
  }

  expect 0 < surprises < rounds
}
