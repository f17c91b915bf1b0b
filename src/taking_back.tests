// Taking back a real turn, by the keys and the screens.
import random
import ./day { Action }
import ./fixtures { random_outing }
import ./players { Player, page_up }
import ./puzzle

const taken_back = "You take back a turn."
const at_dawn = "There's nothing to take back."

// Returns what's drawn above each of these birds' names in the tree, such as "!!" or "z3".
fn marks_on(screen: Str, names: Str) -> List<Text> {
  rows = screen.lines()
  names.words().map(name => {
    for index, row in rows {
      for body in [`/)) `, `((\ `] {
        (left, some(_)) = row.cut_text("{body}{name}") else continue
        column = left.char_count() + body.size
        above = rows[index - 1].char_list()
        return "{above[column]}{above[column + 1]}".replace(" ", "")
      }
    }

    panic("{name} isn't in the tree")
  })
}

// The chain is still being shown when this returns.
fn crowd_ada(edit player: Player) {
  _ = player.press("j")
  expect player.play_trick("crowd Ada").contains("Feathers fly!")
}

test "u takes back a turn and its events, and says so until the next key" {
  var player = Player.new(1)
  dawn = player.press("")
  _ = player.press("k")
  expect player.perches_of("you") == [9]
  expect player.last_events(1) == ["Squawks from behind the leaves. You can't see who gave way."]

  screen = player.press("u")
  expect screen.contains(taken_back) and screen.contains("60 turns to dusk")
  expect player.perches_of("you") == [18] and marks_on(screen, "Ada Dot") == ["!", "!!"]
  expect player.app.log.entries.size == 2

  player.session.advance(1m)
  expect player.press("") == screen
  expect player.press("u").contains(at_dawn) and player.press("z") == dawn
}

test "u mends a stray wait between cracks, but doesn't undo the win or the flight" {
  var player = Player.new(1)
  crowd_ada(edit player)
  _ = player.watch_chain()
  expect player.press("lee.").contains("54 turns to dusk")

  screen = player.press("u")
  expect screen.contains("55 turns to dusk")
  expect marks_on(screen, "Ada Cal Dot Eko") == ["z3", "z3", "z3", "z3"]
  expect player.last_events(1) == ["You bite down, and the shell creaks: 2 of 3."]
  expect player.press("e").contains("The best nut is yours")

  won = copy player.app
  expect player.press("u").contains("The nut is already yours.")
  expect player.app.game == won.game and player.app.log == won.log

  next_tree = player.press("ru")
  expect next_tree.contains("Tree 2") and next_tree.contains(at_dawn)
}

test "u doesn't undo a roost, and gives back a trick once its chain has ended or been skipped" {
  var player = Player.new(1)
  crowd_ada(edit player)
  _ = player.watch_chain()
  morning = player.press("ru")
  expect morning.contains(at_dawn) and morning.contains("day 2")

  crowd_ada(edit player)
  if each(false, true) {
    _ = player.watch_chain()
  } else {
    expect player.press("u").contains("Crowds 0   Scraps 0   58 turns")
    expect player.perches_of("Ada") == [23]
  }

  screen = player.press("u")
  expect screen.contains("Crowds 1   Scraps 0   59 turns")
  expect player.perches_of("you Ada Dot Cal Eko Bix") == [19, 11, 23, 22, 17, 7]
  expect marks_on(screen, "Ada Dot Cal Eko Bix").all(mark => not mark.starts_with("z"))
}

test "u works at dusk, and from there all the way back to dawn" {
  var player = Player.new(1)
  dusk = player.press(".".repeat(60))
  screen = player.press("u")
  expect screen.contains(" 1 turn to dusk") and marks_on(screen, "Eko Bix") == ["!", "!!"]
  expect dusk.contains("Dusk.") and player.press(".") == dusk

  dawn = player.press("u".repeat(60))
  expect dawn.contains(taken_back) and dawn.contains("60 turns to dusk") and dawn.contains("Dawn.")
  expect player.press("u").contains(at_dawn)
}

test "u removes a step in a rehearsal, and leaves the plan alone outside one" {
  var player = Player.new(1)
  _ = player.press("kp..u")
  expect player.app.plan == [:wait]
  expect player.press("p").contains("59 turns to dusk") and player.perches_of("you") == [9]
  expect player.press("u").contains("60 turns to dusk") and player.perches_of("you") == [18]

  screen = player.press("p")
  expect screen.contains("1. wait") and player.app.plan == [:wait]
  expect screen.contains("59 turns to dusk") and player.perches_of("you") == [18]
}

test "u takes back no turn from an aim, the notebook, the rules or an empty rehearsal" {
  var player = Player.new(1)
  _ = player.press("j{each("c", "n", "n ", "?", "p")}")
  before = copy player.app
  expect not player.press("u").contains(taken_back)
  expect player.app.game == before.game and player.app.log == before.log
  expect player.app.mode == if before.mode is :reading_rules { :nothing_open } else { before.mode }
}

test "she keeps her ladder, and the results and mates that she saw in the turns taken back" {
  var player = Player.new()
  _ = player.press("k.")
  _ = player.sort("Cal")
  notes = player.app.game.notebook
  screen = player.press("uun")
  expect player.app.game.notebook == notes and screen.contains("60 turns to dusk")
  expect screen.contains("Flo+Dot held off Ada") and screen.contains("Flo ♥ Dot")
}

test "the toucan's hint is part of dawn, and stays" {
  var player = Player.new()
  expect player.press("rrr.uu").contains("he would crowd Flo first")
}

test "a plan that she carried out is taken back a step at a time, and stays empty" {
  var player = Player.new(1)
  _ = player.press("pk..")
  expect player.carry_out().contains("57 turns to dusk")
  expect player.press("u").contains("58 turns to dusk") and player.app.plan.is_empty()
}

test "events that she has scrolled back are still shown once later ones are taken back" {
  var player = Player.new(1), unscrolled = Player.new(1)
  _ = player.press(".".repeat(40))
  _ = unscrolled.press(".".repeat(40))
  expect player.press(page_up) != unscrolled.press("")
  for typed in ["u".repeat(each(20, 40)), ".".repeat(15)] {
    expect player.press(typed) == unscrolled.press(typed)
  }
}

fn expect_same_day(one: Player, other: Player) {
  expect one.app.game.day == other.app.game.day and one.app.log == other.app.log
}

test "however she plays and takes back, the day is as if she had played only the turns she kept" {
  set_time_limit(240s)
  number = each(1..=5)
  truth = puzzle.generate(1, number).order
  var player = Player.new(number), careful = Player.new(number), rng = random.new(0)
  var tricks_taken_back = 0
  for _ in 0..5 {
    dawn = copy careful.app
    var kept = List<Action>()
    for _ in 0..12 {
      outing = random_outing(player.app.game.day, truth, edit rng)
      for action in outing { player.type_action(action) }
      kept += outing

      notes = player.app.game.notebook
      for _ in 0..rng.below(14) {
        _ = player.press("u")
        if kept.pop() is some(action) and action.is_trick() { tricks_taken_back += 1 }
      }

      careful.app = dawn
      for action in kept { careful.app.play(action) }
      expect_same_day(player, careful)
      expect player.app.game.notebook == notes
    }

    _ = player.press("r")
    careful.app.move_on()
    expect_same_day(player, careful)
  }

  expect tricks_taken_back > 0
}

test "taking back a turn and doing it again leaves the whole game as it was" {
  set_time_limit(240s)
  number = each(1..=5)
  secret = puzzle.generate(1, number)
  var player = Player.new(number), rng = random.new(0)
  var outings: List<List<Action>> = [secret.solution[..secret.solution.size - 1]]
  for _ in 0..20 {
    outings.push(random_outing(secret.dawn, secret.order, edit rng))
  }

  for outing in outings {
    for action in outing {
      player.type_action(action)
      (before, screen) = (copy player.app, player.press(""))
      expect player.press("u").contains(taken_back)
      player.type_action(action)
      expect player.app == before and player.press("") == screen
    }

    _ = player.press("r")
  }
}
