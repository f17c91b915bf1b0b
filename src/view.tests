import random
import ./fixtures { ada, domino_day, plain_order }
import ./players { Player, keys_but_q, page_down, page_up, scroll_bar }

test "the first screen shows the tree, the watchers and the keys" {
  var player = Player.new()
  screen = player.press("")
  expect screen.contains("Tree 3: Almendro, day 1") and screen.contains("(@@)")
  expect screen.contains("Watching the nut: Bix, Cal, Dot and Flo.") and screen.contains("q quit")
}

test "an arrow or its letter sidles, and takes a turn" {
  var player = Player.new()
  screen = player.press(each("l", "\x1b[C"))
  expect player.app.game.day.you.spot == 2 and screen.contains("59 turns to dusk")
  expect player.press("hk").contains("Squabble! Ada beat Cal.")
}

test "a refusal is explained until the next key" {
  var player = Player.new()
  expect player.press("e").contains("You have to be on the twig")
  expect not player.press(" ").contains("You have to be on the twig")
}

test "after dusk she roosts, and tries again" {
  var player = Player.new()
  expect player.press(" ".repeat(61)).contains("Dusk.")
  expect player.press("r").contains("day 2")
  expect player.press("rr").contains("he would crowd Flo first")
}

test "a small window asks for more room" {
  var player = Player.new()
  player.session.resize(each((79, 24), (80, 23)))
  expect player.press("").contains("The tree needs 80 columns")
}

test "keys that are typed into a small window don't spend her turns or her trick" {
  var player = Player.new()
  player.session.resize((70, 20))
  _ = player.press("")
  _ = player.press("k.c\r")
  player.session.resize((80, 24))
  expect player.press("").contains("Crowds 1   Scraps 0   60 turns")
  expect player.app.game.notebook.results.is_empty()
}

test "in every mode, the game stands still while it's hidden, and she can still quit" {
  set_time_limit(120s)
  var player = Player.new(2)
  _ = player.press(each("", "?", "d", "d\r", "n", "n ", "p.", "p..g", "pd\r.g"))
  player.session.resize(each((79, 24), (80, 23)))
  expect player.press("").contains("Enlarge the window")

  before = copy player.app
  for key in keys_but_q() {
    player.session.advance(replay.beat)
    expect player.press(key).contains("Enlarge the window")
    expect player.app == before and not player.session.has_quit()
  }

  _ = player.press("q")
  expect player.session.has_quit()
}

const winning_keys = "kcl\r jlkeee"

test "a chain leaves her the nut, and she flies on to a new flock" {
  var player = Player.new()
  expect player.press(winning_keys).contains("The best nut is yours")
  expect player.press("r").contains("Tree 4: Sapucaia, day 1")
  expect player.app.game.notebook.results.is_empty()
}

test "aiming goes round the choices, and costs nothing if she thinks again" {
  var player = Player.new()
  screen = player.press("k.c")
  expect screen.contains("You could crowd Ada.") and screen.contains(">>> 3 ")
  expect player.press("l").contains("You could crowd Flo.")
  expect player.press("hh").contains("You could crowd Cal.")
  expect player.press("\x1b").contains("Crowds 1   Scraps 0   58 turns")
}

test "a scrap is aimed and dropped" {
  var player = Player.new(2)
  expect player.press("d").contains("You could drop a scrap on")
  expect player.press("\r").contains("Scraps 0")
}

test "she's told why there's nothing to aim at" {
  var player = Player.new()
  expect player.press("d").contains("You have no scrap")
  expect player.press("lllc").contains("You have to be next to a bird")
  expect player.press("hhjc\r c").contains("You haven't the nerve")
}

test "the notebook starts empty, and lists a result and its mates once she has seen them" {
  var player = Player.new()
  blank = player.press("n")
  expect blank.contains("Nothing yet") and not blank.contains("♥")

  screen = player.press("nk.n")
  expect screen.contains("Flo+Dot held off Ada") and screen.contains("Flo ♥ Dot")
}

test "a notebook that's longer than its page shows every result, and no other" {
  set_time_limit(120s)
  var player = Player.new(5), rng = random.new(0)
  moves = ["h", "j", "k", "l", "h", "j", "k", "l", "c\r ", "d\r "]
  for _ in 0..20 {
    _ = player.press(List.filled_by(40, _ => moves[rng.below(moves.size)]).join("") + "r")
  }

  results = player.app.game.notebook.results
  expected = Set.of(results.map(outcome => ink.plain(story.result(outcome))))
  expect expected.size > min_rows

  var listed = Set<Text>()
  for key in ["n", page_down, page_down, page_down] {
    page = player.press(key).replace(scroll_bar, "")
    cells = page.split_text("│").map(cell => "{cell.trim()}")
    listed.extend(cells.filter(cell => cell.contains(" beat ") or cell.contains(" held off ")))
  }

  expect listed == expected
}

test "she carries a bird up and down her ladder, which takes no time" {
  var player = Player.new()
  expect player.press("njj kkk").contains("↕  8 Cal")
  expect player.press(" j").contains(">  7 Ada")
  expect player.press("j".repeat(9)).contains(">  1 Hob")
  expect player.press("n").contains("8 Cal") and player.app.game.day.turn == 0
}

test "results that her order can't explain are flagged" {
  var player = Player.new(1)
  expect player.press(" ".repeat(20)).contains("1 result doesn't fit")
  expect player.press("n").contains("These don't fit your order")
}

test "when it's too late for the nut, a trick that she still has isn't called spent" {
  var today = domino_day()
  for action in [day.Action.crowd(ada), :wait, :wait] { _ = today.play(plain_order(), action) }
  expect ink.plain(status(today, Notebook.new(today.birds())))
    == "Nobody is watching, but not for long enough."
}

test "a chain is shown a hop at a time, and ends by itself" {
  var player = Player.new()
  first = player.press("kcl\r")
  expect first.contains("You lean on Flo")
    and first.contains(`\(o)/`)
    and not first.contains("ousts")

  player.session.advance(replay.beat)
  expect player.press("").contains("Flo ousts Cal from 23")

  for _ in 0..12 {
    player.session.advance(replay.beat)
    _ = player.press("")
  }

  last = player.press("")
  expect last.contains("Nobody is watching the nut") and not last.contains(`\(o)/`)
}

test "any keys at any size leave the game running" {
  set_time_limit(120s)
  var player = Player.new(each(1, 2, 5)), rng = random.new(0)
  typed = ["h", "j", "k", "l", " ", "c", "d", "e", "n", "?", "\r", "\r", "\t", page_up, "é"]
    + each([], ["p", "p", "u", "x", "g", "\x1b"])
  for _ in 0..20 {
    player.session.resize((rng.between(70, 200), rng.between(20, 70)))
    for _ in 0..50 {
      player.session.advance(replay.beat)
      expect not player.press(typed[rng.below(typed.size)]).is_blank()
    }

    _ = player.press("\x1br")
  }

  expect not player.session.has_quit()
}
