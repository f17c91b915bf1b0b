// The game waits in a window that's too small, and runs in any other.
import random
import ./players { Player, keys_but_q, page_up }
import ./replay

test "a small window asks for more room" {
  var player = Player.new()
  player.session.resize(each((79, 24), (80, 23)))
  expect player.press("").contains("The tree needs 80 columns")
}

test "keys that are typed into a small window don't spend her turns or her trick" {
  var player = Player.new()
  player.session.resize((70, 20))
  _ = player.press("")
  _ = player.press("k.c\r")
  player.session.resize((80, 24))
  expect player.press("").contains("Crowds 1   Scraps 0   60 turns")
  expect player.app.game.notebook.results.is_empty()
}

test "in every mode, the game stands still while it's hidden, and she can still quit" {
  set_time_limit(120s)
  var player = Player.new(2)
  _ = player.press(each("", "?", "d", "d\r", "n", "n ", "p.", "p..g", "pd\r.g"))
  player.session.resize(each((79, 24), (80, 23)))
  expect player.press("").contains("Enlarge the window")

  before = copy player.app
  for key in keys_but_q() {
    player.session.advance(replay.beat)
    expect player.press(key).contains("Enlarge the window")
    expect player.app == before and not player.session.has_quit()
  }

  _ = player.press("q")
  expect player.session.has_quit()
}

test "any keys at any size leave the game running" {
  set_time_limit(120s)
  var player = Player.new(each(1, 2, 5)), rng = random.new(0)
  typed = ["h", "j", "k", "l", " ", "c", "d", "e", "n", "?", "\r", "\r", "\t", page_up, "é"]
    + each([], ["p", "p", "u", "x", "g", "\x1b"])
  for _ in 0..20 {
    player.session.resize((rng.between(70, 200), rng.between(20, 70)))
    for _ in 0..50 {
      player.session.advance(replay.beat)
      expect not player.press(typed[rng.below(typed.size)]).is_blank()
    }

    _ = player.press("\x1br")
  }

  expect not player.session.has_quit()
}
