// Cracking the nut and winning a tree, by the keys and the screens.
import ./players { Player }

const winning_keys = "kcl\r jlkeee"

test "a chain leaves her the nut, and she flies on to a new flock" {
  var player = Player.new()
  expect player.press(winning_keys).contains("The best nut is yours")
  expect player.press("r").contains("Tree 4: Sapucaia, day 1")
  expect player.app.game.notebook.results.is_empty()
}

fn player_on_the_twig() -> Player {
  var player = Player.new(1)
  _ = player.press("j")
  _ = player.play_trick("crowd Ada")
  _ = player.watch_chain()
  _ = player.press("l")
  player
}

test "the nut shows each crack, and is whole again after a wait or a chase" {
  var player = player_on_the_twig()
  for (key, nut) in [("e", "(@/)"), ("e", "(//)"), (".", "(@@)")] {
    expect player.press(key).contains(nut)
  }

  screen = player.press("ee")
  expect player.last_events(1) == ["Ada sees you at the nut, and chases you off to 21."]
  expect screen.contains("(@@)") and screen.contains("52 turns to dusk")
}

test "the third crack opens the nut, and then she can fly on or quit" {
  var player = player_on_the_twig()
  screen = player.press("eee")
  expect screen.contains(`\__/`) and player.last_events(1) == ["CRACK! The shell falls open."]
  expect screen.lines().last()?.trim() == "r fly to the next tree  q quit"
}
