import ./players { Player }

test "an arrow or its letter sidles, and takes a turn" {
  var player = Player.new()
  screen = player.press(each("l", "\x1b[C"))
  expect player.app.game.day.you.spot == 2 and screen.contains("59 turns to dusk")
  expect player.press("hk").contains("Squabble! Ada beat Cal.")
}

test "a refusal is explained until the next key" {
  var player = Player.new()
  expect player.press("e").contains("You have to be on the twig")
  expect not player.press(" ").contains("You have to be on the twig")
}
