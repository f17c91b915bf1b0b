// Choosing a crowd or a scrap, by the keys and the screens.
import ./players { Player }

test "aiming goes round the choices, and costs nothing if she thinks again" {
  var player = Player.new()
  screen = player.press("k.c")
  expect screen.contains("You could crowd Ada.") and screen.contains(">>> 3 ")
  expect player.press("l").contains("You could crowd Flo.")
  expect player.press("hh").contains("You could crowd Cal.")
  expect player.press("\x1b").contains("Crowds 1   Scraps 0   58 turns")
}

test "a scrap is aimed and dropped" {
  var player = Player.new(2)
  expect player.press("d").contains("You could drop a scrap on")
  expect player.press("\r").contains("Scraps 0")
}

test "she's told why there's nothing to aim at" {
  var player = Player.new()
  expect player.press("d").contains("You have no scrap")
  expect player.press("lllc").contains("You have to be next to a bird")
  expect player.press("hhjc\r c").contains("You haven't the nerve")
}
