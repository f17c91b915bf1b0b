// When the status line urges her on to the nut, by the keys and the screens.
import ./fixtures { ada }
import ./players { Player }

const crack_it = "Nobody is watching the nut. Press e to crack it!"
const too_late = "Nobody is watching, but not for long enough."

test "she's told to crack the nut until the watchers would wake too soon" {
  var player = Player.new(1)
  if each(false, true) {
    _ = player.sort("Ada Bix Dot Cal Eko")
    _ = player.press("p")
  }

  _ = player.press("j")
  player.type_action(:crowd(ada))
  for typed in ["l..", "e", "e"] { expect player.press(typed).contains(crack_it) }
  expect player.press("uu.").contains("{too_late} No tricks left.")
}

test "she isn't sent to the twig if dusk would fall first" {
  var player = Player.new(1)
  _ = player.press(".".repeat(55) + "j")
  player.type_action(:crowd(ada))
  screen = player.press("")
  expect screen.contains(" 3 turns to dusk") and screen.contains("{too_late} No tricks left.")
}
