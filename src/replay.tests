// How a real chain is shown, by the keys and the screens.
import ./players { Player }

test "a chain is shown a hop at a time, and ends by itself" {
  var player = Player.new()
  first = player.press("kcl\r")
  expect first.contains("You lean on Flo")
    and first.contains(`\(o)/`)
    and not first.contains("ousts")

  player.session.advance(beat)
  expect player.press("").contains("Flo ousts Cal from 23")

  for _ in 0..12 {
    player.session.advance(beat)
    _ = player.press("")
  }

  last = player.press("")
  expect last.contains("Nobody is watching the nut") and not last.contains(`\(o)/`)
}
