import ./players { Player }

test "the first screen shows the tree, the watchers and the keys" {
  var player = Player.new()
  screen = player.press("")
  expect screen.contains("Tree 3: Almendro, day 1") and screen.contains("(@@)")
  expect screen.contains("Watching the nut: Bix, Cal, Dot and Flo.") and screen.contains("q quit")
}
