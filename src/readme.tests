// The two examples in README.md, key for key.
import ./players { Player, rows_below_tree }

test "the README's first nut" {
  var player = Player.new(1)
  expect player.press("").contains("Watching the nut: Cal, Dot and Eko.")
  expect player.perches_of("you") == [18]
  expect player.press("j").contains("Squabble! Ada beat Dot.") and player.perches_of("you") == [19]

  watched = player.press(".")
  expect watched.contains("Squabble! Dot beat Cal.") and watched.contains("1 result doesn't fit")
  expect player.press("njjj kn").contains("Fits all you've seen")
  expect rows_below_tree(player.press("c"))[1..3]
    == ["Ada→23, Dot→22, Cal→17 and Eko→12.", "Nobody would be left watching the nut!"]

  _ = player.press("\r")
  expect player.watch_chain().contains("Get to the twig!")
  expect player.press("leee").contains("CRACK! The shell falls open.")
}

test "the README's rehearsal" {
  var player = Player.new(1)
  _ = player.press("njjj kn")
  expect rows_below_tree(player.press("pjc\rleee")) == [
    "The nut would be yours in 6 turns.",
    "1. sidle down            2. crowd Ada             3. sidle right",
    "4. crack the nut         5. crack the nut         6. crack the nut",
    "You haven't seen Ada v Dot, Dot v Cal, Cal v Ada, Cal v Eko and Eko v Dot.",
  ]
  expect player.carry_out().contains("The best nut is yours")
}
