// The line of hints and the page of rules.
import ./players { Player, steps_on }

test "the rules fit on the screen, and reading them takes no time" {
  var player = Player.new(1)
  screen = player.press("?")
  expect screen.contains("You lose every argument") and screen.contains("you keep your notes.")
  expect screen.contains(each("Press p to try", "u undoes", "x clears", "g to carry it out"))
  expect player.press(" ").contains("60 turns to dusk")
}

test "the hints and the rules teach u, and all of them fit on the screen" {
  var player = Player.new(1)
  expect player.press("")
    .contains("←↑↓→ go . wait c crowd d drop e eat u undo n notes p plan r roost ? help q quit")

  rules = player.press("?")
  expect rules.contains("Press u to take back a turn") and rules.contains("you keep your notes.")
  expect player.press(" ".repeat(61)).contains("r roost until tomorrow  u undo  n notes  q quit")
}

test "the hints teach the keys of a rehearsal, and fit on the screen" {
  var player = Player.new()
  expect player.press("").contains("p plan r roost ? help q quit")
  expect player.press("p").contains("u undo x clear g carry out n notes p leave PgUp PgDn scroll")
}

test "in a rehearsal, p, x and g only close the rules" {
  var player = Player.new(1)
  rehearsing = player.press("pj")
  for key in ["p", "x", "g"] {
    expect player.press("?").contains("You lose every argument")
    expect player.press(key) == rehearsing and player.app.phase is :rehearsing
  }

  expect steps_on(rehearsing) == ["1. sidle down"]
}
