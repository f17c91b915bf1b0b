// Rehearsing, by its keys and its screens.
import ./players { Player }

const true_ranks = "Ada Dot Bix Cal Eko"  // in tree 1 of forest 1

// These three steps leave her on the twig if she has the ranks right.
fn rehearse_opening() -> Player {
  var player = Player.new(1)
  _ = player.press("pj")
  _ = player.play_trick("crowd Ada")
  _ = player.press("l")
  player
}

test "a rehearsal goes by her guess, and leaves the real day as it was" {
  var player = rehearse_opening(), untouched = Player.new(1)
  screen = player.press("")
  expect screen.contains("Rehearsal") and screen.contains("Crowds 0   Scraps 0   57 turns to dusk")
  expect screen.contains("Watching the nut: Cal and Eko.")
  expect player.perches_of("Ada Dot you") == [23, 21, 20]
  expect player.press("e").contains("You have to be on the twig") and player.app.plan.size == 3

  real = player.press(each("p", "\x1b"))
  expect real == untouched.press("") and not real.contains("Rehearsal")
  expect player.app.game == untouched.app.game and player.app.log == untouched.app.log
}

test "sorting her ladder plays the plan afresh, and she keeps the ladder" {
  var player = rehearse_opening()
  _ = player.press("pp")
  expect player.sort(true_ranks).contains("Press e to crack it!")
  expect player.perches_of("Dot Cal Eko") == [22, 17, 12]
  expect player.press("eee").contains("The nut would be yours in 6 turns.")
  expect player.press("p").contains("4 Dot") and not player.app.game.day.is_won()
}

test "she rehearses two tricks with the mates that she has seen, and takes steps back" {
  var player = Player.new(4)
  expect player.press("....").contains("Ada ♥ Flo")
  _ = player.sort("Cal Flo Ada Gus Hob Dot Ivy Bix Eko")
  _ = player.press("pk")
  _ = player.play_trick("crowd Flo")
  _ = player.play_trick("drop a scrap on 17")
  expect player.press("leee").contains("The nut would be yours in 7 turns.")

  screen = player.press("uuuuu")
  expect screen.contains("Crowds 0   Scraps 1   54 turns to dusk")
  expect screen.contains("Watching the nut: Gus and Ivy.") and player.perches_of("you") == [16]
  expect player.press("x").contains("Crowds 1   Scraps 1   56 turns to dusk")
  expect player.press("u").contains("Your plan has no steps.")
}

test "dusk ends a rehearsal's steps, and she can't roost in one or start one after dusk" {
  var player = Player.new(1)
  expect player.press(".".repeat(58) + "pr").contains("You can't roost")
  expect player.press("..").contains("Dusk would fall")
  expect player.press(".").contains("The day is over.") and player.app.plan == [:wait, :wait]
  expect player.press("c").contains("The day is over.")
  expect player.press("p").contains(" 2 turns to dusk")

  screen = player.press("..p")
  expect screen.contains("The day is over.") and not screen.contains("Rehearsal")
}

test "Esc first closes an aim or the notebook, and p leaves from either" {
  var player = Player.new(1)
  (real, rehearsing) = (player.press(""), player.press("pj"))
  opener = each("c", "n")
  opened = player.press(opener)
  expect opened != rehearsing and opened.contains("Rehearsal") and player.press("uxg") == opened
  expect player.press("\x1b") == rehearsing
  expect player.press("{opener}p") == real
}

test "the plan is played from how things stand, and lasts until she leaves the tree" {
  var player = Player.new()
  expect player.press("p..p.p").contains("57 turns to dusk")
  expect player.press("prp").contains("58 turns to dusk")
  expect player.press("pkcl\r jlkeepxe").contains("The nut would be yours in 1 turn.")
  expect player.press("pep").contains("The day is over.") and player.app.plan == [:crack]
  expect player.press("r").contains("Tree 4") and player.app.plan.is_empty()
}

test "the hints teach the keys of a rehearsal, and fit on the screen" {
  var player = Player.new()
  expect player.press("").contains("p rehearse r roost ? rules q quit")
  expect player.press("p").contains("u undo  x clear  n notes  p leave  q quit")
}
