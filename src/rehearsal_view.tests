// Rehearsing and editing a plan, by the keys and the screens.
import ./ink
import ./players {
  Player, page_up, rehearse_opening, rehearse_win, scroll_bar, steps_on, true_ranks,
}
import ./story

test "a rehearsal goes by her guess, and leaves the real day as it was" {
  var player = rehearse_opening(), untouched = Player.new(1)
  screen = player.press("")
  expect screen.contains("Rehearsal") and screen.contains("Crowds 0   Scraps 0   57 turns to dusk")
  expect screen.contains("Watching the nut: Cal and Eko.")
  expect player.perches_of("Ada Dot you") == [23, 21, 20]
  expect player.press("e").contains("You have to be on the twig") and player.app.plan.size == 3

  real = player.press(each("p", "\x1b"))
  expect real == untouched.press("") and not real.contains("Rehearsal")
  expect player.app.game == untouched.app.game and player.app.log == untouched.app.log
}

test "sorting her ladder plays the plan afresh, and she keeps the ladder" {
  var player = rehearse_opening()
  _ = player.press("pp")
  expect player.sort(true_ranks).contains("Press e to crack it!")
  expect player.perches_of("Dot Cal Eko") == [22, 17, 12]
  expect player.press("eee").contains("The nut would be yours in 6 turns.")
  expect player.press("p").contains("4 Dot") and not player.app.game.day.is_won()
}

test "it shows the steps, and the results that their tricks count on" {
  var player = rehearse_win()
  screen = player.press("")
  expect steps_on(screen) == [
    "1. sidle down", "2. crowd Ada", "3. sidle right", "4. crack the nut", "5. crack the nut",
    "6. crack the nut",
  ]
  expect screen.contains(
    "You haven't seen Ada v Dot, Dot v Cal, Cal v Ada, Cal v Eko and Eko v Dot."
  )
  expect player.press("x").contains("No steps yet.")
}

test "a step that can't be done is marked, and kept until a new one replaces it" {
  var player = rehearse_win()
  screen = player.sort("Ada Bix Cal Dot Eko")
  expect steps_on(screen).size == 6 and screen.contains("✗  4. crack the nut")
  expect screen.contains("Step 4 can't be done. You have to be on the twig to crack the nut.")
  expect player.perches_of("you") == [20] and steps_on(player.press("e")).size == 6
  expect player.sort(true_ranks).contains("The nut would be yours in 6 turns.")

  _ = player.sort("Ada Bix Cal Dot Eko")
  mended = player.press(".")
  expect steps_on(mended)[3..] == ["4. wait"]
  expect not mended.contains("✗") and not mended.contains("can't be done")
}

test "a step after the win is marked, and isn't counted" {
  var player = Player.new()
  screen = player.press("kcl\r jlkpeeepep")
  expect screen.contains("The nut would be yours in 2 turns.")
  expect screen.contains("Step 3 can't be done. The day is over.")
  expect not player.press("u").contains("✗")
}

test "a plan of 60 steps scrolls, and opens at its marked step or its last" {
  var player = Player.new(1)
  newest = player.press("p" + ".".repeat(60))
  expect steps_on(newest).has("60. wait")

  var listed = Set.of(steps_on(newest))
  for _ in 0..4 { listed.extend(steps_on(player.press(page_up))) }
  expect listed == Set.of(List.filled_by(60, index => "{index + 1}. wait"))
  expect player.press("pp") == newest
  expect player.press("p{".".repeat(30)}p").contains("✗ 31. wait")
}

test "all that a long plan counts on can be read after its steps" {
  set_time_limit(120s)
  var player = Player.new(5)
  screen = player.press("pkd\rcl\r" + ".".repeat(57))
  sentence = story.doubt_lines(player.app.rehearsal().doubts).map(ink.plain).join(" ")
  expect player.app.plan.size == 60 and sentence.size > 80
  expect screen.replace(scroll_bar, "").words().list().join(" ").contains("60. wait {sentence}")
}

test "she rehearses two tricks with the mates that she has seen, and takes steps back" {
  var player = Player.new(4)
  expect player.press("....").contains("Ada ♥ Flo")
  _ = player.sort("Cal Flo Ada Gus Hob Dot Ivy Bix Eko")
  _ = player.press("pk")
  _ = player.play_trick("crowd Flo")
  _ = player.play_trick("drop a scrap on 17")
  expect player.press("leee").contains("The nut would be yours in 7 turns.")

  screen = player.press("uuuuu")
  expect screen.contains("Crowds 0   Scraps 1   54 turns to dusk")
  expect screen.contains("Watching the nut: Gus and Ivy.") and player.perches_of("you") == [16]
  expect player.press("x").contains("Crowds 1   Scraps 1   56 turns to dusk")
  expect player.press("u").contains("Your plan has no steps.")
}

test "dusk ends a rehearsal's steps, and she can't roost in one or start one after dusk" {
  var player = Player.new(1)
  expect player.press(".".repeat(58) + "pr").contains("You can't roost")
  expect player.press("..").contains("Dusk would fall")
  expect player.press(".").contains("The day is over.") and player.app.plan == [:wait, :wait]
  expect player.press("c").contains("The day is over.")
  expect player.press("p").contains(" 2 turns to dusk")

  screen = player.press("..p")
  expect screen.contains("The day is over.") and not screen.contains("Rehearsal")
}

test "Esc first closes an aim or the notebook, and p leaves from either" {
  var player = Player.new(1)
  (real, rehearsing) = (player.press(""), player.press("pj"))
  opener = each("c", "n")
  opened = player.press(opener)
  expect opened != rehearsing and opened.contains("Rehearsal") and player.press("uxg") == opened
  expect player.press("\x1b") == rehearsing
  expect player.press("{opener}p") == real
}

test "the plan is played from how things stand, and lasts until she leaves the tree" {
  var player = Player.new()
  expect player.press("p..p.p").contains("57 turns to dusk")
  expect player.press("prp").contains("58 turns to dusk")
  expect player.press("pkcl\r jlkeepxe").contains("The nut would be yours in 1 turn.")
  expect player.press("pep").contains("The day is over.") and player.app.plan == [:crack]
  expect player.press("r").contains("Tree 4") and player.app.plan.is_empty()
}
