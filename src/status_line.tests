// When the status line urges her on to the nut, by the keys and the screens.
import random
import ./fixtures { ada, could_open_nut, domino_day, plain_order }
import ./players { Player }
import ./puzzle

const crack_it = "Nobody is watching the nut. Press e to crack it!"
const get_there = "Nobody is watching the nut. Get to the twig!"
const too_late = "Nobody is watching, but not for long enough."
const advice: List<Text> = [crack_it, get_there, too_late]

test "she's told to crack the nut until the watchers would wake too soon" {
  var player = Player.new(1)
  if each(false, true) {
    _ = player.sort("Ada Bix Dot Cal Eko")
    _ = player.press("p")
  }

  _ = player.press("j")
  player.type_action(:crowd(ada))
  for typed in ["l..", "e", "e"] { expect player.press(typed).contains(crack_it) }
  expect player.press("uu.").contains("{too_late} No tricks left.")
}

test "she isn't sent to the twig if dusk would fall first" {
  var player = Player.new(1)
  _ = player.press(".".repeat(55) + "j")
  player.type_action(:crowd(ada))
  screen = player.press("")
  expect screen.contains(" 3 turns to dusk") and screen.contains("{too_late} No tricks left.")
}

test "when it's too late for the nut, a trick that she still has isn't called spent" {
  var today = domino_day()
  for action in [day.Action.crowd(ada), :wait, :wait] { _ = today.play(plain_order(), action) }
  expect ink.plain(for_day(today, Notebook.new(today.birds()))) == too_late
}

// She plays a solution's tricks, at dawn or near dusk. Then she dawdles, really or in a rehearsal.
test "she's urged on exactly if sidles, waits and cracks could still open the nut" {
  set_time_limit(240s)
  number = each(1..=5)
  secret = puzzle.generate(1, number)
  last_trick = secret.solution.find_last_where(action => action.is_trick())
    else panic("a solution has a trick")
  var player = Player.new(number), rng = random.new(0), shown = Set<Text>()
  dawn = copy player.app
  for _ in 0..30 {
    player.app = dawn
    delay = if rng.below(2) == 0 { 0 } else { rng.between(52, 58) - last_trick }
    steps_done = rng.between(last_trick + 1, secret.solution.size - 1)
    for _ in 0..delay { player.app.play(:wait) }
    for action in secret.solution[..steps_done] { player.type_action(action) }
    if rng.below(2) == 0 { _ = player.press("p") }

    for _ in 0..8 {
      (screen, today) = (player.press(""), player.app.shown_day())
      expected: List<Text> = if could_open_nut(today, secret.order) {
        [if today.you == today.tree.twig { crack_it } else { get_there }]
      } else if today.watchers().is_empty() and not today.is_over() {
        [too_late]
      } else {
        []
      }

      expect advice.filter(line => screen.contains(line)) == expected
      shown.extend(expected)
      _ = player.press(["h", "j", "k", "l", ".", "e"][rng.below(6)])
    }
  }

  expect shown == Set.of(advice)
}
