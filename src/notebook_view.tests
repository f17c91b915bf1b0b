// Reading the notebook and sorting its ladder, by the keys and the screens.
import random
import ./ink
import ./players { Player, page_down, scroll_bar }
import ./story

test "the notebook starts empty, and lists a result and its mates once she has seen them" {
  var player = Player.new()
  blank = player.press("n")
  expect blank.contains("Nothing yet") and not blank.contains("♥")

  screen = player.press("nk.n")
  expect screen.contains("Flo+Dot held off Ada") and screen.contains("Flo ♥ Dot")
}

test "a notebook that's longer than its page shows every result, and no other" {
  set_time_limit(120s)
  var player = Player.new(5), rng = random.new(0)
  moves = ["h", "j", "k", "l", "h", "j", "k", "l", "c\r ", "d\r "]
  for _ in 0..20 {
    _ = player.press(List.filled_by(40, _ => moves[rng.below(moves.size)]).join("") + "r")
  }

  results = player.app.game.notebook.results
  expected = Set.of(results.map(outcome => ink.plain(story.result(outcome))))
  expect expected.size > player.frame_after("").rows

  var listed = Set<Text>()
  for key in ["n", page_down, page_down, page_down] {
    page = player.press(key).replace(scroll_bar, "")
    cells = page.split_text("│").map(cell => "{cell.trim()}")
    listed.extend(cells.filter(cell => cell.contains(" beat ") or cell.contains(" held off ")))
  }

  expect listed == expected
}

test "she carries a bird up and down her ladder, which takes no time" {
  var player = Player.new()
  expect player.press("njj kkk").contains("↕  8 Cal")
  expect player.press(" j").contains(">  7 Ada")
  expect player.press("j".repeat(9)).contains(">  1 Hob")
  expect player.press("n").contains("8 Cal") and player.app.game.day.turn == 0
}

// Returns the headings and the results on the notebook's left page.
fn results_on(screen: Str) -> List<Text> {
  rows = screen.lines().filter_map(row => row.split_text("│").get(1).map(cell => "{cell.trim()}"))
  rows.filter(row => not row.is_empty())
}

test "results are grouped by whether they fit, and whether they're about the chosen bird" {
  var player = Player.new(1)
  expect player.press("").contains("Nothing seen yet")
  expect results_on(player.press("j.n"))
    == ["These don't fit your order", "Dot beat Cal", "About Ada", "Ada beat Dot"]
  expect results_on(player.press("j"))
    == ["These don't fit your order", "Dot beat Cal", "About the others", "Ada beat Dot"]

  screen = player.press("jj k")
  expect results_on(screen) == ["About Dot", "Dot beat Cal", "Ada beat Dot"]
  expect screen.contains("Fits all you've seen")
}

test "results that her order can't explain are flagged" {
  var player = Player.new(1)
  expect player.press(" ".repeat(20)).contains("1 result doesn't fit")
  expect player.press("n").contains("These don't fit your order")
}
