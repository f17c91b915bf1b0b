// The top line fits in 80 columns.
import ./players { Player }
import ./puzzle

// Returns the top line with its gaps closed up.
fn top_line(screen: Str) -> Text { screen.lines()[0].words().list().join(" ") }

test "a rehearsal's top line is whole in the last tree" {
  set_time_limit(120s)
  var player = Player.new(4_294_967_295)
  expect top_line(player.press("p"))
    == "Rehearsal in tree 4294967295, day 1 Crowds 1 Scraps 1 60 turns to dusk"
  expect top_line(player.press("p{"r".repeat(103)}p"))
    == "Rehearsal in tree 4294967295, day 104 Crowds 1 Scraps 1 60 turns to dusk"
}

test "the top line is whole however long the tree's number and the day's are" {
  set_time_limit(240s)
  number = each(1, 2, 3, 4, 99_999, 9_999_999, 99_999_999, 999_999_999, 1_000_000_000)
  stage = puzzle.stage_of(number)
  var player = Player.new(number)
  for day_number in [1, 10, 100, 1000, 9999] {
    while player.app.game.day_number < day_number { player.app.move_on() }

    for (waits, left) in [(0, "60 turns"), (51, "9 turns"), (8, "1 turn")] {
      for _ in 0..waits { player.app.play(:wait) }

      rest = "day {day_number} Crowds {stage.crowds} Scraps {stage.scraps} {left} to dusk"
      expect top_line(player.press("p")) == "Rehearsal in tree {number}, {rest}"
      expect top_line(player.press("p")) == "Tree {number}: {stage.title}, {rest}"
    }
  }
}

test "the counts close up only where three spaces wouldn't fit" {
  set_time_limit(120s)
  var player = Player.new(4_294_967_295)
  (wide, narrow) = ("Crowds 1   Scraps 1   60 turns to dusk", "Crowds 1 Scraps 1 60 turns to dusk")
  while player.app.game.day_number < 999 { player.app.move_on() }
  expect player.press("p").contains(wide)

  real = player.press("pr")
  expect real.contains("day 1000") and real.contains(wide)
  expect player.press("p").contains(narrow)
}
