// All that the game says can be read at 80 by 24.
import random
import ./ink
import ./players { Player, page_down, page_up, rows_below_tree, scroll_bar }
import ./puzzle
import ./story

// Long forecasts are rare, and it took a search to find this ladder.
fn long_winded_player() -> Player {
  var player = Player.new(5, seed: 65)
  _ = player.sort("Dot Cal Gus Bix Flo Hob Jet Eko Ivy Ada")
  player
}

// Returns all the text below the tree, from here on, and leaves it scrolled to the end.
fn read_on(edit player: Player) -> Text {
  var rows = List<Text>(), previous = "", screen = player.press("")
  while screen != previous {
    for row in rows_below_tree(screen) { rows.push_unique(row) }
    previous = replace(edit screen, player.press(page_down))
  }

  rows.join(" ")
}

test "a long forecast scrolls, and she's still aiming" {
  set_time_limit(120s)
  var player = long_winded_player()
  _ = player.press("......lk....{each("", "p")}")
  top = player.aim("crowd Gus")
  before = copy player.app
  expect top.contains(scroll_bar) and top.contains("PgUp PgDn scroll")

  text = read_on(edit player)
  expect text.count("→") == 14 and text.contains("You saw Hob v Jet go the other way.")
  (_, some(unseen)) = text.cut_text("You haven't seen") else panic("there's no unseen list")
  expect unseen.count(" v ") == 18 and unseen.ends_with("Eko v Bix+Flo, Ivy v Hob and Ivy v Gus.")

  bottom = player.press("")
  expect bottom.contains("48 turns to dusk") and not bottom.contains("You could crowd Gus.")
  expect player.app == before and player.press(page_up) == top
}

test "each new aim or target starts at the top, however fast she types" {
  set_time_limit(120s)
  var player = long_winded_player()
  _ = player.press("......lk....")
  top = player.aim("crowd Gus")
  for (away, back) in [("l", "h"), ("\x1b", "cl")] {
    expect player.press(page_down) != top and player.press(away) != top
    expect player.press(back) == top
    expect player.press(page_down) != top and player.press("{away}{back}") == top
  }
}

test "a scrap's long forecast can be read to its end" {
  set_time_limit(120s)
  var player = long_winded_player()
  _ = player.press("lk........")
  expect not player.aim("drop a scrap on 18").contains("…")
  expect read_on(edit player).ends_with("and Ivy v Ada+Cal.")
}

test "every forecast reads the same at 80 by 24 as in a tall window" {
  set_time_limit(240s)
  var player = long_winded_player(), rng = random.new(0), long_ones = 0
  _ = player.press("......lk....")
  for _ in 0..20 {
    today = player.app.game.day
    for trick in today.possible_crowds() + today.possible_scraps() {
      top = player.aim(ink.plain(story.action(today.tree, trick)))
      paged = read_on(edit player)
      player.session.resize((80, 100))
      whole = rows_below_tree(player.press("")).join(" ")
      expect paged == whole

      has_more = rows_below_tree(top).join(" ") != whole
      expect top.contains(scroll_bar) == has_more
      if has_more { long_ones += 1 }

      player.session.resize((80, 24))
      _ = player.press("\x1b")
    }

    _ = player.press(["h", "j", "k", "l"][rng.below(4)])
  }

  expect long_ones > 0
}

// Returns the top line with its gaps closed up.
fn top_line(screen: Str) -> Text { screen.lines()[0].words().list().join(" ") }

test "a rehearsal's top line is whole in the last tree" {
  set_time_limit(120s)
  var player = Player.new(4_294_967_295)
  expect top_line(player.press("p"))
    == "Rehearsal in tree 4294967295, day 1 Crowds 1 Scraps 1 60 turns to dusk"
  expect top_line(player.press("p{"r".repeat(103)}p"))
    == "Rehearsal in tree 4294967295, day 104 Crowds 1 Scraps 1 60 turns to dusk"
}

test "the top line is whole however long the tree's number and the day's are" {
  set_time_limit(240s)
  number = each(1, 2, 3, 4, 99_999, 9_999_999, 99_999_999, 999_999_999, 1_000_000_000)
  stage = puzzle.stage_of(number)
  var player = Player.new(number)
  for day_number in [1, 10, 100, 1000, 9999] {
    while player.app.game.day_number < day_number { player.app.move_on() }

    for (waits, left) in [(0, "60 turns"), (51, "9 turns"), (8, "1 turn")] {
      for _ in 0..waits { player.app.play(:wait) }

      rest = "day {day_number} Crowds {stage.crowds} Scraps {stage.scraps} {left} to dusk"
      expect top_line(player.press("p")) == "Rehearsal in tree {number}, {rest}"
      expect top_line(player.press("p")) == "Tree {number}: {stage.title}, {rest}"
    }
  }
}
