// What a forecast says as she aims, and how a long one scrolls, by the keys and the screens.
import random
import ./ink
import ./players { Player, page_down, page_up, rows_below_tree, scroll_bar }
import ./story

test "the forecast follows her guess, and not the truth" {
  var player = Player.new()
  screen = player.press("kcl")
  expect screen.contains("Flo→6.") and screen.contains("↓Flo")
  expect screen.contains("You haven't seen Flo v Cal and Flo v Dot.")

  // She moves Flo to the top of her ladder.
  expect player.press("\x1bnjjjjj kkkkkncl").contains("Flo→23, Cal→21 and Dot→19.")
}

test "a forecast names the watchers that a crowd would leave, and the real bird may bump her" {
  var player = Player.new(4)
  _ = player.press("k")
  expect rows_below_tree(player.aim("crowd Ivy"))[1..3]
    == ["Ivy→16.", "Still watching the nut: Ada, Bix, Cal, Dot and Gus."]

  _ = player.press("\r")
  _ = player.watch_chain()
  expect player.last_events(2) == [
    "Ivy gives way to Ada+Flo, then settles on 16.",
    "Ivy lands on your toes. You give way, to 17.",
  ]
}

test "a forecast says if a scrap would move nobody, and dropping it wastes the trick" {
  var player = Player.new(2)
  rows = rows_below_tree(player.aim("drop a scrap on 7"))
  expect rows.has("Nobody moves.") and rows.has("You haven't seen Eko v Bix and Cal v Bix.")

  _ = player.press("\r")
  screen = player.watch_chain()
  expect player.last_events(2)
    == ["Eko wants it, but gives way to Bix.", "Cal wants it, but gives way to Bix."]
  expect rows_below_tree(screen)[0] == "Watching the nut: Ada, Cal and Dot. No tricks left."
  expect screen.contains("59 turns to dusk")
}

test "the forecast promises the nut only if she could get to it in time" {
  var player = Player.new(1, seed: 2)
  _ = player.sort("Bix Ada Cal Dot Eko")
  _ = player.press(each("", "p"))  // It's the same in a rehearsal.
  too_far = player.aim("crowd Bix")
  expect too_far.contains("Nobody would be watching, but not for long enough.")
  expect not too_far.contains("Nobody would be left")

  _ = player.press("\x1bh")
  expect player.aim("crowd Bix").contains("Nobody would be left watching the nut!")
}

// Returns the lists that end the text below the tree.
fn lists_on(screen: Str) -> Text {
  text = rows_below_tree(screen).join(" ")
  start = text.find_bytes("You saw") else text.find_bytes("You haven't seen") else text.size
  text[start..]
}

// Returns the lists in a trick's forecast, and expects the same in a rehearsal of it.
fn lists_for(take player: Player, trick: Str) -> Text {
  lists = lists_on(player.aim(trick))
  _ = player.press("\x1bp")
  expect lists_on(player.play_trick(trick)) == lists
  lists
}

test "a squabble that she saw go the other way sends her to sort, and not to watch" {
  var player = Player.new(1)
  expect player.press("j.").contains("Dot beat Cal")
  expect lists_for(player, "crowd Ada") == "You saw Dot v Cal go the other way."

  _ = player.sort("Ada Bix Dot Cal Eko")
  expect lists_for(player, "crowd Ada") == "You haven't seen Cal v Ada, Cal v Eko and Eko v Dot."
}

test "a clear win counts as seen whichever side started it, and whichever mate led" {
  var player = Player.new(3, seed: 3)
  expect player.press("h.").contains("Bix+Hob beat Eko")
  expect lists_for(player, "crowd Hob")
    == "You saw Hob v Bix go the other way. You haven't seen Eko v Cal."
  expect player.aim("crowd Hob").lines().any(line => line.trim() == "You haven't seen Eko v Cal.")
}

// Gus's chain also has Flo v Gus.
test "a result is listed once, whichever bird starts it and whichever mate leads" {
  var player = Player.new(3, seed: 23)
  _ = player.press(".")
  expect lists_for(player, "crowd Eko") == "You haven't seen Eko+Hob v Flo and Flo v Gus."
  expect lists_for(player, "crowd Gus")
    == "You haven't seen Gus v Flo, Gus v Hob, Hob+Eko v Flo and Gus v Ada."
}

test "a note that could be a tie doesn't settle the other side's challenge" {
  var player = Player.new(3, seed: 8)
  expect player.press("j....").contains("Flo+Gus held off Hob")
  expect lists_for(player, "crowd Flo") == "You haven't seen Flo+Gus v Hob."
}

// Long forecasts are rare, and it took a search to find this ladder.
fn long_winded_player() -> Player {
  var player = Player.new(5, seed: 65)
  _ = player.sort("Dot Cal Gus Bix Flo Hob Jet Eko Ivy Ada")
  player
}

// Returns all the text below the tree, from here on, and leaves it scrolled to the end.
fn read_on(edit player: Player) -> Text {
  var rows = List<Text>(), previous = "", screen = player.press("")
  while screen != previous {
    for row in rows_below_tree(screen) { rows.push_unique(row) }
    previous = replace(edit screen, player.press(page_down))
  }

  rows.join(" ")
}

test "a long forecast scrolls, and she's still aiming" {
  set_time_limit(120s)
  var player = long_winded_player()
  _ = player.press("......lk....{each("", "p")}")
  top = player.aim("crowd Gus")
  before = copy player.app
  expect top.contains(scroll_bar) and top.contains("PgUp PgDn scroll")

  text = read_on(edit player)
  expect text.count("→") == 14 and text.contains("You saw Hob v Jet go the other way.")
  (_, some(unseen)) = text.cut_text("You haven't seen") else panic("there's no unseen list")
  expect unseen.count(" v ") == 18 and unseen.ends_with("Eko v Bix+Flo, Ivy v Hob and Ivy v Gus.")

  bottom = player.press("")
  expect bottom.contains("48 turns to dusk") and not bottom.contains("You could crowd Gus.")
  expect player.app == before and player.press(page_up) == top
}

test "each new aim or target starts at the top, however fast she types" {
  set_time_limit(120s)
  var player = long_winded_player()
  _ = player.press("......lk....")
  top = player.aim("crowd Gus")
  for (away, back) in [("l", "h"), ("\x1b", "cl")] {
    expect player.press(page_down) != top and player.press(away) != top
    expect player.press(back) == top
    expect player.press(page_down) != top and player.press("{away}{back}") == top
  }
}

test "a scrap's long forecast can be read to its end" {
  set_time_limit(120s)
  var player = long_winded_player()
  _ = player.press("lk........")
  expect not player.aim("drop a scrap on 18").contains("…")
  expect read_on(edit player).ends_with("and Ivy v Ada+Cal.")
}

test "every forecast reads the same at 80 by 24 as in a tall window" {
  set_time_limit(240s)
  var player = long_winded_player(), rng = random.new(0), long_ones = 0
  _ = player.press("......lk....")
  for _ in 0..20 {
    today = player.app.game.day
    for trick in today.possible_crowds() + today.possible_scraps() {
      top = player.aim(ink.plain(story.action(today.tree, trick)))
      paged = read_on(edit player)
      player.session.resize((80, 100))
      whole = rows_below_tree(player.press("")).join(" ")
      expect paged == whole

      has_more = rows_below_tree(top).join(" ") != whole
      expect top.contains(scroll_bar) == has_more
      if has_more { long_ones += 1 }

      player.session.resize((80, 24))
      _ = player.press("\x1b")
    }

    _ = player.press(["h", "j", "k", "l"][rng.below(4)])
  }

  expect long_ones > 0
}
