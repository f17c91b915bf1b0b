// What a forecast or a rehearsal says of the squabbles that it counts on, by the keys and the
// screens.
import ./players { Player, rows_below_tree }

// Returns the lists that end the text below the tree.
fn lists_on(screen: Str) -> Text {
  text = rows_below_tree(screen).join(" ")
  start = text.find_bytes("You saw") else text.find_bytes("You haven't seen") else text.size
  text[start..]
}

// Returns the lists in a trick's forecast, and expects the same in a rehearsal of it.
fn lists_for(take player: Player, trick: Str) -> Text {
  lists = lists_on(player.aim(trick))
  _ = player.press("\x1bp")
  expect lists_on(player.play_trick(trick)) == lists
  lists
}

test "a squabble that she saw go the other way sends her to sort, and not to watch" {
  var player = Player.new(1)
  expect player.press("j.").contains("Dot beat Cal")
  expect lists_for(player, "crowd Ada") == "You saw Dot v Cal go the other way."

  _ = player.sort("Ada Bix Dot Cal Eko")
  expect lists_for(player, "crowd Ada") == "You haven't seen Cal v Ada, Cal v Eko and Eko v Dot."
}

test "a clear win counts as seen whichever side started it, and whichever mate led" {
  var player = Player.new(3, seed: 3)
  expect player.press("h.").contains("Bix+Hob beat Eko")
  expect lists_for(player, "crowd Hob")
    == "You saw Hob v Bix go the other way. You haven't seen Eko v Cal."
  expect player.aim("crowd Hob").lines().any(line => line.trim() == "You haven't seen Eko v Cal.")
}

// Gus's chain also has Flo v Gus.
test "a result is listed once, whichever bird starts it and whichever mate leads" {
  var player = Player.new(3, seed: 23)
  _ = player.press(".")
  expect lists_for(player, "crowd Eko") == "You haven't seen Eko+Hob v Flo and Flo v Gus."
  expect lists_for(player, "crowd Gus")
    == "You haven't seen Gus v Flo, Gus v Hob, Hob+Eko v Flo and Gus v Ada."
}

test "a note that could be a tie doesn't settle the other side's challenge" {
  var player = Player.new(3, seed: 8)
  expect player.press("j....").contains("Flo+Gus held off Hob")
  expect lists_for(player, "crowd Flo") == "You haven't seen Flo+Gus v Hob."
}
