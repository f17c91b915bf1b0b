// Roosting, and the toucan's hint, by the keys and the screens.
import ./players { Player }

test "after dusk she roosts, and tries again" {
  var player = Player.new()
  expect player.press(" ".repeat(61)).contains("Dusk.")
  expect player.press("r").contains("day 2")
  expect player.press("rr").contains("he would crowd Flo first")
}

test "the toucan comes after the third roost" {
  var player = Player.new(2)
  expect not player.press("rr").contains("toucan")
  expect player.press("r").contains("toucan")
  expect player.last_events(1) == ["An old toucan mutters that he would drop a scrap on 13 first."]
}
