// What only the app's claims use. The game never runs any of it.
part of app

// The claims use this to say that a typed action and a step of her plan do the same.
fn game_after(take game: Game, action: Action) -> Game {
  _ = game.play(action) catch _ { return game }
  game
}

// Nothing calls this. It states that `undo` reverses any real turn but the one that opens the nut.
pub fn undo_reverses_a_turn(before: App, action: Action) -> Bool {
  claim result

  if before.phase is not :playing or before.game.day.refusal(action) is not none { return true }

  var app = copy before
  app.play(action)
  played = copy app
  app.undo()
  prove if not played.game.day.is_won() { app.log == before.log } by {
    event_log.rewinding_undoes_a_turn(before.log, played.log, app.log, before.game.day.turn)
  }

  expected = if played.game.day.is_won() { played } else { before }
  (app.game.day, app.game.kept) == (expected.game.day, expected.game.kept)
    and app.log == expected.log
    and app.game.notebook == played.game.notebook
    and app.plan == before.plan
}
