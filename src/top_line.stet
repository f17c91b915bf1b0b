// The line above the tree, which says where she is and what she has left.
import extra/term_ui as ui
import ./app { App }
import ./day { turns_in_day }
import ./ink { say }
import ./puzzle

pub fn show(app: App, columns: Size) {
  (game, today) = (app.game, app.shown_day())
  place = if app.phase is :rehearsing {
    say("Rehearsal", ink.banner) + say(" in tree {game.tree_number}")
  } else {
    say("Tree {game.tree_number}: {puzzle.stage_of(game.tree_number).title}", ink.gold)
  }

  title = place + say(", day {game.day_number}")
  counts: List<Text> = [
    "Crowds {today.tricks.crowds}",
    "Scraps {today.tricks.scraps}",
    "{(turns_in_day - today.turn).with_noun("turn", "turns")} to dusk",
  ]

  gap = ink.gap_between([ink.plain(title)] + counts, columns, preferred: 3)
  ui.row(gap: gap, padding: (1, 0), () => {
    ui.styled_text(title, wraps: false, width: :fill)
    for count in counts { ui.label(count) }
  })
}
