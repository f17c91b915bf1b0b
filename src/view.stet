// What the screen shows.
import extra/term_ui as ui
import ./app { App, Pencil }
import ./day { Day, Tricks, turns_in_day }
import ./forecast { Forecast }
import ./game { Game }
import ./help
import ./ink { Phrase, say }
import ./keys
import ./notebook { Notebook }
import ./notebook_view
import ./puzzle
import ./replay
import ./scene { Scene }
import ./story

const min_columns = 80
const min_rows = 24

pub fn show(edit app: App) {
  ui.with_size((columns, rows) => {
    if columns < min_columns or rows < min_rows { ask_for_room() } else { show_game(edit app) }
  })
}

fn ask_for_room() {
  ui.text(
    "The tree needs {min_columns} columns and {min_rows} rows. Enlarge the window, or press q to quit."
  )

  if ui.is_pressed(:char('q')) { ui.quit() }
}

fn show_game(edit app: App) {
  ui.intercept_keys(event => keys.handle(edit app, event))
  if app.mode is :replaying(_) and ui.every("replay", replay.beat) { app.advance_replay() }

  show_header(app.game)
  show_body(app)
  show_footer(app)
}

fn show_header(game: Game) {
  today = game.day
  place = "Tree {game.tree_number}: {puzzle.stage_of(game.tree_number).title}"
  ui.row(gap: 3, padding: (1, 0), () => {
    ui.styled_text(say(place, ink.gold) + say(", day {game.day_number}"), wraps: false)
    ui.spacer()
    ui.label("Crowds {today.tricks.crowds}")
    ui.label("Scraps {today.tricks.scraps}")
    ui.label("{(turns_in_day - today.turn).with_noun("turn", "turns")} to dusk")
  })
}

fn show_body(app: App) {
  (today, notes) = (app.game.day, app.game.notebook)
  match app.mode {
    :reading_rules => help.show(width: min_columns)
    :watching => show_tree(Scene.of(today), notes, () => {
      ui.styled_text(status(today))
      show_log(app.log)
    })
    :aiming(aim) => {
      plan = Forecast.new(today, notes, aim.chosen())
      show_tree(Scene.of(today, plan), notes, () => show_plan(today, plan))
    }
    :replaying(chain) => show_tree(chain.scene(), notes, () => {
      ui.label("Feathers fly!", ink.gold)
      show_log(app.log[..app.log.size - chain.events_left()])
    })
    :writing(pencil) => show_notebook(notes, pencil)
  }
}

fn show_notebook(notes: Notebook, pencil: Pencil) {
  ui.row(height: :fill, () => {
    notebook_view.show_results(notes, notes.ladder[pencil.rung], width: scene.width + 2)
    notebook_view.show_ladder(notes, pencil)
  })
}

fn show_tree(picture: Scene, notes: Notebook, below: fn()) {
  ui.row(height: :fixed(scene.height + 2), () => {
    ui.panel("The Smallest Macaw", width: :fixed(scene.width + 2), () => {
      ui.canvas((edit frame) => picture.draw(edit frame))
    })

    notebook_view.show_ladder(notes, none)
  })

  ui.column(height: :fill, padding: (1, 0), below)
}

fn show_plan(today: Day, plan: Forecast) {
  ui.styled_text(
    say("You could ")
      + story.action(today.tree, plan.trick)
      + say(". If your pecking order is right:")
  )

  moves = plan.hops.map(hop => ink.name(hop.bird) + say("→{today.tree.comfort(hop.to)}"))
  ui.styled_text(if moves.is_empty() { say("Nobody moves.") } else { ink.series(moves) + say(".") })

  if plan.frees_nut {
    ui.text("Nobody would be left watching the nut!", ink.good)
  } else if plan.watchers.is_empty() {
    ui.text("Nobody would be watching, but not for long enough.", ink.gold)
  } else {
    ui.styled_text(
      say("Still watching the nut: ") + ink.series(plan.watchers.map(ink.name)) + say(".")
    )
  }

  if not plan.unseen.is_empty() {
    matches = plan.unseen.map(
      outcome => ink.side(outcome.challenger) + say(" v ") + ink.side(outcome.holder)
    )
    ui.styled_text(say("You haven't seen ", ink.gold) + ink.series(matches) + say("."))
  }
}

fn show_log(log: [Phrase]) {
  ui.scroll_list("log", log.size, follows_end: true, index => ui.styled_text(log[index]))
}

fn status(today: Day) -> Phrase {
  if today.is_won() {
    return say("The best nut is yours, and you didn't win a single argument!", ink.gold)
  }

  if today.is_over() {
    return say("Dusk. You go hungry, but your notes will hold tomorrow.", ink.bad)
  }

  watchers = today.watchers()
  if watchers.is_empty() {
    advice = if today.you == today.tree.twig { "Press e to crack it!" } else { "Get to the twig!" }
    return say("Nobody is watching the nut. {advice}", ink.good)
  }

  line = say("Watching the nut: ", ink.strong) + ink.series(watchers.map(ink.name)) + say(".")
  if today.tricks == Tricks {} { line + say(" No tricks left.", ink.bad) } else { line }
}

fn show_footer(app: App) {
  hints = keys.hints(app)
    .flat_map(((key, effect)) => say(" {key}", ink.strong) + say(" {effect} ", ink.faint))
  ui.styled_text(
    if app.notice.is_empty() { hints } else { say(" {app.notice}", ink.bad) },
    wraps: false,
  )
}
