// What the screen shows.
import extra/term_ui as ui
import ./app { App, Pencil }
import ./day { turns_in_day }
import ./forecast { Forecast }
import ./forecast_view
import ./help
import ./ink { Phrase, say }
import ./keys
import ./notebook { Notebook }
import ./notebook_view
import ./puzzle
import ./rehearsal_view
import ./replay
import ./running_plan
import ./scene { Scene }
import ./status_line

const min_columns = 80
const min_rows = 24
const header_gap = 3

pub fn show(edit app: App) {
  ui.with_size((columns, rows) => {
    if columns < min_columns or rows < min_rows {
      ask_for_room()
    } else {
      show_game(edit app, columns)
    }
  })
}

fn ask_for_room() {
  ui.text(
    "The tree needs {min_columns} columns and {min_rows} rows. Enlarge the window, or press q to quit."
  )

  if ui.is_pressed(:char('q')) { ui.quit() }
}

fn show_game(edit app: App, columns: Size) {
  ui.intercept_keys(event => keys.handle(edit app, event))
  if app.mode is :replaying(_) and ui.every("replay", replay.beat) { app.advance_replay() }
  if app.is_between_steps() and ui.every("next step", running_plan.pause) { app.take_next_step() }

  show_header(app, columns)
  show_body(app)
  show_footer(app, columns)
}

fn show_header(app: App, columns: Size) {
  (game, today) = (app.game, app.shown_day())
  place = if app.phase is :rehearsing {
    say("Rehearsal", ink.banner) + say(" in tree {game.tree_number}")
  } else {
    say("Tree {game.tree_number}: {puzzle.stage_of(game.tree_number).title}", ink.gold)
  }

  title = place + say(", day {game.day_number}")
  counts: List<Text> = [
    "Crowds {today.tricks.crowds}",
    "Scraps {today.tricks.scraps}",
    "{(turns_in_day - today.turn).with_noun("turn", "turns")} to dusk",
  ]

  // The gaps close up if there's no room for wide ones.
  width = " {ink.plain(title)} ".char_count() + counts.sum(count => header_gap + count.char_count())
  ui.row(gap: if width <= columns { header_gap } else { 1 }, padding: (1, 0), () => {
    ui.styled_text(title, wraps: false, width: :fill)
    for count in counts { ui.label(count) }
  })
}

fn show_body(app: App) {
  (today, notes) = (app.shown_day(), app.game.notebook)
  match app.mode {
    :reading_rules => help.show(width: min_columns)
    :nothing_open if app.phase is :rehearsing => show_tree(app, Scene.of(today), () => {
      rehearsed = app.rehearsal()
      ui.styled_text(status_line.for_rehearsal(rehearsed, notes))
      rehearsal_view.show(rehearsed)
    })
    :nothing_open => show_tree(app, Scene.of(today), () => {
      if app.phase is :carrying_out(current) {
        ui.label("Carrying out your plan: step {current.steps_done} of {app.plan.size}.", ink.gold)
      } else {
        ui.styled_text(status_line.for_day(today, notes))
      }

      show_log(app.log)
    })
    :aiming(aim) => {
      forecast = Forecast.new(today, notes, aim.chosen())
      show_tree(app, Scene.of(today, forecast), () => forecast_view.show(today.tree, forecast))
    }
    :replaying(replay) => show_tree(app, replay.scene(), () => {
      ui.label("Feathers fly!", ink.gold)
      show_log(app.log[..app.log.size - replay.events_left()])
    })
    :writing(pencil) => show_notebook(notes, pencil)
  }
}

fn show_notebook(notes: Notebook, pencil: Pencil) {
  ui.row(height: :fill, () => {
    notebook_view.show_results(notes, notes.ladder[pencil.rung], width: scene.width + 2)
    notebook_view.show_ladder(notes, pencil)
  })
}

fn show_tree(app: App, picture: Scene, below: fn()) {
  title = if app.phase is :rehearsing {
    "░░░░░ Rehearsal: none of this has happened ░░░░░"
  } else {
    "The Smallest Macaw"
  }

  ui.row(height: :fixed(scene.height + 2), () => {
    ui.panel(title, width: :fixed(scene.width + 2), () => {
      ui.canvas((edit frame) => picture.draw(edit frame))
    })

    notebook_view.show_ladder(app.game.notebook, none)
  })

  ui.column(height: :fill, padding: (1, 0), below)
}

fn show_log(log: [Phrase]) {
  ui.scroll_list("log", log.size, follows_end: true, index => ui.styled_text(log[index]))
}

fn show_footer(app: App, columns: Size) {
  ui.styled_text(
    if app.notice.is_empty() {
      hint_line(keys.hints(app), columns)
    } else {
      say(" {app.notice}", ink.bad)
    },
    wraps: false,
  )
}

// The hints close up if there's no room for a wider gap between them.
fn hint_line(hints: [(Text, Text)], columns: Size) -> Phrase {
  width = hints.sum(((key, effect)) => " {key} {effect} ".char_count())
  gap = if width <= columns { " " } else { "" }
  hints.flat_map(((key, effect)) => say(" {key}", ink.strong) + say(" {effect}{gap}", ink.faint))
}
