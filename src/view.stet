// Lays out the screen, and passes keys and the beats of its timers on to the app.
import extra/term_ui as ui
import ./app { App, Pencil }
import ./event_log
import ./forecast { Forecast }
import ./forecast_view
import ./help
import ./ink { Phrase, say }
import ./keys
import ./notebook { Notebook }
import ./notebook_view
import ./rehearsal_view
import ./replay
import ./running_plan
import ./scene { Scene }
import ./status_line
import ./top_line

const min_columns = 80
const min_rows = 24

pub fn show(edit app: App) {
  ui.with_size((columns, rows) => {
    if columns < min_columns or rows < min_rows {
      ask_for_room()
    } else {
      show_game(edit app, columns)
    }
  })
}

fn ask_for_room() {
  ui.text(
    "The tree needs {min_columns} columns and {min_rows} rows. Enlarge the window, or press q to quit."
  )

  if ui.is_pressed(:char('q')) { ui.quit() }
}

fn show_game(edit app: App, columns: Size) {
  ui.intercept_keys(event => keys.handle(edit app, event))
  if app.mode is :replaying(_) and ui.every("replay", replay.beat) { app.advance_replay() }
  if app.is_between_steps() and ui.every("next step", running_plan.pause) { app.take_next_step() }

  top_line.show(app, columns)
  show_body(app)
  show_footer(app, columns)
}

fn show_body(app: App) {
  (today, notes) = (app.shown_day(), app.game.notebook)
  match app.mode {
    :reading_rules => help.show(width: min_columns)
    :nothing_open => show_tree(app, Scene.of(today), () => show_progress(app))
    :aiming(aim) => {
      forecast = Forecast.new(today, notes, aim.chosen())
      show_tree(app, Scene.of(today, forecast), () => forecast_view.show(today.tree, forecast))
    }
    :replaying(replay) => show_tree(app, replay.scene(), () => {
      ui.label("Feathers fly!", ink.gold)
      show_log(app.log.entries[..app.log.entries.size - replay.events_left()])
    })
    :writing(pencil) => show_notebook(notes, pencil)
  }
}

// Says how the real or the imagined day stands, and what led to that.
fn show_progress(app: App) {
  match app.phase {
    :playing => {
      ui.styled_text(status_line.for_day(app.game.day, app.game.notebook))
      show_log(app.log.entries)
    }
    :rehearsing => {
      rehearsed = app.rehearsal()
      ui.styled_text(status_line.for_rehearsal(rehearsed, app.game.notebook))
      rehearsal_view.show(rehearsed)
    }
    :carrying_out(current) => {
      ui.label("Carrying out your plan: step {current.steps_done} of {app.plan.size}.", ink.gold)
      show_log(app.log.entries)
    }
  }
}

fn show_notebook(notes: Notebook, pencil: Pencil) {
  ui.row(height: :fill, () => {
    notebook_view.show_results(notes, notes.ladder[pencil.rung], width: scene.width + 2)
    notebook_view.show_ladder(notes, pencil)
  })
}

fn show_tree(app: App, picture: Scene, below: fn()) {
  title = if app.phase is :rehearsing {
    "░░░░░ Rehearsal: none of this has happened ░░░░░"
  } else {
    "The Smallest Macaw"
  }

  ui.row(height: :fixed(scene.height + 2), () => {
    ui.panel(title, width: :fixed(scene.width + 2), () => {
      ui.canvas((edit frame) => picture.draw(edit frame))
    })

    notebook_view.show_ladder(app.game.notebook, none)
  })

  ui.column(height: :fill, padding: (1, 0), below)
}

fn show_log(entries: [event_log.Entry]) {
  ui.scroll_list("log", entries.size, follows_end: true, row => ui.styled_text(entries[row].words))
}

fn show_footer(app: App, columns: Size) {
  ui.styled_text(
    if app.notice.is_empty() {
      hint_line(keys.hints(app), columns)
    } else {
      say(" {app.notice}", ink.bad)
    },
    wraps: false,
  )
}

fn hint_line(hints: [keys.Hint], columns: Size) -> Phrase {
  gap = ink.gap_between(hints.map(((key, effect)) => "{key} {effect}"), columns, preferred: 2)
  padding = " ".repeat(gap - 1)  // The next hint starts with a space of its own.
  hints.flat_map(
    ((key, effect)) => say(" {key}", ink.strong) + say(" {effect}{padding}", ink.faint)
  )
}
