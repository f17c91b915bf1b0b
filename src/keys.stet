// What each key does.
import extra/term_ui as ui
import extra/tui { Key }
import ./app { Aim, App }
import ./tree { Direction }

table direction_of(key: Key) -> Direction? {
  :up or :char('k')    => :up
  :down or :char('j')  => :down
  :left or :char('h')  => :left
  :right or :char('l') => :right
  else                 => none
}

// Returns false for the events that are left to the widgets, such as scrolling and Ctrl-C.
pub fn handle(edit app: App, event: tui.Event) -> Bool {
  :key(key, :plain) = event else return false
  if key is :page_up | :page_down { return false }

  app.notice = ""
  match copy app.mode {
    _ if key is :char('q') => ui.quit()
    :watching => handle_in_tree(edit app, key)
    :aiming(aim) => handle_aiming(edit app, aim, key)
  }

  true
}

fn handle_in_tree(edit app: App, key: Key) {
  match key {
    :char('r') => app.move_on()
    :char(' ') | :char('.') => app.play(:wait)
    :char('c') => app.aim_crowd()
    :char('d') => app.aim_scrap()
    :char('e') => app.play(:crack)
    else => if direction_of(key) is some(direction) { app.play(:sidle(direction)) }
  }
}

fn handle_aiming(edit app: App, aim: Aim, key: Key) {
  match key {
    :enter => app.play(aim.chosen())
    :escape => app.mode = :watching
    :tab => app.mode = :aiming(aim.moved_by(1))
    else => if direction_of(key) is some(direction) {
      app.mode = :aiming(aim.moved_by(direction.branches + direction.spots))
    }
  }
}

// Returns the keys that are worth showing, each with what it does.
pub fn hints(app: App) -> List<(Text, Text)> {
  match app.mode {
    :watching if app.game.day.is_won() => [("r", "fly to the next tree"), ("q", "quit")]
    :watching if app.game.day.is_over() => [("r", "roost until tomorrow"), ("q", "quit")]
    :watching => [
      ("←↑↓→", "go"),
      (".", "wait"),
      ("c", "crowd"),
      ("d", "drop"),
      ("e", "crack"),
      ("r", "roost"),
      ("q", "quit"),
    ]
    :aiming(_) => [("←→", "choose another"), ("enter", "do it"), ("esc", "think again")]
  }
}
