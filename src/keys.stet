// What each key does.
import extra/term_ui as ui
import extra/tui { Key }
import ./app { App }
import ./tree { Direction }

table direction_of(key: Key) -> Direction? {
  :up or :char('k')    => :up
  :down or :char('j')  => :down
  :left or :char('h')  => :left
  :right or :char('l') => :right
  else                 => none
}

// Returns false for the events that are left to the widgets, such as scrolling and Ctrl-C.
pub fn handle(edit app: App, event: tui.Event) -> Bool {
  :key(key, :plain) = event else return false
  if key is :page_up | :page_down { return false }

  app.notice = ""
  if key is :char('q') { ui.quit() } else { handle_in_tree(edit app, key) }
  true
}

fn handle_in_tree(edit app: App, key: Key) {
  match key {
    :char('r') => app.move_on()
    :char(' ') | :char('.') => app.play(:wait)
    :char('e') => app.play(:crack)
    else => if direction_of(key) is some(direction) { app.play(:sidle(direction)) }
  }
}

// Returns the keys that are worth showing, each with what it does.
pub fn hints(app: App) -> List<(Text, Text)> {
  if app.game.day.is_won() { return [("r", "fly to the next tree"), ("q", "quit")] }
  if app.game.day.is_over() { return [("r", "roost until tomorrow"), ("q", "quit")] }
  [("←↑↓→", "sidle"), ("space", "wait"), ("e", "crack"), ("r", "roost"), ("q", "quit")]
}
