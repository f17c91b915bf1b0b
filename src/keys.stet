// What each key does.
import extra/term_ui as ui
import extra/tui { Key }
import ./app { Aim, App, Pencil }
import ./tree { Direction }

table direction_of(key: Key) -> Direction? {
  :up or :char('k')    => :up
  :down or :char('j')  => :down
  :left or :char('h')  => :left
  :right or :char('l') => :right
  else                 => none
}

// Returns false for the events that are left to the widgets, such as scrolling and Ctrl-C.
pub fn handle(edit app: App, event: tui.Event) -> Bool {
  // In a rehearsal, no key but g touches the real day.
  claim if old app.phase is :rehearsing and event is not :key(:char('g'), :plain) {
    app.game.differs_only_in_ladder(old app.game)
      and app.log == old app.log
      and app.phase is not :carrying_out(_)
  }

  :key(key, :plain) = event else return false
  if key is :page_up | :page_down and app.phase is not :carrying_out(_) { return false }

  app.notice = ""
  match copy app.mode {
    _ if key is :char('q') => ui.quit()
    _ if app.phase is :carrying_out(_) => app.hurry()
    :aiming(_) | :writing(_) if app.phase is :rehearsing and key is :char('p') =>
      app.end_rehearsal()
    :nothing_open if app.phase is :rehearsing => handle_rehearsing(edit app, key)
    :nothing_open => handle_in_tree(edit app, key)
    :aiming(aim) => handle_aiming(edit app, aim, key)
    :writing(pencil) => handle_writing(edit app, pencil, key)
    :reading_rules | :replaying(_) => app.mode = :nothing_open
  }

  true
}

fn handle_in_tree(edit app: App, key: Key) {
  match key {
    :char('n') => app.mode = :writing(Pencil {})
    :char('?') => app.mode = :reading_rules
    :char('p') => app.start_rehearsal()
    :char('r') => app.move_on()
    :char('u') => app.undo()
    :char(' ') | :char('.') => app.play(:wait)
    :char('c') => app.aim_crowd()
    :char('d') => app.aim_scrap()
    :char('e') => app.play(:crack)
    else => if direction_of(key) is some(direction) { app.play(:sidle(direction)) }
  }
}

fn handle_rehearsing(edit app: App, key: Key) {
  match key {
    :char('p') | :escape => app.end_rehearsal()
    :char('x') => app.clear_plan()
    :char('g') => app.carry_out()
    else => handle_in_tree(edit app, key)
  }
}

fn handle_aiming(edit app: App, aim: Aim, key: Key) {
  match key {
    :enter => app.play(aim.chosen())
    :escape => app.mode = :nothing_open
    :tab => app.mode = :aiming(aim.moved_by(1))
    else => if direction_of(key) is some(direction) {
      app.mode = :aiming(aim.moved_by(direction.branches + direction.spots))
    }
  }
}

fn handle_writing(edit app: App, pencil: Pencil, key: Key) {
  match key {
    :char('n') | :escape => app.mode = :nothing_open
    :char(' ') | :enter =>
      app.mode = :writing(Pencil { ..pencil, is_carrying: not pencil.is_carrying })
    else => if direction_of(key) is some(direction) { app.move_pencil(pencil, direction.branches) }
  }
}

// Returns the keys that are worth showing, each with what it does.
pub fn hints(app: App) -> List<(Text, Text)> {
  match app.mode {
    _ if app.phase is :carrying_out(_) => [("space", "hurry"), ("q", "quit")]
    :nothing_open if app.phase is :rehearsing => [
      ("←↑↓→ . c d e", "act"),
      ("u", "undo"),
      ("x", "clear"),
      ("g", "carry out"),
      ("n", "notes"),
      ("p", "leave"),
      ("PgUp PgDn", "scroll"),
    ]
    :nothing_open if app.game.day.is_won() => [("r", "fly to the next tree"), ("q", "quit")]
    :nothing_open if app.game.day.is_over() => [
      ("r", "roost until tomorrow"),
      ("u", "undo"),
      ("n", "notes"),
      ("q", "quit"),
    ]
    :nothing_open => [
      ("←↑↓→", "go"),
      (".", "wait"),
      ("c", "crowd"),
      ("d", "drop"),
      ("e", "eat"),
      ("u", "undo"),
      ("n", "notes"),
      ("p", "plan"),
      ("r", "roost"),
      ("?", "help"),
      ("q", "quit"),
    ]
    :reading_rules => [("space", "play"), ("q", "quit")]
    :replaying(_) => [("space", "skip")]
    :aiming(_) => [
      ("←→", "choose another"),
      ("enter", "do it"),
      ("esc", "think again"),
      ("PgUp PgDn", "scroll"),
    ]
    :writing(pencil) if pencil.is_carrying => [
      ("↑↓", "move it"),
      ("space", "put it down"),
      ("n", "close"),
    ]
    :writing(_) => [
      ("↑↓", "choose a bird"),
      ("space", "pick it up"),
      ("PgUp PgDn", "scroll"),
      ("n", "close"),
    ]
  }
}
