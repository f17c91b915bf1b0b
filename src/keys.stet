// What each key does.
import extra/term_ui as ui
import extra/tui { Key }
import ./app { Aim, App, Mode, Pencil }
import ./day { Day }
import ./tree { Direction }

table direction_of(key: Key) -> Direction? {
  :up or :char('k')    => :up
  :down or :char('j')  => :down
  :left or :char('h')  => :left
  :right or :char('l') => :right
  else                 => none
}

// Returns false for the events that are left to the widgets, such as scrolling and Ctrl-C.
pub fn handle(edit app: App, event: tui.Event) -> Bool {
  // In a rehearsal, no key but g touches the real day.
  claim if old app.phase is :rehearsing and event is not :key(:char('g'), :plain) {
    app.game.differs_only_in_ladder(old app.game)
      and app.log == old app.log
      and app.phase is not :carrying_out(_)
  }

  :key(key, :plain) = event else return false
  if key is :page_up | :page_down and app.phase is not :carrying_out(_) { return false }

  app.notice = ""
  if key is :char('q') {
    ui.quit()
    return true
  }

  match app.phase {
    :playing => handle_in_mode(edit app, key)
    :rehearsing => handle_rehearsing(edit app, key)
    :carrying_out(_) => app.hurry()
  }

  true
}

// A rehearsal adds these keys to the usual ones. None works on the page of rules, which any key
// only closes.
fn handle_rehearsing(edit app: App, key: Key) {
  match (key, app.mode) {
    (:char('p'), :nothing_open | :aiming(_) | :writing(_)) => app.end_rehearsal()
    (:escape, :nothing_open) => app.end_rehearsal()
    (:char('x'), :nothing_open) => app.clear_plan()
    (:char('g'), :nothing_open) => app.carry_out()
    else => handle_in_mode(edit app, key)
  }
}

fn handle_in_mode(edit app: App, key: Key) {
  match copy app.mode {
    :nothing_open => handle_in_tree(edit app, key)
    :aiming(aim) => handle_aiming(edit app, aim, key)
    :writing(pencil) => handle_writing(edit app, pencil, key)
    :reading_rules | :replaying(_) => app.mode = :nothing_open
  }
}

fn handle_in_tree(edit app: App, key: Key) {
  match key {
    :char('n') => app.mode = :writing(Pencil {})
    :char('?') => app.mode = :reading_rules
    :char('p') => app.start_rehearsal()
    :char('r') => app.move_on()
    :char('u') => app.undo()
    :char(' ') | :char('.') => app.play(:wait)
    :char('c') => app.aim_crowd()
    :char('d') => app.aim_scrap()
    :char('e') => app.play(:crack)
    else => if direction_of(key) is some(direction) { app.play(:sidle(direction)) }
  }
}

fn handle_aiming(edit app: App, aim: Aim, key: Key) {
  match key {
    :enter => app.play(aim.chosen())
    :escape => app.mode = :nothing_open
    :tab => app.mode = :aiming(aim.moved_by(1))
    else => if direction_of(key) is some(direction) {
      app.mode = :aiming(aim.moved_by(direction.branches + direction.spots))
    }
  }
}

fn handle_writing(edit app: App, pencil: Pencil, key: Key) {
  match key {
    :char('n') | :escape => app.mode = :nothing_open
    :char(' ') | :enter =>
      app.mode = :writing(Pencil { ..pencil, is_carrying: not pencil.is_carrying })
    else => if direction_of(key) is some(direction) { app.move_pencil(pencil, direction.branches) }
  }
}

// A key, and what it does.
pub type Hint = (Text, Text)

// Returns the keys that are worth showing.
pub fn hints(app: App) -> List<Hint> {
  match app.phase {
    :playing => mode_hints(app.mode) else day_hints(app.game.day)
    :rehearsing => mode_hints(app.mode) else rehearsal_hints
    :carrying_out(_) => [("space", "hurry"), ("q", "quit")]
  }
}

fn mode_hints(mode: Mode) -> List<Hint>? {
  match mode {
    :nothing_open => none
    :reading_rules => [("space", "play"), ("q", "quit")]
    :replaying(_) => [("space", "skip")]
    :aiming(_) => [
      ("←→", "choose another"),
      ("enter", "do it"),
      ("esc", "think again"),
      ("PgUp PgDn", "scroll"),
    ]
    :writing(Pencil { is_carrying: true, .. }) => [
      ("↑↓", "move it"),
      ("space", "put it down"),
      ("n", "close"),
    ]
    :writing(Pencil { is_carrying: false, .. }) => [
      ("↑↓", "choose a bird"),
      ("space", "pick it up"),
      ("PgUp PgDn", "scroll"),
      ("n", "close"),
    ]
  }
}

fn day_hints(today: Day) -> List<Hint> {
  if today.is_won() { return [("r", "fly to the next tree"), ("q", "quit")] }
  if today.is_over() {
    return [("r", "roost until tomorrow"), ("u", "undo"), ("n", "notes"), ("q", "quit")]
  }

  [
    ("←↑↓→", "go"),
    (".", "wait"),
    ("c", "crowd"),
    ("d", "drop"),
    ("e", "eat"),
    ("u", "undo"),
    ("n", "notes"),
    ("p", "plan"),
    ("r", "roost"),
    ("?", "help"),
    ("q", "quit"),
  ]
}

const rehearsal_hints: List<Hint> = [
  ("←↑↓→ . c d e", "act"),
  ("u", "undo"),
  ("x", "clear"),
  ("g", "carry out"),
  ("n", "notes"),
  ("p", "leave"),
  ("PgUp PgDn", "scroll"),
]
