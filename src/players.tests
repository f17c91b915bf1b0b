// Plays the game by its keys, for the screen tests. A Session runs the view with no terminal.
import extra/term_ui as ui
import extra/tui { Frame }
import ./app { App }
import ./day { Action }
import ./flock
import ./game { Game }
import ./ink
import ./puzzle { TreeNumber }
import ./replay
import ./running_plan
import ./scene
import ./story
import ./tree
import ./view

pub const page_up = "\x1b[5~"
pub const page_down = "\x1b[6~"
pub const scroll_bar = "┃"

pub table key_for(action: Action) -> Str {
  :wait          => "."
  :sidle(:left)  => "h"
  :sidle(:down)  => "j"
  :sidle(:up)    => "k"
  :sidle(:right) => "l"
  :crack         => "e"
  :crowd(_)      => "c"
  :drop_scrap(_) => "d"
}

pub data Player { app: App, session: ui.Session }

// Starts as the program does, with the page of rules open.
pub fn Player.at_rules(take game: Game) -> Player {
  Player { app: App.new(game), session: ui.Session.new((80, 24)) }
}

// In tree 3 of forest 1, Dot and Flo are mates, and she wins by crowding Flo.
pub fn Player.new(tree_number: TreeNumber = 3, seed: u32 = 1) -> Player {
  var player = Player.at_rules(Game.new(seed, tree_number))
  _ = player.press(" ")  // This closes the rules.
  player
}

pub fn Player.frame_after(edit self, typed: Str) -> Frame {
  @session.send_keys(typed, uses_alt: false)
  @session.render((edit provider) => with ui.View = edit provider { view.show(edit @app) })
}

// Returns the text on the screen after these keys are typed.
pub fn Player.press(edit self, typed: Str) -> Text { @frame_after(typed).text() }

// Carries each bird up to its place in the notebook. `names` has the top bird first.
pub fn Player.sort(edit self, names: Str) -> Text {
  for rung, name in names.words().list() {
    from = @app.game.notebook.ladder.find_where(bird => flock.name(bird) == name)
      else panic("the flock has no {name}")
    _ = @press("n{"j".repeat(from)} {"k".repeat(from - rung)}n")
  }

  @press("")
}

// Aims a trick, given in the screen's words, such as "crowd Ada" or "drop a scrap on 17".
pub fn Player.aim(edit self, trick: Str) -> Text {
  var screen = @press(trick[..1])
  for _ in tree.all_perches {
    if screen.contains("You could {trick}.") { return screen }
    screen = @press("\t")
  }

  panic("she can't {trick}")
}

pub fn Player.play_trick(edit self, trick: Str) -> Text {
  _ = @aim(trick)
  @press("\r")
}

// Plays an action by its keys, and skips any chain.
pub fn Player.type_action(edit self, action: Action) {
  if action.is_trick() {
    _ = @play_trick(ink.plain(story.action(@app.game.day.tree, action)))
    if @app.mode is :replaying(_) { _ = @press(" ") }
  } else {
    _ = @press(key_for(action))
  }
}

// Returns the number of the perch on which each is shown. `names` is as in "you Ada Bix".
pub fn Player.perches_of(self, names: Str) -> List<Int> {
  today = @app.shown_day()
  names.words().map(name => {
    if name == "you" { return today.tree.comfort(today.you) }
    bird = today.birds().find_where(bird => flock.name(bird) == name)
      else panic("the flock has no {name}")
    today.tree.comfort(today.perches[bird])
  })
}

pub fn Player.last_events(self, count: Size) -> List<Text> {
  @app.log.entries.last_items(count).map(entry => ink.plain(entry.words))
}

// Lets time pass until a chain has been shown, and returns the screen after it.
pub fn Player.watch_chain(edit self) -> Text {
  while @press("").contains("Feathers fly!") { @session.advance(replay.beat) }
  @press("")
}

// Lets time pass until a plan has been carried out, and returns each screen along the way.
pub fn Player.watch_plan(edit self) -> List<Text> {
  var screens: List<Text> = [@press("")]
  while @app.phase is :carrying_out(_) {
    @session.advance(running_plan.pause)
    screens.push(@press(""))
  }

  screens
}

// Presses g, and returns the screen once the plan has stopped.
pub fn Player.carry_out(edit self) -> Text {
  _ = @press("g")
  _ = @watch_plan()
  @press("")
}

// Returns the rows of text between the tree and the hints, without any scroll bar.
pub fn rows_below_tree(screen: Str) -> List<Text> {
  rows = screen.replace(scroll_bar, "").lines().map(row => "{row.trim()}")
  rows[scene.height + 3..rows.size - 1].filter(row => not row.is_empty())
}

pub fn keys_but_q() -> List<Text> {
  printable = List.filled_by(95, index => "{Char(u8(32 + index))}").filter(key => key != "q")
  printable + ["\r", "\t", "\x1b", "\x1b[A", "\x1b[B", "\x1b[C", "\x1b[D"]
}

// Returns the numbered steps that are on the screen.
pub fn steps_on(screen: Str) -> List<Text> {
  cells = screen.replace("\n", "  ").split_text("  ").map(cell => "{cell.trim()}")
  cells.filter(cell => cell.cut_text(". ") is (number, some(_)) and number.to_int() is not none)
}

pub const true_ranks = "Ada Dot Bix Cal Eko"  // in tree 1 of forest 1

// These three steps leave her on the twig if she has the ranks right.
pub fn rehearse_opening() -> Player {
  var player = Player.new(1)
  _ = player.press("pj")
  _ = player.play_trick("crowd Ada")
  _ = player.press("l")
  player
}

pub fn rehearse_win() -> Player {
  var player = rehearse_opening()
  _ = player.sort(true_ranks)
  _ = player.press("eee")
  player
}
