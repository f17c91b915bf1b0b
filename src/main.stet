// macaw [--seed N] [--tree N]
//
// Runs the game on the terminal until the player quits.
import cli
import io
import screen_io { ScreenIo }
import terminal
import extra/term_ui as ui
import ./app { App }
import ./game { Game }
import ./puzzle { TreeNumber }
import ./view

// Work out a flock's pecking order, and trick your way to the best nut.
data Options is cli.Cli {
  seed: u32?,            // which forest to play, instead of a random one
  tree: TreeNumber = 1,  // which of its trees to start in
}

// Random seeds are kept short enough to type again.
const random_seeds = 1_000_000

// How long the program has to finish after a signal such as SIGTERM.
const time_to_stop = 5s

// Takes over the terminal, runs the view until it ends, and then puts the terminal back.
fn run_on_screen(edit app: App) -> ui.Ending {
  (ending, received) = terminal.full_screen(time_to_stop, screen => with ScreenIo = screen.io() {
    ui.run(
      edit app,
      ui.Options { uses_alt: false, uses_mouse: false },
      (edit draft, edit provider) => with ui.View = edit provider { view.show(edit draft) },
    )
  })

  // If a signal stopped the program, it exits by that signal once main has returned.
  if received is some(signal) { Signals.exit_with_signal(signal) }
  ending
}

fn main() -> u8 {
  options = cli.read<Options>("macaw") catch e { return cli.report(e) }
  seed = options.seed else u32(Random.below(random_seeds))
  var app = App.new(Game.new(seed, options.tree))
  ending = run_on_screen(edit app) catch e {
    return io.report(1, "macaw: can't use the terminal: {e}")
  }

  Console.print("To come back to this tree: --seed {seed} --tree {app.game.tree_number}")
  match ending {
    :quit => 0
    :interrupted => 130  // as a shell reports Ctrl-C
  }
}
