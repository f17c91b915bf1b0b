// These tests run the real main on a fake terminal. Time is simulated, so waiting takes no time.
import sockets { FakeSignals }
import system { FakeEnv, FakeLog, FakeStdin, FakeStdout }
import unix { FakeTerminal }

with Env = FakeEnv.new(),
  Log = FakeLog.new(),
  Signals = FakeSignals.new(),
  Stdin = FakeStdin { input: [], stays_open: true },
  Stdout, Console = FakeStdout.new(),
  Terminal = FakeTerminal.new()

test "q quits, and the terminal is put back" {
  // If the q were lost, the program would rightly keep running.
  run_as_written()
  Stdin.after(1s, " ")
  Stdin.after(2s, "q")
  expect main() == 0 and Terminal.mode is :normal
  expect Stdout.out.contains("The Smallest Macaw") and Stdout.out.contains("--tree 1")
}

test "after she wins and flies on, quitting says how to come back to the new tree" {
  run_as_written()
  Env.arguments = ["--seed", "1", "--tree", "1"]
  Stdin.after(1s, " jc\r")
  Stdin.after(20s, "leee")  // The chain has ended by then.
  Stdin.after(21s, "rq")
  expect main() == 0
  expect Stdout.out.ends_with("To come back to this tree: --seed 1 --tree 2\n")
}

test "Ctrl-C isn't a success" {
  run_as_written()
  Stdin.after(1s, "\x03")
  expect main() == 130
}

test "the terminal is put back after SIGTERM" {
  run_as_written()  // If the signal were lost, the program would rightly keep running.
  Signals.after(1s, :term)
  _ = main()
  expect Terminal.mode is :normal and Signals.exit_signal == :term
}

test "it says so if there's no terminal" {
  Terminal.attached = false
  expect main() == 1 and Log.lines.any(line => line.contains("can't use the terminal"))
}

test "she can come back to the tree that follows the highest that she can start in" {
  set_time_limit(120s)
  number = 4_294_967_295
  var app = App.new(Game.new(1, number))
  for action in puzzle.generate(1, number).solution { app.play(action) }
  app.move_on()

  next = app.game.tree_number
  expect next != number and cli.parse<Options>("macaw", ["--tree", "{next}"]).tree == next
}
