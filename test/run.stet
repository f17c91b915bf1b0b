// Types into the built program, PROGRAM, on a terminal of its own, and checks what it draws.
// It wins one tree, with a plan for the last steps, carries out the longest plan in the next tree,
// takes all of that back, and quits.
import exec
import net
import tasks
import extra/tui

// Plays the program's output on `screen`, which is a terminal emulator, until that shows `text`.
fn wait_for(terminal: net.Conn, edit screen: tui.Pane, text: Str) {
  while not screen.frame(0).text().contains(text) {
    output = tasks.limit_waits(10s, () => terminal.next()) catch _ { none }
    _ = screen.push(output else panic("it didn't show {text}, but {screen.frame(0).text()}"))
  }
}

fn main() {
  program = Env.get("PROGRAM") else panic("PROGRAM isn't set")
  options = exec.Start {
    input: :terminal,
    output: :terminal,
    rows: 24,
    columns: 80,
    input_permit: exec.any_input(),
  }

  command = exec.any_command(["{program}", "--seed", "1", "--tree", "3"])
  :started(child) = exec.start(command, options) else panic("it didn't start")
  terminal = Exec.stream(child, :input) else panic("it has no terminal")
  var screen = tui.Pane.new(80, 24, 0)
  wait_for(terminal, edit screen, "Almendro")
  terminal.add(" kcl\r jlpkeee".bytes)
  wait_for(terminal, edit screen, "The nut would be yours in 4 turns.")
  terminal.add("g".bytes)
  wait_for(terminal, edit screen, "The best nut is yours")
  terminal.add("rp{".".repeat(60)}".bytes)
  wait_for(terminal, edit screen, "60. wait")
  terminal.add("gz".bytes)
  wait_for(terminal, edit screen, "Dusk. You go hungry")
  terminal.add("u".repeat(61).bytes)
  wait_for(terminal, edit screen, "There's nothing to take back.")
  wait_for(terminal, edit screen, "60 turns to dusk")
  terminal.add("q".bytes)

  // Read to the end, since it can't end while the terminal's buffer is full.
  while tasks.limit_waits(10s, () => terminal.next()) is not none {}
  if not exec.wait_for_end(child) is :exited(0) { panic("it didn't end cleanly") }
}
