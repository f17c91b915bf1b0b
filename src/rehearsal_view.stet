// A rehearsal's steps, and the results that they count on.
import extra/term_ui as ui
import ./ink { Phrase, say }
import ./rehearsal { Rehearsal }
import ./story

const steps_per_row = 3
const step_width = 25

pub fn show(rehearsed: Rehearsal) {
  if rehearsed.steps.is_empty() {
    ui.text("No steps yet. Each thing that you do adds one, and goes by your guess.")
    return
  }

  if rehearsed.refusal is some(reason) {
    ui.text("Step {rehearsed.steps_done() + 1} can't be done. {reason.message}", ink.bad)
  }

  step_rows = rehearsed.steps.size.ceil_div(steps_per_row)
  doubts = story.doubt_lines(rehearsed.doubts)
  ui.scroll_list("steps", step_rows + doubts.size, row => {
    if row < step_rows { show_row(rehearsed, row) } else { ui.styled_text(doubts[row - step_rows]) }
  })

  // The marked step, or else the last, comes into view as the list opens and whenever it changes.
  // A timer fires once for each new name, so one of 0 ms marks just those moments. Scrolling on
  // every frame would undo her PgUp and PgDn.
  current = min(rehearsed.steps_done(), rehearsed.steps.size - 1)
  if ui.after("step {current} of {rehearsed.steps.size}", 0ms) {
    ui.scroll_to("steps", current / steps_per_row)
  }
}

fn show_row(rehearsed: Rehearsal, row: Size) {
  first = row * steps_per_row
  ui.row(() => {
    for index in first..min(first + steps_per_row, rehearsed.steps.size) {
      ui.styled_text(step_entry(rehearsed, index), wraps: false, width: :fixed(step_width))
    }
  })
}

fn step_entry(rehearsed: Rehearsal, index: Size) -> Phrase {
  entry =
    say("{index + 1}. ".pad_start(5)) + story.action(rehearsed.day().tree, rehearsed.steps[index])
  if index < rehearsed.steps_done() { return say(" ") + entry }
  if index == rehearsed.steps_done() { return say("✗{ink.plain(entry)}", ink.bad) }
  say(" {ink.plain(entry)}", ink.faint)
}
