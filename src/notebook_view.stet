// The notebook's two pages: the results that she saw, and the pecking order that she guesses.
import extra/term_ui as ui
import ./app { Pencil }
import ./flock { Bird, Outcome }
import ./ink { Phrase, say }
import ./notebook { Notebook }
import ./story

const ladder_width = 24

// `pencil` is none while the notebook is closed.
pub fn show_ladder(notes: Notebook, pencil: Pencil?) {
  guess = notes.guess()
  ui.panel("Your pecking order", width: :fixed(ladder_width), () => {
    for rung, bird in notes.ladder {
      marker = match pencil {
        some(at) if at.rung == rung => if at.is_carrying { "  ↕" } else { ">" }
        else => " "
      }

      var line = say(marker, ink.gold) + say("{guess.rank(bird)} ".pad_start(4)) + ink.name(bird)
      if guess.mate(bird) is some(mate) { line += say(" ♥ {flock.name(mate)}", ink.faint) }
      ui.styled_text(line)
    }

    ui.spacer()
    ui.styled_text(verdict(notes))
  })
}

fn verdict(notes: Notebook) -> Phrase {
  misfits = entries(notes.misfits()).size
  if notes.results.is_empty() { return say(" Nothing seen yet", ink.faint) }
  if misfits == 0 { return say(" Fits all you've seen", ink.good) }
  say(" {misfits.with_noun("result doesn't", "results don't")} fit", ink.bad)
}

pub fn show_results(notes: Notebook, selected: Bird, width: Size) {
  misfits = notes.misfits()
  fits = notes.results.filter(outcome => not misfits.has(outcome))
  lines = section(say("These don't fit your order", ink.bad), misfits)
    + section(
      say("About ", ink.strong) + ink.name(selected),
      fits.filter(seen => involves(seen, selected)),
    )
    + section(
      say("About the others", ink.strong),
      fits.filter(seen => not involves(seen, selected)),
    )

  ui.panel("What you saw", width: :fixed(width), padding: (1, 0), () => {
    if lines.is_empty() {
      ui.text("Nothing yet. Get within sight of the bird marked !! and watch.")
    }

    ui.scroll_list("results", lines.size, index => ui.styled_text(lines[index]))
  })
}

fn involves(outcome: Outcome, bird: Bird) -> Bool {
  [outcome.challenger, outcome.holder].any(side => side.bird == bird or side.ally == bird)
}

fn section(heading: Phrase, results: [Outcome]) -> List<Phrase> {
  if results.is_empty() { return [] }
  [heading] + entries(results).map(entry => say("  ") + entry)
}

// The newest comes first. Results that read the same, whichever bird started it, are listed once.
fn entries(results: [Outcome]) -> List<Phrase> {
  var lines = List<Phrase>()
  for outcome in reverse results { lines.push_unique(story.result(outcome)) }
  lines
}
