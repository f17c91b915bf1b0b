// The page of rules that opens the game.
import extra/term_ui as ui
import ./day { cracks_needed, preening_turns }
import ./ink

pub fn show(width: Size) {
  ui.panel("The Smallest Macaw", width: :fixed(width), height: :fill, padding: (1, 0), () => {
    ui.text("You lose every argument, so you'll have to be clever about that nut.", ink.strong)
    ui.spacer()
    topic(
      "The nut",
      "Sidle onto its twig (@@), and crack it for {cracks_needed} turns running. Any alert "
        + "bird nearby, on the 8 perches around it, chases you off.",
    )
    topic(
      "Squabbles",
      "The higher hidden rank wins. A mate that's near the perch in dispute adds its own "
        + "rank, and a tie goes to the holder.",
    )
    topic(
      "Watching",
      "The bird marked ! is about to pick on the one marked !!. You see the result if that "
        + "one is on a thick branch ━━━.",
    )
    topic(
      "Tricks",
      "Crowd a neighbor, and it has to move. Or drop a scrap, and the birds around it try "
        + "for that perch, from the lowest number up.",
    )
    topic(
      "Chains",
      "A displaced bird takes the highest-numbered nearby perch that it can win. Each bird that "
        + "moves preens for {preening_turns} turns (z{preening_turns}). That's your chance!",
    )
    topic(
      "Notes",
      "Sort the birds until your order fits what you saw. As you aim a trick, you're shown "
        + "what it would do if that order were right.",
    )
    topic("Slips", "Press u to take back a turn, as far as dawn. It costs nothing.")
    topic(
      "Rehearsing",
      "Press p to try out a whole plan with the usual keys, at no cost. "
        + "Then u undoes a step, x clears them all, and p or Esc leaves. "
        + "Press g to carry it out, as far as the first surprise.",
    )
    topic(
      "Roosting",
      "Out of tricks or daylight? Tomorrow the flock is back where it began, and you keep "
        + "your notes.",
    )
    ui.spacer()
  })
}

fn topic(title: Str, explanation: Str) {
  ui.row(() => {
    ui.label(title, ink.gold, width: :fixed(11))
    ui.text(explanation, width: :fill)
  })
}
