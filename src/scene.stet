// Draws the tree and its birds.
import extra/tui { Frame, Style }
import ./day { Day }
import ./flock { Bird }
import ./forecast { Forecast }
import ./ink
import ./tree { Perch, all_perches, branch_count, spot_count }

// Each perch has a cell, with two rows for a bird and one for the branch.
const cell_width = 9
const cell_height = 3
pub const width = cell_width * spot_count
pub const height = cell_height * branch_count

const bark = Style { color: :numbered(130) }
const leaves = Style { color: :numbered(28) }
const foliage: List<Text> = [" .&%&.   ", "   ,%&%, ", "  &%.&%  "]
const nut_by_cracks: List<Text> = ["(@@)", "(@/)", "(//)", `\__/`]

// While a chain is shown, the birds are drawn away from where the day has them.
pub data Scene {
  day: Day,
  perches: List<Perch>,
  you: Perch,
  flapping: Bird? = none,  // It has lost its perch, and not yet found another.
  scrap: Perch? = none,
  forecast: Forecast? = none,  // for the trick that she's aiming
  shows_quarrel: Bool,
}

pub fn Scene.of(today: Day, forecast: Forecast? = none) -> Scene {
  shows_quarrel = forecast is none and not today.is_over()
  Scene { day: today, perches: today.perches, you: today.you, forecast, shows_quarrel }
}

pub fn Scene.draw(self, edit frame: Frame) {
  for perch in all_perches { @draw_perch(edit frame, perch) }
  put(edit frame, @you, 1, 1, ",o>", ink.strong)
  put(edit frame, @you, 5, 1, "you", Style { bold: true, reverse: true })
  for bird in @day.birds() {
    if @flapping != bird { @draw_bird(edit frame, bird) }
  }

  if @flapping is some(bird) {
    put(edit frame, @perches[bird], 4, 0, `\(o)/`, ink.plumage(bird))
  }

  if @scrap is some(perch) { put(edit frame, perch, 3, 2, "*", ink.gold) }
  if @forecast is some(forecast) { @draw_forecast(edit frame, forecast) }
  if @day.is_won() { put(edit frame, @you, 0, 0, `* \ | / *`, ink.gold) }
}

fn put(edit frame: Frame, cell: Perch, column: Int, row: Int, text: Str, style: Style) {
  frame.put(cell.spot * cell_width + column, cell.branch * cell_height + row, text, style)
}

fn Scene.draw_perch(self, edit frame: Frame, perch: Perch) {
  if perch == @day.tree.twig {
    put(edit frame, perch, 0, 2, "╌".repeat(cell_width), leaves)
    put(edit frame, perch, 3, 2, nut_by_cracks[@day.cracks], ink.gold)
    return
  }

  in_sight = @day.you.can_see(perch)
  (wood, wood_style) = if in_sight { ("━", bark) } else { ("─", leaves) }
  put(edit frame, perch, 0, 2, wood.repeat(cell_width), wood_style)
  put(edit frame, perch, 5, 2, "{@day.tree.comfort(perch)}", Style {})
  if not in_sight and not @perches.has(perch) and perch != @you {
    put(edit frame, perch, 0, 1, foliage[(perch.branch + perch.spot) % foliage.size], leaves)
  }
}

fn Scene.draw_bird(self, edit frame: Frame, bird: Bird) {
  perch = @perches[bird]
  style = ink.plumage(bird)
  eye = if @day.is_watching_nut(bird) { "O" } else if @day.is_alert(bird) { "o" } else { "-" }
  (head, body, tail_column, tail) = if perch.spot <= @day.tree.twig.spot {
    ("({eye}>", "/))", 0, "/")
  } else {
    ("<{eye})", `((\`, 4, `\`)
  }

  put(edit frame, perch, 1, 0, head, style)
  put(edit frame, perch, 1, 1, "{body} {flock.name(bird)}", style)
  put(edit frame, perch, tail_column, 2, tail, style)
  put(edit frame, perch, 2, 2, `"`, ink.faint)

  if not @day.is_alert(bird) {
    put(edit frame, perch, 5, 0, "z{@day.preening_left(bird)}", ink.good)
  } else if @shows_quarrel and @day.next_quarrel() is some((challenger, holder)) {
    if bird == challenger { put(edit frame, perch, 5, 0, "!", ink.gold) }
    if bird == holder { put(edit frame, perch, 5, 0, "!!", ink.gold) }
  }
}

fn Scene.draw_forecast(self, edit frame: Frame, forecast: Forecast) {
  for hop in forecast.hops {
    put(edit frame, hop.to, 5, 0, "↓{flock.name(hop.bird)}", ink.plumage(hop.bird))
  }

  target = match forecast.trick {
    :crowd(bird) => @day.perches[bird]
    :drop_scrap(perch) => perch
    else => return
  }

  label = " >>> {@day.tree.comfort(target)}".pad_end(cell_width - 1)
  put(edit frame, target, 0, 2, label, Style { ..ink.gold, reverse: true })
}
