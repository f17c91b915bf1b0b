// What she's told about the trick that she's aiming.
import extra/term_ui as ui
import ./forecast { Forecast }
import ./ink { Phrase, say }
import ./outlook { Outlook }
import ./story
import ./tree { Tree }

pub fn show(home: Tree, forecast: Forecast) {
  // Each target has a name of its own, so that its forecast starts at the top.
  ui.scroll("forecast {forecast.trick}", () => {
    trick = story.action(home, forecast.trick)
    ui.styled_text(say("You could ") + trick + say(". If your pecking order is right:"))
    ui.styled_text(moves_line(home, forecast))
    show_outlook(forecast.outlook)
    for line in story.doubt_lines(forecast.doubts) { ui.styled_text(line) }
  })
}

fn moves_line(home: Tree, forecast: Forecast) -> Phrase {
  moves = forecast.hops.map(hop => ink.name(hop.bird) + say("→{home.comfort(hop.to)}"))
  if moves.is_empty() { say("Nobody moves.") } else { ink.series(moves) + say(".") }
}

fn show_outlook(outlook: Outlook) {
  match outlook {
    :free_in_time => ui.text("Nobody would be left watching the nut!", ink.good)
    :free_too_briefly => ui.text("Nobody would be watching, but not for long enough.", ink.gold)
    :watched(birds) =>
      ui.styled_text(say("Still watching the nut: ") + ink.series(birds.map(ink.name)) + say("."))
  }
}
