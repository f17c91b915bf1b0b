// What she's told about the trick that she's aiming.
import extra/term_ui as ui
import ./forecast { Forecast }
import ./ink { Phrase, say }
import ./outlook { Outlook }
import ./story
import ./tree { Tree }

pub fn show(home: Tree, forecast: Forecast) {
  // Each target has a name of its own, so that its forecast starts at the top.
  ui.scroll("forecast {forecast.trick}", () => {
    trick = story.action(home, forecast.trick)
    ui.styled_text(say("You could ") + trick + say(". If your pecking order is right:"))
    ui.styled_text(moves_line(home, forecast))
    ui.styled_text(outlook_line(forecast.outlook))
    for line in story.doubt_lines(forecast.doubts) { ui.styled_text(line) }
  })
}

fn moves_line(home: Tree, forecast: Forecast) -> Phrase {
  moves = forecast.hops.map(hop => ink.name(hop.bird) + say("→{home.comfort(hop.to)}"))
  if moves.is_empty() { say("Nobody moves.") } else { ink.series(moves) + say(".") }
}

fn outlook_line(outlook: Outlook) -> Phrase {
  match outlook {
    :free_in_time => say("Nobody would be left watching the nut!", ink.good)
    :free_too_briefly => say("Nobody would be watching, but not for long enough.", ink.gold)
    :watched(birds) => say("Still watching the nut: ") + ink.series(birds.map(ink.name)) + say(".")
  }
}
