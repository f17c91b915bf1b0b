// What a trick would do if the player's guess were right. The truth isn't passed in, so a forecast
// can't give it away.
import ./chain { Hop }
import ./day { Action, Day }
import ./flock { Bird }
import ./notebook { Doubts, Notebook }
import ./solver

pub data Forecast {
  trick: Action,
  hops: List<Hop>,
  watchers: List<Bird>,  // who would still be watching the nut
  frees_nut: Bool,       // She could then open it today, with no other trick.
  doubts: Doubts,
}

pub fn Forecast.new(today: Day, notes: Notebook, trick: Action) -> Forecast {
  var imagined = copy today
  turn = imagined.play(notes.guess(), trick) catch _ { panic("only a possible trick is aimed") }
  Forecast {
    trick,
    hops: turn.hops(),
    watchers: imagined.watchers(),
    frees_nut: solver.can_dash_for_nut(imagined, notes.guess()),
    doubts: notes.doubts(turn.squabbles().map(squabble => squabble.outcome)),
  }
}
