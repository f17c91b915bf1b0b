// What a trick would do if the player's guess were right. The truth isn't passed in, so a forecast
// can't give it away.
import ./chain { Hop }
import ./day { Action, Day }
import ./notebook { Doubts, Notebook }
import ./outlook { Outlook }

pub data Forecast {
  trick: Action,
  hops: List<Hop>,
  outlook: Outlook,  // once the chain has ended
  doubts: Doubts,
}

pub fn Forecast.new(today: Day, notes: Notebook, trick: Action) -> Forecast {
  var imagined = copy today
  turn = imagined.play(notes.guess(), trick) catch _ { panic("only a possible trick is aimed") }
  Forecast {
    trick,
    hops: turn.hops(),
    outlook: Outlook.of(imagined, notes.guess()),
    doubts: notes.doubts(turn.squabbles().map(squabble => squabble.outcome)),
  }
}
