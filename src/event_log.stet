// What she has been told of today's events.
import ./day { Day, Turn }
import ./game { Game }
import ./ink { Phrase, say }
import ./puzzle
import ./story

// `turn` is the day's count of turns once this had happened, so it's 0 at dawn.
pub data Entry { turn: Size, words: Phrase }

pub type EventLog { pub readonly entries: List<Entry> }

pub fn EventLog.at_dawn(game: Game) -> EventLog {
  claim result.ends_by(0)

  var lines: List<Phrase> = [
    say("Dawn. The best nut in the tree hangs from a twig that only you can land on."),
    say(story.advice(puzzle.stage_of(game.tree_number))),
  ]
  if game.hint() is some(trick) {
    advice = story.action(game.day.tree, trick)
    lines.push(say("An old toucan mutters that he would ") + advice + say(" first."))
  }

  EventLog { entries: lines.map(words => Entry { turn: 0, words }) }
}

// Adds an entry for each event of the turn that led to `today`.
pub fn EventLog.record(edit self, today: Day, turn: Turn) {
  @entries += turn.events.map(event => Entry {
    turn: today.turn,
    words: story.tell(today.tree, turn.seen_from, event),
  })
}

// Forgets whatever hasn't happened yet in `today`.
pub fn EventLog.rewind_to(edit self, today: Day) {
  claim @is_rewound_from(old self, today.turn)

  if @entries.find_where(entry => entry.turn > today.turn) is some(end) { @entries.truncate(end) }
}

pub spec fn EventLog.ends_by(self, turn: Int) -> Bool {
  every entry in @entries { entry.turn <= turn }
}

// It has the earlier log's entries, and after them only entries of this turn.
pub spec fn EventLog.follows_on_from(self, earlier: EventLog, turn: Int) -> Bool {
  @entries.first_items(earlier.entries.size) == earlier.entries
    and every index in earlier.entries.size..@entries.size { @entries[index].turn == turn }
}

// It has all of the later log's entries up to the end of this turn, and no others.
pub spec fn EventLog.is_rewound_from(self, later: EventLog, turn: Int) -> Bool {
  @entries == later.entries.first_items(@entries.size)
    and @ends_by(turn)
    and if later.entries.get(@entries.size) is some(next) { next.turn > turn } else { true }
}

pub proof fn rewinding_undoes_a_turn(
  before: EventLog,
  played: EventLog,
  undone: EventLog,
  turn: Int,
) {
  require before.ends_by(turn) and played.follows_on_from(before, turn + 1)
  require undone.is_rewound_from(played, turn)
  claim undone == before
}
