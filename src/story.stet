// Puts events into words. It tells nothing of a squabble that she couldn't see.
import ./chain { Hop }
import ./day { Action, Event, cracks_needed }
import ./flock { Outcome }
import ./ink { Phrase, name, say }
import ./notebook { Doubts }
import ./puzzle { Stage }
import ./tree { Perch, Tree }

pub table advice(stage: Stage) -> Str {
  :palm       => "Crowd the right bird, and the chain will move all the watchers. Look first!"
  :cashew     => "These birds are too fierce to crowd, but you've brought a scrap."
  :almendro   => "Some of these birds have mates. Two low ranks can outweigh a high one."
  :sapucaia   => "One chain won't do. Start a second while the first birds are still preening."
  :brazil_nut => "Ten birds, three pairs and two tricks. Take good notes."
}

pub fn result(outcome: Outcome) -> Phrase {
  verb = if outcome.may_be_tie() { " held off " } else { " beat " }
  ink.side(outcome.winner()) + say(verb) + ink.side(outcome.loser())
}

// Returns a line for each list that isn't empty.
pub fn doubt_lines(doubts: Doubts) -> List<Phrase> {
  var lines = List<Phrase>()
  if not doubts.contradicted.is_empty() {
    lines.push(
      say("You saw ", ink.bad)
        + list_matchups(doubts.contradicted)
        + say(" go the other way.", ink.bad)
    )
  }

  if not doubts.unseen.is_empty() {
    lines.push(say("You haven't seen ", ink.gold) + list_matchups(doubts.unseen) + say("."))
  }

  lines
}

fn list_matchups(outcomes: [Outcome]) -> Phrase {
  ink.series(
    outcomes.map(outcome => ink.side(outcome.challenger) + say(" v ") + ink.side(outcome.holder))
  )
}

pub fn action(home: Tree, deed: Action) -> Phrase {
  match deed {
    :wait => say("wait")
    :sidle(direction) => say("sidle {direction.name}")
    :crack => say("crack the nut")
    :crowd(bird) => say("crowd ") + name(bird)
    :drop_scrap(perch) => say("drop a scrap on {home.comfort(perch)}")
  }
}

pub fn tell(home: Tree, seen_from: Perch, event: Event) -> Phrase {
  match event {
    :bickered(squabble) if seen_from.can_see(squabble.perch) =>
      say("Squabble! ") + result(squabble.outcome) + say(".")
    :bickered(_) => say("Squawks from behind the leaves. You can't see who gave way.", ink.faint)
    :crowded(bird) => say("You lean on ") + name(bird) + say(", who leaves in a huff.")
    :dropped(perch) => say("You drop a scrap on {home.comfort(perch)}.")
    :begged(squabble) => ink.side(squabble.outcome.challenger)
      + say(" wants it, but gives way to ")
      + ink.side(squabble.outcome.holder)
      + say(".")
    :hopped(hop) => tell_hop(home, seen_from, hop)
    :bumped(bird, to) =>
      name(bird) + say(" lands on your toes. You give way, to {home.comfort(to)}.")
    :cracked(count) if count == cracks_needed => say("CRACK! The shell falls open.", ink.gold)
    :cracked(count) => say("You bite down, and the shell creaks: {count} of {cracks_needed}.")
    :chased(bird, to) =>
      name(bird) + say(" sees you at the nut, and chases you off to {home.comfort(to)}.")
  }
}

// What she's told doesn't depend on any squabble that's out of sight.
pub proof fn tells_only_what_she_saw(home: Tree, seen_from: Perch, event: Event, other: Event) {
  require event.looks_like(other, seen_from)
  claim tell(home, seen_from, event) == tell(home, seen_from, other)
}

fn tell_hop(home: Tree, seen_from: Perch, hop: Hop) -> Phrase {
  var line = name(hop.bird)
  losses = hop.lost.filter(squabble => seen_from.can_see(squabble.perch))
  if not losses.is_empty() {
    line += say(" gives way to ")
      + ink.series(losses.map(loss => victor(loss.outcome)))
      + say(", then")
  }

  number = home.comfort(hop.to)
  if not seen_from.can_see(hop.to) {
    return line + say(" flaps off to {number}, behind the leaves.")
  }

  win = hop.won else return line + say(" settles on {number}.")

  line += say(" ousts ") + ink.side(win.outcome.holder) + say(" from {number}")
  if win.outcome.challenger.ally is some(ally) { line += say(", backed by ") + name(ally) }
  line + say(".")
}

fn victor(loss: Outcome) -> Phrase {
  ally = loss.challenger.ally else return ink.side(loss.holder)
  ink.side(loss.holder) + say(" (despite ") + name(ally) + say(")")
}
