// The line below the tree, which says how the day stands.
import ./day { Day, Tricks }
import ./ink { Phrase, say }
import ./notebook { Notebook }
import ./outlook { Outlook }
import ./rehearsal { Rehearsal }

pub fn for_day(today: Day, notes: Notebook) -> Phrase {
  if today.is_won() {
    return say("The best nut is yours, and you didn't win a single argument!", ink.gold)
  }

  if today.is_over() {
    return say("Dusk. You go hungry, but your notes will hold tomorrow.", ink.bad)
  }

  setback = match Outlook.of(today, notes.guess()) {
    :free_in_time => return say("Nobody is watching the nut. {next_move(today)}", ink.good)
    :free_too_briefly => say("Nobody is watching, but not for long enough.", ink.gold)
    :watched(birds) =>
      say("Watching the nut: ", ink.strong) + ink.series(birds.map(ink.name)) + say(".")
  }

  if today.tricks == Tricks {} { setback + say(" No tricks left.", ink.bad) } else { setback }
}

fn next_move(today: Day) -> Str {
  if today.you == today.tree.twig { "Press e to crack it!" } else { "Get to the twig!" }
}

pub fn for_rehearsal(rehearsed: Rehearsal, notes: Notebook) -> Phrase {
  imagined = rehearsed.day()
  if imagined.is_won() {
    turns = rehearsed.steps_done().with_noun("turn", "turns")
    return say("The nut would be yours in {turns}.", ink.good)
  }

  if imagined.is_over() {
    say("Dusk would fall, and you'd go hungry.", ink.bad)
  } else {
    for_day(imagined, notes)
  }
}
