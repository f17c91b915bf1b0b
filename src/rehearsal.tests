import random
import ./fixtures {
  ada, bix, cal, domino_day, dot, numbered, plain_order, plant_note, random_outing, sample_day,
}
import ./flock { Bird, PeckingOrder, Side }
import ./puzzle

fn plain_notes() -> Notebook { Notebook.new(plain_order().ladder) }

fn Rehearsal.unseen_matchups(self) -> List<(Bird, Bird)> {
  @doubts.unseen.map(outcome => (outcome.challenger.bird, outcome.holder.bird))
}

test "an empty plan leaves things as they stand" {
  today = domino_day()
  blank = Rehearsal.new(today, plain_notes(), [])
  expect blank.day() == today and blank.refusal is none and blank.doubts.unseen.is_empty()
}

test "it stands before a step that can't be done, and a new step replaces the rest" {
  today = domino_day()
  stuck = Rehearsal.new(today, plain_notes(), [:wait, :crack, :crowd(ada)])
  expect stuck.steps.size == 3 and stuck.steps_done() == 1 and stuck.refusal == :not_at_nut
  expect stuck.day().turn == 1
    and stuck.day().perches == today.perches
    and stuck.doubts.unseen.is_empty()
  expect stuck.followed_by(:crowd(bix)) == [:wait, :crowd(bix)]
  expect stuck.followed_by(:crowd(dot)) fails :not_neighbor
}

test "only tricks count on results, and only real bickering shows them" {
  var today = domino_day(), notes = plain_notes()
  expect Rehearsal.new(today, notes, [:wait, :wait, :wait]).doubts.unseen.is_empty()
  expect Rehearsal.new(today, notes, [:wait, :wait, :wait, :crowd(ada)]).unseen_matchups()
    == [(ada, bix), (bix, cal), (cal, dot)]

  for _ in 0..3 { notes.record(today.play(plain_order(), :wait)) }
  expect Rehearsal.new(today, notes, [:crowd(ada)]).doubts.unseen.is_empty()
}

// Bix can't get Ada's scrap. Then whichever of them is crowded challenges the other.
test "a result that two tricks count on is listed once, whichever bird starts it" {
  (perches, crowded) = each(([19, 15], bix), ([8, 19], ada))
  today = sample_day(perches, you: 14)
  steps: List<Action> = [:drop_scrap(numbered(perches[0])), :crowd(crowded)]
  notes = Notebook.new([ada, bix])
  expect steps.all(step => Rehearsal.new(today, notes, [step]).doubts.unseen.size == 1)

  both = Rehearsal.new(today, notes, steps)
  expect both.steps_done() == 2 and both.unseen_matchups() == [(bix, ada)]
}

// Returns the notes of someone who has the ranks right, and has seen each pair back each other up.
fn true_notes(truth: PeckingOrder) -> Notebook {
  var notes = Notebook.new(truth.ladder)
  for (bird, mate) in reverse truth.pairs {
    rival = truth.ladder.first_where(other => other != bird and other != mate)
      else panic("a flock is more than a pair")
    (challenger, holder) = (Side { bird: mate, ally: bird }, Side { bird: rival })
    outcome = Outcome { challenger, holder, challenger_won: truth.beats(challenger, holder) }
    plant_note(edit notes, outcome)
  }

  notes
}

test "if her guess is the true order, every step goes as rehearsed" {
  set_time_limit(120s)
  secret = puzzle.generate(1, each(1..=5))
  notes = true_notes(secret.order)
  var rng = random.new(0), plans: List<List<Action>> = [secret.solution]
  for _ in 0..200 {
    plans.push(random_outing(secret.dawn, secret.order, edit rng))
  }

  for steps in plans {
    rehearsed = Rehearsal.new(secret.dawn, notes, steps)
    var today = copy secret.dawn
    for index, step in steps {
      _ = today.play(secret.order, step)
      expect today == rehearsed.days[index + 1]
    }
  }
}
