// How a plan would go if the player's guess were right. The truth isn't passed in, so a rehearsal
// can't give it away.
import ./day { Action, Day, Refusal }
import ./flock { Outcome }
import ./notebook { Doubts, Notebook }

pub type Rehearsal {
  pub readonly steps: List<Action>,
  pub readonly days: List<Day>,    // before the first step, and after each one that can be done
  pub readonly refusal: Refusal?,  // why the step after those can't be done
  pub readonly doubts: Doubts,     // about the tricks that can be done
}

pub fn Rehearsal.new(today: Day, notes: Notebook, steps: [Action]) -> Rehearsal {
  // It starts from how things stand, and each step is one turn of the real rules, by her guess.
  claim result.steps == steps
    and result.days.first() == today
    and result.days.size <= steps.size + 1
  claim every done in 1..result.days.size {
    result.days[done - 1].after(notes.guess(), steps[done - 1]) == result.days[done]
  }

  // It only stops short at a step that the rules refuse, and it gives their reason.
  claim match steps.get(result.days.size - 1) {
    some(step) => result.refusal is not none and result.refusal == result.day().refusal(step)
    none => result.refusal is none
  }

  guess = notes.guess()
  var imagined = copy today, days: List<Day> = [today], refusal: Refusal? = none
  var counted_on = List<Outcome>()
  for index, step in steps {
    invariant days.size == index + 1 and days[index] == imagined and refusal is none

    turn = imagined.play(guess, step) catch reason {
      refusal = reason
      break
    }

    days.push(imagined)
    if step.is_trick() {
      counted_on += turn.squabbles().map(squabble => squabble.outcome)
    }
  }

  Rehearsal { steps, days, refusal, doubts: notes.doubts(counted_on) }
}

pub fn Rehearsal.steps_done(self) -> Size { @days.size - 1 }

// Returns how things would stand after the last step that can be done.
pub fn Rehearsal.day(self) -> Day { @days[@steps_done()] }

// Returns the plan with this step next, in place of any that can't be reached.
pub fn Rehearsal.followed_by(self, step: Action) -> List<Action> {
  if @day().refusal(step) is some(reason) { fail reason }
  @steps[..@steps_done()] + [step]
}
