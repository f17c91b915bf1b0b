// A plan that's being carried out, and the rehearsal that the real day is compared with.
import ./day { Action, Day }
import ./rehearsal { Rehearsal }

// The time from one step, or the end of its chain, to the next.
pub const pause = 250ms

// The rehearsal is kept, since her guess may gain a pair of mates along the way.
pub data Attempt { rehearsed: Rehearsal, steps_done: Size = 0 }

pub type Progress = next_step(Action) | went_differently | finished

pub fn Attempt.progress(self, today: Day) -> Progress {
  if not today.is_arranged_like(@rehearsed.days[@steps_done]) { return :went_differently }
  if @rehearsed.steps.get(@steps_done) is some(step) { :next_step(step) } else { :finished }
}
