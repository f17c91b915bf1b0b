// A plan that's being carried out, and the rehearsal that the real day is compared with.
import ./day { Action, Day }
import ./flock { Bird }
import ./rehearsal { Rehearsal }

// The time from one step, or the end of its chain, to the next.
pub const pause = 250ms

// The rehearsal is kept, since her guess may gain a pair of mates along the way.
pub data RunningPlan { rehearsed: Rehearsal, steps_done: Size = 0 }

pub type Progress = next_step(Action) | went_differently | finished

pub fn RunningPlan.progress(self, today: Day) -> Progress {
  // She never goes on, or finishes, with anyone out of place or preening differently.
  claim if result is not :went_differently {
    expected = @rehearsed.days[@steps_done]
    today.you == expected.you and today.perches == expected.perches and every bird: Bird {
      if today.preening_left(bird) returns turns { expected.preening_left(bird) == turns }
    }
  }

  // And a day that's just as she rehearsed never stops her.
  claim if today == @rehearsed.days[@steps_done] { result is not :went_differently }
  claim if result is :next_step(step) { step == @rehearsed.steps[@steps_done] }
  claim if result is :finished { @steps_done >= @rehearsed.steps.size }

  if not today.is_arranged_like(@rehearsed.days[@steps_done]) { return :went_differently }
  if @rehearsed.steps.get(@steps_done) is some(step) { :next_step(step) } else { :finished }
}
