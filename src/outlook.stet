// Whether the nut is hers for the taking. The status line and a forecast both go by this.
import ./day { Day }
import ./flock { Bird, PeckingOrder }
import ./solver

pub type Outlook =
  | watched(List<Bird>)
  | free_too_briefly  // A watcher would wake or dusk fall first, or she can't get to the twig.
  | free_in_time      // Sidles, waits and cracks alone can open it today.

pub fn Outlook.of(today: Day, guess: PeckingOrder) -> Outlook {
  watchers = today.watchers()
  if not watchers.is_empty() { return :watched(watchers) }
  if solver.can_dash_for_nut(today, guess) { :free_in_time } else { :free_too_briefly }
}
