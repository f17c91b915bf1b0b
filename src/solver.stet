// Finds ways to win a day, for someone who knows the pecking order. It plays by the real rules, but
// tries only the shortest walk to each perch and never waits, so it may miss some.
import ./day { Action, Day, Tricks }
import ./flock { PeckingOrder }
import ./tree { Direction }

// Some actions, and the day that they lead to.
pub data Line { day: Day, actions: List<Action> = [], longest_chain: Size = 0 }

// Returns none if the action is refused.
fn Line.then(self, order: PeckingOrder, action: Action) -> Line? {
  var next = copy @day
  turn = next.play(order, action) catch _ { return none }
  hops = turn.events.count(event => event is :hopped(_))
  Line { day: next, actions: copy @actions + [action], longest_chain: max(@longest_chain, hops) }
}

// Returns a shortest walk to each perch that she can get to, starting with her own.
fn Line.walks(self, order: PeckingOrder) -> List<Line> {
  var found: List<Line> = [self], explored = 0
  while explored < found.size {
    for direction in Direction.all {
      walk = found[explored].then(order, :sidle(direction)) else continue
      if found.all(known => known.day.you != walk.day.you) { found.push(walk) }
    }

    explored += 1
  }

  found
}

fn Line.dash_for_nut(self, order: PeckingOrder) -> Line? {
  if not @day.watchers().is_empty() { return none }

  walks = @walks(order)
  var line = copy try walks.first_where(walk => walk.day.you == walk.day.tree.twig)
  while not line.day.is_won() { line = try line.then(order, :crack) }
  line
}

fn Line.wins(self, order: PeckingOrder) -> List<Line> {
  if @dash_for_nut(order) is some(win) { return [win] }
  if @day.tricks == Tricks {} { return [] }

  var wins = List<Line>()
  for walk in @walks(order) {
    for trick in walk.day.possible_crowds() + walk.day.possible_scraps() {
      line = walk.then(order, trick) else panic("a possible trick isn't refused")
      wins.append(line.wins(order))
    }
  }

  wins
}

pub fn wins(dawn: Day, order: PeckingOrder) -> List<Line> { Line { day: dawn }.wins(order) }

// Sidles, waits and cracks alone can open the nut. They move no bird, and the preening only runs
// out, so if the shortest walk is too slow then so is any other.
pub fn can_dash_for_nut(today: Day, order: PeckingOrder) -> Bool {
  Line { day: today }.dash_for_nut(order) is not none
}

// Returns the day as it would be after a walk to each perch that she can get to.
pub fn strolls(today: Day, order: PeckingOrder) -> List<Day> {
  Line { day: today }.walks(order).map(walk => walk.day)
}

pub spec fn has_trick(actions: [Action]) -> Bool {
  any action in actions { action is :crowd(_) | :drop_scrap(_) }
}

pub fn is_winning(dawn: Day, order: PeckingOrder, actions: [Action]) -> Bool {
  claim if result and dawn.is_nut_guarded() { has_trick(actions) }

  var today = copy dawn
  for done, action in actions {
    invariant if dawn.is_nut_guarded() { today.is_nut_guarded() or has_trick(actions[..done]) }

    _ = today.play(order, action) catch _ { return false }
  }

  today.is_won()
}

// After one of the actions, nobody is watching the nut. She may still have no time to open it.
pub fn ever_leaves_nut_unwatched(dawn: Day, order: PeckingOrder, actions: [Action]) -> Bool {
  var today = copy dawn
  for action in actions {
    _ = today.play(order, action) catch _ { return false }
    if today.watchers().is_empty() { return true }
  }

  false
}
