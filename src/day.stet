// One day in a tree, turn by turn. A Day holds only what anyone can see. The pecking order is
// passed to each turn, so the same rules can play out the truth or the player's guess.
part day_spec

import ./chain { Hop }
import ./flock { Bird, PeckingOrder, Squabble, bird_at }
import ./tree { Direction, Perch, Tree, all_perches }

pub const turns_in_day = 60
pub const cracks_needed = 3
pub const preening_turns = 6

pub type Action = wait | sidle(Direction) | crack | crowd(Bird) | drop_scrap(Perch)

pub fn Action.is_trick(self) -> Bool { self is :crowd(_) | :drop_scrap(_) }

pub data Tricks { crowds: Size = 0, scraps: Size = 0 }

pub type Event =
  | bickered(Squabble)
  | crowded(Bird)
  | dropped(Perch)
  | begged(Squabble)  // A bird tried for the scrap, and lost.
  | hopped(Hop)
  | bumped(Bird, Perch)  // This bird took her perch, and she went to that one.
  | cracked(Size)        // with the number of cracks so far
  | chased(Bird, Perch)  // This bird drove her from the nut, to that perch.

// `seen_from` is where she sat during the turn's squabbles.
pub data Turn { events: List<Event>, seen_from: Perch }

pub fn Turn.hops(self) -> List<Hop> {
  claim result == hops_in(@events)

  @events.filter_map(event => if event is :hopped(hop) { some(hop) } else { none })
}

pub fn Turn.squabbles(self) -> List<Squabble> {
  claim result == squabbles_in(@events)

  @events.flat_map(event => event.squabbles())
}

fn Event.squabbles(self) -> List<Squabble> {
  match self {
    :bickered(squabble) | :begged(squabble) => [squabble]
    :hopped(hop) => if hop.won is some(won) { hop.lost + [won] } else { hop.lost }
    :crowded(_) | :dropped(_) | :bumped(_, _) | :cracked(_) | :chased(_, _) => []
  }
}

pub table Refusal | message: Str {
  day_over        | "The day is over."
  no_room         | "There's no free perch that way."
  not_at_nut      | "You have to be on the twig to crack the nut."
  no_nerve        | "You haven't the nerve to crowd anyone."
  not_neighbor    | "You have to be next to a bird to crowd it."
  no_scraps       | "You have no scrap to drop."
  out_of_range    | "A scrap can't be dropped there."
  nobody_tempted  | "No bird would notice the scrap. Try from another perch."
}

pub type Day {
  pub readonly tree: Tree,
  pub readonly perches: List<Perch>,
  preening: List<Size>,  // how many more turns each bird will preen
  pub readonly you: Perch,
  pub readonly tricks: Tricks,
  pub readonly turn: Size = 0,
  pub readonly cracks: Size = 0,
}
  // No two birds share a perch, and only she can land on the twig.
  claim chain.are_apart(@perches) and not @perches.has(@you) and not @perches.has(@tree.twig)
  // Nothing but a turn changes the nut.
  claim every method except [play] { @cracks == old @cracks }

pub fn Day.new(tree: Tree, take perches: List<Perch>, you: Perch, tricks: Tricks) -> Day {
  require every a in 0..perches.size {
    every b in 0..a { perches[a] != perches[b] }
  }

  require not perches.has(you) and not perches.has(tree.twig) and you != tree.twig
  claim result.cracks == 0 and result.you != result.tree.twig
  claim every turns in result.preening { turns == 0 }
  claim every bird: Bird {
    if (old perches).get(bird) is some(perch) and perch.is_near(tree.twig) {
      result.is_nut_guarded()
    }
  }

  preening = List.filled(perches.size, Size(0))
  Day { tree, perches, preening, you, tricks }
}

pub fn Day.birds(self) -> List<Bird> {
  claim every bird: Bird { result.has(bird) == (bird < @perches.size) }

  List.filled_by(@perches.size, index => Bird(index))
}

fn Day.birds_from_left(self) -> List<Bird> {
  claim every bird: Bird { result.has(bird) == (bird < @perches.size) }

  all_perches.filter_map(perch => bird_at(@perches, perch))
}

pub fn Day.is_won(self) -> Bool {
  claim result == (@cracks >= 3)

  @cracks >= cracks_needed
}

pub fn Day.is_over(self) -> Bool { @is_won() or @turn >= turns_in_day }

// A bird that has moved stops to preen, and has eyes for nothing else until it's done.
pub fn Day.preening_left(self, bird: Bird) -> Size { @preening[bird] }

pub fn Day.is_alert(self, bird: Bird) -> Bool { @preening[bird] == 0 }

// She and each bird are on the same perches, and each has as long to preen.
pub fn Day.is_arranged_like(self, other: Day) -> Bool {
  @you == other.you and @perches == other.perches and @preening == other.preening
}

pub fn Day.is_watching_nut(self, bird: Bird) -> Bool {
  @is_alert(bird) and @perches[bird].is_near(@tree.twig)
}

// A turn is quiet if there are none of these.
pub fn Day.watchers(self) -> List<Bird> {
  claim every bird: Bird { result.has(bird) == @is_alert_near(bird, @tree.twig) }

  @birds().filter(bird => @is_watching_nut(bird))
}

// She ducks under any birds in her way, as far as the next free perch.
pub fn Day.sidle_target(self, direction: Direction) -> Perch? {
  claim if result is some(perch) {
    not @perches.has(perch) and steps_along(@you, direction, perch) > 0
  }

  // She passes no free perch, and is only stuck if there's none that way.
  claim every perch: Perch {
    if steps_along(@you, direction, perch) > 0 and not @perches.has(perch) {
      result is some(to) and steps_along(@you, direction, to) <= steps_along(@you, direction, perch)
    }
  }

  var perch = try @you.next(direction)
  while @perches.has(perch) { perch = try perch.next(direction) }
  perch
}

// Returns the challenger and the holder who will bicker this turn. Bickering sweeps from left to
// right through every pair of neighbors, and they change roles with each sweep.
pub fn Day.next_quarrel(self) -> (Bird, Bird)? {
  claim match result {
    some((bird, other)) => @may_bicker(bird, other)
    none => every bird: Bird {
      every other: Bird { not @may_bicker(bird, other) }
    }
  }

  birds = @birds_from_left().filter(bird => @is_alert(bird))
  var pairs = List<(Bird, Bird)>()
  for index, bird in birds {
    invariant every pair in pairs { @may_bicker(pair.0, pair.1) }
    invariant if pairs.is_empty() {
      every a in 0..index {
        every b in a + 1..birds.size { not @may_bicker(birds[a], birds[b]) }
      }
    }

    for other in birds[index + 1..] {
      if @perches[bird].is_near(@perches[other]) { pairs.push((bird, other)) }
    }
  }

  if pairs.is_empty() { return none }
  (left, right) = pairs[@turn % pairs.size]
  if @turn / pairs.size % 2 == 0 { (left, right) } else { (right, left) }
}

// A scrap can go on any other perch that she can see, unless that's above her or is the twig.
fn Day.can_drop_on(self, perch: Perch) -> Bool {
  @you.can_see(perch) and perch.branch >= @you.branch and perch != @you and perch != @tree.twig
}

// Returns the birds that would try for a scrap. The one on the poorest perch is the hungriest, and
// goes first.
fn Day.tempted_by(self, scrap: Perch) -> List<Bird> {
  claim every bird: Bird { result.has(bird) == @is_alert_near(bird, scrap) }
  claim every turn in 1..result.size {
    @tree.comfort(@perches[result[turn - 1]]) <= @tree.comfort(@perches[result[turn]])
  }

  neighbors = @birds().filter(bird => @is_alert(bird) and @perches[bird].is_near(scrap))
  neighbors.sorted_by(bird => @tree.comfort(@perches[bird]))
}

pub fn Day.refusal(self, action: Action) -> Refusal? {
  claim (result is none) == @allows(action)

  if @is_over() { return :day_over }

  match action {
    :wait => none
    :sidle(direction) => if @sidle_target(direction) is none { :no_room } else { none }
    :crack => if @you != @tree.twig { :not_at_nut } else { none }
    :crowd(_) if @tricks.crowds == 0 => :no_nerve
    :crowd(bird) if @perches.get(bird) is some(perch) and @you.is_near(perch) => none
    :crowd(_) => :not_neighbor
    :drop_scrap(_) if @tricks.scraps == 0 => :no_scraps
    :drop_scrap(perch) if not @can_drop_on(perch) => :out_of_range
    :drop_scrap(perch) => if @tempted_by(perch).is_empty() { :nobody_tempted } else { none }
  }
}

pub fn Day.possible_crowds(self) -> List<Action> {
  crowds = @birds_from_left().map(bird => Action.crowd(bird))
  crowds.filter(action => @refusal(action) is none)
}

pub fn Day.possible_scraps(self) -> List<Action> {
  all_perches.map(perch => Action.drop_scrap(perch)).filter(action => @refusal(action) is none)
}

pub fn Day.play(edit self, order: PeckingOrder, action: Action) -> Turn {
  claim fails == ((old self).refusal(action) is not none)
  claim if fails { identical(self, old self) }
  claim @perches.size == old @perches.size and @tree == old @tree
  claim if succeeds { result.seen_from == (old self).viewpoint(action) }

  // Each action takes one turn, and a trick uses up one of its own kind.
  claim if succeeds {
    @turn == old @turn + 1
      and @tricks.crowds == old @tricks.crowds - (if action is :crowd(_) { 1 } else { 0 })
      and @tricks.scraps == old @tricks.scraps - (if action is :drop_scrap(_) { 1 } else { 0 })
  }

  // Birds move only by the turn's hops. It lists each challenge that was made, and no other.
  claim if succeeds {
    chain.are_moved_by(old @perches, @perches, hops_in(result.events))
  }

  claim if succeeds { (old self).leads_to(order, action, result.events) }

  // No squabble goes against the pecking order.
  claim if succeeds { order.explains_all(squabbles_in(result.events)) }

  // The log tells of every try for a scrap, so they all have to be in sight.
  claim if succeeds {
    every loss in begging_in(result.events) { result.seen_from.can_see(loss.perch) }
  }

  // Only cracking gets her further into the nut, and anything else loses her grip on it.
  claim if succeeds {
    @cracks == if action is :crack and @you == @tree.twig { old @cracks + 1 } else { 0 }
  }

  // She's never left on the twig, where she could crack, while a bird beside it is alert.
  claim if @cracks > old @cracks { old @you == @tree.twig }
  claim if succeeds and @you == @tree.twig and @cracks < 3 {
    every bird, perch in @perches { not perch.is_near(@tree.twig) or @preening.get(bird) != 0 }
  }

  // She can always crack from the twig before dusk, and a third crack opens the nut.
  claim if action is :crack and old @you == @tree.twig and old @turn < 60 and old @cracks < 3 {
    succeeds and (old @cracks < 2 or @cracks == 3)
  }

  // She keeps her perch unless a bird takes it, or it's the twig and the nut is watched.
  claim if succeeds and @you != result.seen_from {
    (@perches.has(result.seen_from) or (result.seen_from == @tree.twig and @is_nut_watched()))
      and @tree.is_refuge(result.seen_from, @perches, @you)
  }

  // A bird preens for six turns after it hops, and for no other reason.
  claim if succeeds { is_a_turn_later(old @preening, @preening, result.events) }

  // Only a trick gets the watchers away from the nut.
  claim if (old self).is_nut_guarded() and action is :wait | :sidle(_) | :crack {
    @is_nut_guarded()
  }

  if @refusal(action) is some(reason) { fail reason }

  @cracks = if action is :crack { @cracks + 1 } else { 0 }
  if action is :sidle(direction) {
    @you = @sidle_target(direction) else panic("that would be refused")
  }

  seen_from = @you
  var events = match action {
    :wait | :sidle(_) => @bicker(order)
    :crack => @bicker(order) + [:cracked(@cracks)]
    :crowd(bird) => @crowd(order, bird)
    :drop_scrap(perch) => @drop_scrap(order, perch)
  }

  prove @you == seen_from
    or (@perches.has(seen_from) and @tree.is_refuge(seen_from, @perches, @you))
  prove @you == seen_from or @you != @tree.twig
  prove every loss in begging_in(events) { seen_from.can_see(loss.perch) }
  @pass_time(events)
  if @you == @tree.twig and not @is_won() and @watchers().first() is some(watcher) {
    @you = @tree.refuge(@you, @perches)
    @cracks = 0
    events.push(:chased(watcher, @you))
    prove @is_alert_near(watcher, @tree.twig)
    prove @is_nut_watched()
  }

  Turn { events, seen_from }
}

fn Day.bicker(self, order: PeckingOrder) -> List<Event> {
  claim is_bickering(order, @perches, @next_quarrel(), result) and begging_in(result).is_empty()

  (challenger, holder) = @next_quarrel() else return []
  [:bickered(order.squabble(@perches, challenger, holder))]
}

fn Day.crowd(edit self, order: PeckingOrder, bird: Bird) -> List<Event> {
  claim is_crowding(@tree, order, old @perches, bird, result) and begging_in(result).is_empty()
  claim order.explains_all(squabbles_in(result))
  claim chain.are_moved_by(old @perches, @perches, hops_in(result))

  @tricks.crowds -= 1
  hops = chain.displace(@tree, order, edit @perches, bird)
  bump = give_way(@tree, @perches, edit @you)
  proof trick_reads_back(:crowded(bird), [], hops, bump)
  [Event.crowded(bird)] + hops.map(hop => Event.hopped(hop)) + bump
}

fn Day.drop_scrap(edit self, order: PeckingOrder, perch: Perch) -> List<Event> {
  claim is_luring(@tree, order, old @perches, (old self).tempted_by(perch), perch, result)
  claim every loss in begging_in(result) { loss.perch == perch }
  claim order.explains_all(squabbles_in(result))
  claim chain.are_moved_by(old @perches, @perches, hops_in(result))

  tempted = @tempted_by(perch)
  @tricks.scraps -= 1
  scramble = chain.lure(@tree, order, edit @perches, tempted, perch)
  begging = scramble.lost.map(squabble => Event.begged(squabble))
  hops = scramble.hops.map(hop => Event.hopped(hop))
  bump = give_way(@tree, @perches, edit @you)
  proof trick_reads_back(:dropped(perch), scramble.lost, scramble.hops, bump)
  [Event.dropped(perch)] + begging + hops + bump
}

// She loses every argument, so a chain may end with a bird on her perch.
fn give_way(tree: Tree, perches: [Perch], edit you: Perch) -> List<Event> {
  claim not perches.has(you)
  claim you == old you or (perches.has(old you) and tree.is_refuge(old you, perches, you))
  claim result is [] | [:bumped(_, _)]

  bird = bird_at(perches, you) else return []
  you = tree.refuge(you, perches)
  [:bumped(bird, you)]
}

fn Day.pass_time(edit self, events: [Event]) {
  claim identical(self, Day { ..old self, turn: @turn, preening: @preening })
  claim @turn == old @turn + 1 and is_a_turn_later(old @preening, @preening, events)

  @turn += 1
  for edit turns in @preening {
    if turns > 0 { turns -= 1 }
  }

  for event in events {
    if event is :hopped(hop) { @preening[hop.bird] = preening_turns }
  }
}
