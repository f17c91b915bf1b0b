// The rules of a turn, as the claims state them.
part of day

spec fn Day.is_alert_near(self, bird: Bird, at: Perch) -> Bool {
  @preening.get(bird) == 0 and @perches.get(bird) is some(perch) and perch.is_near(at)
}

spec fn Day.may_bicker(self, bird: Bird, other: Bird) -> Bool {
  @preening.get(other) == 0 and @perches.get(other) is some(perch) and @is_alert_near(bird, perch)
}

pub spec fn Day.is_nut_watched(self) -> Bool {
  any bird: Bird { @is_alert_near(bird, @tree.twig) }
}

// The nut is whole, she isn't at it, and a bird would chase her off if she were.
pub spec fn Day.is_nut_guarded(self) -> Bool {
  @cracks == 0 and @you != @tree.twig and @is_nut_watched()
}

// How far `to` lies in this direction. That's 0 or less if it lies another way.
spec fn steps_along(from: Perch, direction: Direction, to: Perch) -> Int {
  match direction {
    :up if to.spot == from.spot => from.branch - to.branch
    :down if to.spot == from.spot => to.branch - from.branch
    :left if to.branch == from.branch => from.spot - to.spot
    :right if to.branch == from.branch => to.spot - from.spot
    else => 0
  }
}

// What she may do, until dusk falls or the nut is open.
spec fn Day.allows(self, action: Action) -> Bool {
  @turn < 60 and @cracks < 3 and match action {
    :wait => true
    :sidle(direction) => any perch: Perch {
      steps_along(@you, direction, perch) > 0 and not @perches.has(perch)
    }
    :crack => @you == @tree.twig
    :crowd(bird) => @tricks.crowds > 0 and @perches.get(bird) is some(perch) and perch.is_near(@you)
    :drop_scrap(perch) => @tricks.scraps > 0
      and 0 <= perch.branch - @you.branch <= 1
      and -2 <= perch.spot - @you.spot <= 2
      and perch != @you
      and perch != @tree.twig
      and any bird: Bird { @is_alert_near(bird, perch) }
  }
}

spec fn hops_in(events: [Event]) -> [Hop] {
  events.filter_map(event => if event is :hopped(hop) { some(hop) } else { none })
}

spec fn is_a_turn_later(preening: [Size], later: [Size], events: [Event]) -> Bool {
  later.size == preening.size and every bird, turns in preening {
    later[bird] == if has_hop(events, bird) { 6 } else { max(turns - 1, 0) }
  }
}

spec fn has_hop(events: [Event], bird: Int) -> Bool {
  any event in events { event is :hopped(hop) and hop.bird == bird }
}

spec fn begging_in(events: [Event]) -> [Squabble] {
  events.filter_map(event => if event is :begged(loss) { some(loss) } else { none })
}

pub spec fn squabbles_in(events: [Event]) -> [Squabble] {
  events.flat_map(event => match event {
    :bickered(squabble) | :begged(squabble) => [squabble]
    :hopped(hop) => if hop.won is some(won) { hop.lost + [won] } else { hop.lost }
    else => []
  })
}

// The day that one turn leads to, or none if the action is refused.
pub fn Day.after(self, order: PeckingOrder, action: Action) -> Day? {
  var next = copy self
  _ = next.play(order, action) catch _ { return none }
  next
}

// She sees a turn from the perch that she sidles to, or else from the one that she was on.
pub spec fn Day.viewpoint(self, action: Action) -> Perch? {
  if action is :sidle(direction) { @sidle_target(direction) } else { @you }
}

// The events have the hops and the squabbles that the rules give for this action.
pub spec fn Day.leads_to(self, order: PeckingOrder, action: Action, events: [Event]) -> Bool {
  match action {
    :wait | :sidle(_) | :crack => is_bickering(order, @perches, @next_quarrel(), events)
    :crowd(bird) => is_crowding(@tree, order, @perches, bird, events)
    :drop_scrap(perch) => is_luring(@tree, order, @perches, @tempted_by(perch), perch, events)
  }
}

// Nobody moves, and the only squabble is the quarrel that was due, if there was one.
spec fn is_bickering(
  order: PeckingOrder,
  perches: [Perch],
  quarrel: (Bird, Bird)?,
  events: [Event],
) -> Bool {
  hops_in(events).is_empty() and match quarrel {
    some((bird, holder)) => perches.get(holder) is some(at)
      and squabbles_in(events) == [flock.ruling(order, perches, bird, holder, at)]
    none => squabbles_in(events).is_empty()
  }
}

// The hops are the chain that starts with `bird`, and the squabbles are its challenges.
spec fn is_crowding(
  tree: Tree,
  order: PeckingOrder,
  perches: [Perch],
  bird: Bird,
  events: [Event],
) -> Bool {
  hops = hops_in(events)
  chain.is_displacement(tree, order, perches, bird, hops)
    and squabbles_in(events) == chain.challenges_in(hops)
}

// The same for a scrap, where the failed tries for it come first.
spec fn is_luring(
  tree: Tree,
  order: PeckingOrder,
  perches: [Perch],
  tempted: [Bird],
  scrap: Perch,
  events: [Event],
) -> Bool {
  (lost, hops) = (begging_in(events), hops_in(events))
  chain.is_scramble(tree, order, perches, tempted, scrap, lost, hops)
    and squabbles_in(events) == lost + chain.challenges_in(hops)
}

// The two differ at most in squabbles that she can't see. She always knows who moves where.
pub spec fn Event.looks_like(self, other: Event, seen_from: Perch) -> Bool {
  match (self, other) {
    (:bickered(a), :bickered(b)) =>
      a == b or not (seen_from.can_see(a.perch) or seen_from.can_see(b.perch))
    (:hopped(a), :hopped(b)) => a.bird == b.bird
      and a.to == b.to
      and a.ousted() == b.ousted()
      and in_sight(a.lost, seen_from) == in_sight(b.lost, seen_from)
      and (a.won == b.won or not seen_from.can_see(a.to))
    else => self == other
  }
}

spec fn in_sight(squabbles: [Squabble], seen_from: Perch) -> [Squabble] {
  squabbles.filter(squabble => seen_from.can_see(squabble.perch))
}

// A trick's events give back the losses and the hops that they were made from.
proof fn trick_reads_back(opening: Event, lost: [Squabble], hops: [Hop], bump: [Event]) {
  require opening is :crowded(_) | :dropped(_), bump is [] | [:bumped(_, _)]

  spec begging = lost.map(squabble => Event.begged(squabble))
  spec hopping = hops.map(hop => Event.hopped(hop))
  spec events = [opening] + begging + hopping + bump
  claim hops_in(events) == hops and begging_in(events) == lost
  claim squabbles_in(events) == lost + chain.challenges_in(hops)

  losses_read_back(lost)
  hops_read_back(hops)
}

proof fn losses_read_back(lost: [Squabble]) {
  spec events = lost.map(squabble => Event.begged(squabble))
  claim hops_in(events).is_empty(), begging_in(events) == lost, squabbles_in(events) == lost
}

proof fn hops_read_back(hops: [Hop]) {
  spec events = hops.map(hop => Event.hopped(hop))
  claim hops_in(events) == hops, begging_in(events).is_empty()
  claim squabbles_in(events) == chain.challenges_in(hops)
}
