// The rules of a chain, as the claims state them.
part of chain

// No two birds share a perch.
pub spec fn are_apart(perches: [Perch]) -> Bool {
  every a in 0..perches.size {
    every b in 0..perches.size { a == b or perches[a] != perches[b] }
  }
}

// The same, but for one bird, which has been ousted and hasn't landed yet.
spec fn are_apart_but(perches: [Perch], bird: Bird) -> Bool {
  every a in 0..perches.size {
    every b in 0..perches.size { a == b or a == bird or b == bird or perches[a] != perches[b] }
  }
}

// The hop ousts the bird that's in its way, if there is one, and no other.
spec fn makes_room(perches: [Perch], hop: Hop) -> Bool {
  match hop.ousted() {
    some(holder) => holder != hop.bird and perches.get(holder) == hop.to
    none => not perches.has(hop.to)
  }
}

spec fn is_winnable(order: PeckingOrder, perches: [Perch], bird: Bird, at: Perch) -> Bool {
  index = perches.find(at) else return true
  holder = Bird.of(index) else return false
  flock.outweighs(order, perches, bird, holder, at)
}

// The bird can win `to`, and no nearby perch that it can win is better. It goes further only if it
// can win none of those, and then to the best of the closest free perches.
spec fn is_best_choice(
  tree: Tree,
  order: PeckingOrder,
  perches: [Perch],
  bird: Bird,
  to: Perch,
) -> Bool {
  from = perches.get(bird) else return false
  to != tree.twig
    and is_winnable(order, perches, bird, to)
    and (from.is_near(to) or tree.is_refuge(from, perches, to))
    and every perch in all_perches {
      if from.is_near(perch) and perch != tree.twig and is_winnable(order, perches, bird, perch) {
        from.is_near(to) and tree.comfort(to) >= tree.comfort(perch)
      }
    }
}

// The squabble that a bird has if it tries for the perch `at`.
spec fn contest(order: PeckingOrder, perches: [Perch], bird: Bird, at: Perch) -> Squabble? {
  holder = try Bird.of(try perches.find(at))
  flock.ruling(order, perches, bird, holder, at)
}

// A bird tries each nearby perch that's better than the one it takes, or all of them if it takes
// none.
spec fn is_tried_first(tree: Tree, from: Perch, to: Perch, perch: Perch) -> Bool {
  from.is_near(perch)
    and perch != tree.twig
    and (not from.is_near(to) or tree.comfort(perch) > tree.comfort(to))
}

// The hop lists a loss for each perch that its bird challenged for first, and no other.
spec fn lists_its_losses(tree: Tree, order: PeckingOrder, perches: [Perch], hop: Hop) -> Bool {
  from = perches.get(hop.bird) else return false
  are_real = every loss in hop.lost {
    is_tried_first(tree, from, hop.to, loss.perch)
      and contest(order, perches, hop.bird, loss.perch) == loss
      and not loss.outcome.challenger_won
  }

  are_real and every perch in all_perches {
    if is_tried_first(tree, from, hop.to, perch)
        and contest(order, perches, hop.bird, perch) is some(loss) {
      hop.lost.has(loss)
    }
  }
}

// The hop is the one that the rules give a displaced bird, with the challenges that it makes.
spec fn is_due(tree: Tree, order: PeckingOrder, perches: [Perch], hop: Hop) -> Bool {
  opaque
  is_best_choice(tree, order, perches, hop.bird, hop.to)
    and hop.won == contest(order, perches, hop.bird, hop.to)
    and lists_its_losses(tree, order, perches, hop)
}

// The bird challenges nobody, and goes to the best of the closest free perches.
spec fn gives_up(tree: Tree, perches: [Perch], hop: Hop) -> Bool {
  opaque
  from = perches.get(hop.bird) else return false
  tree.is_refuge(from, perches, hop.to) and hop.lost.is_empty() and hop.won is none
}

spec fn perches_after(start: [Perch], hops: [Hop]) -> [Perch] {
  claim result.size == start.size

  last = hops.last() else return start
  before = perches_after(start, hops[..hops.size - 1])
  if last.bird < before.size { before.with_item_at(last.bird, last.to) } else { before }
}

// Each hop after the first is made by the bird that was just ousted, and is due to it with the
// flock as the earlier hops left it. After 100 hops, a bird gives up instead.
spec fn are_linked(tree: Tree, order: PeckingOrder, start: [Perch], hops: [Hop]) -> Bool {
  if hops.size <= 1 { return true }

  (earlier, hop) = (hops[..hops.size - 1], hops[hops.size - 1])
  perches = perches_after(start, earlier)
  are_linked(tree, order, start, earlier)
    and hops[hops.size - 2].ousted() == hop.bird
    and if earlier.size < 100 {
      is_due(tree, order, perches, hop)
    } else {
      gives_up(tree, perches, hop)
    }
}

// A whole chain goes on until a hop ousts nobody.
spec fn is_chain(tree: Tree, order: PeckingOrder, start: [Perch], hops: [Hop]) -> Bool {
  hops.last() is some(last) and last.won is none and are_linked(tree, order, start, hops)
}

// The chain that follows when `bird` has to leave its perch.
pub spec fn is_displacement(
  tree: Tree,
  order: PeckingOrder,
  start: [Perch],
  bird: Bird,
  hops: [Hop],
) -> Bool {
  hops.first() is some(first)
    and first.bird == bird
    and is_due(tree, order, start, first)
    and is_chain(tree, order, start, hops)
}

// The tempted birds each lose a challenge for `to`, until one can win it and starts a chain.
pub spec fn is_scramble(
  tree: Tree,
  order: PeckingOrder,
  start: [Perch],
  tempted: [Bird],
  to: Perch,
  lost: [Squabble],
  hops: [Hop],
) -> Bool {
  are_real = every turn, loss in lost {
    tempted.get(turn) is some(bird)
      and contest(order, start, bird, to) == loss
      and not loss.outcome.challenger_won
  }

  first = hops.first() else return are_real and lost.size == tempted.size
  are_real
    and tempted.get(lost.size) == first.bird
    and is_winnable(order, start, first.bird, to)
    and first == Hop { bird: first.bird, to, won: contest(order, start, first.bird, to) }
    and is_chain(tree, order, start, hops)
}

// Each bird that hops ends on the perch that its last hop names, and every other bird stays put.
pub spec fn are_moved_by(start: [Perch], end: [Perch], hops: [Hop]) -> Bool {
  end == perches_after(start, hops) and every bird, perch in start {
    end.get(bird) == perch or any hop in hops { hop.bird == bird }
  }
}

// Every challenge of a chain, lost or won, in the order that they were made.
pub spec fn challenges_in(hops: [Hop]) -> [Squabble] {
  hops.flat_map(hop => if hop.won is some(won) { hop.lost + [won] } else { hop.lost })
}
