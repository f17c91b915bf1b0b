// A chain of displacements: one bird moves and ousts another, which ousts a third, and so on.
part chain_spec

import ./flock { Bird, PeckingOrder, Squabble, bird_at }
import ./tree { Perch, Tree, all_perches }

// A bird can be ousted more than once, and mates can undo one another's wins. No chain is known to
// go round in a circle, but one that did would be stopped after this many hops.
const max_hops = 100

// One link of a chain.
pub data Hop {
  bird: Bird,
  to: Perch,
  lost: List<Squabble> = [],  // for the better perches that it tried first
  won: Squabble? = none,      // This is none if the perch was free.
}

pub fn Hop.ousted(self) -> Bird? { @won?.outcome.holder.bird }

fn can_win(order: PeckingOrder, perches: [Perch], bird: Bird, at: Perch) -> Bool {
  claim result == is_winnable(order, perches, bird, at)

  holder = bird_at(perches, at) else return true
  order.squabble(perches, bird, holder).outcome.challenger_won
}

// Decides where a displaced bird goes.
fn next_hop(tree: Tree, order: PeckingOrder, perches: [Perch], bird: Bird) -> Hop {
  claim result.bird == bird and result.to != tree.twig and makes_room(perches, result)
  claim is_due(tree, order, perches, result)
  claim order.explains_all(challenges_in([result]))

  from = perches[bird]
  nearby = all_perches.filter(perch => from.is_near(perch) and perch != tree.twig)
  winnable = nearby.filter(perch => can_win(order, perches, bird, perch))
  best = winnable.max_by(perch => tree.comfort(perch))
  to = best else tree.refuge(from, perches)
  prove every perch in winnable { is_winnable(order, perches, bird, perch) }
  prove if best is none { perches.find(to) is none } else { winnable.has(to) }
  prove is_best_choice(tree, order, perches, bird, to)

  lost = losses_before(tree, order, perches, bird, nearby, to)
  Hop { bird, to, lost, won: challenge(order, perches, bird, to) }
}

// Returns the challenges that a bird makes, best perch first, before it settles for `to`.
fn losses_before(
  tree: Tree,
  order: PeckingOrder,
  perches: [Perch],
  bird: Bird,
  nearby: [Perch],
  to: Perch,
) -> List<Squabble> {
  proved require is_best_choice(tree, order, perches, bird, to)
  proved require nearby
    == all_perches.filter(perch => perches[bird].is_near(perch) and perch != tree.twig)
  claim lists_its_losses(tree, order, perches, Hop { bird, to, lost: result })

  from = perches[bird]
  better = nearby.filter(perch => not from.is_near(to) or tree.comfort(perch) > tree.comfort(to))
  tried = better.sorted_by(perch => -tree.comfort(perch))
  prove every perch in tried {
    is_tried_first(tree, from, to, perch) and not is_winnable(order, perches, bird, perch)
  }

  prove every perch in all_perches {
    if is_tried_first(tree, from, to, perch) { tried.has(perch) }
  }

  tried.filter_map(perch => challenge(order, perches, bird, perch))
}

// Returns none if the perch is free.
fn challenge(order: PeckingOrder, perches: [Perch], bird: Bird, at: Perch) -> Squabble? {
  claim result == contest(order, perches, bird, at)

  holder = try bird_at(perches, at)
  order.squabble(perches, bird, holder)
}

// Ends a chain, by sending its ousted bird to a free perch.
fn give_up(tree: Tree, perches: [Perch], bird: Bird) -> Hop {
  claim gives_up(tree, perches, result)

  Hop { bird, to: tree.refuge(perches[bird], perches) }
}

// Makes the first hop, and all those that follow from it.
fn follow(
  tree: Tree,
  order: PeckingOrder,
  edit perches: List<Perch>,
  take first: Hop,
) -> List<Hop> {
  proved require are_apart(perches) and not perches.has(tree.twig)
  proved require makes_room(perches, first) and first.to != tree.twig
  proved require order.explains_all(challenges_in([first]))
  claim perches.size == old perches.size and are_apart(perches) and not perches.has(tree.twig)
  claim result.first() == old first and is_chain(tree, order, old perches, result)
  claim are_moved_by(old perches, perches, result)
  claim order.explains_all(challenges_in(result))
  claim terminates

  var hops = List<Hop>(), hop = first
  loop {
    invariant are_apart_but(perches, hop.bird) and makes_room(perches, hop)
    invariant not perches.has(tree.twig) and hop.to != tree.twig  // The twig bears only her.
    invariant are_moved_by(old perches, perches, hops)

    // The hops so far, with the next one, follow the rules. Each brings the limit closer.
    invariant are_linked(tree, order, old perches, hops + [hop]) and (hops + [hop])[0] == old first
    invariant hops.size < max_hops or (hops.size == max_hops and hop.won is none)
    decreases max_hops - hops.size

    perches[hop.bird] = hop.to
    hops.push(hop)
    ousted = hop.ousted() else return hops
    hop = if hops.size < max_hops {
      next_hop(tree, order, perches, ousted)
    } else {
      give_up(tree, perches, ousted)
    }
  }
}

// Makes a bird leave its perch.
pub fn displace(
  tree: Tree,
  order: PeckingOrder,
  edit perches: List<Perch>,
  bird: Bird,
) -> List<Hop> {
  proved require are_apart(perches) and not perches.has(tree.twig)
  claim perches.size == old perches.size and are_apart(perches) and not perches.has(tree.twig)
  claim is_displacement(tree, order, old perches, bird, result)
  claim are_moved_by(old perches, perches, result)
  claim order.explains_all(challenges_in(result))

  first = next_hop(tree, order, perches, bird)
  follow(tree, order, edit perches, first)
}

// What came of a scrap: the challenges for it that failed, and then the chain, if one succeeded.
pub data Scramble { lost: List<Squabble>, hops: List<Hop> }

// The tempted birds try for the perch in turn, and the first that can win it moves there.
pub fn lure(
  tree: Tree,
  order: PeckingOrder,
  edit perches: List<Perch>,
  tempted: [Bird],
  to: Perch,
) -> Scramble {
  proved require are_apart(perches) and not perches.has(tree.twig)
  require to != tree.twig
  claim perches.size == old perches.size and are_apart(perches) and not perches.has(tree.twig)
  claim is_scramble(tree, order, old perches, tempted, to, result.lost, result.hops)
  claim are_moved_by(old perches, perches, result.hops)
  claim order.explains_all(result.lost) and order.explains_all(challenges_in(result.hops))

  winner = tempted.find_where(bird => can_win(order, perches, bird, to))
  losers = tempted[..(winner else tempted.size)]
  lost = losers.filter_map(bird => challenge(order, perches, bird, to))
  prove every bird in losers {
    contest(order, perches, bird, to) is some(loss) and not loss.outcome.challenger_won
  }

  prove lost.size == losers.size
  index = winner else return Scramble { lost, hops: [] }

  bird = tempted[index]
  first = Hop { bird, to, won: challenge(order, perches, bird, to) }
  Scramble { lost, hops: follow(tree, order, edit perches, first) }
}
