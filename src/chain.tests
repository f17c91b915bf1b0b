import random
import ./fixtures { ada, bix, cal, dominoes, dot, numbered, plain_order, sample_tree }

// Perches are given by their numbers in the sample tree.
fn after_displacing(bird: Bird, numbers: [Int], order: PeckingOrder) -> List<Int> {
  var perches = numbers.map(numbered)
  _ = displace(sample_tree(), order, edit perches, bird)
  perches.map(perch => sample_tree().comfort(perch))
}

test "each bird ousts the next, until one finds a free perch" {
  expect after_displacing(ada, dominoes, plain_order()) == [19, 20, 22, 23]
}

test "a bird tries the best perches first, and settles for one that it can win" {
  var perches = [17, 11, 1, 2].map(numbered)
  hop = displace(sample_tree(), plain_order(), edit perches, cal)[0]
  expect hop.lost.map(squabble => squabble.outcome.winner().bird) == [ada, bix]
  expect hop.to == numbered(2) and hop.ousted() == dot
}

test "a mate turns the chain another way" {
  expect after_displacing(bix, [17, 1, 18, 7], plain_order()) == [17, 11, 18, 7]

  paired = PeckingOrder { ..plain_order(), pairs: [(bix, cal)] }
  expect after_displacing(bix, [17, 1, 18, 7], paired) == [16, 17, 18, 7]
}

test "a bird that can win nothing nearby flies further, but never to the twig" {
  expect after_displacing(dot, [17, 11, 2, 1], plain_order()) == [17, 11, 2, 18]
}

// Cal ousts Dot from 22, and Dot ousts Bix from 23 with Ada's help. Bix outranks Cal.
test "the best perch that a bird can win may be one that has just changed hands" {
  paired = PeckingOrder { ..plain_order(), pairs: [(ada, dot)] }
  expect after_displacing(cal, [9, 23, 21, 22], paired) == [9, 22, 21, 23]
}

test "a bird that gives up takes a free perch, though it could win a better one" {
  expect give_up(sample_tree(), [1, 1, 6, 17].map(numbered), ada)
    == Hop { bird: ada, to: numbered(11) }
}

test "the hops of any chain tell what happened" (seed: u32, bird: Bird) {
  var rng = random.new(seed)
  ladder = rng.sample(List.filled_by(10, index => Bird(index)), 10)
  order = PeckingOrder { ladder, pairs: [(0, 1), (2, 3), (4, 5), (6, 7), (8, 9)] }
  start = rng.sample(all_perches.filter(perch => sample_tree().comfort(perch) > 8), 10)
  var perches = copy start, replayed = copy start
  for hop in displace(sample_tree(), order, edit perches, bird) {
    expect hop.to != replayed[hop.bird]
    expect hop.lost.all(squabble => squabble.outcome.loser().bird == hop.bird)
    tried = hop.lost.map(squabble => sample_tree().comfort(squabble.perch))
    expect tried.reversed().is_sorted() and Set.of(tried).size == tried.size
    if hop.won is some(squabble) { expect squabble.outcome.winner().bird == hop.bird }
    replayed[hop.bird] = hop.to
  }

  expect replayed == perches and Set.of(perches).size == 10
}
