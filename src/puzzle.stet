// Makes a tree and its flock from a seed, by drawing them at random until one is a good puzzle.
import random { Rng }
import ./day { Action, Day, Event, Tricks, Turn }
import ./flock { Bird, PeckingOrder }
import ./notebook { Notebook }
import ./solver
import ./tree { Perch, Tree, all_perches, branch_count, spot_count }

// `chain` is the fewest birds that the winning chain may move.
pub table Stage | title: Str | birds: Size | watchers: Size | pairs: Size | crowds: Size
    | scraps: Size | chain: Size {
  palm       | "Palm"       | 5  | 3 | 0 | 1 | 0 | 4
  cashew     | "Cashew"     | 6  | 3 | 0 | 0 | 1 | 4
  almendro   | "Almendro"   | 8  | 4 | 2 | 1 | 0 | 5
  sapucaia   | "Sapucaia"   | 9  | 6 | 2 | 1 | 1 | 4
  brazil_nut | "Brazil nut" | 10 | 7 | 3 | 1 | 1 | 5
}

const last_tree = 4_294_967_295

pub type TreeNumber = Int where 1 <= it <= last_tree

// The forest has no end, since its last tree leads back to the first.
pub fn tree_after(number: TreeNumber) -> TreeNumber { number % last_tree + 1 }

// The trees after the last stage are all of its kind.
pub fn stage_of(number: TreeNumber) -> Stage { Stage.all[min(number, Stage.all.size) - 1] }

// With more first tricks than this that lead to a win, guessing would do as well as watching.
const max_winning_openings = 2

pub data Puzzle { dawn: Day, order: PeckingOrder, solution: List<Action> }

// The ladder that she starts with foretells none of these wins, whichever of the true pairs she has
// seen.
spec fn all_need_sorting(dawn: Day, truth: PeckingOrder, wins: [solver.Line]) -> Bool {
  every seen: List<(Bird, Bird)> {
    guess = PeckingOrder { ladder: dawn.birds(), pairs: truth.pairs.filter(pair => seen.has(pair)) }
    every win in wins {
      not solver.ever_leaves_nut_unwatched(dawn, guess, win.actions)
    }
  }
}

pub fn generate(seed: u32, number: TreeNumber) -> Puzzle {
  claim solver.is_winning(result.dawn, result.order, result.solution)
  claim result.dawn.is_nut_guarded()
  claim result.order.is_for_flock_of(result.dawn.perches.size)

  // No series of actions wins without a trick, however long it is.
  claim every actions: List<Action> {
    if solver.is_winning(result.dawn, result.order, actions) { solver.has_trick(actions) }
  }

  claim all_need_sorting(result.dawn, result.order, solver.wins(result.dawn, result.order))

  stage = stage_of(number)
  var rng = random.stream(seed, number)
  loop {
    dawn = random_dawn(stage, edit rng)
    order = random_order(stage, dawn, edit rng)
    solution = good_solution(stage, dawn, order) else continue
    if solver.is_winning(dawn, order, solution) { return Puzzle { dawn, order, solution } }
  }
}

// Returns the shortest win, or none if there's no win or the tree is a poor puzzle.
fn good_solution(stage: Stage, dawn: Day, order: PeckingOrder) -> List<Action>? {
  claim if result is not none { all_need_sorting(dawn, order, solver.wins(dawn, order)) }

  wins = solver.wins(dawn, order)
  shortest = (try wins.min_by(win => win.actions.size)).actions
  is_poor = has_a_shortcut(stage, wins)
    or has_too_many_openings(wins)
    or is_foretold_by_a_lazy_guess(dawn, order, wins)
    or hangs_on_hidden_mates(dawn, order, shortest)
    or can_get_stranded(dawn, order)
  if is_poor { none } else { shortest }
}

// Some win has shorter chains than the stage calls for, or a trick to spare.
fn has_a_shortcut(stage: Stage, wins: [solver.Line]) -> Bool {
  wins.any(win => win.longest_chain < stage.chain or win.day.tricks != Tricks {})
}

fn has_too_many_openings(wins: [solver.Line]) -> Bool {
  Set.of(wins.filter_map(win => first_trick(win.actions))).size > max_winning_openings
}

fn is_foretold_by_a_lazy_guess(dawn: Day, truth: PeckingOrder, wins: [solver.Line]) -> Bool {
  claim result or all_need_sorting(dawn, truth, wins)

  for guess in lazy_guesses(dawn, truth) {
    if wins.any(win => solver.ever_leaves_nut_unwatched(dawn, guess, win.actions)) { return true }
  }

  false
}

fn hangs_on_hidden_mates(dawn: Day, truth: PeckingOrder, solution: [Action]) -> Bool {
  not solver.is_winning(dawn, learnable_order(dawn, truth), solution)
}

// Returns the true order, less any mates that she could never catch backing each other as the flock
// bickers.
fn learnable_order(dawn: Day, truth: PeckingOrder) -> PeckingOrder {
  var events = List<Event>()
  for bird in dawn.birds() {
    for other in dawn.birds() {
      if dawn.perches[bird].is_near(dawn.perches[other]) {
        events.push(:bickered(truth.squabble(dawn.perches, bird, other)))
      }
    }
  }

  var notes = Notebook.new(truth.ladder)
  for later in solver.strolls(dawn, truth) {
    notes.record(Turn { events: copy events, seen_from: later.you })
  }

  notes.guess()
}

// Being chased from the twig is a one-way trip, and birds may wall off the way back.
fn can_get_stranded(dawn: Day, order: PeckingOrder) -> Bool {
  solver.strolls(dawn, order)
    .any(later => solver.strolls(later, order).all(back => back.you != dawn.you))
}

// Returns what a player would believe who left the ladder as she found it, or missed the mates.
fn lazy_guesses(dawn: Day, truth: PeckingOrder) -> List<PeckingOrder> {
  claim every seen: List<(Bird, Bird)> {
    pairs = truth.pairs.filter(pair => seen.has(pair))
    result.has(PeckingOrder { ladder: dawn.birds(), pairs })
  }

  ladder = dawn.birds()
  unsorted = subsets(truth.pairs).map(pairs => PeckingOrder { ladder, pairs })
  if truth.pairs.is_empty() { unsorted } else { unsorted + [PeckingOrder { ladder: truth.ladder }] }
}

// She may have seen any of the pairs, from none to all.
fn subsets(pairs: [(Bird, Bird)]) -> List<List<(Bird, Bird)>> {
  claim every seen: List<(Bird, Bird)> { result.has(pairs.filter(pair => seen.has(pair))) }

  last = pairs.last() else return [[]]
  without_last = subsets(pairs[..pairs.size - 1])
  without_last + without_last.map(others => others + [last])
}

pub fn first_trick(actions: [Action]) -> Action? {
  actions.first_where(action => action.is_trick())
}

// The better perches tend to be closer to the nut, so chains tend to run through its watchers.
fn random_tree(edit rng: Rng) -> Tree {
  twig = Perch { branch: rng.between(1, branch_count - 2), spot: rng.between(1, spot_count - 2) }
  perches = all_perches.filter(perch => perch != twig)
  scored = perches.map(perch => (perch, rng.below(100) - 50 * twig.distance(perch)))

  var comforts = [[u8(0); spot_count]; branch_count]
  for index, (perch, _) in scored.sorted_by(entry => entry.1) {
    comforts[perch.branch][perch.spot] = u8(index + 1)
  }

  Tree { comforts, twig }
}

fn random_dawn(stage: Stage, edit rng: Rng) -> Day {
  claim result.is_nut_guarded() and result.perches.size == stage.birds

  home = random_tree(edit rng)
  var perches = rng.sample(all_perches.filter(perch => perch.is_near(home.twig)), stage.watchers)
  prove perches.size > 0 by { has_a_neighbor(home.twig) }

  // Each of the others, and last of all the player, sits beside another bird if there's room.
  while perches.size <= stage.birds {
    invariant 0 < perches.size <= stage.birds + 1 and perches[0].is_near(home.twig)

    var free = all_perches.filter(perch => perch.distance(home.twig) > 1 and not perches.has(perch))
    rng.shuffle(edit free)
    beside_a_bird = free.first_where(perch => perches.any(other => other.is_near(perch)))
    perches.push(beside_a_bird else free[0])
  }

  you = perches.remove(stage.birds)
  spec post = perches[0]
  rng.shuffle(edit perches)
  prove perches.find(post) is some(watcher) and perches.get(Bird(watcher)) == post
  Day.new(home, perches, you, Tricks { crowds: stage.crowds, scraps: stage.scraps })
}

proof fn has_a_neighbor(twig: Perch) {
  claim any perch in all_perches { perch.is_near(twig) }
}

fn random_order(stage: Stage, dawn: Day, edit rng: Rng) -> PeckingOrder {
  proved require dawn.perches.size == stage.birds
  claim result.is_for_flock_of(dawn.perches.size)

  mated = rng.sample(dawn.birds(), 2 * stage.pairs)
  prove every a in 0..mated.size {
    every b in 0..a { mated[a] != mated[b] }
  }

  PeckingOrder {
    ladder: rng.sample(dawn.birds(), stage.birds),
    pairs: List.filled_by(stage.pairs, pair => (mated[2 * pair], mated[2 * pair + 1])),
  }
}
