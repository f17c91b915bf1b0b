// The birds, their pecking order, and how a squabble is decided.
import ./tree { Perch }

const max_birds = 10

// A flock of n birds is numbered from 0 to n - 1, so a list of perches says where each one sits.
// The smallest macaw has no number, as she has no rank.
pub type Bird = Int where 0 <= it < max_birds

const names: List<Text> = ["Ada", "Bix", "Cal", "Dot", "Eko", "Flo", "Gus", "Hob", "Ivy", "Jet"]

pub fn name(bird: Bird) -> Text { names[bird] }

pub fn bird_at(perches: [Perch], perch: Perch) -> Bird? { Bird(try perches.find(perch)) }

// This is either the truth about a flock, or the player's guess at it.
pub data PeckingOrder {
  ladder: List<Bird>,  // The top bird comes first.
  pairs: List<(Bird, Bird)> = [],
}

// The bottom bird has rank 1.
pub fn PeckingOrder.rank(self, bird: Bird) -> Int {
  @ladder.size - (@ladder.find(bird) else panic("every bird of a flock is on its ladder"))
}

pub spec fn PeckingOrder.are_mates(self, bird: Bird, other: Bird) -> Bool {
  @pairs.has((bird, other)) or @pairs.has((other, bird))
}

pub fn PeckingOrder.mate(self, bird: Bird) -> Bird? {
  claim match result {
    some(mate) => @are_mates(bird, mate)
    none => every other: Bird { not @are_mates(bird, other) }
  }

  (first, second) = try @pairs.first_where(pair => pair.0 == bird or pair.1 == bird)
  if first == bird { second } else { first }
}

// The ladder has each of the flock's birds once, and no bird is in two pairs or is its own mate.
pub spec fn PeckingOrder.is_for_flock_of(self, count: Int) -> Bool {
  has_one_rank_each = @ladder.size == count and every rung, bird in @ladder {
    bird < count and every above in 0..rung { @ladder[above] != bird }
  }

  has_one_rank_each and every a, one in @pairs {
    every b, other in @pairs {
      one.0 != other.1 and (a == b or (one.0 != other.0 and one.1 != other.1))
    }
  }
}

// One side of a squabble: a bird, and its mate if that backed it up.
pub data Side { bird: Bird, ally: Bird? = none }

// A pair is the same side whichever mate leads it.
fn Side.is_same_as(self, other: Side) -> Bool {
  self == other or (@ally == other.bird and other.ally == @bird)
}

// This is all that an onlooker learns from a squabble.
pub data Outcome { challenger: Side, holder: Side, challenger_won: Bool }

pub data Squabble { perch: Perch, outcome: Outcome }

pub fn Outcome.winner(self) -> Side {
  if @challenger_won { @challenger } else { @holder }
}

pub fn Outcome.loser(self) -> Side {
  if @challenger_won { @holder } else { @challenger }
}

// No two birds have the same rank, so a tie takes an ally on one side or the other.
pub fn Outcome.may_be_tie(self) -> Bool {
  not @challenger_won and (@challenger.ally is not none or @holder.ally is not none)
}

// This result shows who wins the other's squabble. A clear win would go the same way if the other
// side had started it.
pub fn Outcome.settles(self, other: Outcome) -> Bool {
  is_same = @challenger.is_same_as(other.challenger) and @holder.is_same_as(other.holder)
  is_reversed = @challenger.is_same_as(other.holder) and @holder.is_same_as(other.challenger)
  is_same or (is_reversed and not @may_be_tie())
}

pub fn Outcome.implies(self, other: Outcome) -> Bool {
  @settles(other) and @winner().is_same_as(other.winner())
}

fn PeckingOrder.strength(self, side: Side) -> Int {
  @rank(side.bird) + if side.ally is some(ally) { @rank(ally) } else { 0 }
}

// A tie goes to the bird that holds the perch.
pub fn PeckingOrder.beats(self, challenger: Side, holder: Side) -> Bool {
  @strength(challenger) > @strength(holder)
}

fn PeckingOrder.side(self, perches: [Perch], bird: Bird, rival: Bird, contested: Perch) -> Side {
  if @mate(bird) is some(mate) and mate != rival and perches[mate].is_near(contested) {
    return Side { bird, ally: mate }
  }

  Side { bird }
}

// The rule for a squabble, as the claims state it.
pub spec fn outweighs(
  order: PeckingOrder,
  perches: [Perch],
  bird: Bird,
  rival: Bird,
  at: Perch,
) -> Bool {
  weight(order, backed(order, perches, bird, rival, at))
    > weight(order, backed(order, perches, rival, bird, at))
}

spec fn weight(order: PeckingOrder, side: Side) -> Int {
  height(order, side.bird) + if side.ally is some(ally) { height(order, ally) } else { 0 }
}

// A bird's mate backs it if that's within reach of the perch in dispute, and isn't the rival.
spec fn backed(order: PeckingOrder, perches: [Perch], bird: Bird, rival: Bird, at: Perch) -> Side {
  mate = order.mate(bird) else return Side { bird }
  perch = perches.get(mate) else return Side { bird }
  if mate != rival and perch.distance(at) == 1 { Side { bird, ally: mate } } else { Side { bird } }
}

spec fn height(order: PeckingOrder, bird: Bird) -> Int {
  if order.ladder.find(bird) is some(rung) { order.ladder.size - rung } else { 0 }
}

// The result agrees with this order: the stronger side won, and each ally is its bird's mate.
pub spec fn PeckingOrder.explains(self, outcome: Outcome) -> Bool {
  (attack, defense) = (outcome.challenger, outcome.holder)
  outcome.challenger_won == (weight(self, attack) > weight(self, defense))
    and (if attack.ally is some(ally) { @are_mates(attack.bird, ally) } else { true })
    and (if defense.ally is some(ally) { @are_mates(defense.bird, ally) } else { true })
}

pub spec fn PeckingOrder.explains_all(self, squabbles: [Squabble]) -> Bool {
  every squabble in squabbles { @explains(squabble.outcome) }
}

// What has to come of it when `bird` challenges `holder` for the perch `at`.
pub spec fn ruling(
  order: PeckingOrder,
  perches: [Perch],
  bird: Bird,
  holder: Bird,
  at: Perch,
) -> Squabble {
  claim order.explains(result.outcome)

  Squabble {
    perch: at,
    outcome: Outcome {
      challenger: backed(order, perches, bird, holder, at),
      holder: backed(order, perches, holder, bird, at),
      challenger_won: outweighs(order, perches, bird, holder, at),
    },
  }
}

pub fn PeckingOrder.squabble(self, perches: [Perch], challenger: Bird, holder: Bird) -> Squabble {
  // Only ranks and the mates within reach decide it, and it names exactly those mates.
  claim result == ruling(self, perches, challenger, holder, perches[holder])

  // No bird backs a stranger or its own rival, or joins in from out of reach.
  claim every side in [result.outcome.challenger, result.outcome.holder] {
    if side.ally is some(ally) {
      @are_mates(side.bird, ally) and perches[ally].is_near(result.perch)
    }
  }

  claim result.outcome.challenger.ally != holder and result.outcome.holder.ally != challenger

  // No bird beats a higher one by itself.
  claim if result.outcome.winner().ally is none {
    @rank(result.outcome.winner().bird) >= @rank(result.outcome.loser().bird)
  }

  perch = perches[holder]
  attack = @side(perches, challenger, holder, perch)
  defense = @side(perches, holder, challenger, perch)
  challenger_won = @beats(attack, defense)
  Squabble { perch, outcome: Outcome { challenger: attack, holder: defense, challenger_won } }
}

// A guess with the true ladder and mates decides each squabble as the truth does, in whatever order
// it lists the pairs.
pub proof fn a_right_guess_decides_alike(
  guess: PeckingOrder,
  truth: PeckingOrder,
  perches: [Perch],
  challenger: Bird,
  holder: Bird,
) {
  require truth.is_for_flock_of(perches.size) and guess.ladder == truth.ladder
  require every bird: Bird {
    every other: Bird { guess.are_mates(bird, other) == truth.are_mates(bird, other) }
  }

  claim every at: Perch {
    ruling(guess, perches, challenger, holder, at) == ruling(truth, perches, challenger, holder, at)
  }

  prove guess.mate(challenger) == truth.mate(challenger)
  prove guess.mate(holder) == truth.mate(holder)
}
