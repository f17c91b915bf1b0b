// The tree: where its perches are, how good each one is, and what can be reached or seen from it.

pub const branch_count = 4
pub const spot_count = 6

pub type Branch = Int where 0 <= it < branch_count  // counted from the top
pub type Spot = Int where 0 <= it < spot_count      // counted from the left
pub data Perch { branch: Branch, spot: Spot }

pub table Direction | branches: Int | spots: Int {
  up                | -1            | 0
  down              | 1             | 0
  left              | 0             | -1
  right             | 0             | 1
}

// Every perch, from the left of the tree to the right.
pub const all_perches: List<Perch> = List.filled_by(branch_count * spot_count, index => Perch {
  branch: index % branch_count,
  spot: index / branch_count,
})

// So a claim about all of these is about the whole tree.
claim every perch: Perch { all_perches.has(perch) }

// Returns none at the edge of the tree.
pub fn Perch.next(self, direction: Direction) -> Perch? {
  branch = try Branch.of(@branch + direction.branches)
  spot = try Spot.of(@spot + direction.spots)
  Perch { branch, spot }
}

// A diagonal step counts as one.
pub fn Perch.distance(self, other: Perch) -> Int {
  // The claims about the closest free perch rest on this one.
  claim every steps: Int {
    (result <= steps)
      == (-steps <= @branch - other.branch <= steps and -steps <= @spot - other.spot <= steps)
  }

  max((@branch - other.branch).abs(), (@spot - other.spot).abs())
}

// "Nearby" and "within reach" both mean one of the eight perches around this one.
pub fn Perch.is_near(self, other: Perch) -> Bool {
  claim result
    == (self != other and -1 <= @branch - other.branch <= 1 and -1 <= @spot - other.spot <= 1)

  @distance(other) == 1
}

// Leaves hide whatever is more than one branch up or down, or two perches along.
pub fn Perch.can_see(self, other: Perch) -> Bool {
  claim result == (-1 <= @branch - other.branch <= 1 and -2 <= @spot - other.spot <= 2)

  (@branch - other.branch).abs() <= 1 and (@spot - other.spot).abs() <= 2
}

pub data Tree {
  comforts: [[u8; spot_count]; branch_count],
  twig: Perch,  // The nut hangs here, and only the smallest macaw is light enough to land.
}

// Every bird prefers a perch with a higher number.
pub fn Tree.comfort(self, perch: Perch) -> Int { @comforts[perch.branch][perch.spot] }

spec fn Tree.is_free(self, from: Perch, taken: [Perch], perch: Perch) -> Bool {
  perch != from and perch != @twig and not taken.has(perch)
}

// `to` is free, no free perch is closer, and none that's as close is better.
pub spec fn Tree.is_refuge(self, from: Perch, taken: [Perch], to: Perch) -> Bool {
  @is_free(from, taken, to) and every perch in all_perches {
    if @is_free(from, taken, perch) {
      from.distance(to) < from.distance(perch)
        or (from.distance(to) == from.distance(perch) and @comfort(to) >= @comfort(perch))
    }
  }
}

// Returns where a bird goes if it can win nothing: the best of the closest free perches.
pub fn Tree.refuge(self, from: Perch, taken: [Perch]) -> Perch {
  claim @is_refuge(from, taken, result)

  free = all_perches.filter(perch => perch != from and perch != @twig and not taken.has(perch))
  free.min_by(perch => (from.distance(perch), -@comfort(perch)))
    else panic("a tree has more perches than birds")
}
