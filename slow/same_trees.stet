// Players come back to a tree by its seed, so this checks that a sample of trees hasn't changed.
// It takes over a minute, so the gate leaves it out. Run it by `stet run slow/same_trees.stet`.
import codec
import sha256
import /src/game { Game }

const expected = "5ee5e34d360f3c001e79d6f9eb57d9f99df7595b612f18bb7e5a7bad0c6fb9a1"

// These were replaced, since the unsorted ladder foretold their solutions.
const replaced: List<(Int, Int)> = [(381, 3), (23, 4), (27, 5)]

fn main() {
  var trees = ""
  for seed in List.filled_by(40, index => Int(index)) + [65, 381] {
    for number in 1..=5 {
      if replaced.has((seed, number)) { continue }

      dawn = Game.new(u32(seed), number).day
      trees.add("{dawn.tree} {dawn.perches} {dawn.you}\n")
    }
  }

  digest = codec.hex(sha256.sha256(trees))
  if digest != expected {
    panic("some seed gives another tree, and the digest is now {digest}")
  }
}
