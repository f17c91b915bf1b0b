// Players come back to a tree by its seed, so this checks that a sample of trees hasn't changed.
// It takes over a minute, so the gate leaves it out. Run it by `stet run slow/same_trees.stet`.
import codec
import sha256
import /src/game { Game }

const expected = "276c3c29e7ba5394809651c3e9d29c5d904bca7448350c70a90d8acbd055d249"

fn main() {
  var trees = ""
  for seed in List.filled_by(40, index => Int(index)) + [65, 381] {
    for number in 1..=5 {
      dawn = Game.new(u32(seed), number).day
      trees.add("{dawn.tree} {dawn.perches} {dawn.you}\n")
    }
  }

  digest = codec.hex(sha256.sha256(trees))
  if digest != expected {
    panic("some seed gives another tree, and the digest is now {digest}")
  }
}
