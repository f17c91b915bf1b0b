# Notes

## Open questions
- What if a chain goes round in a circle? With mates, a bird can be ousted more than once. No circle is known, and a search for long chains got no further than 32 hops. Here a bird that's ousted by the 100th hop challenges nobody, and takes the best of the closest free perches.
- What if a displaced bird can win nothing nearby? Here it flies to the closest free perch, and to the best of those if several are as close.
- Does "the best nut" call for lesser ones? Here each tree has one nut, on a twig that bears only the smallest macaw. A chain leaves it to her by moving the birds that watch it, who then stop to preen.
- Does the toucan's hint break rule 5? It names no rank and no mates, so here it stays. But it comes from the true order, and in the first three trees its trick is the whole answer. Roosting three times gets it with no turn played. The alternatives are to count only the days on which she tried a trick, or to drop it.
- Has she witnessed an ousting that's behind the leaves? Here she hasn't, so it stays out of the notebook, though the screen shows who took whose perch. The alternatives are to note it without its allies, or to hide those moves.

## Rules that must always hold
1. A squabble is decided by the birds' ranks and by their mates within reach, and never by luck.
2. A displaced bird takes the best nearby perch that it can win. I lose every argument, so that may be mine.
3. Every chain ends, with no bird lost and no two on one perch.
4. My notebook lists every result that I witnessed, and nothing else.
5. The game never gives away a rank or a pair of mates that I haven't worked out.
6. The nut opens after three quiet turns of cracking in a row, and in no other way.
7. Every tree that I'm given can be won, but not without a trick.

## Other rules
- "Nearby" and "within reach" mean the eight perches around one. A mate has to be within reach of the perch in dispute.
- In a flock of n, the ranks run from n down to 1. A tie goes to the holder, and mates that squabble with each other go by rank alone.
- She witnesses a squabble if the perch in dispute is at most one branch up or down and two perches along. If she sidles, that's counted from the perch that she sidles to. She always knows where every bird sits.
- On each turn without a trick, one pair of alert neighbors bickers, in a fixed sweep from left to right. Bickering moves nobody.
- She sidles under any birds in her way, to the next free perch. When she's bumped or chased, she goes to the best of the closest free perches.
- To the other birds, her perch counts as a free one.
- A turn is quiet if no alert bird is beside the twig as it starts, so a third crack wins even if a watcher stops preening as it ends.
- A crowded bird always leaves, even if it's preening.
- A scrap can go on any perch in sight, except her own, the twig and those above her. If nobody can beat the holder, it's wasted.
- A preening bird doesn't watch the nut, bicker or go for scraps. It still defends its perch and backs up its mate.
- A day has 60 turns. Aiming, the notebook and refused actions take none.
- From the fourth day in a tree, a toucan names the first trick of a solution.
- A tree's solution uses all of the day's tricks, and never hangs on mates that she couldn't see back each other up as the flock bickers.
- The ladder that she starts with foretells no solution that goes straight from trick to trick. In a tree with mates, nor do the true ranks without them.
- Once she has scrolled the day's events back, they stay there as she sidles or waits.
- After tree 4,294,967,295 comes tree 1.
