# Notes

## Open questions
- Can a bird be ousted twice in one chain? With allies, "takes the best nearby perch it can win" could go round in a circle. So here a bird that has just landed can't be challenged until the chain is over.
- What if a displaced bird can win nothing nearby? Here it flies to the closest free perch, and to the best of those if several are as close.
- Does "the best nut" call for lesser ones? Here each tree has one nut, on a twig that bears only the smallest macaw. A chain leaves it to her by moving the birds that watch it, who then stop to preen.

## Rules that must always hold
1. A squabble is decided by the birds' ranks and by their mates within reach, and never by luck.
2. A displaced bird takes the best nearby perch that it can win. I lose every argument, so that may be mine.
3. Every chain ends, with no bird lost and no two on one perch.
4. My notebook lists every result that I witnessed, and nothing else.
5. The game never gives away a rank or a pair of mates that I haven't worked out.
6. The nut opens after three quiet turns of cracking in a row, and in no other way.
7. Every tree that I'm given can be won, but not without a trick.
