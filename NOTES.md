# Notes

## Open questions
There are none.

## Rules that must always hold
1. A squabble is decided by the birds' ranks and by their mates within reach, and never by luck.
2. A displaced bird takes the best nearby perch that it can win. I lose every argument, so mine counts as a free one. If it can win nothing nearby, it flies to the closest free perch, and to the best of those if several are as close. The exception is a bird that's ousted by a chain's 100th hop, which challenges nobody, and takes the best of the closest free perches.
3. Every chain ends, with no bird lost and no two on one perch.
4. My notebook lists every result that I witnessed, even in a turn that I took back, and nothing else. I haven't witnessed an ousting behind the leaves, though I see who took whose perch.
5. The game never gives away a rank or a pair of mates that I haven't worked out. The exception is the toucan's hint, which comes from the true order. From my fourth day in a tree, however I spent the others, he names the first trick of a solution.
6. The nut opens after three quiet turns of cracking in a row, and in no other way. A turn is quiet if no alert bird is beside the twig as it starts, so a third crack wins even if a watcher stops preening as it ends.
7. Every tree that I'm given can be won, but not without a trick.
8. Until I press `g`, rehearsing changes nothing but my plan and my ladder: no turn, trick, bird, note, event of the day or nut.
9. A rehearsal depends only on what I can see, my notebook and my steps. If my guess is the true order, mates included, every step goes as rehearsed.
10. Carrying out a plan leaves the game just as typing those steps would, and never goes past one that turned out differently. A step does that if it leaves my perch, or any bird's perch or preening, other than the rehearsal had it when I pressed `g`.
11. Taking back a turn and then doing the same thing again leaves the day just as it was before I pressed `u`.
12. However I play and take back, today stands just as if I had played only the turns that I kept. That covers my perch, each bird's perch and preening, my tricks, my row of cracks, the turns to dusk and the day's events, but not my notebook, my ladder or my plan.
13. A squabble that my trick counts on is left off both lists, the contradicted and the unseen, only if a note agrees with it or it's a repeat. Nothing that I've seen is called unseen.
    - I've seen a squabble if a note has the same two sides, and either the same side challenged or the note says "beat". A pair is the same side whichever mate leads it.
    - The two lists have each result once between them. "Cal v Bix" and a later "Bix v Cal" are one result if, by my guess, the first is a clear win. If it could be a tie, both are listed.
    - Seen squabbles that my guess gets wrong are listed as in "You saw Dot v Cal go the other way.", just above the unseen ones. Each list is in the order in which they'd happen, and an empty list isn't shown. A rehearsal's lists cover its tricks up to any marked step.
14. The status line tells me to crack the nut or get to the twig, and a forecast says "Nobody would be left watching the nut!", only if sidles, waits and cracks alone could then open it today. A forecast or a rehearsal goes by the day as my guess has it.
    - If nobody is watching but they couldn't, it says "Nobody is watching, but not for long enough.", or in a forecast "Nobody would be watching, but not for long enough." That includes a dusk that's too close, and a twig that I can't get to. The status line adds "No tricks left." if that's so.
15. In no tree does my unsorted ladder foretell a solution that goes straight from trick to trick, whichever mates I know. In a tree with mates, nor do the true ranks without them. A guess foretells a solution if those steps, played from dawn by that guess, would leave nobody watching the nut, however briefly.

## Other rules
- Each tree has one nut, on a twig that bears only the smallest macaw.
- "Nearby" and "within reach" mean the eight perches around one. A mate has to be within reach of the perch in dispute.
- In a flock of n, the ranks run from n down to 1. A tie goes to the holder, and mates that squabble with each other go by rank alone.
- She witnesses a squabble if the perch in dispute is at most one branch up or down and two perches along. If she sidles, that's counted from the perch that she sidles to. She always knows where every bird sits.
- The pairs of alert neighbors take turns to bicker, in a fixed sweep from left to right. Bickering moves nobody.
- When she's bumped or chased, she goes to the best of the closest free perches.
- A crowded bird always leaves, even if it's preening.
- She's only offered a scrap on perches that are in sight, and never on her own, the twig or one above her. If nobody can beat the holder, it's wasted.
- A preening bird doesn't watch the nut, bicker or go for scraps. It still defends its perch and backs up its mate.
- Aiming, the notebook and refused actions take no turn.
- A tree's solution uses all of the day's tricks, and never hangs on mates that she couldn't see back each other up as the flock bickers.
- After tree 4,294,967,295 comes tree 1.

### The screen
- Once she has scrolled the day's events back, they stay there as she sidles or waits.
- At 80 columns the top line is whole in every tree, up to day 9,999 at least. Its gaps close up where they have to.
- A forecast that doesn't fit has a scroll bar. Each new aim or target starts at the top.
- A notice, such as "You take back a turn." or the step at which a plan stopped, stays until her next key. PgUp and PgDn don't count.

### Taking back a turn
- At this morning's dawn, `u` is refused with "There's nothing to take back.", and once the nut is open with "The nut is already yours."
- Each step of a plan that she carried out is a turn of its own. Taking one back doesn't return it to an emptied plan.

### Rehearsing
- She can't start a rehearsal once the day is over, or roost in one.
- A refused action adds no step. A step holds a sidle's direction, a crowd's bird or a scrap's perch. An imagined chain happens at once, and isn't shown hop by hop.
- `p` leaves a rehearsal even from an aim or the notebook. `u`, `x` and `g` do nothing there.
- A marked step is shown with the reason, and the rehearsal stands just before it. `u` still removes the plan's last step.
- A step after the nut has opened can't be done. The rehearsal still tells of the win, and counts the steps up to it.

### Carrying out a plan
- A plan that stops is kept whole, even if it was the last step that turned out differently.
- The steps come a quarter of a second apart, and each chain is shown as usual. A key that hurries them skips to the start of the next chain, or else to the end.
