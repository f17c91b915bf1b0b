# Notes

## Open questions
There are none.

## Rules that must always hold
1. A squabble is decided by the birds' ranks and by their mates within reach, and never by luck.
2. A displaced bird takes the best nearby perch that it can win. I lose every argument, so that may be mine. If it can win nothing nearby, it flies to the closest free perch, and to the best of those if several are as close. The exception is a bird that's ousted by a chain's 100th hop, which challenges nobody, and takes the best of the closest free perches.
3. Every chain ends, with no bird lost and no two on one perch.
4. My notebook lists every result that I witnessed, and nothing else. I haven't witnessed an ousting behind the leaves, though I see who took whose perch.
5. The game never gives away a rank or a pair of mates that I haven't worked out. The exception is the toucan's hint, which comes from the true order. From my fourth day in a tree, however I spent the others, he names the first trick of a solution.
6. The nut opens after three quiet turns of cracking in a row, and in no other way.
7. Every tree that I'm given can be won, but not without a trick.
8. Until I press `g`, rehearsing changes nothing but my plan and my ladder: no turn, trick, bird, note, event of the day or nut.
9. A rehearsal depends only on what I can see, my notebook and my steps. If my guess is the true order, mates included, every step goes as rehearsed.
10. Carrying out a plan leaves the game just as typing those steps would, and never goes past one that turned out differently.
11. Taking back a turn and then doing the same thing again leaves the day just as it was before I pressed `u`.
12. However I play and take back, today stands just as if I had played only the turns that I kept.
13. A squabble that my trick counts on is left off both lists, the contradicted and the unseen, only if a note agrees with it or it's a repeat. Nothing that I've seen is called unseen.
14. I'm told to crack the nut or get to the twig only if I can still open it without another trick.
15. In no tree does my unsorted ladder foretell a solution that goes straight from trick to trick, whichever mates I know.

## Other rules
- Each tree has one nut, on a twig that bears only the smallest macaw. A chain leaves it to her by moving the birds that watch it, who then stop to preen.
- "Nearby" and "within reach" mean the eight perches around one. A mate has to be within reach of the perch in dispute.
- In a flock of n, the ranks run from n down to 1. A tie goes to the holder, and mates that squabble with each other go by rank alone.
- She witnesses a squabble if the perch in dispute is at most one branch up or down and two perches along. If she sidles, that's counted from the perch that she sidles to. She always knows where every bird sits.
- On each turn without a trick, one pair of alert neighbors bickers, in a fixed sweep from left to right. Bickering moves nobody.
- She sidles under any birds in her way, to the next free perch. When she's bumped or chased, she goes to the best of the closest free perches.
- To the other birds, her perch counts as a free one.
- A turn is quiet if no alert bird is beside the twig as it starts, so a third crack wins even if a watcher stops preening as it ends.
- A crowded bird always leaves, even if it's preening.
- She's only offered a scrap on perches that are in sight and beside an alert bird, and never on her own, the twig or one above her. If nobody can beat the holder, it's wasted.
- A preening bird doesn't watch the nut, bicker or go for scraps. It still defends its perch and backs up its mate.
- A day has 60 turns. Aiming, the notebook and refused actions take none.
- A tree's solution uses all of the day's tricks, and never hangs on mates that she couldn't see back each other up as the flock bickers.
- A guess foretells a solution (rule 15) if those steps, played from dawn by that guess, would leave nobody watching the nut, however briefly. In a tree with mates, the true ranks without them foretell no such solution either.
- Once she has scrolled the day's events back, they stay there as she sidles or waits.
- `r`, `q` and `x` act at once, and can't be undone.
- After tree 4,294,967,295 comes tree 1.
- At 80 columns the top line is whole in every tree, up to day 9,999 at least. Its gaps close up where they have to.
- A forecast says "Nobody would be left watching the nut!" only if, by her guess, sidles, waits and cracks alone could then open it today. If nobody would be watching but they couldn't, it says "Nobody would be watching, but not for long enough."
- A forecast that doesn't fit has a scroll bar. Each new aim or target starts at the top.
- If nobody is watching, but sidles, waits and cracks alone can't open the nut today, the status line says "Nobody is watching, but not for long enough.", and then "No tricks left." if that's so. That includes a dusk that's too close, and a twig that she can't get to. In a rehearsal it goes by the imagined day.
- In a forecast or a rehearsal, a squabble counts as seen if a note has the same two sides, and either the same side challenged or the note says "beat". A pair is the same side whichever mate leads it.
- Seen squabbles that her guess gets wrong are listed as in "You saw Dot v Cal go the other way.", just above the unseen ones. Each list is in the order in which they'd happen, and an empty list isn't shown.
- The two lists have each result once between them. "Cal v Bix" and a later "Bix v Cal" are one result if, by her guess, the first is a clear win. If it could be a tie, both are listed.

### Taking back a turn
- In the tree, outside a rehearsal, `u` at once puts back her perch, each bird's perch and preening, her tricks, her cracks, the turns to dusk and the day's events. It doesn't touch her notebook, her ladder or her plan.
- A turn that she takes back leaves its results and mates in her notebook, since she witnessed them (rule 4). So rule 12 covers the day, and not the notebook.
- It says "You take back a turn." until her next key. As with any notice, PgUp and PgDn don't count.
- It works at dusk. At this morning's dawn it's refused with "There's nothing to take back.", and once the nut is open with "The nut is already yours."
- A turn that she takes back is no break in a row of cracks, so rule 6 counts the turns that she kept.
- Each step of a plan that she carried out is a turn of its own. Taking one back doesn't return it to an emptied plan.

### Rehearsing
- A rehearsal starts from how things stand, unless the day is over. All the day's rules apply, and squabbles go by her ladder and the mates that she has seen. She can't roost in one.
- Each allowed action adds a step, which holds a sidle's direction, a crowd's bird or a scrap's perch. An imagined chain happens at once, and isn't shown hop by hop.
- `p` leaves a rehearsal even from an aim or the notebook, where Esc only closes those. `u`, `x` and `g` do nothing there.
- The plan is played afresh at each `p`, and whenever she sorts her ladder. A step that can't be done is marked with the reason, and the rehearsal stands just before it. It and the later steps are kept until a new step replaces them, and `u` still removes the last of them.
- A step after the nut has opened can't be done. The rehearsal still tells of the win, and counts the steps up to it.
- A rehearsal's lists of contradicted and unseen results cover its tricks up to any marked step.
- The plan survives leaving and roosting. A new tree starts without one.

### Carrying out a plan
- `g` is refused if the plan is empty or has a marked step.
- After each step, her perch and each bird's perch and preening are compared with the rehearsal as it was when she pressed `g`. At the first difference it stops, names the step until her next key, and keeps the whole plan, even if that was the last step. If nothing differs, the plan is emptied.
- The steps come a quarter of a second apart, and each chain is shown as usual. `q` quits, and any other key skips to the start of the next chain, or else to the end.
