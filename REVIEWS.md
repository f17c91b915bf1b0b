# Reviews

## 2027-01-08, after "Let her take back a real turn" (68e58bf)

### What was tried
- The built program, in a terminal, against a separate model of the rules: 14,000 random moves in 40 trees of all five kinds, mixing turns, tricks, `u`, roosts, sorting, rehearsals and `g`. Perches, preening, tricks, turns and the notebook's page always agreed, and `u` always brought back the earlier events.
- A search of 3,300 trees in that model, with the waits that the solver leaves out. Each can be won, and none with a trick to spare. No plan that the search found by a blank notebook really won.
- A search for ladders that give long forecasts, in 1,300 trees with mates. The longest chain that it reported had 18 hops, far from the cutoff of 100.
- By hand at 80 by 24: `u` and roosting with the events scrolled back, a 60-step plan, a marked step, shrinking the window while a plan plays, pasted and odd keys, options out of range, and no terminal.

No bug turned up in the rules or in taking back. Both bugs are in the list of unseen results, and each input starts with the page of rules closed.

### Bugs
1. **She's told that she hasn't seen a squabble that's in her notebook.**
   - Input: `--seed 1 --tree 1`. Press `j` and `.`. The events end with "Squabble! Dot beat Cal.", and the notebook lists "Dot beat Cal". Press `c`, which aims at Ada.
   - Right answer: Dot v Cal isn't called unseen. She has just witnessed it, with the same challenger and no allies, and the list is of what "she hasn't witnessed" (NOTES.md).
   - What it did: the forecast says "You haven't seen Dot v Cal." So does a rehearsal of that crowd (Esc, `p`, `c`, Enter). Her ladder has Cal above Dot, so she's sent off to watch when she needs to sort.
2. **A long forecast is cut off at 80 by 24.** This is rare, and it took a search to find one.
   - Input: `--seed 65 --tree 5`. Sort the ladder to Dot, Cal, Gus, Bix, Flo, Hob, Jet, Eko, Ivy, Ada. Press `l` and `k`, wait eight times, and aim a scrap at 18. The ladder "Fits all you've seen".
   - Right answer: she can read the whole list, since a forecast "lists each unseen result once" (NOTES.md), and README.md says that 80 by 24 is enough. With 28 rows, it ends "and Ivy v Ada+Cal."
   - What it did: the list ends "Ivy v Flo+Bix and Ivy …", and PgDn does nothing.

### For the owner to decide
- **Should `r` ask first?** It's next to `e`, and `u` never undoes a roost, so one stray key between cracks still costs the whole day. With `--seed 1 --tree 1`, press `j`, crowd Ada, and press `l`, `e`, `e` and `r`. It's day 2, and `u` says "There's nothing to take back." `q` doesn't ask either, and the notebook isn't saved.
- **Should a trick that she takes back still teach her?** This is the open question in NOTES.md. In the same tree, press `j`, crowd Ada, let the chain end, and press `u` twice. She's back at dawn with her crowd and four results, and knows that the trick works. Roosting keeps them too, but counts a day.
