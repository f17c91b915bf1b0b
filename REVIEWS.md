# Reviews

## 2027-01-08, after "Let her take back a real turn" (68e58bf)

### What was tried
- The built program, in a terminal, against a separate model of the rules: 14,000 random moves in 40 trees of all five kinds, mixing turns, tricks, `u`, roosts, sorting, rehearsals and `g`. Perches, preening, tricks, turns and the notebook's page always agreed, and `u` always brought back the earlier events.
- A search of 3,300 trees in that model, with the waits that the solver leaves out. Each can be won, and none with a trick to spare. No plan that the search found by a blank notebook really won.
- A search for ladders that give long forecasts, in 1,300 trees with mates. The longest chain that it reported had 18 hops, far from the cutoff of 100.
- By hand at 80 by 24: `u` and roosting with the events scrolled back, a 60-step plan, a marked step, shrinking the window while a plan plays, pasted and odd keys, options out of range, and no terminal.

No bug turned up in the rules or in taking back. Both bugs are in the list of unseen results, and each input starts with the page of rules closed.

### Bugs
1. **She's told that she hasn't seen a squabble that's in her notebook.**
   - Input: `--seed 1 --tree 1`. Press `j` and `.`. The events end with "Squabble! Dot beat Cal.", and the notebook lists "Dot beat Cal". Press `c`, which aims at Ada.
   - Right answer: Dot v Cal isn't called unseen. She has just witnessed it, with the same challenger and no allies, and the list is of what "she hasn't witnessed" (NOTES.md).
   - What it did: the forecast says "You haven't seen Dot v Cal." So does a rehearsal of that crowd (Esc, `p`, `c`, Enter). Her ladder has Cal above Dot, so she's sent off to watch when she needs to sort.
2. **A long forecast is cut off at 80 by 24.** This is rare, and it took a search to find one.
   - Input: `--seed 65 --tree 5`. Sort the ladder to Dot, Cal, Gus, Bix, Flo, Hob, Jet, Eko, Ivy, Ada. Press `l` and `k`, wait eight times, and aim a scrap at 18. The ladder "Fits all you've seen".
   - Right answer: she can read the whole list, since a forecast "lists each unseen result once" (NOTES.md), and README.md says that 80 by 24 is enough. With 28 rows, it ends "and Ivy v Ada+Cal."
   - What it did: the list ends "Ivy v Flo+Bix and Ivy …", and PgDn does nothing.

### For the owner to decide
- **Should `r` ask first?** It's next to `e`, and `u` never undoes a roost, so one stray key between cracks still costs the whole day. With `--seed 1 --tree 1`, press `j`, crowd Ada, and press `l`, `e`, `e` and `r`. It's day 2, and `u` says "There's nothing to take back." `q` doesn't ask either, and the notebook isn't saved.
- **Should a trick that she takes back still teach her?** This is the open question in NOTES.md. In the same tree, press `j`, crowd Ada, let the chain end, and press `u` twice. She's back at dawn with her crowd and four results, and knows that the trick works. Roosting keeps them too, but counts a day.

## 2027-01-08, a second look at the same code (9a3993f)

### What was tried
This went where the review above didn't, and that review's two bugs are still open.
- The starting ladder with only some of the mates known, against the solver's wins in over 3,400 trees with mates.
- The time to make a tree, for 150 random seeds of each kind. The slowest took 2.5 seconds.
- Ctrl-C, SIGTERM, SIGHUP and closing the terminal, in the rules, the tree, an aim, a chain, a plan and the notebook. It always ended, and put back any terminal that was left. Also Ctrl-Z during a chain, and resizing before `fg`.
- `TERM=dumb`, `NO_COLOR`, `LANG=C`, and windows of 1 by 1 and 1,000 by 500. It uses no processor time while idle.
- At 80 by 24: paging a two-trick rehearsal's long list of unseen results, PgUp with nothing to scroll, keys with Shift or Ctrl, and the last tree of the last seed.

### Bugs
Each input starts with the page of rules closed.
1. **The ladder that she starts with can pick out the winning trick, once she has seen one pair of mates.** About 1 in 200 third trees have a solution that it foretells with one of the pairs, and so do some fourth and fifth trees.
   - Input: `--seed 381 --tree 3`. Press `j`, `h` and `h`, which shows "Squabble! Eko+Gus beat Hob." Don't open the notebook. Press `c`, which aims at Cal.
   - Right answer: she isn't given a tree in which that forecast promises the nut and the trick really wins. NOTES.md says "The ladder that she starts with foretells no solution that goes straight from trick to trick."
   - What it did: with the birds still in the order of their names, the forecast says "Nobody would be left watching the nut!" Press Enter, let the chain end, and press `j`, `e`, `e` and `e`. The real chain differs from the forecast, but the nut is hers in 8 turns of day 1, with nothing sorted.
2. **The top line is cut off at 80 by 24 in a tree with a very long number.** This is slight.
   - Input: `--seed 1 --tree 4294967295`, and press `p`.
   - Right answer: the whole line, since README.md says that 80 by 24 is enough.
   - What it did: it ends "60 turns to du…". With `--seed 4294967295` in the same tree, a rehearsal on day 104 also shows "Scraps…" with no count.

### For the owner to decide
- **Should the status line urge her on when it's too late?** A forecast only promises the nut if there's time, but this line doesn't check. With `--seed 1 --tree 1`, press `j`, crowd Ada, let the chain end, press `l` and wait four times. It says "Press e to crack it!" with the watchers at z1, and she's chased off after one crack.
- **Should `x` be undoable?** It's next to `c`, and clears a whole plan without asking. In the same tree, press `p` and `j`, crowd Ada, and press `x` and `u`. It says "Your plan has no steps."
- **May a scrap go where no bird would notice it?** NOTES.md says that it "can go on any perch in sight", with three exceptions, but she's only offered those beside an alert bird. With `--seed 1 --tree 2`, press `l` and `d`. She's offered 10 and 7, and not 1. That looks deliberate, and if so NOTES.md should say it.
