# Reviews

## 2027-01-09, after "Clear out the spots that are off terms"

One bug was found. All of this was seen in the built program, on a terminal.

### Bug: `X` takes out a spot that it should bring into its Position, and a promise stays broken

**Input.** This is the ticket's case 5, with two more terms. In a fresh demo:
1. Give Mint the Position "first" and a Per break of 1.
2. Give Chip the Position "last".
3. Put a new Mint last in Timeout 3, which then holds Mint, Roamer, Chip and Mint.
4. Press `X`.

**The right answer.** Timeout 3 holds Mint, Roamer and Chip. The first Mint counts, so the second is over Per break, and goes in step 1. Chip is then last when its turn comes in step 2, and stays: "Taking one spot out can put another in its Position, and I want to keep that one." README.md and NOTES.md give the same two steps. The notice is "Took out 3 spots that were off terms: Mint.", Chip is safe, and expected earnings are $570,625.

**What it did.** It took out Chip too, leaving Mint and Roamer, and said "Took out 4 spots that were off terms: Mint, Chip." Chip is short, and expected earnings are $558,625, which is $12,000 less.

With Mint's Position left blank, `X` keeps Chip. The test on 600 drawn plans passes because its own two steps never call a spot over Per break if its advertiser has a Position.

### For the owner to decide

These follow NOTES.md or README.md, or neither rules them out, but each could hurt a scheduler.

1. **A final log can go stale without a word.** Play the demo's sweep without a proposal, air Trophy and press `w`. Then give Acorn From 1, and quit. The screen had $348,000 of refunds, but log.txt still says FINAL LOG and $318,000. Should a change after a final log, or quitting then, say so?
2. **A plan.json that's replaced while the event is open is overwritten without a word,** even by `q` alone, with nothing changed. One in which Walk-on had aired went back to having it open. If the whole folder is swapped for a copy, a second program can open it too, and the one that quits last wins. Should the other file be kept, or she be told?
3. **`D` deletes a break and its spots with no question or notice,** and once a break airs, `u` can't bring it back. Delete Studio and air Walk-on, and Studio is gone for good.
4. **`X` can make a commercial play twice running,** which a proposal may not, and its notice doesn't say so. Put a new Acorn last in Trophy and give Pop Until 5: `X` leaves Acorn and Acorn.
5. **A proposal can break a safe promise without naming it.** In the demo's sweep, "earn more" takes Acorn from safe to short, which shows only in its row of the table. With 24 advertisers at 80×24, most of those rows are out of sight, and the list of moves is cut off after three lines.
6. **An invisible character makes another sector, or another name.** Give a new advertiser "drinks" with a zero-width space after it, as pasted text may have, and it can play next to Fizz. The notice does come, but reads `No other advertiser is in "drinks". Other sectors: banks, cars, drinks, snacks.` A second "Fizz" can be added in the same way.
7. **`X` leaves an off-terms spot that parts two rivals.** It does as the open question in NOTES.md says, and tells her.

### What else was tried, with nothing found

- About 1,300 drawn plans, of up to 24 advertisers and 26 breaks, against a model written for this review: the expected earnings, `X` and its undo, and the rules of a proposal. Wherever no proposal came, no single added or removed spot, or new order of a break of up to five, would have earned more.
- About 170 runs of random keys, with the terminal resized from 0×0 to 300×100. There was no panic, and no aired break changed.
- Names and sectors with accents, wide letters, emoji and odd spaces. Huge, malformed and pasted numbers. Unknown escape sequences.
- A plan.json that's cut short, empty, doubled, has an unknown field, breaks a rule or links out of its folder. Each was refused. So was a second copy on the folder, even through a link.
- Time: on 120 plans of 24 advertisers with terms and 26 breaks, proposals took under 0.5 s. With 100 advertisers and 200 breaks, or promises of up to 10,000 showings, they took under 1 s.

## 2027-01-09, a second look at the same code

No new bug was found. No code has changed since the review above, so its bug and its seven questions stand. All of this was seen in the built program, on a terminal, and each case starts from a fresh demo.

### For the owner to decide

These follow NOTES.md or README.md, or neither rules them out, but each could hurt a scheduler. The worst comes first.

1. **`g` Enter at 2–1 can call promises safe that aren't.** Air four breaks, and press `g` Enter at 1–1, as README.md suggests. Air Timeout 3, and press `g` Enter again as the match goes on to game 4. The form now offers "At least 5", so the four-game ending is ruled out, with no notice. Fizz and Roamer read safe and the refund risk 0%, though a 3–1 would cost $111,000. The form does show the 5, but README.md and the help say only that the match "goes on to another game". Should the form ask for the score, or a notice name the ending that has gone?
2. **A lost break that did air can't always be logged as it aired.** Air Walk-on, mark Timeout 1 lost, air Changeover, take Volt out of Timeout 1, and air Studio. If Timeout 1 then turns out to have aired, Volt can't go back: the move, `l` and `u` are all refused. `a` logs the break with Chip alone, so Volt is a showing short, which is $105,000 in a match of four or five games. Should a spot be allowed back into a lost break?
3. **Correcting the ending doesn't mention the spots that a proposal bumped.** Play the sweep, accept "earn more", and then correct `o` to 5 games. The notice says that 3 breaks are back, but not that Acorn and Pop are still out of Trophy, and short. Fizz gets two free showings and Volt one, and earnings are $692,000, against $745,000 without the proposal. `p` mends it, if she thinks to press it.
4. **A wrong best-of can become permanent.** A new event is a best-of-five until she says otherwise. Once a break of game 5 has aired, `c` refuses a best-of-seven ("It's too late for that: Decider has aired."), so games 6 and 7 can't be entered. Could the new best-of start from the games that have been played?
5. **A break can't be moved, or put first.** `b` adds after the selected break, so a new "before" break can't go ahead of Walk-on, and `e` has no Game field. Since breaks air in order, the cure is to delete a break and enter it and its spots again.
6. **One long break makes the lanes hard to read at 80×24.** Add a break of 900 seconds, and each spot of the demo shrinks to one letter. "Commercial break 1" and "Commercial break 2" both read "Commercial…", and selecting one doesn't give its full name, though `l` and `D` act on it at once.
7. **`w` replaces a log.txt that the program didn't write,** with no question and no copy. That can happen if the event is started in a folder that's already in use, such as `.`.

### What else was tried, with nothing found

- 120 runs of 70 random edits, airings, corrections, undos and restarts, through the keys, which made about 4,000 changes. After each step the totals, the table of advertisers, each lane's chance, free time and `!` marks, and log.txt's times and refunds matched a model written for this review. So did every undo and restart.
- Proposals on 400 drawn plans, most of them part-way through the event. Each gain and list of moves on the screen matched what accepting did, and one `u` took it back. On three plans, swapping one spot for another would have earned up to $9,000 more than the best proposal, which README.md allows. On 900 plans, the only showings added beyond both the promise and the plan's own count were there to part two spots.
- 90 plans that were saved by three earlier versions after random keys. Each opened with the same totals.
- Folders named `.`, `..` or `-x`, with spaces, behind a link or inside another event. A folder renamed or removed while open, and a file that can't grow: the screen said "Not saved", and the plan was printed at the end. Six signals while a spot was carried, and a closed terminal.
- Keys typed ahead across several forms, a paste outside a form or with line ends, broken UTF-8, chances in odd spellings, and a best-of-one, three and seven.
- Time: proposals took under 0.6 s on 150 plans of 24 advertisers with terms and 26 breaks, many with only one or two sectors. With 24 promises of 10,000 showings, a proposal took under 3 s, and the 30 MB plan.json opened again in under 2 s.
