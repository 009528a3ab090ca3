# Reviews

## 2027-01-09, after "Clear out the spots that are off terms"

One bug was found. All of this was seen in the built program, on a terminal.

### Bug: `X` takes out a spot that it should bring into its Position, and a promise stays broken

**Input.** This is the ticket's case 5, with two more terms. In a fresh demo:
1. Give Mint the Position "first" and a Per break of 1.
2. Give Chip the Position "last".
3. Put a new Mint last in Timeout 3, which then holds Mint, Roamer, Chip and Mint.
4. Press `X`.

**The right answer.** Timeout 3 holds Mint, Roamer and Chip. The first Mint counts, so the second is over Per break, and goes in step 1. Chip is then last when its turn comes in step 2, and stays: "Taking one spot out can put another in its Position, and I want to keep that one." README.md and NOTES.md give the same two steps. The notice is "Took out 3 spots that were off terms: Mint.", Chip is safe, and expected earnings are $570,625.

**What it did.** It took out Chip too, leaving Mint and Roamer, and said "Took out 4 spots that were off terms: Mint, Chip." Chip is short, and expected earnings are $558,625, which is $12,000 less.

With Mint's Position left blank, `X` keeps Chip. The test on 600 drawn plans passes because its own two steps never call a spot over Per break if its advertiser has a Position.

### For the owner to decide

These follow NOTES.md or README.md, or neither rules them out, but each could hurt a scheduler.

1. **A final log can go stale without a word.** Play the demo's sweep without a proposal, air Trophy and press `w`. Then give Acorn From 1, and quit. The screen had $348,000 of refunds, but log.txt still says FINAL LOG and $318,000. Should a change after a final log, or quitting then, say so?
2. **A plan.json that's replaced while the event is open is overwritten without a word,** even by `q` alone, with nothing changed. One in which Walk-on had aired went back to having it open. If the whole folder is swapped for a copy, a second program can open it too, and the one that quits last wins. Should the other file be kept, or she be told?
3. **`D` deletes a break and its spots with no question or notice,** and once a break airs, `u` can't bring it back. Delete Studio and air Walk-on, and Studio is gone for good.
4. **`X` can make a commercial play twice running,** which a proposal may not, and its notice doesn't say so. Put a new Acorn last in Trophy and give Pop Until 5: `X` leaves Acorn and Acorn.
5. **A proposal can break a safe promise without naming it.** In the demo's sweep, "earn more" takes Acorn from safe to short, which shows only in its row of the table. With 24 advertisers at 80×24, most of those rows are out of sight, and the list of moves is cut off after three lines.
6. **An invisible character makes another sector, or another name.** Give a new advertiser "drinks" with a zero-width space after it, as pasted text may have, and it can play next to Fizz. The notice does come, but reads `No other advertiser is in "drinks". Other sectors: banks, cars, drinks, snacks.` A second "Fizz" can be added in the same way.
7. **`X` leaves an off-terms spot that parts two rivals.** It does as the open question in NOTES.md says, and tells her.

### What else was tried, with nothing found

- About 1,300 drawn plans, of up to 24 advertisers and 26 breaks, against a model written for this review: the expected earnings, `X` and its undo, and the rules of a proposal. Wherever no proposal came, no single added or removed spot, or new order of a break of up to five, would have earned more.
- About 170 runs of random keys, with the terminal resized from 0×0 to 300×100. There was no panic, and no aired break changed.
- Names and sectors with accents, wide letters, emoji and odd spaces. Huge, malformed and pasted numbers. Unknown escape sequences.
- A plan.json that's cut short, empty, doubled, has an unknown field, breaks a rule or links out of its folder. Each was refused. So was a second copy on the folder, even through a link.
- Time: on 120 plans of 24 advertisers with terms and 26 breaks, proposals took under 0.5 s. With 100 advertisers and 200 breaks, or promises of up to 10,000 showings, they took under 1 s.
