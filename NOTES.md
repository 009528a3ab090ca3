# Notes

## Open questions
None.

## Rules that must always hold
1. The spots in a break never add up to more than its length, in whole seconds.
2. Rivals never play back to back. An aired break is judged by the sectors that it aired with.
3. A spot that has aired never moves, and no correction alters it.
4. A promise is called safe only if it's kept under every ending still possible.
5. A proposal obeys every rule of a move by hand, and changes nothing until it's accepted.
6. The scheduler's work is never lost without her being told.
7. An ending is ruled out only by a break that airs or by the scheduler's word, and never by its chance. An ending of 0% is still possible. After `g`, every ending that can follow the score is still possible.
8. Every spot in a break has its advertiser's current name and length, and until it airs its current sector. No two advertisers share a name.
9. No break is open if a later one has aired, or if its game can't be played.
10. Correcting an ending never brings back a break that the scheduler marked lost herself.
11. A showing that's off its terms never counts toward a promise: on the screen, in a proposal or in the log.
12. In no break does a proposal leave an advertiser with more spots off terms, or straight after its own spot more often, than it has now. That goes for showings that are given away too.
13. Changing terms never moves a spot, and no move by hand is refused because of terms.
14. `X` never takes out a spot that counts, so no advertiser has fewer showings under any ending.
15. One `u` puts back all that `X` took out.
16. A final log never differs from the plan without the scheduler's being told.
17. Typing an invisible character never makes a new sector or a second name.

## Other rules
- Rivals are different advertisers in one sector, and one with no sector has none. Spots in neighboring breaks aren't back to back.
- A refund is the price of each missed showing, plus one penalty, which may be 0.
- A break belongs to a game, and comes only if that game is played. One that's before or after the match always comes.
- Breaks air in order: each earlier one has to be marked aired or lost first. Ahead of an aired break, none can be added, deleted or brought back.
- A lost break can be marked aired like an open one, even if later breaks have aired, and airs with the spots that it now holds. That's refused if no ending that's left has its game.
- Airing asks for confirmation, and can't be undone. Undo doesn't outlast the program.
- Losing a break rules out no ending. "Safe" is about endings, so a safe promise can still be broken by losing a break.
- `g`'s Score starts blank, and takes only two whole numbers from 0 up with a hyphen or an en dash between them. Each score replaces what `g` or `o` said before, so a lower one brings endings back.
- Ending the match loses the later games' breaks. The others count as coming until they're marked.
- When `o`, `g` or `c` makes a game possible again, the breaks that were lost only because it was ruled out are open again, with the spots that they now hold, and a notice says how many. That works after a restart too, and one `u` takes it all back.
- A break stays lost if it was marked with `l`, if it's ahead of an aired break, or if it was lost in a plan from a version that didn't record why. In plan.json, one that an ending took is `ruled_out`. The screen and the log call it lost.
- Chances for another best-of start afresh with all its lengths, and lose the breaks of games that it can't have. A best-of can't be changed once a break has aired in a game that the new one's shortest match lacks.
- If every ending that's left was given 0%, they count as equally likely.
- Odds read 100% or 0% only if that's so under every possible ending. Otherwise they stop at >99.9% and <0.1%.
- The refund risk is the chance of refunding anything to anyone, so it ignores a promise with no price and no penalty. Showings beyond a promise earn nothing.
- An advertiser has one commercial, which the scheduler may play twice in a row by hand. Once it has aired, its name and length are fixed and the advertiser can't be deleted, but its promise, price, penalty and terms can still change.
- A sector can be corrected even after a spot has aired. That's refused only if it would put rivals together in a break that hasn't aired, open or lost. The aired spots keep their old sector, and still count toward the promise.
- Advertisers' names and sectors are compared without regard to case, on the screen and in plan.json.
- In a sector that's typed, a run of spaces counts as one, and invisible characters are dropped. A typed name of an advertiser keeps them, but is judged taken or blank without them. Marks that change the direction of text are refused in both.
- A name or sector that's already saved opens as it is, and stays so until its field is changed. So a saved sector with an invisible character is no rival of the one without it until it's retyped.
- When an advertiser is added with a sector, or its sector is changed, and no other advertiser has that sector, it's saved and a notice says so. The notice lists the other advertisers' sectors, once each, alphabetically. A blank sector gets no notice, and isn't listed.
- From and Until go by the order of the broadcast, so From 4 alone takes in the breaks after the match. From can't come after Until, a game beyond the best-of is accepted, and Per break is from 1 to 10,000.
- Terms survive other edits of the advertiser, and the present terms judge the spots that have aired too. A plan that was saved without terms has none.
- A spot that's off terms doesn't use up its advertiser's Per break. It still takes up time, meets or parts rivals, and airs.
- "More spots off terms", while a spot is carried or in a notice, compares an advertiser's totals over the breaks that aren't lost. So moving a spot from one place that's off terms to another names nobody. Taking a spot out never puts another off terms, so `x` has nobody to name.
- A spot in a lost break has no `!` and no reason, but the question before airing that break names those that are off terms in it.
- A spot can't be taken out if that would bring two rivals together.
- `X` clears each open break in two steps. First the spots go that are outside From and Until, or over Per break. Then, from front to back, each goes that's still out of its Position when its turn comes. The rest keep their order.
- A spot is over Per break when that many of its advertiser's earlier spots there count, whatever else it breaks. `X` judges that on the break as it was before it took anything out. The screen and the log still give one reason for a spot: From or Until, or else Position, or else Per break.
- Where those two steps would leave rivals together, `X` keeps one of the spots that were between them: the shortest that's a rival of neither, and the earliest of equals. It keeps its `!`, and the notice names it and its break.
- The notice after `X` counts the spots taken out, and names their advertisers once each, in the table's order. If none was taken out, there's no change for `u` to take back. `X` does nothing while a spot is carried or a proposal is shown.
- A lost break keeps its spots as a record. They can be moved out, and none can be moved in.
- The rules apply in a lost break. So a spot that parts two rivals there can't be moved out, and a lost break that's full keeps its advertisers' spots from being lengthened.
- A refusal for rivals names them, and the break where they'd meet.
- "Fill the gaps" only adds spots, and may add one for a showing that's off terms. The other proposals may reorder a break, and move or bump any spot that hasn't aired, even for a promise that was safe. A break whose order is all that changes is listed as "reordered".
- A `+` marks a spot that the proposal on the screen adds to its break. While a spot is carried, none has one.
- A proposal may give a showing away, beyond its promise, to part two rivals or two showings of one commercial.
- With 24 advertisers that all have terms, and 26 breaks, proposals come within a second.
- Each proposal beats the plan, and the proposal before it, at its own aim. A tie is settled by fewer refunds, and then by fewer missed showings.
- The log is headed provisional while any break is open, and changes only at `w`, which replaces the last.
- The warning that the final log is out of date stays through other keys, notices, dialogs and restarts. It goes by the file, so it follows within a second if something else edits or removes that, and any byte that differs counts. It goes by the plan, and not by a carried spot or a proposal that's shown.
- A log that's provisional, missing or unreadable gets no warning, and never stops the event from opening.
- Money is in whole dollars, and chances have up to two decimals and add up to 100. To keep sums exact, a price or penalty is at most $1,000,000,000, a promise 10,000 showings, and a length 86,400 seconds.
- A change is saved before the next key is handled, and a save that fails is tried again five times a second. If the plan still can't be saved at the end, it's printed, and the exit code is 1. A plan.json that's edited, replaced or removed while the event is open is written afresh at the next change, or at the end.
- `--demo` has no effect on a folder that already has a plan.
