# Notes

## Open questions
None.

## Rules that must always hold
1. The spots in a break never add up to more than its length, in whole seconds.
2. Rivals never play back to back. An aired break is judged by the sectors that it aired with.
3. A spot that has aired never moves, and no correction alters it.
4. A promise is called safe only if it's kept under every ending still possible.
5. A proposal obeys every rule of a move by hand, and changes nothing until it's accepted. In no break does it leave an advertiser with more spots off terms, or straight after its own spot more often, than it has now. That goes for showings that are given away too.
6. The scheduler's work is never lost, and a final log never differs from the plan, without her being told.
7. An ending is ruled out only by a break that airs or by the scheduler's word, and never by its chance, even 0%. After `g`, every ending that can follow the score is still possible.
8. Every spot in a break has its advertiser's current name and length, and until it airs its current sector.
9. No two advertisers share a name, and typing an invisible character never makes a new sector or a second name.
10. No break is open if a later one has aired, or if its game can't be played.
11. Correcting an ending never brings back a break that the scheduler marked lost herself.
12. A showing that's off its terms never counts toward a promise: on the screen, in a proposal or in the log.
13. Changing terms never moves a spot, and no move by hand is refused because of terms.
14. `X` never takes out a spot that counts, so no advertiser has fewer showings under any ending. One `u` puts back all that it took out.

## Other rules

### Breaks and endings
- A game's breaks come only if it's played, and those before or after the match always come. Once the match is over, the breaks that are still open count as coming until they're marked.
- Airing asks for confirmation. Ahead of an aired break, none can be added, deleted or brought back. Undo doesn't outlast the program.
- A lost break keeps its spots as a record, and none can be moved in. Its length and rivals still apply, so they can stop a spot from being moved out or lengthened. `l` brings it back, and `a` airs it with the spots that it now holds, even after later breaks have aired. Losing a break can break a safe promise.
- When `o`, `g` or `c` brings breaks back, even after a restart, they have the spots that they now hold, a notice says how many, and one `u` takes it all back. plan.json calls a break that an ending took `ruled_out`. One that an earlier version saved as lost counts as marked with `l`.
- `g`'s Score starts blank, and takes two whole numbers from 0 up, in either order, with a hyphen or an en dash and any spaces. It's refused if a side has won. A score or an ending replaces what was said before, unless the match could then end before a break that has aired.
- Chances for another best-of, which is any odd number, start afresh with all its lengths, and lose the breaks of games that it can't have. That's refused once a break has aired in a game that the new one's shortest match lacks.

### Advertisers
- An advertiser with no sector has no rivals, and spots in neighboring breaks aren't back to back. The scheduler may play one commercial twice running. A refusal for rivals names them and the break.
- Once a spot has aired, its advertiser can't be deleted, and its name and length are fixed. Everything else about it can still change, and the aired spots still count after a change of sector.
- Names and sectors are compared without regard to case, but look-alike letters, such as a Cyrillic "с", differ. In a typed sector a run of spaces counts as one, and invisible characters, which are Unicode's default ignorable ones, are dropped. A typed name keeps them, but is judged taken or blank without them. Marks that change the direction of text are refused in both. What's already saved stays as it is until its field is changed, so such a sector is no rival of its tidy twin until then.
- Entering a sector that no other advertiser has brings a notice, which lists the others' sectors once each, alphabetically. A blank sector gets no notice, and isn't listed.

### Figures
- Odds read 100% or 0% only if that's so under every possible ending, and otherwise stop at >99.9% and <0.1%. If every ending that's left was given 0%, they count as equally likely.
- The refund risk is the chance of refunding anything to anyone, so it ignores a promise with no price and no penalty. Showings beyond a promise earn nothing.
- Money is in whole dollars, and chances have up to two decimals and add up to 100. A price or penalty is from 0 to $1,000,000,000. A promise or a Per break is from 1 to 10,000, and a length from 1 to 86,400 seconds.

### Terms
- A blank term sets no condition. From and Until go by the order of the broadcast, so From 4 alone takes in the breaks after the match. From can't come after Until, and a game beyond the best-of is accepted. A spot that's alone is both first and last.
- A spot is over Per break when that many of its advertiser's earlier spots there count, whatever else it breaks. It's given one reason for being off terms: From or Until, or else Position, or else Per break.
- The present terms judge the spots that have aired too, and survive other edits of the advertiser. A plan that was saved without terms has none.
- Selecting an advertiser shows its terms, and selecting a spot gives its reason. A spot in a lost break has no `!` and no reason. The question before airing any break names who's off terms in it, and the log gives each aired one's reason, and counts it under Off terms and not Aired.
- Carrying a spot or changing terms names each advertiser that would have more spots off terms, in total over the breaks that aren't lost.
- `X` clears each break in two steps. First the spots go that are outside From and Until, or over Per break as the break stood. Then, from front to back, each goes that's still out of its Position when its turn comes. The rest keep their order. Where rivals would then meet, one spot between them stays: the shortest that's a rival of neither, and the earliest of equals.
- The notice after `X` counts the spots taken out, names their advertisers in the table's order, and says which spots were left, and where. If none was taken out, there's nothing to undo. `X` does nothing while a spot is carried or a proposal is shown.

### Proposals
- `p` goes round up to three: to fill the gaps, to earn more, and to keep more promises. Each beats the plan, and the one before it, at its own aim. A tie is settled by fewer refunds, and then by fewer missed showings.
- "Fill the gaps" only adds spots, and may add one for a showing that's off terms. The others may also move or bump any spot in an open break, or only reorder one, which is listed as "reordered". Any may give a showing away to part two rivals, or two showings of one commercial.
- A `+` marks a spot that the proposal on the screen adds to its break. While a spot is carried, none has one.
- With 24 advertisers that all have terms, and 26 breaks, proposals come within a second.

### Files
- Only `w` writes the log, which is headed provisional while any break is open.
- While log.txt is headed FINAL LOG and differs by any byte from what `w` would write, the last row says that it's out of date, whatever else is on the screen. That goes by the plan, not by a carried spot or a proposal, and follows the file within a second. A log that's missing or unreadable gets no warning, and never stops the event from opening.
- A change is saved before the next key is handled. A save that fails is shown, and tried again five times a second. If the plan still can't be saved at the end, it's printed, and the exit code is 1. A plan.json that's edited, replaced or removed while the event is open is written afresh at the next change, or at the end.
- A second copy of the program is kept out of the folder. `--demo` has no effect on a folder that already has a plan.
