# Notes

## Open questions
- **Is an ending with a chance of 0% still possible?** Here it is, since a chance is only a guess. An ending is ruled out only by what happens: a later game's break airs, or the scheduler says that a game is certain or that the match is over.
- **What is refunded?** The spec doesn't say. Here an advertiser pays for each promised showing, and gets that price back for each one that's missed, plus a single penalty (which may be 0) if any is.
- **Who are rivals?** Here, two different advertisers in the same sector. One with no sector has no rivals.
- **Are the last spot of a break and the first of the next back to back?** Here they aren't, since the broadcast comes between them.

## Rules that must always hold
1. The spots in a break never add up to more than its length, in whole seconds.
2. Rivals never play back to back.
3. A spot that has aired never moves.
4. A promise is called safe only if it's kept under every ending still possible.
5. A proposal obeys the same rules as a move by hand, and changes nothing until it's accepted.
6. The scheduler's work is never lost without her being told.
