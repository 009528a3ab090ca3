# Breaks That May Not Come

A full-screen terminal program for scheduling the commercials of a live final, whose later breaks may never happen. It shows the expected earnings, the risk of refunds, and the odds of keeping each advertiser's promise.

     Expected earnings $623,875   Refund risk 62.5%   Expected refunds $121,125
     3 games 25% $427,000 │ 4 games 37.5% $634,000 │ 5 games 37.5% $745,000
    ────────────────────────────────────────────────────────────────────────────────
     When    Break        Comes Spots                                           Free
    ▶Before  Walk-on       100% ▶Fizz 30   ▏Acorn 30   ▏Pop ▏Chip                 0s
     Game 4  Comeback       75% ▏Fizz 30   ▏Volt 45         ······               15s
     Game 5  Decider      37.5% ▏Roamer 30 ▏Fizz 30    ······················    60s
    ────────────────────────────────────────────────────────────────────────────────
     Advertiser Sector Spot Sold Aired Wait  Odds Promise  Refund 3g 4g 5g
     Fizz       drinks  30s    4     0    0 37.5% at risk $50,625  2  3  4
     Acorn      banks   30s    3     0    0  100%    safe      $0  3  3  3

## Running it

    stet build
    tmp/main tmp/demo --demo    # a made-up final, part of which is shown above
    tmp/main my-final           # your own, from nothing

The argument is the event's folder. The plan is saved there as it changes, in plan.json, and the same command carries on from it. The log goes in log.txt, and only `w` writes it. Whenever that file is headed FINAL LOG and isn't what `w` would write now, the last row says "The final log is out of date. Press w."

To see a sweep in the demo, press `a` `y` five times to air the first five breaks, and `o` Enter to end the match after three games. Then `p` proposes places for the displaced spots, and Enter accepts.

| Key | What it does |
|-|-|
| Arrows, Tab | Select a spot, a break or an advertiser |
| Space | Pick up or drop a spot. On an advertiser, take a new one. The figures follow as you carry it |
| `x` | Take a spot out of its break |
| `X` | Take the spots that are off terms out of every open break |
| `b`, `n` | Add a break, or an advertiser |
| `e`, `D` | Edit or delete the selected break or advertiser |
| `t` | Enter the terms of the selected advertiser, or of the one whose spot is selected |
| `c` | Enter the chance of each match length, for a best-of-five or any other odd number |
| `a`, `l` | Mark a break aired, or lost. `l` again brings it back, and `a` works on a lost break too, even after later ones have aired |
| `g`, `o` | Enter the score while the match goes on, or say that it's over. Correcting either, or the best-of, brings back the breaks that it lost |
| `p` | Get proposals: to fill the gaps, to earn more, or to keep more promises. `p` again shows the next |
| `w` | Write the log |
| `u`, `?`, `q` | Undo, explain the keys and columns, quit |

`g` asks for the score. Type each side's wins in either order, as 2-1 or 2–1, with or without spaces. The endings left are exactly those that can follow it: in a best-of-five, 2–0 leaves all three, 1–1 and 2–1 leave four and five games, and 2–2 only five. A score at which a side has won is refused, since that's for `o`. So is one that would let the match end before a break that has aired.

Rivals are advertisers in one sector, and sectors are matched by their spelling. As you type one, capitals are ignored, a run of spaces counts as one and invisible characters are dropped, but one that's already saved stays as it is until you change it. The program doesn't guess at spellings, so "drink" and "drinks" aren't rivals. It gives a notice when you type a sector that no other advertiser has, but not when a slip matches another advertiser's sector, as the same slip made twice does.

Invisible characters are those that Unicode calls default ignorable, such as zero-width spaces, joiners and soft hyphens. The marks among them that change the direction of text are refused. An advertiser's name keeps the others, but it's refused if it matches another's once they're ignored, or if nothing else shows. A saved plan opens as it is, even with two such names, and a name stays until you change it. Look-alike letters still differ: "cars" with a Cyrillic "с" is another sector, and the same goes for a name.

## Terms

An advertiser may pay only for some showings. `t` opens its four terms, and a blank one sets no condition.

| Term | Which showings count |
|-|-|
| From, Until | Those in the breaks from one to the other, both included. Each is a game's number, "before" or "after", so 1 to 5 leaves out the breaks before and after the match |
| Position | Only the "first" spot in a break, or only the "last". A spot that's alone is both |
| Per break | At most this many in one break, from 1 to 10,000. The earliest count |

Any other spot is *off terms*. It takes up time, meets or parts rivals and airs, but it counts toward no promise, so every figure leaves it out. It has a `!` unless its break is lost, and selecting it gives the reason. Selecting an advertiser shows its terms. They can be changed at any time, and the present terms judge the spots that have aired too.

No move of yours is refused because of terms, but you're told who would have more spots off them as you carry a spot or change the terms, and who's off them before a break airs. The log gives the reason beside each such spot that aired, and counts them under Off terms and not under Aired.

`X` clears them out of every open break, and one `u` puts them all back. First the spots go that are outside From and Until, or over Per break. A spot is over it when that many of its advertiser's earlier spots there count, whatever else it breaks. Then, from the front of the break to the back, each goes that's still out of its Position, so one that has come into its Position stays. Where that would bring two rivals together, the shortest spot that can part them stays too, with its `!`, and the notice says where.

Proposals go by the showings that count. In no break does one leave an advertiser with more spots off terms, or playing twice running more often, than it has now. "Fill the gaps" only adds spots, and the others may also move or bump them, or reorder a break.

## What's proved

The breaks
- The spots in a break never add up to more than its length, and two advertisers of one sector are never next to each other in it. Every spot has its advertiser's current name and length, and until it airs its current sector. An aired break is judged by the sectors that it aired with. No change gives two advertisers the same name, whatever its capitals, or makes a new pair of names that match once invisible characters are ignored. Finding and dropping those characters is only tested.
- No change to the plan, undo included, alters or moves a break that has aired, or the spots in it.
- A move is accepted exactly when it keeps the rules above and leaves no lost break with more spots. A change that's refused leaves the plan as it was.
- A change of sector is accepted, even after a spot has aired, exactly when it puts no rivals together in a break that hasn't aired.
- A break that hasn't aired, open or lost, can be aired exactly when every earlier one is marked and an ending that's left has its game. It airs with the spots that it holds.
- Undo brings back the plan from before the last change. It's refused only if there's no change left since the program started, or if it would alter an aired break. So it never goes back past an airing.

The terms
- A spot counts exactly when its break is within From and Until, it's in its Position, and fewer than Per break of its advertiser's earlier spots there count. With no terms, every spot counts.
- Only the spots that count go toward a promise, its odds, the refunds and the earnings. In the log, Aired is the aired spots that count, and Off terms is the other aired spots.
- Every spot that doesn't count has a reason for being off terms, and no other spot has. Which reason is given, and drawing the `!`, are only tested.
- A change of terms sets the terms that it was given, and leaves every break as it was. An advertiser's `e` form keeps its terms.
- Taking a spot out of a break leaves no advertiser with more spots off terms there.
- `X` costs no advertiser a showing that already counts, in any break or under any ending. It changes only open breaks, and never overruns one or brings rivals together. That it takes out the right spots, and keeps one that has come into its Position, is only tested.

The endings
- Airing a game's break rules out just the matches that are too short to have that game. `g` leaves exactly the lengths that can follow the score, and refuses a score at which a side has won. `o` leaves just the length that it names. New chances rule nothing in or out, unless they're for another best-of, which starts with all its lengths. No other change touches the endings, not even losing a break.
- No break is open if a later one has aired, or if its game can't be played. `g`, `o` and `c` bring back exactly the breaks that were lost only because their game was ruled out, if it's possible again and no later break has aired. They move no spot, and never bring back a break that was marked lost with `l`. No edit changes whether a break is lost, or why.
- A promise is judged safe (or already kept) exactly when enough of its spots that count are in aired breaks or open ones that will come, under every ending that's left. It's short exactly when that's so under none.
- A safe promise stays safe as breaks air and the endings narrow. It can still be broken by marking a break lost, bringing an ending back, editing the plan or accepting a proposal.

The figures
- A promise's odds come to "100%" exactly when it's safe or kept, and "0%" exactly when it's short. The refund risk comes to "0%" exactly when every promise is safe or kept, apart from any with no price and no penalty. Otherwise each is the exact chance that it happens, among the endings that are left. If those were all given 0%, they count as equally likely.
- A refund is the price of each missed showing, plus the penalty once. The expected refunds are the average over the endings that are left, by their chances and to the nearest dollar. The earnings, expected or under one ending, are what was sold less the refunds.
- The log's refunds follow the same rule, counting the spots that aired on terms. Once no break is open they equal the forecast's, so a promise that's still safe is refunded nothing. But log.txt changes only at `w`, and the warning that it's out of date is only tested.

Adding, editing or deleting a break or an advertiser, bringing a break back, and `c`, `g` and `o` are proved to break none of these rules. Apart from a change of sector, it's only tested that they're accepted when they should be, and that an addition, edit or deletion does what you asked.

The proofs stop at the keys and at the screen. Which change a key makes, reading the numbers that you type, the digits of a percentage or an amount, and putting each figure in its place on the screen or in the log are only tested.

## What's checked as it runs

- Each proposal is tried against the rules of a move before it's offered, and is left out if it breaks one, or if in any break it leaves an advertiser with more spots off terms or playing twice running more often. It's proved that none skips that check, that getting or stepping through proposals changes nothing, and that accepting one makes the arrangement that was offered.
- plan.json is tested as it's read. It's refused if a break overruns or has rivals together, a spot matches no deal, two advertisers share a name, a From comes after its Until, or its endings disagree with its breaks.

## What's only tested

- The search behind proposals. On 300 drawn plans, of up to eight advertisers, with terms and without, it breaks no rule, each proposal serves its aim better than the plan does, and "fill the gaps" only adds spots. For earnings and for promises, it matches trying every arrangement on 120 plans of three advertisers, with terms and without, but it can miss the best one. It's timed on one plan of 24 advertisers with terms and 26 breaks, where it has to answer within a second.
- Tidying a typed sector, refusing a name of which nothing shows, the notice about a sector that no other advertiser has, and the notice of how many breaks are back.
- That `X` takes out the spots of its two steps and no others, but for one wherever rivals would meet, that the rest keep their order, and that one `u` puts them back. On 600 drawn plans, and on every break of five spots from three advertisers under a range of terms, it matches doing those steps a spot at a time. Its notice is only tested too.
- Reading typed terms, and naming the advertisers that are off terms in the status line, a notice or the question before airing.
- The screen, the keys and the forms. Drawn events are played through the keys to each of their endings, and the final log is held against what the screen foretold.
- The warning that the final log is out of date. Through drawn keys, and with the file edited, removed or unreadable, it shows exactly when the file is headed FINAL LOG and differs from what `w` would write.
- The chance shown beside each break and each ending, and the count of spots that are waiting.
- Saving: a plan reads back as it was, one from an earlier version keeps its sectors and its lost breaks and has no terms, a change is saved at once, a crash leaves the old plan or the new one, a failed save is shown and retried, and a second copy of the program is kept out of the folder. When you quit, or a signal stops the program, the plan ends up saved or printed, even if plan.json was removed or replaced meanwhile.
