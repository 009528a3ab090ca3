# Breaks That May Not Come

A full-screen terminal program for scheduling the commercials of a live final, whose later breaks may never happen. It shows the expected earnings, the risk of refunds, and the odds of keeping each advertiser's promise.

     Expected earnings $623,875   Refund risk 62.5%   Expected refunds $121,125
     3 games 25% $427,000 │ 4 games 37.5% $634,000 │ 5 games 37.5% $745,000
    ────────────────────────────────────────────────────────────────────────────────
     When    Break        Comes Spots                                           Free
    ▶Before  Walk-on       100% ▶Fizz 30   ▏Acorn 30   ▏Pop ▏Chip                 0s
     Game 4  Comeback       75% ▏Fizz 30   ▏Volt 45         ······               15s
     Game 5  Decider      37.5% ▏Roamer 30 ▏Fizz 30    ······················    60s
    ────────────────────────────────────────────────────────────────────────────────
     Advertiser Sector Spot Sold Aired Wait  Odds Promise  Refund 3g 4g 5g
     Fizz       drinks  30s    4     0    0 37.5% at risk $50,625  2  3  4
     Acorn      banks   30s    3     0    0  100%    safe      $0  3  3  3

## Running it

    stet build
    tmp/main tmp/demo --demo    # a made-up final, part of which is shown above
    tmp/main my-final           # your own, from nothing

The argument is the event's folder. The plan is saved there as it changes, in plan.json, and the same command carries on from it. The log goes in log.txt.

To see a sweep in the demo, press `a` `y` five times to air the first five breaks, and `o` Enter to end the match after three games. Then `p` proposes places for the displaced spots, and Enter accepts.

| Key | What it does |
|-|-|
| Arrows, Tab | Select a spot, a break or an advertiser |
| Space | Pick up or drop a spot. On an advertiser, take a new one. The figures follow as you carry it |
| `x` | Take a spot out of its break |
| `b`, `n` | Add a break, or an advertiser |
| `e`, `D` | Edit or delete the selected break or advertiser |
| `c` | Enter the chance of each match length, for a best-of-five or any other odd number |
| `a`, `l` | Mark a break aired, or lost. `l` again brings it back |
| `g`, `o` | Say that the match goes on to another game (as at 1–1), or is over |
| `p` | Get proposals: to fill the gaps, to earn more, or to keep more promises. `p` again shows the next |
| `w` | Write the log |
| `u`, `?`, `q` | Undo, explain the keys and columns, quit |

## What's proved

- The spots in a break never add up to more than its length, and two advertisers of one sector are never next to each other in it. A plan.json that breaks either rule is refused when it's read.
- No change to the plan, undo included, alters or moves a break that has aired, or the spots in it.
- A promise is judged safe (or already kept) exactly when enough of its spots are in aired breaks or open ones that will come, for every match length that the plan holds possible. Which lengths your keys rule out is only tested.
- A change that's refused leaves the plan as it was.

## What's only tested

- The odds, the money and the log, against cases worked by hand.
- Proposals. They pass through the same checks as your own moves, each time. The search matches trying every arrangement on 60 small plans, but may miss the best one for a larger plan.
- The screen, the keys and the forms, including that a proposal changes nothing until it's accepted.
- Saving: a crash leaves the old plan or the new one, a failed save is shown and retried, and a second copy of the program is kept out of the folder.
