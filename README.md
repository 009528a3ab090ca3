# Breaks That May Not Come

This full-screen terminal program schedules the commercials of a live final. A best-of-five may end after three games, and then the breaks of games 4 and 5 never come. The program shows what that could cost, and finds new places for the commercials that were in them.

Each advertiser has one commercial, and each copy of it in a break is a *spot*. The advertiser has paid for a number of showings, which is its *promise*. If any is missed, it gets a *refund*: the price of each missed showing, plus one penalty. A promise is *safe* if it's kept under every *ending*, or length of match, that's still possible, and *short* if it's kept under none. Advertisers in the same sector, such as drinks, are *rivals*, and never play back to back.

## Try the demo

    stet build
    tmp/main tmp/demo --demo

The screen has the totals, a lane for each break and a row for each advertiser. Here is part of it.

     Expected earnings $623,875   Refund risk 62.5%   Expected refunds $121,125
     3 games 25% $427,000 │ 4 games 37.5% $634,000 │ 5 games 37.5% $745,000
    ────────────────────────────────────────────────────────────────────────────────
     When    Break        Comes Spots                                           Free
    ▶Before  Walk-on       100% ▶Fizz 30   ▏Acorn 30   ▏Pop ▏Chip                 0s
     Game 5  Decider      37.5% ▏Roamer 30 ▏Fizz 30    ······················    60s
    ────────────────────────────────────────────────────────────────────────────────
     Advertiser Sector Spot Sold Aired Wait  Odds Promise  Refund 3g 4g 5g
     Fizz       drinks  30s    4     0    0 37.5% at risk $50,625  2  3  4
     Acorn      banks   30s    3     0    0  100%    safe      $0  3  3  3

1. Press `a` and then `y`, five times over, to mark the first five breaks as aired.
2. Press `o` and Enter to end the match after three games. Three breaks are lost, six spots have no place, and expected earnings fall to $427,000.
3. Press `p` for a proposal. The first adds Roamer and Volt to Trophy, the last break. Press Enter to accept it, and earnings rise to $578,000.
4. Press Down three times to select Trophy, and then `a` and `y` to air it.
5. Press `w` to save the final log, and `q` to quit.

tmp/demo/log.txt now lists what aired, and ends with $745,000 sold, $167,000 refunded and $578,000 earned. The plan is saved in tmp/demo/plan.json as it changes, so the same command carries on from there. Remove that folder to start again.

## Enter your own event

    tmp/main my-final

In a form, Enter goes to the next field and saves at the last. Ctrl-U clears a field, and Esc cancels.

1. Press `c`, and give the best-of and the chance of each length, shortest first, such as `3` and `60 40`. Do this first, since a new event is a best-of-five, and that may be too late to change once breaks have aired.
2. Press `b` to add each break, in the order of the broadcast. Give its name, its length in seconds and its game, which is a number, "before" or "after".
3. Press `n` to add each advertiser and its promise. Spell rivals' sectors alike, since "drink" and "drinks" aren't rivals.
4. With an advertiser selected, press Space to take one of its spots. Carry it with the arrows, and press Space to drop it. Or press `p`, and accept a proposal that places the spots for you.

During the match, mark each break aired with `a` or lost with `l`. Give the score with `g`, as in `2-1`, and say that it's over with `o`. Tab moves between the breaks and the advertisers, `u` undoes a change, and `?` explains every key and column.

An advertiser may pay only for some showings, and `t` sets those *terms*. From and Until give the first and last game whose breaks count. Position counts only the first spot in a break, or only the last. Per break counts at most that many in one break, starting with the earliest. Any other spot is *off terms*: it has a `!`, and still airs, but counts toward no promise. `X` takes such spots out of every open break.

## What's proved

- No break overruns or has rivals back to back. Every spot has its advertiser's name and length, and until it airs its sector. A move is accepted exactly when it keeps those rules, alters no aired break and leaves no lost break with more spots. A refused change leaves the plan as it was.
- Nothing alters or moves a break that has aired. Undo brings back the plan from before the last change, unless that would alter one.
- A sector can be corrected exactly when no rivals would then meet in a break that hasn't aired. No change makes two advertisers' names match.
- A break that hasn't aired can be aired exactly when every earlier one is marked and its game can still be played. No break is open once a later one has aired, or its game is ruled out.
- An ending is ruled out only by an airing, `g`, `o` or another best-of, and `g` leaves exactly those that can follow the score. When a game is possible again, exactly the breaks that were lost with it come back, unless a later one has aired.
- A promise is judged safe or short exactly as described above. A safe one stays safe as breaks air and the endings narrow.
- The odds of each promise, the refund risk, the refunds and the earnings are worked out exactly, from just the spots that count. Expected amounts are to the nearest dollar. Once no break is open, the log's refunds equal the forecast's.
- A spot has a reason for being off terms exactly when it doesn't count. Changing terms moves no spot, and taking a spot out leaves nobody with more off terms. `X` changes only open breaks, and costs no advertiser a showing that counts.
- A proposal changes nothing until it's accepted, and accepting it makes the arrangement that was offered.

Two things are checked each time that they're used. A proposal is left out if it breaks a rule of a move, or in any break leaves an advertiser with more spots off terms or playing twice running more often. A plan.json is refused if it breaks a rule of the plan.

## What's only tested

- The keys, the forms and the screen are only tested. That includes reading what you type, finding invisible characters in it, the notices, the marks on spots, the chance shown for each break and ending, and how each figure is printed on the screen or in the log.
- It's only tested that adding, editing or deleting something does what you asked, and that the changes not named above are accepted when they should be.
- The search behind proposals is tested on drawn plans, and against trying every arrangement of small ones. It can miss the best arrangement.
- Which spots `X` takes out is tested against a slow model.
- Saving is tested through crashes, signals and a failing disk. Opening a plan from an earlier version, and the warning that a final log is out of date, are only tested too.

`stet prove --thorough` runs the proofs, and `stet test --thorough --scripts` runs the tests. NOTES.md has the finer rules, and AGENTS.md has a map of the code.

## Limits

- `D` deletes a break or an advertiser without asking, and can't be undone once a break airs.
- A spot that's taken out of a lost break can't go back once a later break has aired.
- plan.json and log.txt are overwritten without asking.
- `X` can leave a commercial playing twice running.
- A proposal can give up a safe promise, and correcting the ending doesn't put back the spots that it bumped.
- `o` offers the shortest ending that's left, so check the number before you press Enter.
