// Getting proposals with `p`, and the `+` on the spots that one adds.
import random
import extra/term_ui as ui
import /src/deals { Deal }
import /src/fixtures { drawn_plan, fizz, plan_with, pop, volt, with_or_without_terms }
import /src/plans { Plan }
import /src/proposals
import /src/sample
import /src/terms { Terms }
import /test/keystrokes { down, escape, right, sweep }
import ./desk { Desk, blocks_in, line_with }

// Showing and accepting a proposal

test "after a sweep, a proposal is shown, and changes the plan only when it's accepted" {
  var desk = Desk(plan_with([[fizz, volt, pop], [fizz], [], [volt]]))
  expect desk.press("ayo\r").contains("1 spot has no place. Press p for proposals.")
  swept = copy desk.state.plan()

  screen = desk.press("p")
  expect screen.contains("Proposal 1 of 1, to fill the gaps: +$1,400 expected.")
  expect screen.contains("Trophy +Fizz") and line_with(screen, "After").contains("+Fizz 30")
  _ = desk.press("p" + escape)
  expect desk.state.plan() == swept

  expect desk.press("p\r").contains("Refund risk 0%")
  expect desk.state.plan().breaks[3].lineup == [volt, fizz]
  expect desk.press("p").contains("Every spot has a place")
}

test "after the demo's sweep, p goes round three proposals, and Esc takes none of them" {
  offered = [
    ("Proposal 1 of 3, to fill the gaps: +$151,000", "Trophy +Roamer +Volt"),
    ("Proposal 2 of 3, to earn more: +$162,000", "Trophy +2×Fizz +Volt -Acorn -Pop"),
    ("Proposal 3 of 3, to keep more promises: +$108,000", "Trophy +Mint +Pop +Roamer"),
  ]

  var desk = Desk(sample.plan())
  _ = desk.press(sweep)
  for turn in 0..4 {
    (title, moves) = offered[turn % 3]
    screen = desk.press("p")
    expect line_with(screen, "Proposal") == "{title} expected."
    expect line_with(screen, "Trophy +") == moves
  }

  _ = desk.press(escape)
  expect desk.earnings() == "$427,000"
}

test "a proposal can reorder a break, but only the scheduler can play a commercial twice running" {
  var desk = Desk(Plan.new())
  _ = desk.press("bOpener\r60\rbefore\r")
  for name in ["Ace", "Bee"] { _ = desk.press("n{name}\r\r30\r1\r1,000\r\r  ") }

  _ = desk.give("Ace", position: "first")
  expect desk.state.plan().breaks[0].lineup.map(spot => spot.advertiser) == ["Bee", "Ace"]
  expect desk.earnings() == "$1,000"
  expect desk.press("p").contains("Opener reordered") and desk.earnings() == "$2,000"

  _ = desk.press("\r")
  _ = desk.select_advertiser("Bee")
  _ = desk.press("D")
  _ = desk.give("Ace")
  _ = desk.retype(:showings, "2")
  expect desk.press("p").contains("Found no place") and desk.state.mode is :browsing
  _ = desk.drop_last()
  expect desk.promise("Ace").contains("safe")
}

test "on crowded plans, p shows each proposal, and Enter makes the one that's shown" {
  seed = each(0..12)
  start = with_or_without_terms(drawn_plan(seed), seed)
  var desk = Desk(start, (160, 30))
  _ = desk.press("p")
  :choosing(offered, _) = copy desk.state.mode else {
    expect desk.state.notice is not none and desk.state.plan() == start
    return
  }

  for at, proposal in offered {
    var trial = Desk { state: desk.state, session: ui.Session.new((160, 30)) }
    shown = trial.press("p".repeat(at) + down + right + "\t")
    expect shown.contains("Proposal {at + 1} of {offered.size}, to {proposal.aim.title}")
    expect trial.state.plan() == start

    accepted = trial.press("\r")
    expect trial.state.plan().lineups() == proposal.lineups
    expect accepted.lines()[..2] == shown.lines()[..2]
    expect trial.press("u").contains("Undone") and trial.state.plan() == start
  }
}

// The "+"

test "a proposal's new spot has the +, even ahead of one of its own that counts" {
  var plan = plan_with([[], [], [], [volt, pop]])
  plan.air(0)
  plan.set_length(3, 3)
  plan.remove_deal(0)
  plan.edit_deal(0, Deal { ..plan.deals[0], promised: 2 })
  expect line_with(Desk(plan).press("p"), "After").contains("+Pop 15 ▏Volt 15 ▏Pop 15")
}

test "a proposal's new spot has the +, even ahead of one of its own that's off terms" {
  var plan = plan_with([[fizz], [], [], [pop, volt]])
  plan.air(0)
  plan.set_length(3, 3)
  plan.edit_deal(0, Deal { ..plan.deals[0], promised: 1 })
  plan.set_terms(2, Terms { position: :first })
  expect line_with(Desk(plan).press("p"), "After").contains("+Volt 15 ▏Pop 15 !Volt 15")
}

test "in a proposal, what a break gains has the +, and where it only gains, the rest is the plan" {
  seed = each(0..30)
  plan = with_or_without_terms(drawn_plan(seed), seed)
  var desk = Desk(plan, (200, 30))
  desk.state.pane = :promises
  for proposal in proposals.find(plan, rounds: 100) {
    desk.state.mode = :choosing([proposal], 0)
    screen = desk.press("")
    for at, lane in plan.breaks {
      blocks = blocks_in(screen, lane.name)
      for deal in plan.deals {
        gain = deal.spots_in(proposal.lineups[at]) - deal.spots_in(lane.lineup)
        expect blocks.count(block => block.0 == deal.spot.advertiser and block.1) == max(gain, 0)
      }

      if proposal.aim is :fill_gaps {
        expect blocks.filter(block => not block.1).map(block => copy block.0)
          == lane.lineup.map(spot => "{spot.advertiser}")
      }
    }
  }
}

test "no spot has a + while a Chip is carried ahead of another" {
  var desk = Desk(sample.plan(), (80, 30))
  _ = if each(true, false) { desk.select_advertiser("Chip") } else { desk.select_spot(0, 3) }
  studio = line_with(desk.carry_to(3, 0), "Game 2")
  expect studio.contains("▶Chip") and studio.contains("▏Chip") and not studio.contains("+")
}

test "whatever is carried, and wherever to, no spot has a +" {
  seed = each(0..30)
  plan = with_or_without_terms(drawn_plan(seed), seed)
  var desk = Desk(plan, (200, 30)), rng = random.new(seed)
  _ = desk.press(if rng.chance(0.5) { "\t" } else { down.repeat(8) })
  _ = desk.press(down.repeat(rng.below(3)) + right.repeat(rng.below(3)) + " ")
  for _ in 0..8 {
    screen = desk.select_spot(rng.below(plan.breaks.size), rng.below(3))
    for lane in plan.breaks {
      expect blocks_in(screen, lane.name).all(block => not block.1)
    }
  }
}
