import ./forecast
import ./fixtures { doubles, drawn_plan, each_drawn_plan, fizz, only_adds, plan_with, pop, volt }
import ./sample
import ./spots { Spot }
import ./terms { Terms }
import ./deals { Deal }

test "when money and promises pull apart, there's a proposal for each" {
  // The 30 seconds that are left can save Fizz's $1,400, or the other two promises.
  var plan = plan_with([[fizz], [fizz], [pop], [volt, volt]])
  plan.edit_break(3, "Trophy", 30)
  plan.air(0)
  plan.set_length(3, 3)
  expect find(plan).map(proposal => (proposal.aim, proposal.describe(plan)))
    == [(:earn_more, "Trophy +Fizz -2×Volt"), (:keep_promises, "Trophy +Pop -Volt")]
}

test "there's nothing to propose without an open break" {
  var plan = plan_with([[fizz], [], [], []])
  for at in 0..4 { plan.lose(at) }
  expect find(plan).is_empty() and find(Plan.new()).is_empty()
}

test "an answer that breaks a rule isn't offered" {
  var plan = plan_with([[fizz], [pop], [], []])
  plan.air(0)
  plan.lose(1)
  expect is_allowed(plan, [[fizz], [pop], [], [fizz, volt, pop]])

  wrong = each<Lineups>(
    [[], [pop], [], [fizz]],
    [[fizz], [pop, volt], [], []],
    [[fizz], [pop], [], [fizz, pop]],
    [[fizz], [pop], [], [fizz, fizz, volt]],
    [[fizz], [pop], [], [Spot { ..fizz, seconds: 1 }]],
    [[fizz], [pop], []],
    [[fizz], [pop], [], [fizz, fizz]],
  )

  expect not is_allowed(plan, wrong)
}

// What the scheduler stands to lose, over all the endings. The first two are weighted by chance.
data Losses { broken_promises: Int = 0, refunds: Int = 0, missed_showings: Int = 0 }

fn losses(plan: Plan, lineups: Lineups) -> Losses {
  var after = plan, total = Losses {}
  after.rearrange(lineups)
  for ending in after.endings.possible() {
    total.refunds += ending.weight * forecast.refunds(after, ending.games)
    for deal in after.deals {
      missed = max(deal.promised - forecast.showings(after, deal, ending.games), 0)
      total.missed_showings += missed
      if missed > 0 { total.broken_promises += ending.weight }
    }
  }

  total
}

// A tie on the aim is settled by the refunds, and then by the showings.
fn is_better(then: Losses, now: Losses, aim: Aim) -> Bool {
  if aim is :keep_promises and then.broken_promises != now.broken_promises {
    return then.broken_promises < now.broken_promises
  }

  (then.refunds, then.missed_showings) < (now.refunds, now.missed_showings)
}

// A large plan gets few rounds, as these do.
test "each proposal serves its aim better than the plan as it stands, and the one before it" {
  (plan, rounds) = (each_drawn_plan(), each(10, 100))
  now = losses(plan, plan.lineups())
  var previous = copy now
  for proposal in find(plan, rounds) {
    then = losses(plan, proposal.lineups)
    expect is_better(then, now, proposal.aim) and is_better(then, previous, proposal.aim)
    previous = then
  }
}

// Starting from "earn more", the search once offered these a way to keep fewer promises, or no
// more.
test "keeping more promises isn't measured only against earning more" {
  (seed, rounds) = each((462, 400), (773, 100), (812, 100))
  plan = drawn_plan(seed)
  for proposal in find(plan, rounds) {
    expect is_better(losses(plan, proposal.lineups), losses(plan, plan.lineups()), proposal.aim)
  }
}

test "a proposal leaves lost breaks as they are, and filling the gaps only adds spots" {
  plan = each_drawn_plan()
  for proposal in find(plan, rounds: 30) {
    for at, lane in plan.breaks {
      if lane.status.is_lost() { expect proposal.lineups[at] == lane.lineup }
      if proposal.aim is :fill_gaps { expect only_adds(lane.lineup, proposal.lineups[at]) }
    }
  }
}

test "the drawn plans call for every kind of proposal" {
  aims = List
    .filled_by(100, seed => find(drawn_plan(seed), rounds: 100))
    .flat_map(offered => offered.map(proposal => proposal.aim))
  for wanted in Aim.all { expect aims.count(aim => aim == wanted) >= 5 }
}

test "two displaced rivals share the last break, if a spare showing of another spot can part them" {
  var plan = plan_with([[fizz, volt], [fizz], [pop], []])
  plan.air(0)
  plan.set_length(3, 3)
  expect find(plan).map(proposal => proposal.describe(plan)) == ["Trophy +Fizz +Pop +Volt"]
}

test "a proposal adds no showing beyond a promise that it could do without" {
  expect_no_needless_showing(each_drawn_plan(), rounds: each(10, 100))
}

test "a spacer is taken back when the spare showing that it parted is" {
  expect_no_needless_showing(drawn_plan(1609), rounds: 10)
}

fn expect_no_needless_showing(plan: Plan, rounds: Size) {
  for proposal in find(plan, rounds) {
    var after = copy plan
    after.rearrange(proposal.lineups)
    for deal in plan.deals {
      booked = max(forecast.showings(plan, deal, plan.endings.most), deal.promised)
      if forecast.showings(after, deal, plan.endings.most) <= booked { continue }
      for lane_index, lineup in proposal.lineups {
        for at, spot in lineup {
          // "Fill the gaps" has to leave the plan's own spots where they are.
          if spot != deal.spot or plan.breaks[lane_index].lineup.has(spot) { continue }
          var fewer = copy proposal.lineups
          fewer[lane_index].remove(at)
          if is_allowed(plan, fewer) {
            expect losses(plan, fewer) != losses(plan, proposal.lineups)
          }
        }
      }
    }
  }
}

fn best_earnings(plan: Plan) -> Int? {
  find(plan)
    .map(proposal => {
      var after = copy plan
      after.rearrange(proposal.lineups) catch _ { panic("a proposal obeys the rules") }
      forecast.outlook(after).expected_earnings
    })
    .max()
}

test "the demo's proposals play no commercial twice running, and earn nearly all that they can" {
  plan = sample.plan()
  for proposal in find(plan) {
    expect proposal.lineups.all(lineup => plan.deals.all(deal => doubles(deal, lineup) == 0))
  }

  expect best_earnings(plan) is some(best) and 727_000 <= best <= 736_000
}

test "a spare showing of another spot can part two of one commercial" {
  var plan = plan_with([[pop, volt], [], [], []])
  plan.air(0)
  plan.set_length(3, 3)
  plan.edit_break(3, "Trophy", 75)
  expect find(plan).last()?.lineups[3] == [fizz, volt, fizz]
}

test "a commercial that already plays twice running may stay so, in that break alone" {
  var plan = plan_with([[fizz, fizz], [], [], [volt, volt]])
  plan.air(0)
  plan.set_length(3, 3)
  expect find(plan).map(proposal => proposal.describe(plan)) == ["Trophy +Pop"]

  open = plan_with([[], [], [], [volt, volt]])
  expect is_allowed(open, [[], [], [], [volt, pop, volt, volt]])
  expect not is_allowed(open, [[volt, volt], [], [], []])
  expect not is_allowed(open, [[], [], [], [pop, pop]])
}

test "with terms, the demo's proposals still earn nearly all that they can" {
  var plan = sample.plan()
  plan.set_terms(2, Terms { position: :first })
  plan.set_terms(4, Terms { from: :game(1), until: :game(5) })
  plan.set_terms(5, Terms { per_break: 1 })
  expect forecast.outlook(plan).expected_earnings == 420_125
  expect best_earnings(plan) is some(best) and best >= 720_000
}

test "filling the gaps adds a showing for one that's off terms, and leaves that where it is" {
  var plan = plan_with([[fizz, volt, pop], [], [], [fizz]])
  plan.set_terms(2, Terms { position: :first })
  expect find(plan).map(proposal => (proposal.aim, proposal.lineups))
    == [(:fill_gaps, [[fizz, volt, pop], [], [], [volt, fizz]])]
}

test "an answer that leaves more of an advertiser's spots off terms in a break isn't offered" {
  var plan = plan_with([[pop, volt], [], [], [volt]])
  plan.set_terms(2, Terms { position: :first })
  expect is_allowed(plan, [[volt, pop, volt], [], [], [volt, fizz]])
  expect not is_allowed(plan, [[volt, pop], [], [], [fizz, volt]])
  expect not is_allowed(plan, [[pop, volt], [], [], [volt, fizz, volt]])
}

test "a showing that's given away has to be on terms too" {
  var plan = plan_with([[fizz, volt], [fizz], [pop], []])
  plan.air(0)
  plan.set_length(3, 3)
  plan.set_terms(2, each(Terms { until: :game(5) }, Terms { position: :last }))
  expect find(plan).all(proposal => not proposal.lineups[3].has(volt))
}

test "a spot and its spacer can go in together, where neither could go alone" {
  amp = Spot { advertiser: "Amp", sector: "cars", seconds: 15 }
  var plan = plan_with([[], [], [], []])
  plan.add_deal(Deal { spot: amp, promised: 1, price: 1, terms: Terms { position: :last } })
  plan.set_terms(0, Terms { position: :first })
  plan.edit_break(3, "Trophy", 75)
  plan.rearrange([[fizz], [], [], [fizz, amp]])
  plan.air(0)
  plan.set_length(3, 3)
  expect find(plan).map(proposal => (proposal.aim, proposal.lineups[3]))
    == [(:fill_gaps, [fizz, volt, pop, amp])]
}
