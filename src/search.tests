import ./fixtures {
  doubles, each_drawn_plan, fizz, only_adds, plan_with, pop, spots_off_terms, volt,
  with_or_without_terms,
}

// Whether a proposal may give a break these spots, though a move by hand always could.
fn spares_advertisers(plan: Plan, at: Size, lineup: [Spot]) -> Bool {
  (stage, now) = (plan.breaks[at].stage, plan.breaks[at].lineup)
  plan.deals.all(deal => {
    spots_off_terms(deal, stage, lineup) <= spots_off_terms(deal, stage, now)
      and doubles(deal, lineup) <= doubles(deal, now)
  })
}

// The plan would refuse an answer that broke a rule, and that would fail the test.
fn improved(plan: Plan, aim: Aim) -> Plan {
  var after = plan
  if Problem(plan).improve(plan.lineups(), aim) is some(lineups) { after.rearrange(lineups) }
  for at, lane in after.breaks { expect spares_advertisers(plan, at, lane.lineup) }
  after
}

test "displaced spots go to the surest break, with rivals parted" {
  var plan = plan_with([[fizz], [fizz, volt], [pop], []])
  plan.air(0)
  plan.set_length(3, 3)
  trophy = improved(plan, :fill_gaps).breaks[3].lineup
  expect trophy == [fizz, volt, pop] or trophy == [pop, volt, fizz]
}

test "filling the gaps moves nothing, while earning more bumps a cheaper spot" {
  var plan = plan_with([[fizz, volt, pop], [fizz], [], [volt, volt, volt]])
  plan.air(0)
  plan.set_length(3, 3)
  expect improved(plan, :fill_gaps) == plan

  trophy = improved(plan, :earn_more).breaks[3].lineup
  expect trophy.sorted_by(spot => spot.seconds) == [volt, volt, fizz]
}

test "a plan that can't be bettered is left alone" {
  plan = plan_with([[fizz, fizz], [volt], [], [pop, volt]])
  expect improved(plan, each(Aim.all)) == plan
}

fn small_plan(seed: Int) -> Plan {
  var plan = plan_with([[], [], [], []]), rng = random.new(seed)
  for at, spot in [fizz, pop, volt] {
    (price, penalty) = (rng.between(1, 9) * 100, rng.below(3) * 400)
    plan.edit_deal(at, Deal { spot, promised: rng.between(1, 4), price, penalty })
  }

  for at in 0..4 { plan.edit_break(at, "Break {at}", rng.between(1, 3) * 15) }
  for _ in 0..6 {
    var lineups = plan.lineups()
    spot = [fizz, pop, volt][rng.below(3)]
    lineups[rng.below(4)].push(spot)
    plan.rearrange(lineups) catch _ {}
  }

  plan.lose(rng.between(1, 3))
  if rng.chance(0.5) { plan.air(0) }
  with_or_without_terms(plan, seed)
}

// The expected earnings, or the promises that are kept, weighted by chance.
fn worth(plan: Plan, aim: Aim) -> Int {
  if aim is :earn_more { return forecast.outlook(plan).expected_earnings }
  plan.endings.possible().sum(
    ending => ending.weight
      * plan.deals.count(deal => { forecast.showings(plan, deal, ending.games) >= deal.promised })
  )
}

// Tries every lineup that a proposal could have, in the open breaks from `at` on.
fn most_worth(plan: Plan, aim: Aim, at: Size, lineup: List<Spot> = []) -> Int? {
  if at == plan.breaks.size { return worth(plan, aim) }
  if plan.breaks[at].status is not :open { return most_worth(plan, aim, at + 1) }

  if not spares_advertisers(plan, at, lineup) { return none }
  var trial = copy plan, lineups = plan.lineups()
  lineups[at] = lineup
  trial.rearrange(lineups) catch _ { return none }
  var best = try most_worth(trial, aim, at + 1)
  for deal in plan.deals {
    if most_worth(plan, aim, at, lineup + [deal.spot]) is some(more) { best = max(best, more) }
  }

  best
}

test "on small plans it earns as much, or keeps as many promises, as trying everything" {
  (plan, aim) = (small_plan(each(0..60)), each(Aim.earn_more, Aim.keep_promises))
  expect worth(improved(plan, aim), aim) == most_worth(plan, aim, 0)
}

// Two breaks are open, and most have room for two rivals with another spot between them.
fn roomy_plan(seed: Int) -> Plan {
  var plan = small_plan(seed)
  if plan.breaks[0].status is :open { plan.air(0) }
  for at, lane in copy plan.breaks {
    if lane.status is :open { plan.edit_break(at, lane.name, lane.seconds + 30) }
  }

  plan
}

test "where rivals could share a break, it still does as well as trying everything" {
  set_time_limit(120s)
  (plan, aim) = (roomy_plan(each(0..60)), each(Aim.earn_more, Aim.keep_promises))
  expect worth(improved(plan, aim), aim) == most_worth(plan, aim, 0)
}

// The best has two of Fizz in the last break, and two of Pop in the one that's less sure.
test "the advertiser that fills the surest breaks needn't have first pick of the others" {
  plan = roomy_plan(602)
  expect worth(improved(plan, :earn_more), :earn_more) == most_worth(plan, :earn_more, 0)
}

test "filling the gaps keeps the other spots in their breaks and their order" {
  plan = small_plan(each(0..60))
  for at, lane in improved(plan, :fill_gaps).breaks {
    expect only_adds(plan.breaks[at].lineup, lane.lineup)
  }
}

// Proposals leave out an answer that breaks a rule, so only this test would show it. A search
// that's cut short returns arrangements that a longer one would have passed over.
test "on crowded plans the search breaks no rule, for any aim" {
  plan = each_drawn_plan()
  for aim in Aim.all {
    for rounds in [1, 3, 30] {
      lineups = Problem(plan).improve(plan.lineups(), aim, rounds) else continue
      var after = copy plan
      expect after.rearrange(lineups) succeeds
      for at, lineup in lineups { expect spares_advertisers(plan, at, lineup) }
    }
  }
}
