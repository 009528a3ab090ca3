// What a plan delivers and earns under each ending that's still possible.
import ./breaks { Break, Game }
import ./deals { Deal }
import ./endings { Odds, is_average, is_share }
import ./plans { Plan }
import ./spots { Name }
import ./terms { Terms }

// Whether the break airs in a match of that many games.
pub fn comes(lane: Break, games: Game) -> Bool {
  lane.status is :aired or (lane.status is :open and lane.stage.games_needed() <= games)
}

pub fn odds_of_coming(plan: Plan, lane: Break) -> Odds {
  plan.endings.odds(games => comes(lane, games))
}

// Here and below, a spot that's off terms isn't a showing.
pub fn showings(plan: Plan, deal: Deal, games: Game) -> Size {
  claim result == times_seen(plan.breaks, deal, games)

  plan.breaks.sum(lane => if comes(lane, games) {
    deal.counted_in(lane.stage, lane.lineup)
  } else {
    0
  })
}

pub fn aired(plan: Plan, deal: Deal) -> Size {
  claim result == times_aired(plan.breaks, deal)

  plan.breaks.sum(lane => if lane.status is :aired {
    deal.counted_in(lane.stage, lane.lineup)
  } else {
    0
  })
}

pub fn aired_off_terms(plan: Plan, deal: Deal) -> Size {
  plan.breaks.sum(lane => {
    if lane.status is :aired { deal.off_terms_in(lane.stage, lane.lineup) } else { 0 }
  })
}

// The advertisers that a move, or a change of terms, leaves with more spots off terms. A lost
// break's spots cost nothing more for being so, and are left out.
pub fn more_off_terms(before: Plan, after: Plan) -> List<Name> {
  var names = List<Name>()
  for at, deal in after.deals {
    if deal.terms == Terms {} { continue }
    if off_terms(after, deal) > off_terms(before, before.deals[at]) {
      names.push(deal.spot.advertiser)
    }
  }

  names
}

fn off_terms(plan: Plan, deal: Deal) -> Size {
  plan.breaks.sum(lane => {
    if lane.status.is_lost() { 0 } else { deal.off_terms_in(lane.stage, lane.lineup) }
  })
}

// The promised showings that have no place: they were never given one, it's off terms, or their
// break was lost.
pub fn waiting(plan: Plan, deal: Deal) -> Size {
  max(deal.promised - showings(plan, deal, plan.endings.most), 0)
}

pub fn all_waiting(plan: Plan) -> Int { plan.deals.sum(deal => waiting(plan, deal)) }

// What the advertiser would count. It's stated apart from the code above, in order to check it.
pub spec fn times_seen(lanes: [Break], deal: Deal, games: Int) -> Int {
  lanes.sum(lane => {
    is_seen = match lane.status {
      :aired => true
      :lost | :ruled_out => false
      :open => if lane.stage is :game(number) { number <= games } else { true }
    }

    if is_seen {
      deal.times_counted(lane.stage, lane.lineup, lane.lineup.size)
    } else {
      0
    }
  })
}

pub spec fn times_aired(lanes: [Break], deal: Deal) -> Int {
  lanes.sum(lane => {
    if lane.status is :aired {
      deal.times_counted(lane.stage, lane.lineup, lane.lineup.size)
    } else {
      0
    }
  })
}

pub spec fn is_always_kept(plan: Plan, deal: Deal) -> Bool {
  every games in plan.endings.fewest..=plan.endings.most {
    times_seen(plan.breaks, deal, games) >= deal.promised
  }
}

spec fn is_never_kept(plan: Plan, deal: Deal) -> Bool {
  every games in plan.endings.fewest..=plan.endings.most {
    times_seen(plan.breaks, deal, games) < deal.promised
  }
}

pub table Verdict | title: Str {
  kept            | "kept"     // Enough spots have aired already.
  safe            | "safe"     // Enough will air, however the match ends.
  at_risk         | "at risk"  // It depends on the ending.
  short           | "short"    // No ending is enough, as the plan stands.
}

pub fn verdict(plan: Plan, deal: Deal) -> Verdict {
  // **Safe means safe.** Chances play no part in it.
  claim (result is :kept | :safe) == is_always_kept(plan, deal)
  claim (result is :kept) == (times_aired(plan.breaks, deal) >= deal.promised)
  claim (result is :short) == is_never_kept(plan, deal)

  endings = plan.endings
  var is_ever_kept = false, is_ever_broken = false
  for games in endings.fewest..endings.most + 1 {
    if is_kept(plan, deal, games) { is_ever_kept = true } else { is_ever_broken = true }
  }

  if is_ever_broken {
    return if is_ever_kept { :at_risk } else { :short }
  }

  if aired(plan, deal) >= deal.promised { :kept } else { :safe }
}

fn is_kept(plan: Plan, deal: Deal, games: Game) -> Bool {
  showings(plan, deal, games) >= deal.promised
}

pub fn odds_of_keeping(plan: Plan, deal: Deal) -> Odds {
  // **100% means safe,** and 0% that no ending is enough.
  claim (result.percent() == "100%") == is_always_kept(plan, deal)
  claim (result.percent() == "0%") == is_never_kept(plan, deal)
  claim is_share(
    result,
    plan.endings.possible(),
    games => times_seen(plan.breaks, deal, games) >= deal.promised,
  )

  plan.endings.odds(games => is_kept(plan, deal, games))
}

// The price of each showing that's missed, and the penalty once. This is stated apart from
// `Deal.refund`, in order to check it.
pub spec fn owed(deal: Deal, seen: Int) -> Int {
  claim result >= 0
  claim (result == 0) == (seen >= deal.promised or deal.price + deal.penalty == 0)

  missed = max(deal.promised - seen, 0)
  missed * deal.price + min(missed, 1) * deal.penalty
}

pub spec fn owed_after(plan: Plan, deal: Deal, games: Int) -> Int {
  owed(deal, times_seen(plan.breaks, deal, games))
}

spec fn all_owed_after(plan: Plan, games: Int) -> Int {
  plan.deals.sum(deal => owed_after(plan, deal, games))
}

pub spec fn all_paid(plan: Plan) -> Int { plan.deals.sum(deal => deal.promised * deal.price) }

fn refund(plan: Plan, deal: Deal, games: Game) -> Int {
  claim result == owed_after(plan, deal, games)

  deal.refund(showings(plan, deal, games))
}

pub fn expected_refund(plan: Plan, deal: Deal) -> Int {
  claim is_average(result, plan.endings.possible(), games => owed_after(plan, deal, games))
  claim if is_always_kept(plan, deal) { result == 0 }

  plan.endings.expected(games => refund(plan, deal, games))
}

pub fn refunds(plan: Plan, games: Game) -> Int {
  claim result == all_owed_after(plan, games)

  plan.deals.sum(deal => refund(plan, deal, games))
}

// What the advertisers pay if every promise is kept.
pub fn sold(plan: Plan) -> Int { plan.deals.sum(deal => deal.value()) }

pub fn earnings(plan: Plan, games: Game) -> Int {
  claim result == all_paid(plan) - all_owed_after(plan, games)

  sold(plan) - refunds(plan, games)
}

pub data Outlook { expected_earnings: Int, expected_refunds: Int, refund_risk: Odds }

pub fn outlook(plan: Plan) -> Outlook {
  spec possible = plan.endings.possible()
  claim is_average(result.expected_refunds, possible, games => all_owed_after(plan, games))
  claim result.expected_earnings == all_paid(plan) - result.expected_refunds
  claim is_share(result.refund_risk, possible, games => all_owed_after(plan, games) > 0)

  // **No risk means safe,** for every promise that would cost anything to break.
  claim (result.refund_risk.percent() == "0%")
    == every deal in plan.deals { is_always_kept(plan, deal) or deal.price + deal.penalty == 0 }
  claim if result.refund_risk is :in_no_ending { result.expected_earnings == all_paid(plan) }

  proof nothing_is_owed_when_safe(plan)
  expected_refunds = plan.endings.expected(games => refunds(plan, games))
  Outlook {
    expected_earnings: sold(plan) - expected_refunds,
    expected_refunds,
    refund_risk: plan.endings.odds(games => refunds(plan, games) > 0),
  }
}

proof fn nothing_is_owed_when_safe(plan: Plan) {
  claim (every games in plan.endings.fewest..=plan.endings.most {
    all_owed_after(plan, games) == 0
  }) == every deal in plan.deals { is_always_kept(plan, deal) or deal.price + deal.penalty == 0 }
}
