// What the breaks hold once the spots that are off terms have been cleared out.
import ./breaks { Break }
import ./deals { Deal, counted_so_far }
import ./plans { Lineups, Plan }
import ./spots { Spot, are_rivals, keeps_rivals_apart }
import ./terms { Breach }

pub fn lineups(plan: Plan) -> Lineups {
  // **Clearing is never refused,** not even for rivals.
  claim plan.allows(result)
  claim every at, lane in plan.breaks { lane.status is :open or result[at] == lane.lineup }

  // **No showing is lost,** by any advertiser in any break.
  claim every at, lane in plan.breaks {
    every deal in plan.deals { loses_no_showing(deal, lane, result[at]) }
  }

  plan.breaks.map(lane => if lane.status is :open { lineup_of(plan, lane) } else { lane.lineup })
}

pub spec fn loses_no_showing(deal: Deal, lane: Break, left: [Spot]) -> Bool {
  deal.times_counted(lane.stage, left, left.size)
    >= deal.times_counted(lane.stage, lane.lineup, lane.lineup.size)
}

fn lineup_of(plan: Plan, lane: Break) -> List<Spot> {
  claim every deal in plan.deals { loses_no_showing(deal, lane, result) }

  breaches = per_break_first(plan.deals, lane.lineup, plan.breaches(lane.stage, lane.lineup))
  left = cleared(lane.lineup, breaches)
  prove every deal in plan.deals { loses_no_showing(deal, lane, left) } by {
    unmarked_are_counted(deal, lane, breaches, lane.lineup.size)
    counted_so_far(deal, lane.stage, lane.lineup, lane.lineup.size)
    counted_so_far(deal, lane.stage, left, left.size)
  }

  left
}

// A spot's reason is only the first term that it breaks. But it's over Per break when that many of
// its advertiser's earlier spots count, whatever else it breaks, and that decides when it goes.
fn per_break_first(signed: [Deal], lineup: [Spot], breaches: [Breach?]) -> List<Breach?> {
  require breaches.size == lineup.size

  claim result.size == breaches.size
  claim every at, breach in breaches { (result[at] is none) == (breach is none) }

  var revised = copy breaches
  for deal in signed {
    limit = deal.terms.per_break else continue
    var counted = 0
    for at, spot in lineup {
      if spot.advertiser != deal.spot.advertiser { continue }
      if breaches[at] is none {
        counted += 1
      } else if counted >= limit {
        revised[at] = :over_limit(limit)
      }
    }
  }

  revised
}

// How many of an advertiser's spots before `end` have no reason to be off terms.
spec fn unmarked(lineup: [Spot], breaches: [Breach?], advertiser: Str, end: Int) -> Int {
  if end <= 0 or end > lineup.size or end > breaches.size { return 0 }
  earlier = unmarked(lineup, breaches, advertiser, end - 1)
  if lineup[end - 1].advertiser == advertiser and breaches[end - 1] is none {
    earlier + 1
  } else {
    earlier
  }
}

proof fn unmarked_are_counted(deal: Deal, lane: Break, breaches: [Breach?], end: Size) {
  require end <= lane.lineup.size and breaches.size == lane.lineup.size
  require every at, spot in lane.lineup {
    spot.advertiser != deal.spot.advertiser
      or (breaches[at] is none) == deal.counts_at(lane.stage, lane.lineup, at)
  }

  claim unmarked(lane.lineup, breaches, deal.spot.advertiser, end)
    == deal.times_counted(lane.stage, lane.lineup, end)

  if end > 0 { unmarked_are_counted(deal, lane, breaches, end - 1) }
}

// The spots that are outside From and Until, or over Per break, go first. Then each goes that's
// still out of its Position when its turn comes. One pass does both, once it's known which spot the
// first step leaves last. Where that would bring rivals together, a spot stays to part them.
fn cleared(lineup: [Spot], breaches: [Breach?]) -> List<Spot> {
  require breaches.size == lineup.size
  proved require keeps_rivals_apart(lineup)

  claim every advertiser: Text {
    result.count(spot => spot.advertiser == advertiser)
      >= unmarked(lineup, breaches, advertiser, lineup.size)
  }

  claim if lineup.size > 0 and breaches[0] is none { result.first() == lineup.first() }
  claim if lineup.size > 0 and breaches[lineup.size - 1] is none { result.last() == lineup.last() }
  claim keeps_rivals_apart(result)
  claim result.sum(spot => spot.seconds) <= lineup.sum(spot => spot.seconds)
  claim every spot in result { lineup.has(spot) }

  last = breaches.find_last_where(breach => breach is none | some(:out_of_position(_)))
  var kept = List<Spot>(), gap_start = 0
  for at, spot in lineup {
    invariant gap_start <= at
    invariant every advertiser: Text {
      kept.count(other => other.advertiser == advertiser)
        >= unmarked(lineup, breaches, advertiser, at)
    }

    invariant if at > 0 and breaches[0] is none { kept.first() == lineup.first() }
    invariant if at > 0 and breaches[at - 1] is none { gap_start == at }
    invariant kept.last() == lineup[..gap_start].last()
    invariant kept.sum(other => other.seconds) <= lineup[..gap_start].sum(other => other.seconds)

    stays = match breaches[at] {
      none => true
      some(:out_of_position(:first)) => kept.is_empty()
      some(:out_of_position(:last)) => last == at
      some(:too_early(_) | :too_late(_) | :over_limit(_)) => false
    }

    if not stays { continue }
    if kept.last() is some(previous) and are_rivals(previous, spot) {
      proof rivals_have_a_spacer(lineup, gap_start - 1, at)
      kept.push(spacer(lineup[gap_start..at], spot.sector))
    }

    kept.push(spot)
    gap_start = at + 1
  }

  kept
}

// Of the spots between two rivals, the shortest that can part them, which frees the most time.
fn spacer(between: [Spot], sector: Str) -> Spot {
  proved require any spot in between { spot.sector != sector }

  claim between.has(result) and result.sector != sector
  claim result.seconds <= between.sum(spot => spot.seconds)

  between.filter(spot => spot.sector != sector).min_by(spot => spot.seconds)
    else panic("rivals have a spot of another sector between them")
}

// Along a run of one sector the advertiser can't change, or rivals would be back to back.
proof fn rivals_have_a_spacer(lineup: [Spot], first: Size, second: Size) {
  require first < second < lineup.size and keeps_rivals_apart(lineup)

  claim if are_rivals(lineup[first], lineup[second]) {
    any at in first + 1..second { lineup[at].sector != lineup[second].sector }
  }

  if first + 1 < second { rivals_have_a_spacer(lineup, first + 1, second) }
}
