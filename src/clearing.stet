// What the breaks hold once the spots that are off terms have been cleared out.
import ./breaks { Break }
import ./deals { Deal, counted_so_far }
import ./plans { Lineups, Plan }
import ./spots { Spot, are_rivals, keeps_rivals_apart }
import ./terms { Breach }

pub fn lineups(plan: Plan) -> Lineups {
  // **Clearing is never refused,** not even for rivals.
  claim plan.allows(result)
  claim every at, lane in plan.breaks { lane.status is :open or result[at] == lane.lineup }

  // **No showing is lost,** by any advertiser in any break.
  claim every at, lane in plan.breaks {
    every deal in plan.deals { loses_no_showing(deal, lane, result[at]) }
  }

  plan.breaks.map(lane => if lane.status is :open { cleared(plan, lane) } else { lane.lineup })
}

pub spec fn loses_no_showing(deal: Deal, lane: Break, left: [Spot]) -> Bool {
  deal.times_counted(lane.stage, left, left.size)
    >= deal.times_counted(lane.stage, lane.lineup, lane.lineup.size)
}

// Both steps say of each of the break's spots whether it stays, and neither takes out one that
// counts.
fn cleared(plan: Plan, lane: Break) -> List<Spot> {
  claim every deal in plan.deals { loses_no_showing(deal, lane, result) }

  breaches = plan.breaches(lane.stage, lane.lineup)
  after_first = first_step(plan.deals, lane.lineup, breaches)
  after_second = second_step(after_first, breaches)
  left = with_rivals_parted(lane.lineup, after_second)
  prove every deal in plan.deals { loses_no_showing(deal, lane, left) } by {
    counted_spots_stay(deal, lane, after_second, lane.lineup.size)
    counted_so_far(deal, lane.stage, lane.lineup, lane.lineup.size)
    counted_so_far(deal, lane.stage, left, left.size)
  }

  left
}

// The spots go that are outside From and Until, or over Per break.
fn first_step(deals: [Deal], lineup: [Spot], breaches: [Breach?]) -> List<Bool> {
  require breaches.size == lineup.size

  claim result.size == breaches.size
  claim every at, breach in breaches {
    if breach is none { result[at] }
  }

  is_over = over_per_break(deals, lineup, breaches)
  List.filled_by(lineup.size, at => match breaches[at] {
    none => true
    some(:too_early(_) | :too_late(_) | :over_limit(_)) => false
    // A breach is only the first term that a spot breaks, so this one may be over Per break too.
    some(:out_of_position(_)) => not is_over[at]
  })
}

// A spot is over Per break when that many of its advertiser's earlier spots count.
fn over_per_break(deals: [Deal], lineup: [Spot], breaches: [Breach?]) -> List<Bool> {
  var is_over = List.filled(lineup.size, false)
  for deal in deals {
    limit = deal.terms.per_break else continue
    var counted = 0
    for at, spot in lineup {
      if spot.advertiser != deal.spot.advertiser { continue }
      is_over[at] = counted >= limit
      if breaches[at] is none { counted += 1 }
    }
  }

  is_over
}

// From the front of the break to the back, each spot goes that's still out of its Position when its
// turn comes. By then the spots ahead of it have had their turns, and those behind it haven't.
fn second_step(after_first: [Bool], breaches: [Breach?]) -> List<Bool> {
  require breaches.size == after_first.size

  claim result.size == breaches.size
  claim every at, breach in breaches {
    if breach is none { result[at] == after_first[at] }
  }

  last = after_first.find_last(true)
  var stays = copy after_first, is_first = true
  for at, breach in breaches {
    if stays[at] and breach is some(:out_of_position(wanted)) {
      stays[at] = if wanted is :first { is_first } else { last == at }
    }

    if stays[at] { is_first = false }
  }

  stays
}

// The spots that stay, and wherever two rivals would then meet, one that was between them.
fn with_rivals_parted(lineup: [Spot], stays: [Bool]) -> List<Spot> {
  require stays.size == lineup.size
  proved require keeps_rivals_apart(lineup)

  claim every advertiser: Text {
    result.count(spot => spot.advertiser == advertiser)
      >= spots_staying(lineup, stays, advertiser, lineup.size)
  }

  claim if lineup.size > 0 and stays[0] { result.first() == lineup.first() }
  claim if lineup.size > 0 and stays[lineup.size - 1] { result.last() == lineup.last() }
  claim keeps_rivals_apart(result)
  claim result.sum(spot => spot.seconds) <= lineup.sum(spot => spot.seconds)
  claim every spot in result { lineup.has(spot) }

  var kept = List<Spot>(), gap_start = 0
  for at, spot in lineup {
    invariant gap_start <= at
    invariant every advertiser: Text {
      kept.count(other => other.advertiser == advertiser)
        >= spots_staying(lineup, stays, advertiser, at)
    }

    invariant if at > 0 and stays[0] { kept.first() == lineup.first() }
    invariant if at > 0 and stays[at - 1] { gap_start == at }
    invariant kept.last() == lineup[..gap_start].last()
    invariant kept.sum(other => other.seconds) <= lineup[..gap_start].sum(other => other.seconds)

    if not stays[at] { continue }
    if kept.last() is some(previous) and are_rivals(previous, spot) {
      proof rivals_have_a_spacer(lineup, gap_start - 1, at)
      kept.push(spacer(lineup[gap_start..at], spot.sector))
    }

    kept.push(spot)
    gap_start = at + 1
  }

  kept
}

// Of the spots between two rivals, the shortest that can part them, which frees the most time.
fn spacer(between: [Spot], sector: Str) -> Spot {
  proved require any spot in between { spot.sector != sector }

  claim between.has(result) and result.sector != sector
  claim result.seconds <= between.sum(spot => spot.seconds)

  between.filter(spot => spot.sector != sector).min_by(spot => spot.seconds)
    else panic("rivals have a spot of another sector between them")
}

// How many of an advertiser's spots before `end` stay.
spec fn spots_staying(lineup: [Spot], stays: [Bool], advertiser: Str, end: Int) -> Int {
  if end <= 0 or end > lineup.size or end > stays.size { return 0 }
  earlier = spots_staying(lineup, stays, advertiser, end - 1)
  if lineup[end - 1].advertiser == advertiser and stays[end - 1] { earlier + 1 } else { earlier }
}

proof fn counted_spots_stay(deal: Deal, lane: Break, stays: [Bool], end: Size) {
  require end <= lane.lineup.size and stays.size == lane.lineup.size
  require every at, spot in lane.lineup {
    if spot.advertiser == deal.spot.advertiser and deal.counts_at(lane.stage, lane.lineup, at) {
      stays[at]
    }
  }

  claim spots_staying(lane.lineup, stays, deal.spot.advertiser, end)
    >= deal.times_counted(lane.stage, lane.lineup, end)

  if end > 0 { counted_spots_stay(deal, lane, stays, end - 1) }
}

// Along a run of one sector the advertiser can't change, or rivals would be back to back.
proof fn rivals_have_a_spacer(lineup: [Spot], first: Size, second: Size) {
  require first < second < lineup.size and keeps_rivals_apart(lineup)

  claim if are_rivals(lineup[first], lineup[second]) {
    any at in first + 1..second { lineup[at].sector != lineup[second].sector }
  }

  if first + 1 < second { rivals_have_a_spacer(lineup, first + 1, second) }
}
