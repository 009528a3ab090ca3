// What the breaks hold once the spots that are off terms have been cleared out.
import ./plans { Lineups, Plan }
import ./spots { Spot, are_rivals }
import ./terms { Breach }

pub fn lineups(plan: Plan) -> Lineups {
  plan.breaks.map(lane => {
    if lane.status is not :open { return lane.lineup }
    cleared(lane.lineup, plan.breaches(lane.stage, lane.lineup))
  })
}

// The spots that are outside From and Until, or over Per break, go first. Then each goes that's
// still out of its Position when its turn comes. One pass does both, once it's known which spot the
// first step leaves last. Where that would bring rivals together, a spot stays to part them.
fn cleared(lineup: [Spot], breaches: [Breach?]) -> List<Spot> {
  require breaches.size == lineup.size

  last = breaches.find_last_where(breach => breach is none | some(:out_of_position(_)))
  var kept = List<Spot>(), gap_start = 0
  for at, spot in lineup {
    stays = match breaches[at] {
      none => true
      some(:out_of_position(:first)) => kept.is_empty()
      some(:out_of_position(:last)) => last == at
      some(:too_early(_) | :too_late(_) | :over_limit(_)) => false
    }

    if not stays { continue }
    if kept.last() is some(previous) and are_rivals(previous, spot) {
      kept.push(spacer(lineup[gap_start..at], spot.sector))
    }

    kept.push(spot)
    gap_start = at + 1
  }

  kept
}

// Of the spots between two rivals, the shortest that can part them, which frees the most time.
fn spacer(between: [Spot], sector: Str) -> Spot {
  between.filter(spot => spot.sector != sector).min_by(spot => spot.seconds)
    else panic("rivals have a spot of another sector between them")
}
