// What the breaks hold once the spots that are off terms have been cleared out.
import ./plans { Lineups, Plan }
import ./spots { Spot }
import ./terms { Breach }

pub fn lineups(plan: Plan) -> Lineups {
  plan.breaks.map(lane => {
    if lane.status is not :open { return lane.lineup }
    cleared(lane.lineup, plan.breaches(lane.stage, lane.lineup))
  })
}

// The spots that are outside From and Until, or over Per break, go first. Then each goes that's
// still out of its Position when its turn comes. One pass does both, once it's known which spot the
// first step leaves last.
fn cleared(lineup: [Spot], breaches: [Breach?]) -> List<Spot> {
  require breaches.size == lineup.size

  last = breaches.find_last_where(breach => breach is none | some(:out_of_position(_)))
  var kept = List<Spot>()
  for at, spot in lineup {
    stays = match breaches[at] {
      none => true
      some(:out_of_position(:first)) => kept.is_empty()
      some(:out_of_position(:last)) => last == at
      some(:too_early(_) | :too_late(_) | :over_limit(_)) => false
    }

    if stays { kept.push(spot) }
  }

  kept
}
