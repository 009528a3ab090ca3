import ./fixtures { fizz, plan_with, pop, volt }
import ./forecast

test "undo goes back a change at a time, and skips what changed nothing" {
  start = plan_with([[fizz], [pop], [], []])
  var history = History.new(start)
  history.apply(:set_length(3, 3))
  history.apply(:set_length(3, 3))
  history.undo()
  expect history.plan == start
  expect history.undo() fails :nothing_to_undo
}

test "undo stops at a break that aired" {
  var history = History.new(plan_with([[fizz], [pop], [], []]))
  history.apply(:air(0))
  history.apply(:lose(1))
  history.undo()
  expect history.undo() fails :airing_is_final
}

type LaneIndex = Int where 0 <= it <= 3
type Advertiser = Int where 0 <= it <= 2
type Length = Int where 3 <= it <= 5

test "a promise that was called safe is kept when the match is played out" (
  placements: List<(LaneIndex, Advertiser)>,
  games: Length,
) {
  var history = History.new(plan_with([[], [], [], []]))
  for (at, advertiser) in placements {
    var lineups = history.plan.lineups()
    lineups[at].push([fizz, pop, volt][advertiser])
    history.apply(:rearrange(lineups)) catch _ {}
  }

  var called_safe = List<Deal>()
  for at in 0..4 {
    plan = copy history.plan
    called_safe.append(plan.deals.filter(deal => forecast.verdict(plan, deal) is :safe | :kept))
    if plan.breaks[at].stage.games_needed() <= games {
      history.apply(:air(at))
    } else {
      history.apply(:set_length(games, games))
    }
  }

  seen = history.plan.breaks.filter(lane => lane.status is :aired).flat_map(lane => lane.lineup)
  for deal in called_safe {
    expect seen.count(spot => spot == deal.spot) >= deal.promised
  }
}
