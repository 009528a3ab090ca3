import random
import ./breaks { Stage }
import ./deals { Deal }
import ./fixtures { drawn_plan, fizz, plan_with, pop, volt, with_drawn_terms }
import ./forecast
import ./terms { Position, Terms }

test "a spot stays if taking others out puts it in its Position" {
  var plan = plan_with([[fizz, volt], [volt, fizz], [], []])
  plan.set_terms(0, Terms { from: :after })
  plan.set_terms(2, Terms { position: each(:first, :last), per_break: 1 })
  expect lineups(plan) == [[volt], [volt], [], []]
}

test "Positions are judged from the front of the break to the back" {
  var plan = plan_with([[volt, pop], [fizz, volt, pop], [volt, pop, pop], []])
  plan.set_terms(1, Terms { position: :first })
  plan.set_terms(2, Terms { position: :last })
  expect lineups(plan) == [[pop], [fizz], [pop], []]
}

test "the spots over Per break are the later ones, and go before Positions are judged" {
  var plan = plan_with([[volt, pop, volt, volt], [], [], []])
  plan.set_terms(1, Terms { position: :last })
  plan.set_terms(2, Terms { per_break: 1 })
  expect lineups(plan) == [[volt, pop], [], [], []]
}

test "only the open breaks are cleared" {
  var plan = plan_with([[volt], [volt], [volt], [volt]])
  plan.set_terms(2, Terms { until: :before })
  plan.air(0)
  plan.lose(1)
  plan.set_length(4, 4)
  expect lineups(plan) == [[volt], [volt], [volt], []]
}

test "a spot that parts two rivals stays, and the others still go" {
  var plan = plan_with([[fizz, volt, pop], [volt, pop, volt, pop], [], [pop, volt, volt, pop]])
  plan.set_terms(2, Terms { until: :before })
  expect lineups(plan) == [[fizz, volt, pop], [pop, pop], [], [pop, pop]]
}

test "a spot needn't stay to part rivals if one of them goes too" {
  var plan = plan_with([[fizz, volt, pop], [], [], []])
  plan.set_terms(1, Terms { position: :first })
  plan.set_terms(2, Terms { until: :before })
  expect lineups(plan) == [[fizz], [], [], []]
}

test "of the spots between two rivals, only the shortest that's a rival of neither stays" {
  cola = Spot { advertiser: "Cola", sector: "drinks", seconds: 1 }
  mint = Spot { advertiser: "Mint", sector: "", seconds: each(14, 15) }
  var plan = plan_with([[], [], [], []])
  plan.edit_break(0, "Opener", 120)
  for spot in [cola, mint] { plan.add_deal(Deal { spot, promised: 1, price: 1 }) }
  for at in 2..5 { plan.set_terms(at, Terms { until: :before }) }
  plan.rearrange([[fizz, volt, cola, mint, pop], [], [], []])
  expect lineups(plan)[0] == [fizz, if mint.seconds < 15 { mint } else { volt }, pop]
}

fn terms_of(deals: [Deal], spot: Spot) -> Terms {
  deals.first_where(deal => deal.spot == spot)?.terms else panic("every spot has a deal")
}

// A slow model of `X`'s two steps, a spot at a time, which is kept apart from the code in order to
// check it. Returns where each spot that's left was in the break.
fn left_by_two_steps(deals: [Deal], stage: Stage, lineup: [Spot]) -> List<Int> {
  var left = List<Int>(), counting = List<Spot>()
  for at, spot in lineup {
    Terms { from, until, position, per_break } = terms_of(deals, spot)
    is_outside = stage.precedes(from else :before) or (until else :after).precedes(stage)
    is_over = per_break is some(limit) and counting.count(other => other == spot) >= limit
    if is_outside or is_over { continue }

    left.push(at)
    is_misplaced = (position == :first and at > 0) or (position == :last and at < lineup.size - 1)
    if not is_misplaced { counting.push(spot) }
  }

  for at in copy left {
    position = terms_of(deals, lineup[at]).position
    if (position == :first and left.first() != at) or (position == :last and left.last() != at) {
      left.retain(other => other != at)
    }
  }

  left
}

// Its second break has up to ten spots, drawn from two pairs of rivals and one that has none.
fn plan_with_long_break(seed: Int) -> Plan {
  var plan = plan_with([[], [], [], []]), rng = random.new(seed)
  for (advertiser, sector) in [("Roamer", "cars"), ("Mint", "")] {
    spot = Spot { advertiser, sector, seconds: rng.between(14, 16) }
    plan.add_deal(Deal { spot, promised: 1, price: 1 })
  }

  plan.edit_break(1, "Fourth", 300)
  for _ in 0..10 {
    var longer = plan.lineups()
    longer[1].push(plan.deals[rng.below(5)].spot)
    plan.rearrange(longer) catch _ {}
  }

  plan
}

test "each open break is cleared by the two steps, but for one spot wherever rivals would meet" {
  var spacers = 0
  for seed in 0..300 {
    for start in [drawn_plan(seed), plan_with_long_break(seed)] {
      plan = with_drawn_terms(start, seed)
      after = lineups(plan)
      for at, lane in plan.breaks {
        if lane.status is not :open { continue }
        left = left_by_two_steps(plan.deals, lane.stage, lane.lineup)
        var expected = List<Spot>()
        for turn, index in left {
          spot = lane.lineup[index]
          if turn > 0 and are_rivals(lane.lineup[left[turn - 1]], spot) {
            between = lane.lineup[left[turn - 1]..index].sorted_by(other => other.seconds)
            expected.push(between.filter(other => other.sector != spot.sector)[0])
            spacers += 1
          }

          expected.push(spot)
        }

        expect after[at] == expected
      }
    }
  }

  expect spacers >= 50
}

// Drawn plans seldom have several terms bear on one break, so this tries them all on short ones.
test "any break of five spots is cleared by the two steps, under any Positions and Per breaks" {
  var plan = plan_with([[], [], [], []])
  plan.edit_break(0, "Opener", 150)
  plan.edit_deal(1, Deal { ..plan.deals[1], spot: Spot { ..pop, sector: "" } })
  for at in 0..2 {
    position: Position? = each(none, :first, :last)
    plan.set_terms(at, Terms { position, per_break: each(none, 1, 2) })
  }

  plan.set_terms(2, Terms { from: each(:before, :after) })
  for number in 0..3.pow(5) {
    lineup = List.filled_by(5, at => plan.deals[number / 3.pow(at) % 3].spot)
    plan.rearrange([lineup, [], [], []])
    left = left_by_two_steps(plan.deals, plan.breaks[0].stage, lineup)
    expect lineups(plan)[0] == left.map(at => copy lineup[at])
  }
}

test "what's cleared obeys the rules, costs no showing, and has nothing more to clear" {
  seed = each(0..300)
  before = with_drawn_terms(each(drawn_plan(seed), plan_with_long_break(seed)), seed)
  var after = copy before
  after.rearrange(lineups(before))
  for deal in before.deals {
    for games in before.endings.fewest..=before.endings.most {
      expect forecast.showings(after, deal, games) >= forecast.showings(before, deal, games)
    }
  }

  expect lineups(after) == after.lineups()
}
