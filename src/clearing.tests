import ./breaks { Stage }
import ./deals { Deal }
import ./fixtures { drawn_plan, fizz, plan_with, pop, volt, with_drawn_terms }
import ./terms { Terms }

test "a spot stays if taking others out puts it in its Position" {
  var plan = plan_with([[fizz, volt], [volt, fizz], [], []])
  plan.set_terms(0, Terms { from: :after })
  plan.set_terms(2, Terms { position: each(:first, :last), per_break: 1 })
  expect lineups(plan) == [[volt], [volt], [], []]
}

test "Positions are judged from the front of the break to the back" {
  var plan = plan_with([[volt, pop], [fizz, volt, pop], [volt, pop, pop], []])
  plan.set_terms(1, Terms { position: :first })
  plan.set_terms(2, Terms { position: :last })
  expect lineups(plan) == [[pop], [fizz], [pop], []]
}

test "the spots over Per break are the later ones, and go before Positions are judged" {
  var plan = plan_with([[volt, pop, volt, volt], [], [], []])
  plan.set_terms(1, Terms { position: :last })
  plan.set_terms(2, Terms { per_break: 1 })
  expect lineups(plan) == [[volt, pop], [], [], []]
}

test "only the open breaks are cleared" {
  var plan = plan_with([[volt], [volt], [volt], [volt]])
  plan.set_terms(2, Terms { until: :before })
  plan.air(0)
  plan.lose(1)
  plan.set_length(4, 4)
  expect lineups(plan) == [[volt], [volt], [volt], []]
}

fn terms_of(signed: [Deal], spot: Spot) -> Terms {
  signed.first_where(deal => deal.spot == spot)?.terms else panic("every spot has a deal")
}

// The ticket's two steps, a spot at a time. Returns where each spot that's left was in the break.
fn left_by_two_steps(signed: [Deal], stage: Stage, lineup: [Spot]) -> List<Int> {
  var left = List<Int>()
  for at, spot in lineup {
    Terms { from, until, position, per_break } = terms_of(signed, spot)
    is_outside = stage.precedes(from else :before) or (until else :after).precedes(stage)

    // A spot that's out of Position doesn't use up Per break, and at most one is in Position.
    earlier = lineup[..at].count(other => other == spot)
    is_over = position is none and per_break is some(limit) and earlier >= limit
    if not is_outside and not is_over { left.push(at) }
  }

  for at in copy left {
    position = terms_of(signed, lineup[at]).position
    if (position == :first and left.first() != at) or (position == :last and left.last() != at) {
      left.retain(other => other != at)
    }
  }

  left
}

test "each open break is cleared as the two steps would clear it" {
  seed = each(0..300)
  plan = with_drawn_terms(drawn_plan(seed), seed)
  after = lineups(plan)
  for at, lane in plan.breaks {
    if lane.status is not :open { continue }
    left = left_by_two_steps(plan.deals, lane.stage, lane.lineup)
    expect after[at] == left.map(index => copy lane.lineup[index])
  }
}
