// The arrangements that the scheduler is offered.
import ./gains
import ./plans { Lineups, Plan }
import ./search { Aim, Problem, most_rounds }

pub data Proposal { aim: Aim, lineups: Lineups }

// These are alternatives, and the one that disturbs the least comes first. At its own aim, each
// beats both the plan and the one before it.
pub fn find(plan: Plan, rounds: Size = most_rounds) -> List<Proposal> {
  // **A proposal obeys the rules,** whatever the search does.
  claim every proposal in result { plan.allows(proposal.lineups) }

  // **No more spots off terms, or playing twice running,** for any advertiser in any break.
  claim every proposal in result { spares_advertisers(plan, proposal.lineups) }

  problem = Problem(plan)
  var found = List<Proposal>()
  for aim in Aim.all {
    start = found.last()?.lineups else plan.lineups()
    lineups = problem.improve(start, aim, rounds) else continue
    is_new = not found.any(earlier => earlier.lineups == lineups)
    if is_new and is_allowed(plan, lineups) { found.push(Proposal { aim, lineups }) }
  }

  found
}

// What a proposal has to keep to, and a move by hand doesn't.
pub spec fn spares_advertisers(plan: Plan, lineups: Lineups) -> Bool {
  lineups.size == plan.breaks.size and every at, lane in plan.breaks {
    every deal in plan.deals {
      deal.times_off_terms(lane.stage, lineups[at]) <= deal.times_off_terms(lane.stage, lane.lineup)
        and deal.times_doubled(lineups[at]) <= deal.times_doubled(lane.lineup)
    }
  }
}

// Only a bug in the search could make this false. In the middle of the event, the scheduler is
// better off with one proposal fewer than with a screen that panics.
fn is_allowed(plan: Plan, lineups: Lineups) -> Bool {
  claim result == (plan.allows(lineups) and spares_advertisers(plan, lineups))

  if lineups.size != plan.breaks.size { return false }
  var trial = copy plan
  trial.rearrange(lineups) catch _ { return false }
  for at, lane in plan.breaks {
    for deal in plan.deals {
      if deal.off_terms_in(lane.stage, lineups[at]) > deal.off_terms_in(lane.stage, lane.lineup)
          or deal.doubles_in(lineups[at]) > deal.doubles_in(lane.lineup) {
        return false
      }
    }
  }

  true
}

// Says what each break gains and loses, as in "Opener reordered; Trophy +Fizz -2×Pop".
pub fn Proposal.describe(self, plan: Plan) -> Text {
  var parts = List<Text>()
  for at, lane in plan.breaks {
    if @lineups[at] == lane.lineup { continue }
    moves = gains.by_advertiser(lane.lineup, @lineups[at])
      .filter_map((name, gain) => describe_gain(name, gain))
      .sorted()
    parts.push(
      if moves.is_empty() { "{lane.name} reordered" } else { "{lane.name} {moves.join(" ")}" }
    )
  }

  parts.join("; ")
}

fn describe_gain(name: Str, gain: Int) -> Text? {
  if gain == 0 { return none }
  sign = if gain > 0 { "+" } else { "-" }
  if gain.abs() == 1 { "{sign}{name}" } else { "{sign}{gain.abs()}×{name}" }
}
