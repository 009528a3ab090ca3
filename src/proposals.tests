import ./fixtures { fizz, plan_with, pop, volt }
import ./spots { Spot }

test "when money and promises pull apart, there's a proposal for each" {
  // The 30 seconds that are left can save Fizz's $1,400, or the other two promises.
  var plan = plan_with([[fizz], [fizz], [pop], [volt, volt]])
  plan.edit_break(3, "Trophy", 30)
  plan.air(0)
  plan.set_length(3, 3)
  expect find(plan).map(proposal => (proposal.aim, proposal.describe(plan)))
    == [(:earn_more, "Trophy +Fizz -2×Volt"), (:keep_promises, "Trophy +Pop -Volt")]
}

test "there's nothing to propose without an open break" {
  var plan = plan_with([[fizz], [], [], []])
  for at in 0..4 { plan.lose(at) }
  expect find(plan).is_empty() and find(Plan.new()).is_empty()
}

test "an answer that breaks a rule isn't offered" {
  var plan = plan_with([[fizz], [pop], [], []])
  plan.air(0)
  plan.lose(1)
  expect is_allowed(plan, [[fizz], [pop], [], [fizz, volt, pop]])

  wrong = each<Lineups>(
    [[], [pop], [], [fizz]],
    [[fizz], [pop, volt], [], []],
    [[fizz], [pop], [], [fizz, pop]],
    [[fizz], [pop], [], [fizz, fizz, volt]],
    [[fizz], [pop], [], [Spot { ..fizz, seconds: 1 }]],
    [[fizz], [pop], []],
  )

  expect not is_allowed(plan, wrong)
}
