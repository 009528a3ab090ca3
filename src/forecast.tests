import ./terms { Terms }
import ./fixtures { fizz, plan_with, pop, volt }

fn verdicts(plan: Plan) -> List<Verdict> { plan.deals.map(deal => verdict(plan, deal)) }

test "odds and earnings match a case worked by hand" {
  plan = plan_with([[fizz], [fizz], [pop], [volt]])
  expect verdicts(plan) == [:at_risk, :at_risk, :safe]
  expect plan.deals.map(deal => odds_of_keeping(plan, deal).percent()) == ["75%", "37.5%", "100%"]

  // Three games cost 1,000 + 400 + 600, a quarter of the time. Four cost 600, 3 times in 8.
  expect outlook(plan).expected_refunds == 500 + 225
  expect outlook(plan).expected_earnings == 2800 - 725
  expect outlook(plan).refund_risk.percent() == "62.5%"
}

test "a promise that only a 0% ending would break isn't safe" {
  var plan = plan_with([[fizz], [fizz], [], []])
  plan.set_chances([0, 5000, 5000])
  expect verdicts(plan) == [:at_risk, :short, :short]
  expect odds_of_keeping(plan, plan.deals[0]).percent() == ">99.9%"
}

test "a promise becomes safe when its game is certain, and kept when it has aired" {
  var plan = plan_with([[fizz], [fizz], [], []])
  plan.air(0)
  plan.set_length(4, 5)
  expect verdicts(plan)[0] is :safe
  plan.air(1)
  expect verdicts(plan)[0] is :kept
}

test "a lost break's spots are waiting, and count for nothing" {
  var plan = plan_with([[fizz, fizz], [], [pop], [volt]])
  plan.lose(0)
  expect plan.deals.map(deal => waiting(plan, deal)) == [2, 0, 0]
  expect verdicts(plan)[0] is :short and refunds(plan, 5) == 2400
}

test "showings beyond the promise earn nothing" {
  plan = plan_with([[fizz, fizz], [pop], [pop], [pop, volt, volt]])
  expect outlook(plan)
    == Outlook { expected_earnings: 2800, expected_refunds: 0, refund_risk: :in_no_ending }
}

test "a promise that costs nothing to break is no refund risk, but isn't safe" {
  var plan = plan_with([[fizz, fizz], [pop], [], [volt]])
  plan.edit_deal(1, Deal { spot: pop, promised: 1, price: 0 })
  expect outlook(plan).refund_risk.percent() == "0%" and verdicts(plan)[1] is :at_risk

  // A dollar at stake is a risk, though it's less than a dollar on average.
  plan.edit_deal(1, Deal { spot: pop, promised: 1, price: 0, penalty: 1 })
  expect outlook(plan).refund_risk.percent() == "25%" and outlook(plan).expected_refunds == 0
}

test "a spot that's off terms counts for nothing, even if it aired before they were entered" {
  var plan = plan_with([[fizz], [fizz], [], [fizz]])
  plan.air(0)
  expect verdicts(plan)[0] is :safe and aired(plan, plan.deals[0]) == 1

  plan.set_terms(0, Terms { from: :game(2) })
  expect verdicts(plan)[0] is :at_risk and aired(plan, plan.deals[0]) == 0
  expect [3, 4, 5].map(games => showings(plan, plan.deals[0], games)) == [1, 2, 2]
  expect waiting(plan, plan.deals[0]) == 0 and expected_refund(plan, plan.deals[0]) == 350

  plan.set_terms(0, Terms { from: :game(2), until: :game(5) })
  expect verdicts(plan)[0] is :short and waiting(plan, plan.deals[0]) == 1
}
