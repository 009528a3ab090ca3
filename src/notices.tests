import ./fixtures { fizz, plan_with, pop, volt }
import ./terms { Terms }

// Every promise has its places, but Pop's is in game 5.
fn booked_plan() -> Plan { plan_with([[fizz], [volt], [pop], [fizz]]) }

fn lasting(take plan: Plan, games: Int) -> Plan {
  plan.set_length(games, games)
  plan
}

test "ending the match warns of a break that's still open, or else of the spots that are waiting" {
  var plan = booked_plan()
  expect after_form(:over, plan, lasting(plan, 4))
    == :warning("Opener is still open. If its time has passed, mark it aired or lost.")

  for at in 0..2 { plan.air(at) }
  expect after_form(:over, plan, lasting(plan, 4))
    == :warning("1 spot has no place. Press p for proposals.")

  plan.air(2)
  expect after_form(:over, plan, lasting(plan, 5)) is none
}

test "breaks that are back are news, unless there's a warning to follow" {
  var swept = lasting(booked_plan(), 3)
  swept.air(0)
  expect after_form(each(:score, :chances), swept, lasting(swept, 5)) == :news("2 breaks are back.")
  expect after_form(:over, swept, lasting(swept, 4)) is some(:warning(text))
    and text.starts_with("1 break is back. Fourth is still open.")
}

test "clearing is news, unless it had to leave a spot" {
  var before = plan_with([[fizz, volt, pop], [volt], [], []])
  before.set_terms(2, Terms { from: :after })
  var after = copy before
  after.rearrange([[fizz, volt, pop], [], [], []])
  took = "Took out 1 spot that was off terms: Volt."
  left = "Left 1 spot that's off terms, to keep rivals apart: Volt in Opener."
  expect after_clearing(before, after) == :warning("{took}\n{left}")

  before.lose(0)
  after.lose(0)
  expect after_clearing(before, after) == :news(took)
}
