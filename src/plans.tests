import ./fixtures { fizz, plan_with, pop, volt }

test "a move that's refused in one break changes none" {
  var plan = plan_with([[fizz], [], [pop], []])
  expect plan.rearrange([[], [], [pop, fizz], []]) fails :rivals_meet("Pop", "Fizz")
  expect plan.lineups() == [[fizz], [], [pop], []]
}

test "a new break goes among those of its own stage" {
  var plan = plan_with([[], [], [], []])
  plan.add_break("Anthem", :before, 30, near: 4)
  plan.add_break("Timeout", :game(4), 30, near: 0)
  plan.add_break("Recap", :game(4), 30, near: 9)
  expect plan.breaks.map(lane => lane.name).join(" ")
    == "Anthem Opener Timeout Fourth Recap Decider Trophy"
}

test "a break can't be made shorter than its spots" {
  var plan = plan_with([[fizz], [], [], []])
  plan.edit_break(0, "First", 30)
  expect plan.edit_break(0, "First", 29) fails :too_long("First", 1)
}

test "two advertisers can't share a name, however it's spelled" {
  var plan = plan_with([[], [], [], []])
  twin = Deal { spot: Spot { ..volt, advertiser: "FIZZ" }, promised: 1, price: 1 }
  expect plan.add_deal(twin) fails :name_taken("Fizz")
  expect plan.edit_deal(2, twin) fails :name_taken("Fizz")
  plan.edit_deal(0, twin)
}

test "editing an advertiser changes its spots, unless that would break a rule" {
  var plan = plan_with([[fizz, volt, pop], [], [], []])
  deal = plan.deals[2]
  expect plan.edit_deal(2, Deal { ..deal, spot: Spot { ..volt, seconds: 16 } }) fails :too_long(
    "Opener",
    1,
  )
  expect plan.edit_deal(2, Deal {
    ..deal,
    spot: Spot { ..volt, sector: "drinks" },
  }) fails :rivals_meet("Fizz", "Volt")

  renamed = Spot { ..volt, advertiser: "Amp" }
  plan.edit_deal(2, Deal { ..deal, spot: renamed })
  expect plan.breaks[0].lineup == [fizz, renamed, pop]
}

test "an advertiser leaves with its spots, unless one is keeping rivals apart" {
  var plan = plan_with([[fizz, volt, pop], [fizz], [], []])
  expect plan.remove_deal(2) fails :rivals_meet("Fizz", "Pop")
  plan.remove_deal(0)
  expect plan.lineups() == [[volt, pop], [], [], []] and plan.deals.size == 2
}
