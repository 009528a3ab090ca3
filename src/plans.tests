import ./fixtures { fizz, plan_with, pop, volt }

test "a move that's refused in one break changes none" {
  var plan = plan_with([[fizz], [], [pop], []])
  expect plan.rearrange([[], [], [pop, fizz], []]) fails :rivals_meet("Pop", "Fizz", "Decider")
  expect plan.lineups() == [[fizz], [], [pop], []]
}

test "only an advertiser's current spot can be put in a break" {
  var plan = plan_with([[pop], [], [], []])
  stray = each(
    Spot { ..fizz, sector: "cars" },
    Spot { ..fizz, seconds: 1 },
    Spot { ..fizz, advertiser: "fizz" },
  )

  expect plan.rearrange([[pop], [], [], [volt, stray]]) fails :no_deal(_)
  expect plan.lineups() == [[pop], [], [], []]
}

test "a new break goes among those of its own stage" {
  var plan = plan_with([[], [], [], []])
  plan.add_break("Anthem", :before, 30, near: 4)
  plan.add_break("Timeout", :game(4), 30, near: 0)
  plan.add_break("Recap", :game(4), 30, near: 9)
  expect plan.breaks.map(lane => lane.name).join(" ")
    == "Anthem Opener Timeout Fourth Recap Decider Trophy"
}

test "a break can't be made shorter than its spots" {
  var plan = plan_with([[fizz], [], [], []])
  plan.edit_break(0, "First", 30)
  expect plan.edit_break(0, "First", 29) fails :too_long("First", 1)
}

test "two advertisers can't share a name, however it's spelled" {
  var plan = plan_with([[], [], [], []])
  twin = Deal { spot: Spot { ..volt, advertiser: "FIZZ" }, promised: 1, price: 1 }
  expect plan.add_deal(twin) fails :name_taken("Fizz")
  expect plan.edit_deal(2, twin) fails :name_taken("Fizz")
  plan.edit_deal(0, twin)
}

test "editing an advertiser changes its spots, unless that would break a rule" {
  var plan = plan_with([[fizz, volt, pop], [], [], []])
  deal = plan.deals[2]
  expect plan.edit_deal(2, Deal { ..deal, spot: Spot { ..volt, seconds: 16 } }) fails :too_long(
    "Opener",
    1,
  )
  expect plan.edit_deal(2, Deal {
    ..deal,
    spot: Spot { ..volt, sector: "drinks" },
  }) fails :rivals_meet("Fizz", "Volt", "Opener")

  renamed = Spot { ..volt, advertiser: "Amp" }
  plan.edit_deal(2, Deal { ..deal, spot: renamed })
  expect plan.breaks[0].lineup == [fizz, renamed, pop]
}

test "an advertiser's spots follow its deal in a lost break too" {
  var plan = plan_with([[], [fizz, volt], [], []])
  plan.lose(1)
  shorter = Spot { ..fizz, seconds: 20 }
  plan.edit_deal(0, Deal { ..plan.deals[0], spot: shorter })
  plan.remove_deal(2)
  plan.reopen(1)
  expect plan.lineups() == [[], [shorter], [], []]
}

test "rivals can't meet in a lost break either, and the refusal names it" {
  var plan = plan_with([[], [fizz, volt, pop], [], []])
  plan.lose(1)
  expect plan.rearrange([[volt], [fizz, pop], [], []]) fails :rivals_meet("Fizz", "Pop", "Fourth")
}

test "an advertiser leaves with its spots, unless one is keeping rivals apart" {
  var plan = plan_with([[fizz, volt, pop], [fizz], [], []])
  expect plan.remove_deal(2) fails :rivals_meet("Fizz", "Pop", "Opener")
  plan.remove_deal(0)
  expect plan.lineups() == [[volt, pop], [], [], []] and plan.deals.size == 2
}

test "nothing changes a break that has aired" {
  var plan = plan_with([[fizz, volt], [], [], []])
  plan.air(0)
  deal = plan.deals[0]
  expect plan.rearrange([[volt, fizz], [], [], []]) fails :has_aired("Opener")
  expect plan.edit_break(0, "First", 90) fails :has_aired("Opener")
  expect plan.remove_break(0) fails :has_aired("Opener")
  expect plan.lose(0) fails :has_aired("Opener")
  expect plan.reopen(0) fails :time_has_passed("Opener")
  expect plan.remove_deal(0) fails :has_aired("Opener")
  expect plan.edit_deal(0, Deal { ..deal, spot: Spot { ..fizz, seconds: 5 } }) fails :has_aired(_)

  // The promise can still be renegotiated.
  plan.edit_deal(0, Deal { ..deal, promised: 1 })
}

test "a corrected sector reaches open and lost breaks, and leaves aired ones as they were" {
  var plan = plan_with([[fizz, volt], [volt], [pop, volt], [volt]])
  plan.air(0)
  plan.lose(2)
  corrected = Deal { ..plan.deals[2], spot: Spot { ..volt, sector: "drinks" } }
  expect plan.edit_deal(2, corrected) fails :rivals_meet("Pop", "Volt", "Decider")

  plan.rearrange([[fizz, volt], [volt], [volt], [volt]])
  plan.edit_deal(2, corrected)
  expect plan.lineups() == [[fizz, volt], [corrected.spot], [corrected.spot], [corrected.spot]]

  // Other spots can still move, but the old sector can't come back with them.
  plan.rearrange([[fizz, volt], [pop], [], []])
  expect plan.rearrange([[fizz, volt], [pop, volt], [], []]) fails :no_deal("Volt")
  expect plan.remove_deal(2) fails :has_aired("Opener")
}

test "breaks air in order" {
  var plan = plan_with([[], [], [], []])
  expect plan.air(1) fails :earlier_is_open("Opener")
  plan.lose(0)
  plan.air(1)
  expect plan.reopen(0) fails :time_has_passed("Fourth")
  expect plan.add_break("Late", :game(3), 30, near: 0) fails :time_has_passed("Fourth")
  plan.add_break("Timeout", :game(4), 30, near: 0)
  expect plan.breaks[2].name == "Timeout"
}

test "a lost break airs as an open one does, with the spots that it now holds" {
  var plan = plan_with([[], [fizz, volt], [], []])
  plan.lose(1)
  plan.rearrange([[], [fizz], [], [volt]])
  expect plan.air(1) fails :earlier_is_open("Opener")

  plan.air(0)
  plan.lose(2)
  plan.air(3)
  plan.air(1)
  expect plan.breaks[1].status is :aired and plan.breaks[1].lineup == [fizz]
  expect (plan.endings.fewest, plan.endings.most) == (4, 5)

  plan.set_length(4, 4)
  expect plan.air(2) fails :no_such_game(5)
}

test "a break that airs rules out shorter matches, and a lost one rules out nothing" {
  var plan = plan_with([[], [], [], []])
  plan.air(0)
  plan.lose(2)
  expect (plan.endings.fewest, plan.endings.most) == (3, 5)
  plan.air(1)
  expect (plan.endings.fewest, plan.endings.most) == (4, 5)
  expect plan.set_length(3, 3) fails :time_has_passed("Fourth")
}

test "an early ending takes the later games' breaks, but not those after the match" {
  var plan = plan_with([[], [fizz], [], []])
  expect plan.set_length(2, 2) fails :no_such_length(3, 5)
  plan.set_length(3, 3)
  expect plan.breaks.map(lane => lane.status) == [:open, :ruled_out, :ruled_out, :open]
  expect plan.reopen(1) fails :no_such_game(4)
  expect plan.add_break("Extra", :game(4), 30, near: 0) fails :no_such_game(4)
}

test "new chances don't bring back an ending that was ruled out" {
  var plan = Plan.new()
  plan.set_length(4, 5)
  plan.set_chances([1000, 3000, 6000])
  expect plan.endings == Endings { chances: [1000, 3000, 6000], fewest: 4, most: 5 }
}

test "another kind of match starts with all its lengths, and loses the games that it can't have" {
  var plan = plan_with([[], [], [], []])
  plan.set_length(4, 5)
  plan.set_chances([4000, 6000])
  expect plan.endings == Endings { chances: [4000, 6000], fewest: 2, most: 3 }
  expect plan.breaks.map(lane => lane.status) == [:open, :ruled_out, :ruled_out, :open]
}

test "a break comes back with its game, and with the spots that it now holds" {
  var plan = plan_with([[], [fizz, volt], [pop], []])
  plan.set_length(3, 3)
  plan.rearrange([[], [volt], [pop], [fizz]])
  plan.edit_break(1, "Comeback", 45)
  plan.set_length(4, 4)
  expect plan.breaks.map(lane => lane.status) == [:open, :open, :ruled_out, :open]
  plan.set_length(5, 5)
  expect plan.breaks.all(lane => lane.status is :open)
  expect plan.lineups() == [[], [volt], [pop], [fizz]]
}

test "a spot can leave a lost break, but can't enter one" {
  var plan = plan_with([[volt], [fizz], [], []])
  if each(true, false) { plan.lose(1) } else { plan.set_length(3, 3) }
  expect plan.rearrange([[], [fizz, volt], [], []]) fails :is_lost("Fourth")
  plan.rearrange([[volt], [], [], [fizz]])
}

test "a spot that's out of position doesn't use up its advertiser's Per break" {
  var plan = plan_with([[volt, pop, volt, volt], [], [], []])
  lineup = copy plan.breaks[0].lineup
  plan.set_terms(2, Terms { per_break: 2 })
  expect plan.breaches(:before, lineup) == [none, none, none, :over_limit(2)]

  plan.set_terms(2, Terms { position: :last, per_break: 1 })
  expect plan.breaches(:before, lineup)
    == [:out_of_position(:last), none, :out_of_position(:last), none]
}

test "an advertiser's spots that have no reason to be off terms are those that count" (
  terms: Terms,
  stage: Stage,
  are_volts: List<Bool>,
) {
  var plan = plan_with([[], [], [], []])
  plan.set_terms(2, terms)
  lineup: List<Spot> = are_volts.map(is_volt => if is_volt { volt } else { pop })
  off_terms = plan.breaches(stage, lineup).count(breach => breach is not none)
  expect plan.deals[2].off_terms_in(stage, lineup) == off_terms
  expect plan.deals[2].counted_in(stage, lineup) == are_volts.count(is_volt => is_volt) - off_terms
}

// So `x` never has anything to warn about.
test "taking a spot out never puts another off terms" (terms: Terms, are_volts: List<Bool>) {
  deal = Deal { spot: volt, promised: 1, price: 1, terms }
  stage = terms.from else :before
  lineup: List<Spot> = are_volts.map(is_volt => if is_volt { volt } else { pop })
  for at in 0..lineup.size {
    expect deal.off_terms_in(stage, lineup[..at] + lineup[at + 1..])
      <= deal.off_terms_in(stage, lineup)
  }
}
