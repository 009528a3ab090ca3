// Values that several modules' tests share.
import random { Rng }
import ./breaks { Stage }
import ./deals { Deal }
import ./endings { Chance, Chances, certain }
import ./plans { Lineups, Plan }
import ./spots { Spot }
import ./terms { Position, Terms }

pub const fizz = Spot { advertiser: "Fizz", sector: "drinks", seconds: 30 }
pub const pop = Spot { advertiser: "Pop", sector: "drinks", seconds: 15 }
pub const volt = Spot { advertiser: "Volt", sector: "cars", seconds: 15 }

// An even best-of-five with four breaks of a minute: in games 1, 4 and 5, and after the match.
pub fn plan_with(lineups: Lineups) -> Plan {
  var plan = Plan.new()
  plan.add_deal(Deal { spot: fizz, promised: 2, price: 1000, penalty: 400 })
  plan.add_deal(Deal { spot: pop, promised: 1, price: 600 })
  plan.add_deal(Deal { spot: volt, promised: 1, price: 200 })
  plan.add_break("Opener", :game(1), 60, near: 0)
  plan.add_break("Fourth", :game(4), 60, near: 1)
  plan.add_break("Decider", :game(5), 60, near: 2)
  plan.add_break("Trophy", :after, 60, near: 3)
  plan.rearrange(lineups)
  plan
}

// A made-up event at some point in its course. It has up to eight advertisers, many of them rivals,
// and often more has been sold than its breaks can hold.
pub fn drawn_plan(seed: Int) -> Plan {
  var plan = Plan.new(), rng = random.new(seed)
  plan.set_chances(drawn_chances(rng.between(1, 4), edit rng))
  for number in 0..rng.between(2, 8) { plan.add_deal(drawn_deal("Ad{number}", edit rng)) }

  var stages: List<Stage> = [:before, :after, :after]
  for game in 1..=plan.endings.most { stages.push(:game(game)) }
  for number in 0..rng.between(2, 8) {
    plan.add_break("Break{number}", stages[rng.below(stages.size)], rng.between(20, 100), near: 9)
  }

  for _ in 0..rng.below(40) {
    var lineups = plan.lineups()
    lineups[rng.below(lineups.size)].push(plan.deals[rng.below(plan.deals.size)].spot)
    plan.rearrange(lineups) catch _ {}
  }

  for at in 0..rng.below(plan.breaks.size) {
    if rng.chance(0.7) { plan.air(at) } else { plan.lose(at) }
  }

  fewest = rng.between(plan.endings.fewest, plan.endings.most)
  if rng.chance(0.3) {
    plan.set_length(fewest, rng.between(fewest, plan.endings.most))
  }

  plan
}

// The same plan, in which most advertisers have been given terms, so some spots are off them.
pub fn with_drawn_terms(take plan: Plan, seed: Int) -> Plan {
  var rng = random.new(seed)
  stages: List<Stage> = [:before, :game(1), :game(2), :game(4), :game(5), :after]
  for at in 0..plan.deals.size {
    from = rng.below(stages.size)
    plan.set_terms(at, Terms {
      from: if rng.chance(0.25) { stages[from] } else { none },
      until: if rng.chance(0.25) { stages[rng.between(from, stages.size - 1)] } else { none },
      position: if rng.chance(0.4) { rng.choice(Position.all) } else { none },
      per_break: if rng.chance(0.4) { rng.between(1, 2) } else { none },
    })
  }

  plan
}

// A test that calls this runs on the plan both as it is and with terms.
pub fn with_or_without_terms(plan: Plan, seed: Int) -> Plan {
  if each(false, true) { with_drawn_terms(plan, seed) } else { plan }
}

// A test that calls this runs on 300 drawn plans, each with terms and without.
pub fn each_drawn_plan() -> Plan {
  seed = each(0..300)
  with_or_without_terms(drawn_plan(seed), seed)
}

// Some of them are 0%.
pub fn drawn_chances(lengths: Size, edit rng: Rng) -> Chances {
  var chances = List<Chance>()
  for _ in 1..lengths {
    chances.push(if rng.chance(0.25) { 0 } else { rng.between(0, certain - chances.sum()) })
  }

  chances.push(certain - chances.sum())
  rng.shuffle(edit chances)
  chances
}

// Some have no sector, no price or no penalty.
fn drawn_deal(advertiser: Str, edit rng: Rng) -> Deal {
  sectors: List<Text> = ["drinks", "drinks", "drinks", "cars", "cars", ""]
  spot = Spot { advertiser, sector: sectors[rng.below(sectors.size)], seconds: rng.between(5, 40) }
  Deal { spot, promised: rng.between(1, 4), price: rng.below(9) * 333, penalty: rng.below(3) * 701 }
}

// Whether a break still has all of its spots, in their order, with any others among them.
pub fn only_adds(before: [Spot], after: [Spot]) -> Bool {
  var found = 0
  for spot in after {
    if before.get(found) == spot { found += 1 }
  }

  found == before.size
}

// How often an advertiser's spot comes straight after itself.
pub fn doubles(deal: Deal, lineup: [Spot]) -> Int {
  runs = lineup.chunks_by(spot => spot.advertiser == deal.spot.advertiser)
  runs.list().sum(run => if run[0].advertiser == deal.spot.advertiser { run.size - 1 } else { 0 })
}

// How many of an advertiser's spots would be off terms in the break. This is a slow model, which
// calls none of the program's code in order to check it.
pub fn spots_off_terms(deal: Deal, stage: Stage, lineup: [Spot]) -> Int {
  Terms { from, until, position, per_break } = deal.terms
  is_outside = not (order_of(from else :before) <= order_of(stage) <= order_of(until else :after))
  var counted = 0, off_terms = 0
  for at, spot in lineup {
    if spot.advertiser != deal.spot.advertiser { continue }
    is_misplaced = (position == :first and at > 0) or (position == :last and at < lineup.size - 1)
    if is_outside or is_misplaced or per_break == counted { off_terms += 1 } else { counted += 1 }
  }

  off_terms
}

fn order_of(stage: Stage) -> Int {
  match stage {
    :before => 0
    :game(number) => number
    :after => Int.max_value()
  }
}
