// Values that several modules' tests share.
import ./deals { Deal }
import ./plans { Lineups, Plan }
import ./spots { Spot }

pub const fizz = Spot { advertiser: "Fizz", sector: "drinks", seconds: 30 }
pub const pop = Spot { advertiser: "Pop", sector: "drinks", seconds: 15 }
pub const volt = Spot { advertiser: "Volt", sector: "cars", seconds: 15 }

// An even best-of-five with four breaks of a minute: in games 1, 4 and 5, and after the match.
pub fn plan_with(lineups: Lineups) -> Plan {
  var plan = Plan.new()
  plan.add_deal(Deal { spot: fizz, promised: 2, price: 1000, penalty: 400 })
  plan.add_deal(Deal { spot: pop, promised: 1, price: 600 })
  plan.add_deal(Deal { spot: volt, promised: 1, price: 200 })
  plan.add_break("Opener", :game(1), 60, near: 0)
  plan.add_break("Fourth", :game(4), 60, near: 1)
  plan.add_break("Decider", :game(5), 60, near: 2)
  plan.add_break("Trophy", :after, 60, near: 3)
  plan.rearrange(lineups)
  plan
}
