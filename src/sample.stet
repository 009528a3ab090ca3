// A made-up final to try the program on. More has been sold than three games can hold.
import ./breaks { Stage }
import ./deals { Deal }
import ./plans { Plan }
import ./spots { Name, Seconds, Spot }

const fizz = Spot { advertiser: "Fizz", sector: "drinks", seconds: 30 }
const pop = Spot { advertiser: "Pop", sector: "drinks", seconds: 15 }
const volt = Spot { advertiser: "Volt", sector: "cars", seconds: 45 }
const roamer = Spot { advertiser: "Roamer", sector: "cars", seconds: 30 }
const acorn = Spot { advertiser: "Acorn", sector: "banks", seconds: 30 }
const mint = Spot { advertiser: "Mint", sector: "banks", seconds: 20 }
const chip = Spot { advertiser: "Chip", sector: "snacks", seconds: 15 }

const sold: List<Deal> = [
  Deal { spot: fizz, promised: 4, price: 40_000, penalty: 25_000 },
  Deal { spot: pop, promised: 4, price: 18_000, penalty: 5000 },
  Deal { spot: volt, promised: 3, price: 65_000, penalty: 40_000 },
  Deal { spot: roamer, promised: 3, price: 36_000, penalty: 10_000 },
  Deal { spot: acorn, promised: 3, price: 30_000 },
  Deal { spot: mint, promised: 3, price: 24_000, penalty: 15_000 },
  Deal { spot: chip, promised: 4, price: 12_000 },
]

data Row { name: Name, stage: Stage, seconds: Seconds, lineup: List<Spot> }

const running_order: List<Row> = [
  Row { name: "Walk-on", stage: :before, seconds: 90, lineup: [fizz, acorn, pop, chip] },
  Row { name: "Timeout 1", stage: :game(1), seconds: 60, lineup: [volt, chip] },
  Row { name: "Changeover", stage: :game(1), seconds: 90, lineup: [roamer, mint, fizz] },
  Row { name: "Studio", stage: :game(2), seconds: 120, lineup: [acorn, pop, volt, chip] },
  Row { name: "Timeout 3", stage: :game(3), seconds: 90, lineup: [mint, roamer, chip] },
  Row { name: "Comeback", stage: :game(4), seconds: 90, lineup: [fizz, volt] },
  Row { name: "Timeout 4", stage: :game(4), seconds: 60, lineup: [pop, mint] },
  Row { name: "Decider", stage: :game(5), seconds: 120, lineup: [roamer, fizz] },
  Row { name: "Trophy", stage: :after, seconds: 120, lineup: [acorn, pop] },
]

pub fn plan() -> Plan {
  var final = Plan.new()
  {
    for deal in sold { final.add_deal(deal) }
    for at, row in running_order { final.add_break(row.name, row.stage, row.seconds, near: at) }
    final.rearrange(running_order.map(row => row.lineup))
  } catch _ {
    panic("the sample obeys the rules")
  }

  final
}
