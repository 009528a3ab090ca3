// What an advertiser was promised, and what it costs to let them down.
import ./spots { Spot }

// These are far beyond any real deal, and keep totals from overflowing.
pub const max_dollars = 1_000_000_000
pub const max_showings = 10_000

pub type Dollars = Int where 0 <= it <= max_dollars
pub type Showings = Int where 1 <= it <= max_showings

// `price` is for each showing. `penalty` is owed once, if any showing is missed.
pub data Deal { spot: Spot, promised: Showings, price: Dollars, penalty: Dollars = 0 }

// Whether a spot is this deal's. One that has aired keeps the sector that it aired with.
pub fn Deal.covers(self, spot: Spot, has_aired: Bool) -> Bool {
  spot.advertiser == @spot.advertiser
    and spot.seconds == @spot.seconds
    and (has_aired or spot.sector == @spot.sector)
}

pub fn Deal.value(self) -> Int { @promised * @price }

pub fn Deal.refund(self, shown: Size) -> Int {
  claim if shown >= @promised { result == 0 }
  claim 0 <= result <= @promised * @price + @penalty

  if shown >= @promised { 0 } else { (@promised - shown) * @price + @penalty }
}

expect Deal {
  spot: Spot { advertiser: "Fizz", sector: "", seconds: 30 },
  promised: 3,
  price: 100,
  penalty: 7,
}.refund(1) == 207

pub fn dollars(amount: Int) -> Text {
  sign = if amount < 0 { "-" } else { "" }
  "{sign}${amount.abs().with_commas()}"
}

expect dollars(-1200) == "-$1,200"
