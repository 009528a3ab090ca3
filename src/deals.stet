// What an advertiser was promised, and what it costs to let them down.
import ./breaks { Stage }
import ./spots { Spot }
import ./terms { Breach, Terms }

// These are far beyond any real deal, and keep totals from overflowing.
pub const max_dollars = 1_000_000_000
pub const max_showings = 10_000

pub type Dollars = Int where 0 <= it <= max_dollars
pub type Showings = Int where 1 <= it <= max_showings

// `price` is for each showing. `penalty` is owed once, if any showing is missed.
pub data Deal {
  spot: Spot,
  promised: Showings,
  price: Dollars,
  penalty: Dollars = 0,
  terms: Terms = Terms {},
}

// Whether a spot is this deal's. One that has aired keeps the sector that it aired with.
pub fn Deal.covers(self, spot: Spot, has_aired: Bool) -> Bool {
  spot.advertiser == @spot.advertiser
    and spot.seconds == @spot.seconds
    and (has_aired or spot.sector == @spot.sector)
}

// How many of a break's spots count toward the promise.
pub fn Deal.counted_in(self, stage: Stage, lineup: [Spot]) -> Size {
  claim result == @times_counted(stage, lineup, lineup.size)

  // **No more than was bought,** and with no terms, every spot counts.
  claim if @terms.per_break is some(limit) { result <= limit }
  claim if @terms.position is not none { result <= 1 }
  claim if @terms == Terms {} {
    result == lineup.count(spot => spot.advertiser == @spot.advertiser)
  }

  proof counted_so_far(self, stage, lineup, lineup.size)
  spots = @spots_in(lineup)
  if spots == 0 { return 0 }
  has_first = lineup[0].advertiser == @spot.advertiser
  has_last = lineup[lineup.size - 1].advertiser == @spot.advertiser
  @terms.counted(stage, spots, has_first, has_last)
}

pub fn Deal.off_terms_in(self, stage: Stage, lineup: [Spot]) -> Size {
  claim result == @times_off_terms(stage, lineup)

  @spots_in(lineup) - @counted_in(stage, lineup)
}

pub fn Deal.spots_in(self, lineup: [Spot]) -> Size {
  lineup.count(spot => spot.advertiser == @spot.advertiser)
}

// Fills in why each of its spots is off terms, and leaves the other advertisers' as they are.
pub fn Deal.find_breaches(self, stage: Stage, lineup: [Spot], edit found: [Breach?]) {
  require found.size == lineup.size

  claim every at, spot in lineup {
    if spot.advertiser == @spot.advertiser {
      (found[at] is none) == @counts_at(stage, lineup, at)
    } else {
      found[at] == (old found)[at]
    }
  }

  var counted = 0
  for at, spot in lineup {
    invariant counted == @times_counted(stage, lineup, at)

    if spot.advertiser != @spot.advertiser { continue }
    found[at] = @terms.breach(stage, at, lineup.size, counted)
    if found[at] is none { counted += 1 }
  }
}

// How often its spot comes straight after itself.
pub fn Deal.doubles_in(self, lineup: [Spot]) -> Size {
  claim result == @times_doubled(lineup)

  var doubles = 0
  for at in 1..lineup.size {
    if lineup[at].advertiser == @spot.advertiser and lineup[at - 1].advertiser == @spot.advertiser {
      doubles += 1
    }
  }

  doubles
}

pub spec fn Deal.times_doubled(self, lineup: [Spot]) -> Int {
  range_list(1, lineup.size).count(at => {
    lineup.get(at - 1)?.advertiser == @spot.advertiser
      and lineup.get(at)?.advertiser == @spot.advertiser
  })
}

// What the advertiser would count, going through the spots before `end` one by one.
pub spec fn Deal.times_counted(self, stage: Stage, lineup: [Spot], end: Int) -> Int {
  claim result >= 0

  if end <= 0 or end > lineup.size { return 0 }
  earlier = @times_counted(stage, lineup, end - 1)
  is_counted = lineup[end - 1].advertiser == @spot.advertiser
    and @terms.are_met(stage, end - 1, lineup.size, earlier)
  if is_counted { earlier + 1 } else { earlier }
}

pub spec fn Deal.counts_at(self, stage: Stage, lineup: [Spot], at: Int) -> Bool {
  @terms.are_met(stage, at, lineup.size, @times_counted(stage, lineup, at))
}

// Going through the spots one by one comes to the same as `Terms.counted` does at a stroke.
pub proof fn counted_so_far(deal: Deal, stage: Stage, lineup: [Spot], end: Size) {
  require end <= lineup.size

  claim deal.times_counted(stage, lineup, end) == deal.terms.counted(
    stage,
    lineup[..end].count(spot => spot.advertiser == deal.spot.advertiser),
    end > 0 and lineup[0].advertiser == deal.spot.advertiser,
    end > 0 and end == lineup.size and lineup[end - 1].advertiser == deal.spot.advertiser,
  )

  if end > 0 { counted_so_far(deal, stage, lineup, end - 1) }
}

// So `x` never has anything to warn about.
pub proof fn taking_out_puts_none_off_terms(
  deal: Deal,
  stage: Stage,
  lineup: List<Spot>,
  at: Size,
) {
  require at < lineup.size

  rest = lineup[..at] + lineup[at + 1..]
  claim deal.times_off_terms(stage, rest) <= deal.times_off_terms(stage, lineup)

  counted_so_far(deal, stage, lineup, lineup.size)
}

pub spec fn Deal.times_off_terms(self, stage: Stage, lineup: [Spot]) -> Int {
  lineup.count(spot => spot.advertiser == @spot.advertiser)
    - @times_counted(stage, lineup, lineup.size)
}

pub fn Deal.value(self) -> Int { @promised * @price }

pub fn Deal.refund(self, shown: Size) -> Int {
  claim if shown >= @promised { result == 0 }
  claim 0 <= result <= @promised * @price + @penalty

  if shown >= @promised { 0 } else { (@promised - shown) * @price + @penalty }
}

expect Deal {
  spot: Spot { advertiser: "Fizz", sector: "", seconds: 30 },
  promised: 3,
  price: 100,
  penalty: 7,
}.refund(1) == 207

pub fn dollars(amount: Int) -> Text {
  sign = if amount < 0 { "-" } else { "" }
  "{sign}${amount.abs().with_commas()}"
}

expect dollars(-1200) == "-$1,200"
