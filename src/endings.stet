// The lengths that the match may have, how likely each is, and which are still possible.

// In hundredths of a percent.
pub const certain = 10_000
pub type Chance = Int where 0 <= it <= certain
pub type Chances = List<Chance> where it.sum() == certain

// `chances` has an entry for each length, shortest first, as judged before the match. A match that
// takes three wins has three lengths, so its size is also the number of wins. The match can still
// end after any number of games from `fewest` to `most`, even one whose chance was given as 0.
pub data Endings { chances: List<Chance>, fewest: Int, most: Int }
  where chances.sum() == certain and 1 <= chances.size <= fewest <= most < 2 * chances.size,
    "needs chances that add up to 10000, and lengths that the match can have"

pub spec fn Endings.allows(self, games: Int) -> Bool { @fewest <= games <= @most }

// New chances for the same match neither rule out an ending nor bring one back. A match of another
// length starts afresh.
pub fn Endings.with_chances(self, chances: Chances) -> Endings {
  if chances.size == @chances.size { return Endings { ..self, chances } }
  Endings { chances, fewest: chances.size, most: 2 * chances.size - 1 }
}

// A best-of-five between evenly matched sides.
pub const even_best_of_five = Endings { chances: [2500, 3750, 3750], fewest: 3, most: 5 }

pub fn Endings.shortest(self) -> Int { @chances.size }
pub fn Endings.best_of(self) -> Int { 2 * @chances.size - 1 }

// Returns none if the match can't have those lengths.
pub fn Endings.between(self, fewest: Int, most: Int) -> Endings? {
  if not (@shortest() <= fewest <= most <= @best_of()) { return none }
  Endings { chances: @chances, fewest, most }
}

// The games that each side has won.
pub data Score { one: Size, other: Size }

// Whether the match can be played out from that score so as to last that many games.
pub spec fn can_follow(wins_needed: Int, one: Int, other: Int, games: Int) -> Bool {
  claim if 0 <= one < wins_needed and 0 <= other < wins_needed {
    result == (wins_needed + min(one, other) <= games < 2 * wins_needed)
  }

  claim if one >= wins_needed or other >= wins_needed { result == (games == one + other) }
  decreases max(2 * wins_needed - one - other, 0)

  if one >= wins_needed or other >= wins_needed { return games == one + other }
  can_follow(wins_needed, one + 1, other, games) or can_follow(wins_needed, one, other + 1, games)
}

// The length of the match if the side that's ahead wins every game from here, or none if it has
// won already.
pub fn Endings.shortest_after(self, score: Score) -> Int? {
  if max(score.one, score.other) >= @shortest() { return none }
  @shortest() + min(score.one, score.other)
}

// An ending's probability is its share of all the possible endings' weights.
pub data Ending { games: Int, weight: Chance }

spec fn Endings.given_chance(self, games: Int) -> Int { @chances.get(games - @chances.size) else 0 }

// If everything that's left was given no chance, those endings count as equally likely.
spec fn Endings.weight(self, games: Int) -> Int {
  if every left in @fewest..=@most { @given_chance(left) == 0 } { 1 } else { @given_chance(games) }
}

// Whether the odds are those of the endings in which something holds.
pub spec fn is_share(odds: Odds, possible: [Ending], holds_after: fn(Int) -> Bool) -> Bool {
  match odds {
    :in_every_ending => every ending in possible { holds_after(ending.games) }
    :in_no_ending => every ending in possible { not holds_after(ending.games) }
    :share(weight, total) => weight
        == possible.sum(ending => if holds_after(ending.games) { ending.weight } else { 0 })
      and total == possible.sum(ending => ending.weight)
  }
}

// Whether a whole number is the weighted average of an amount, rounded half up.
pub spec fn is_average(rounded: Int, possible: [Ending], amount_after: fn(Int) -> Int) -> Bool {
  total = possible.sum(ending => ending.weight)
  weighted = possible.sum(ending => amount_after(ending.games) * ending.weight)
  (2 * rounded - 1) * total <= 2 * weighted < (2 * rounded + 1) * total
}

pub fn Endings.possible(self) -> List<Ending> {
  claim result.size == @most - @fewest + 1
  claim every at, ending in result { ending.games == @fewest + at }
  claim every ending in result { ending.weight == @weight(ending.games) }
  claim result.sum(ending => ending.weight) > 0

  left = @chances[@fewest - @shortest()..@most - @shortest() + 1]
  is_upset = left.sum() == 0
  List.filled_by(left.size, at => Ending {
    games: @fewest + at,
    weight: if is_upset { 1 } else { left[at] },
  })
}

// An exact probability. The first two cases are about every possible ending, however
// unlikely, so a `share` can still be all or none of the weight.
pub type Odds = in_every_ending | in_no_ending | share(weight: Int, total: Int)

pub fn Endings.odds(self, holds_after: fn(Int) -> Bool) -> Odds {
  claim (result is :in_every_ending) == every games in @fewest..=@most { holds_after(games) }
  claim (result is :in_no_ending) == every games in @fewest..=@most { not holds_after(games) }
  claim is_share(result, @possible(), holds_after)

  possible = @possible()
  good = possible.filter(ending => holds_after(ending.games))
  if good.is_empty() { return :in_no_ending }
  if good.size == possible.size { return :in_every_ending }
  :share(good.sum(ending => ending.weight), possible.sum(ending => ending.weight))
}

// Rounds to a tenth of a percent, but never so that something doubtful looks settled.
pub fn Odds.percent(self) -> Text {
  claim (result == "100%") == (self is :in_every_ending)
  claim (result == "0%") == (self is :in_no_ending)

  :share(weight, total) = self else return if self is :in_every_ending { "100%" } else { "0%" }
  match (weight * 1000 + total / 2) / total {
    0 => "<0.1%"
    1000 => ">99.9%"
    tenths if tenths % 10 == 0 => "{tenths / 10}%"
    tenths => "{tenths / 10}.{tenths % 10}%"
  }
}

// The expected value of an amount that depends on the number of games and is never negative,
// rounded half up.
pub fn Endings.expected(self, amount_after: fn(Int) -> Int) -> Int {
  claim if every games in @fewest..=@most { amount_after(games) >= 0 } {
    is_average(result, @possible(), amount_after)
  }

  possible = @possible()
  total = possible.sum(ending => ending.weight)
  weighted = possible.sum(ending => i128(amount_after(ending.games)) * ending.weight)
  Int((weighted + total / 2) / total)
}
