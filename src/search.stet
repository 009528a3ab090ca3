// Looks for a better arrangement of the open breaks, by repeatedly taking some spots out and
// placing whatever is waiting. The plan checks its answer like any other move.
import random { Rng }
import ./deals { Deal }
import ./endings { Ending }
import ./forecast
import ./plans { Lineups, Plan }
import ./spots { Spot, are_rivals }

pub table Aim   | title: Str           | moves_others: Bool {
  fill_gaps     | "fill the gaps"      | false
  earn_more     | "earn more"          | true
  keep_promises | "keep more promises" | true
}

// A larger plan gets fewer rounds, so that the scheduler isn't kept waiting during the event.
const work_budget = 50_000_000
pub const most_rounds = 10_000

// A real break has fewer gaps than this. Trying all of a huge one's would take quadratic time.
const most_gaps = 50

// An open break. Here a spot is the index of its deal, and `booked` counts them by deal.
data Slot { lane: Size, games_needed: Int, seconds: Int, booked: List<Size> }

// `needed` and `booked` count spots in open breaks: enough for the promise, and in the plan now.
// `spacer` is the shortest spot of another sector, which can part this one from a rival.
data Account { deal: Deal, aired: Size, needed: Int, booked: Int, spacer: Size? }

pub type Problem {
  slots: List<Slot>,
  accounts: List<Account>,
  endings: List<Ending>,
  current: Lineups,
}

pub fn Problem.new(plan: Plan) -> Problem {
  var slots = List<Slot>()
  for at, lane in plan.breaks {
    if lane.status is not :open { continue }
    booked: List<Size> = plan.deals.map(deal => lane.lineup.count(spot => spot == deal.spot))
    slots.push(Slot {
      lane: at,
      games_needed: lane.stage.games_needed(),
      seconds: lane.seconds,
      booked,
    })
  }

  var accounts = List<Account>()
  for at, deal in plan.deals {
    aired = forecast.aired(plan, deal)
    booked = slots.sum(slot => slot.booked[at])
    spacer = List
      .filled_by(plan.deals.size, other => other)
      .filter(other => plan.deals[other].spot.sector != deal.spot.sector)
      .min_by(other => plan.deals[other].spot.seconds)
    accounts.push(Account { deal, aired, needed: deal.promised - aired, booked, spacer })
  }

  Problem { slots, accounts, endings: plan.endings.possible(), current: plan.lineups() }
}

fn Problem.spot(self, deal: Size) -> read Spot { @accounts[deal].deal.spot }

data Entry { deal: Size, is_pinned: Bool = false }

// What a slot holds in the arrangement that's being tried.
data Row { entries: List<Entry> = [], counts: List<Size>, free: Int }

// Less is better, and an earlier field counts before any later one.
data Cost { broken_promises: Int = 0, refunds: i128 = 0, missed_showings: Int = 0 }
Cost is Ordered

// Between equal costs, it's better to change less, and then to repeat a spot less within a break.
data Score { cost: Cost, changes: Int = 0, repeats: Int = 0 }
Score is Ordered

// Returns lineups that serve the aim better than both `start` and the plan do, if it finds any. The
// same question always gets the same answer.
pub fn Problem.improve(self, start: Lineups, aim: Aim, rounds: Size = most_rounds) -> Lineups? {
  if @slots.is_empty() or @accounts.is_empty() { return none }

  // What was found for one aim may be worse at the next than doing nothing is.
  given = @rows_of(start, is_pinned: not aim.moves_others)
  standing = @rows_of(@current, is_pinned: not aim.moves_others)
  var best = if @score(standing, aim).cost < @score(given, aim).cost { standing } else { given }
  var best_score = @score(best, aim), rng = random.new(1)
  first_cost = copy best_score.cost
  size = @slots.size * @accounts.size * @endings.size
    + most_gaps * @accounts.sum(account => account.deal.promised)
  all_rounds = min(work_budget / size + 1, rounds)
  for round in 0..all_rounds {
    // A spacer may be a showing that nobody pays for, so the first half of the rounds do without.
    uses_spacers = 2 * round > all_rounds and rng.chance(0.5)
    var rows = copy best
    @take_some_out(edit rows, edit rng)
    @place_waiting(edit rows, edit rng, uses_spacers, account => account.needed)
    @place_waiting(edit rows, edit rng, uses_spacers: false, account => account.booked)
    @take_spares_out(edit rows)
    score = @score(rows, aim)
    if score <= best_score { (best, best_score) = (rows, score) }
  }

  if best_score.cost < first_cost { @lineups_of(best) } else { none }
}

fn Problem.rows_of(self, lineups: Lineups, is_pinned: Bool) -> List<Row> {
  @slots.map(slot => {
    var row = Row { counts: List.filled(@accounts.size, 0), free: slot.seconds }
    for at, spot in lineups[slot.lane] {
      deal = @accounts.find_where(account => account.deal.spot == spot)
        else panic("every spot has a deal")
      @insert(edit row, at, Entry { deal, is_pinned })
    }

    row
  })
}

// A break that ends up with the spots that it had keeps their order too.
fn Problem.lineups_of(self, rows: [Row]) -> Lineups {
  var lineups = @current
  for at, slot in @slots {
    if rows[at].counts != slot.booked {
      lineups[slot.lane] = rows[at].entries.map(entry => copy @spot(entry.deal))
    }
  }

  lineups
}

fn Problem.showings(self, rows: [Row], deal: Size, games: Int) -> Size {
  var shown = @accounts[deal].aired
  for at, slot in @slots {
    if slot.games_needed <= games { shown += rows[at].counts[deal] }
  }

  shown
}

// The shortest match that's still possible and has the break.
fn Problem.games_for(self, slot: Slot) -> Int { max(slot.games_needed, @endings[0].games) }

fn Problem.score(self, rows: [Row], aim: Aim) -> Score {
  var score = Score { cost: Cost {} }
  for deal, account in @accounts {
    for ending in @endings {
      shown = @showings(rows, deal, ending.games)
      if shown >= account.deal.promised { continue }
      if aim is :keep_promises { score.cost.broken_promises += ending.weight }
      score.cost.refunds += i128(account.deal.refund(shown)) * ending.weight
      score.cost.missed_showings += account.deal.promised - shown
    }

    for at, slot in @slots {
      score.changes += (rows[at].counts[deal] - slot.booked[deal]).abs()
      score.repeats += rows[at].counts[deal].pow(2)
    }
  }

  score
}

// Thins out a few breaks, or a few advertisers across all the breaks.
fn Problem.take_some_out(self, edit rows: List<Row>, edit rng: Rng) {
  for _ in 0..rng.between(1, 4) {
    share = if rng.chance(0.5) { 1.0 } else { 0.5 }
    if rng.chance(0.5) {
      at = rng.below(rows.size)
      @remove_where(edit rows[at], _ => rng.chance(share))
    } else {
      chosen = rng.below(@accounts.size)
      for edit row in rows {
        @remove_where(edit row, deal => deal == chosen and rng.chance(share))
      }
    }
  }
}

// Takes back the added showings that neither count toward a promise nor part two rivals.
fn Problem.take_spares_out(self, edit rows: List<Row>) {
  for deal, account in @accounts {
    for at, slot in reverse @slots {
      spares = rows.sum(row => row.counts[deal]) - max(account.needed, account.booked)
      if spares <= 0 { break }
      surplus = @showings(rows, deal, @games_for(slot)) - account.deal.promised
      @remove_where(edit rows[at], limit: min(spares, surplus), other => other == deal)
    }
  }
}

fn Problem.remove_where(
  self,
  edit row: Row,
  limit: Int = Int.max_value(),
  is_chosen: fn(Size) -> Bool,
) {
  var removed = 0
  for at in reverse 0..row.entries.size {
    if removed >= limit { return }
    entry = copy row.entries[at]
    if entry.is_pinned or not is_chosen(entry.deal) { continue }
    if at > 0 and @has_rival_at(row, at + 1, row.entries[at - 1].deal) { continue }
    row.entries.remove(at)
    row.counts[entry.deal] -= 1
    row.free += @spot(entry.deal).seconds
    removed += 1
  }
}

data Turn { deal: Size, waiting: Int }

// The advertisers take turns in a random order, for either one spot each or all that they want. One
// that finds no place tries again, since another's spot may have opened a gap beside its rival.
fn Problem.place_waiting(
  self,
  edit rows: List<Row>,
  edit rng: Rng,
  uses_spacers: Bool,
  wanted: fn(Account) -> Int,
) {
  var queue = List.filled_by(@accounts.size, deal => {
    Turn { deal, waiting: wanted(@accounts[deal]) - rows.sum(row => row.counts[deal]) }
  })

  rng.shuffle(edit queue)
  is_one_each = rng.chance(0.5)
  var has_placed = true
  while has_placed {
    has_placed = false
    for edit turn in queue {
      while turn.waiting > 0 and @place(edit rows, turn.deal, uses_spacers, edit rng) {
        turn.waiting -= 1
        has_placed = true
        if is_one_each { break }
      }
    }
  }
}

data Place { rank: (Int, Int, Int), slot: Size, gap: Size, spacer: Size? = none }

// Puts one spot in the surest break that can take it, and returns false if none can.
fn Problem.place(
  self,
  edit rows: List<Row>,
  deal: Size,
  uses_spacers: Bool,
  edit rng: Rng,
) -> Bool {
  var best: Place? = none
  for at, slot in @slots {
    if rows[at].free < @spot(deal).seconds { continue }

    // Among equally sure breaks it leans toward the one that the spot came from.
    is_home = rows[at].counts[deal] < slot.booked[deal] and rng.chance(0.75)
    rank = (@games_for(slot), if is_home { 0 } else { 1 }, rng.below(1000))
    if best is some(found) and found.rank <= rank { continue }
    if @find_gap(rows[at], deal) is some(gap) {
      best = Place { rank, slot: at, gap }
    } else if uses_spacers
        and @accounts[deal].spacer is some(spacer)
        and rows[at].free >= @spot(spacer).seconds + @spot(deal).seconds {
      // With no gap, the break ends in one of this spot's rivals, so the spacer can follow that.
      best = Place { rank, slot: at, gap: rows[at].entries.size, spacer }
    }
  }

  chosen = best else return false
  @insert(edit rows[chosen.slot], chosen.gap, Entry { deal })
  if chosen.spacer is some(spacer) {
    @insert(edit rows[chosen.slot], chosen.gap, Entry { deal: spacer })
  }

  true
}

// The last position that's beside no rival, and if possible not beside the same spot either.
fn Problem.find_gap(self, row: Row, deal: Size) -> Size? {
  var fallback: Size? = none
  gaps = row.entries.size + 1
  for gap in reverse max(gaps - most_gaps, 0)..gaps {
    if @has_rival_at(row, gap - 1, deal) or @has_rival_at(row, gap, deal) { continue }
    if row.entries.get(gap - 1)?.deal != deal and row.entries.get(gap)?.deal != deal { return gap }
    fallback = fallback else gap
  }

  fallback
}

fn Problem.has_rival_at(self, row: Row, at: Int, deal: Size) -> Bool {
  row.entries.get(at) is some(entry)
    and entry.deal != deal
    and are_rivals(@spot(entry.deal), @spot(deal))
}

fn Problem.insert(self, edit row: Row, at: Size, entry: Entry) {
  row.entries.insert(at, entry)
  row.counts[entry.deal] += 1
  row.free -= @spot(entry.deal).seconds
}
