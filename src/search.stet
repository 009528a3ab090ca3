// Looks for a better arrangement of the open breaks, by repeatedly taking some spots out and
// placing whatever is waiting. The plan checks its answer like any other move.
import random { Rng }
import ./breaks { Stage }
import ./deals { Deal }
import ./endings { Ending }
import ./forecast
import ./plans { Lineups, Plan }
import ./spots { Spot, are_rivals }
import ./terms { Position }

pub table Aim   | title: Str           | moves_others: Bool {
  fill_gaps     | "fill the gaps"      | false
  earn_more     | "earn more"          | true
  keep_promises | "keep more promises" | true
}

// A larger plan gets fewer rounds, so that the scheduler isn't kept waiting during the event.
const work_budget = 50_000_000
pub const most_rounds = 10_000

// A real break has fewer gaps than this. Trying all of a huge one's would take quadratic time.
const most_gaps = 50

// What a break holds of one deal: its spots, those that count toward the promise, and how often one
// comes straight after another.
data Tally { spots: Size = 0, counted: Size = 0, doubles: Size = 0 }

fn Tally.off_terms(self) -> Int { @spots - @counted }

// An open break, with the shortest match that's still possible and has it. Here a spot is the index
// of its deal, and `booked` is the plan's tally of each.
data Slot { lane_index: Size, stage: Stage, games_needed: Int, seconds: Int, booked: List<Tally> }

// `needed` and `booked` count showings in open breaks: enough for the promise, and in the plan now.
// `spacers` can part its spot from a rival or from itself, and the shortest comes first.
data Account {
  deal: Deal,
  aired: Size,
  needed: Int,
  booked: Int,
  is_rival: List<Bool>,
  spacers: List<Size>,
}

// `tiers` groups the slots that are equally sure to come, with the surest first.
pub type Problem {
  slots: List<Slot>,
  tiers: List<List<Size>>,
  accounts: List<Account>,
  endings: List<Ending>,
  current: Lineups,
}

pub fn Problem.new(plan: Plan) -> Problem {
  endings = plan.endings.possible()
  var slots = List<Slot>(), tiers = List.filled(endings.size, List<Size>())
  for at, lane in plan.breaks {
    if lane.status is not :open { continue }
    games_needed = max(lane.stage.games_needed(), plan.endings.fewest)
    booked = plan.deals.map(deal => {
      Tally {
        spots: deal.spots_in(lane.lineup),
        counted: deal.counted_in(lane.stage, lane.lineup),
        doubles: deal.doubles_in(lane.lineup),
      }
    })

    tiers[games_needed - plan.endings.fewest].push(slots.size)
    slots.push(Slot {
      lane_index: at,
      stage: lane.stage,
      games_needed,
      seconds: lane.seconds,
      booked,
    })
  }

  tiers.retain(tier => not tier.is_empty())
  by_length =
    List.filled_by(plan.deals.size, at => Size(at)).sorted_by(at => plan.deals[at].spot.seconds)
  var accounts = List<Account>()
  for at, deal in plan.deals {
    aired = forecast.aired(plan, deal)
    booked = slots.sum(slot => slot.booked[at].counted)
    is_rival = plan.deals.map(other => are_rivals(other.spot, deal.spot))
    spacers = by_length.filter(other => other != at and not is_rival[other])
    accounts.push(Account { deal, aired, needed: deal.promised - aired, booked, is_rival, spacers })
  }

  Problem { slots, tiers, accounts, endings, current: plan.lineups() }
}

fn Problem.spot(self, deal: Size) -> read Spot { @accounts[deal].deal.spot }

fn Problem.position(self, deal: Size) -> Position? { @accounts[deal].deal.terms.position }

data Entry { deal: Size, is_pinned: Bool = false }

// What a slot holds in the arrangement that's being tried.
data Row { entries: List<Entry> = [], tallies: List<Tally>, free: Int }

// Less is better, and an earlier field counts before any later one.
data Cost { broken_promises: Int = 0, refunds: i128 = 0, missed_showings: Int = 0 }
Cost is Ordered

// Between equal costs, it's better to change less, and then to repeat a spot less within a break.
data Rank { cost: Cost, changes: Int = 0, repeats: Int = 0 }
Rank is Ordered

// Returns lineups that serve the aim better than both `start` and the plan do, if it finds any. The
// same question always gets the same answer.
pub fn Problem.improve(self, start: Lineups, aim: Aim, rounds: Size = most_rounds) -> Lineups? {
  if @slots.is_empty() or @accounts.is_empty() { return none }

  // What was found for one aim may be worse at the next than doing nothing is.
  given = @rows_of(start, is_pinned: not aim.moves_others)
  standing = @rows_of(@current, is_pinned: not aim.moves_others)
  var best = if @rank(standing, aim).cost < @rank(given, aim).cost { standing } else { given }
  var best_rank = @rank(best, aim), rng = random.new(1)
  first_cost = copy best_rank.cost
  size = @slots.size * @accounts.size * @endings.size
    + most_gaps * @accounts.sum(account => account.deal.promised)
  all_rounds = min(work_budget / size + 1, rounds)
  for round in 0..all_rounds {
    // A spacer may be a showing that nobody pays for, so the first half of the rounds do without.
    uses_spacers = 2 * round > all_rounds and rng.chance(0.5)
    var rows = copy best

    // Only this can bring back a spot that's off terms, if there was no need to take it out.
    if rng.chance(0.25) {
      at = rng.below(rows.size)
      rows[at] = standing[at]
    }

    @take_some_out(edit rows, edit rng)
    @place_waiting(edit rows, edit rng, uses_spacers, account => account.needed)
    @place_waiting(edit rows, edit rng, uses_spacers: false, account => account.booked)
    @take_spares_out(edit rows)
    rank = @rank(rows, aim)
    if rank <= best_rank { (best, best_rank) = (rows, rank) }
  }

  if best_rank.cost < first_cost { @lineups_of(best) } else { none }
}

fn Problem.rows_of(self, lineups: Lineups, is_pinned: Bool) -> List<Row> {
  @slots.map(slot => {
    var row = Row { tallies: List.filled(@accounts.size, Tally {}), free: slot.seconds }
    for at, spot in lineups[slot.lane_index] {
      deal = @accounts.find_where(account => account.deal.spot == spot)
        else panic("every spot has a deal")
      @insert(slot, edit row, at, Entry { deal, is_pinned })
    }

    row
  })
}

// A break that ends up with the spots that it had keeps their order too, unless more of them count.
fn Problem.lineups_of(self, rows: [Row]) -> Lineups {
  var lineups = @current
  for at, slot in @slots {
    if changes(slot, rows[at]) > 0 {
      lineups[slot.lane_index] = rows[at].entries.map(entry => copy @spot(entry.deal))
    }
  }

  lineups
}

fn Problem.showings(self, rows: [Row], deal: Size, games: Int) -> Size {
  var shown = @accounts[deal].aired
  for at, slot in @slots {
    if slot.games_needed <= games { shown += rows[at].tallies[deal].counted }
  }

  shown
}

fn Problem.rank(self, rows: [Row], aim: Aim) -> Rank {
  var rank = Rank { cost: Cost {} }
  for deal, account in @accounts {
    for ending in @endings {
      shown = @showings(rows, deal, ending.games)
      if shown >= account.deal.promised { break }  // A longer match has no fewer.
      if aim is :keep_promises { rank.cost.broken_promises += ending.weight }
      rank.cost.refunds += i128(account.deal.refund(shown)) * ending.weight
      rank.cost.missed_showings += account.deal.promised - shown
    }
  }

  for at, slot in @slots {
    rank.changes += changes(slot, rows[at])
    rank.repeats += rows[at].tallies.sum(tally => tally.spots * tally.spots)
  }

  rank
}

// The spots that a break has gained or lost, or that a new order has brought on terms.
fn changes(slot: Slot, row: Row) -> Int {
  var total = 0
  for deal, tally in row.tallies {
    booked = slot.booked[deal]
    total += max((tally.spots - booked.spots).abs(), (tally.counted - booked.counted).abs())
  }

  total
}

// Thins out a few breaks, or a few advertisers across all the breaks.
fn Problem.take_some_out(self, edit rows: List<Row>, edit rng: Rng) {
  for _ in 0..rng.between(1, 4) {
    share = if rng.chance(0.5) { 1.0 } else { 0.5 }
    if rng.chance(0.5) {
      at = rng.below(rows.size)
      @remove_where(@slots[at], edit rows[at], _ => rng.chance(share))
    } else {
      chosen = rng.below(@accounts.size)
      for at, edit row in rows {
        @remove_where(@slots[at], edit row, deal => deal == chosen and rng.chance(share))
      }
    }
  }
}

// Takes back the added showings that neither count toward a promise nor part two other spots.
fn Problem.take_spares_out(self, edit rows: List<Row>) {
  var spares = List.filled_by(@accounts.size, deal => {
    rows.sum(row => row.tallies[deal].counted) - max(@accounts[deal].needed, @accounts[deal].booked)
  })

  for at, slot in reverse @slots {
    if spares.all(count => count <= 0) { return }
    var limits = List.filled_by(@accounts.size, deal => {
      tally = rows[at].tallies[deal]
      if spares[deal] <= 0 or tally.spots == 0 or tally.off_terms() > 0 { return 0 }
      min(spares[deal], @showings(rows, deal, slot.games_needed) - @accounts[deal].deal.promised)
    })

    edit row = rows[at]
    var end = row.entries.size
    while end > 0 {
      deal = copy row.entries[end - 1].deal
      if limits[deal] > 0 and @can_remove(slot, row, end - 1) {
        @remove(slot, edit row, end - 1)
        limits[deal] -= 1
        spares[deal] -= 1

        // The spot that followed gets another look, since it may have nothing left to part.
        end = min(end, row.entries.size)
      } else {
        end -= 1
      }
    }
  }
}

fn Problem.remove_where(self, slot: Slot, edit row: Row, is_chosen: fn(Size) -> Bool) {
  for at in reverse 0..row.entries.size {
    if is_chosen(row.entries[at].deal) and @can_remove(slot, row, at) {
      @remove(slot, edit row, at)
    }
  }
}

// Its neighbors would meet, which is nothing new if one of them is the same commercial.
fn Problem.can_remove(self, slot: Slot, row: Row, at: Size) -> Bool {
  entry = row.entries[at]
  if entry.is_pinned { return false }
  before = row.deal_at(at - 1) else return true
  before == entry.deal
    or row.deal_at(at + 1) == entry.deal
    or @can_adjoin(slot, row, at + 1, before)
}

data Turn { deal: Size, waiting: Int }

// The advertisers take turns in a random order, for either one spot each or all that they want. One
// that finds no place tries again before it settles for a less sure break, since another's spot may
// have opened a gap.
fn Problem.place_waiting(
  self,
  edit rows: List<Row>,
  edit rng: Rng,
  uses_spacers: Bool,
  wanted: fn(Account) -> Int,
) {
  var queue = List.filled_by(@accounts.size, deal => {
    Turn { deal, waiting: wanted(@accounts[deal]) - rows.sum(row => row.tallies[deal].counted) }
  })

  is_one_each = rng.chance(0.5)
  for tier in @tiers {
    rng.shuffle(edit queue)

    // The turns end once every advertiser has had one since the last spot was placed.
    var at = 0, turns_left = queue.size
    while turns_left > 0 {
      edit turn = queue[at]
      turns_left -= 1
      while turn.waiting > 0 and @place(edit rows, tier, turn.deal, uses_spacers, edit rng) {
        turn.waiting -= 1
        turns_left = @accounts.size
        if is_one_each { break }
      }

      at = (at + 1) % @accounts.size
    }
  }
}

// Puts one spot where it counts in a break of the tier, and returns false if none can take it.
fn Problem.place(
  self,
  edit rows: List<Row>,
  tier: [Size],
  deal: Size,
  uses_spacers: Bool,
  edit rng: Rng,
) -> Bool {
  // It leans toward a break that the spot came from.
  if rng.chance(0.75) {
    for at in tier {
      is_home = rows[at].tallies[deal].counted < @slots[at].booked[deal].counted
      if is_home and @add(@slots[at], edit rows[at], deal, uses_spacers) { return true }
    }
  }

  first = rng.below(tier.size)
  for part in [tier[first..], tier[..first]] {
    for at in part {
      if @add(@slots[at], edit rows[at], deal, uses_spacers) { return true }
    }
  }

  false
}

fn Problem.add(self, slot: Slot, edit row: Row, deal: Size, uses_spacers: Bool) -> Bool {
  if row.free < @spot(deal).seconds { return false }
  latest = @latest_gap(row, deal)
  if @would_displace(row, latest) or not @would_count(slot, row, latest, deal) { return false }

  gap = @find_gap(slot, row, deal, latest)
    else return uses_spacers and @add_with_spacer(slot, edit row, deal, latest)
  @insert(slot, edit row, gap, Entry { deal })
  true
}

// The front of the break for a spot that has to be first, and otherwise as late as it may go.
fn Problem.latest_gap(self, row: Row, deal: Size) -> Size {
  size = row.entries.size
  match @position(deal) {
    some(:first) => 0
    some(:last) => size
    none => if @would_displace(row, size) { size - 1 } else { size }
  }
}

// With no gap, the spot would be beside itself or a rival, so it goes in with a spacer. That may be
// off terms only in place of one that the plan has off terms here.
fn Problem.add_with_spacer(self, slot: Slot, edit row: Row, deal: Size, gap: Size) -> Bool {
  for spacer in @accounts[deal].spacers {
    if row.free < @spot(spacer).seconds + @spot(deal).seconds { break }
    is_on_terms = @position(spacer) is none and @would_count(slot, row, gap, spacer)
    may_be_off_terms = row.tallies[spacer].off_terms() < slot.booked[spacer].off_terms()
    if not (is_on_terms or may_be_off_terms) { continue }

    // A spot that has a Position stays on the outside of the pair.
    leads = match @position(deal) {
      some(position) => position is :first
      none => @can_adjoin(slot, row, gap - 1, deal)
    }

    (front, back) = if leads { (deal, spacer) } else { (spacer, deal) }
    if @can_adjoin(slot, row, gap - 1, front) and @can_adjoin(slot, row, gap, back) {
      @insert(slot, edit row, gap, Entry { deal: back })
      @insert(slot, edit row, gap, Entry { deal: front })
      return true
    }
  }

  false
}

// The last gap where the spot would count, and if possible one that isn't beside itself.
fn Problem.find_gap(self, slot: Slot, row: Row, deal: Size, latest: Size) -> Size? {
  var fallback: Size? = none
  earliest = if @position(deal) is none { max(latest + 1 - most_gaps, 0) } else { latest }
  for gap in reverse earliest..latest + 1 {
    if @would_displace(row, gap) { continue }
    if not (@can_adjoin(slot, row, gap - 1, deal) and @can_adjoin(slot, row, gap, deal)) {
      continue
    }

    if row.deal_at(gap - 1) != deal and row.deal_at(gap) != deal { return gap }
    fallback = fallback else gap
  }

  fallback
}

fn Problem.would_count(self, slot: Slot, row: Row, gap: Size, deal: Size) -> Bool {
  counted = row.tallies[deal].counted
  @accounts[deal].deal.terms.breach(slot.stage, gap, row.entries.size + 1, counted) is none
}

// Whether a spot in this gap would take the Position that another counts by.
fn Problem.would_displace(self, row: Row, gap: Size) -> Bool {
  (gap == 0 and @holds(row, 0, :first)) or (gap == row.entries.size and @holds(row, gap - 1, :last))
}

fn Problem.holds(self, row: Row, at: Int, position: Position) -> Bool {
  row.deal_at(at) is some(deal) and @position(deal) == position and row.tallies[deal].counted > 0
}

// Whether the deal's spot may come to be next to the one at `at`. It may follow itself in a break
// only as often as it does in the plan.
fn Problem.can_adjoin(self, slot: Slot, row: Row, at: Int, deal: Size) -> Bool {
  other = row.deal_at(at) else return true
  if other == deal { return row.tallies[deal].doubles < slot.booked[deal].doubles }
  not @accounts[deal].is_rival[other]
}

fn Row.deal_at(self, at: Int) -> Size? { @entries.get(at)?.deal }

fn Problem.insert(self, slot: Slot, edit row: Row, at: Size, entry: Entry) {
  row.count_double(at, -1)
  row.entries.insert(at, entry)
  row.count_double(at, 1)
  row.count_double(at + 1, 1)
  row.tallies[entry.deal].spots += 1
  row.free -= @spot(entry.deal).seconds
  @recount(slot, edit row, [entry.deal, row.deal_at(at - 1), row.deal_at(at + 1)])
}

fn Problem.remove(self, slot: Slot, edit row: Row, at: Size) {
  row.count_double(at, -1)
  row.count_double(at + 1, -1)
  entry = row.entries.remove(at)
  row.count_double(at, 1)
  row.tallies[entry.deal].spots -= 1
  row.free += @spot(entry.deal).seconds
  @recount(slot, edit row, [entry.deal, row.deal_at(at - 1), row.deal_at(at)])
}

// A spot that comes or goes can change whether its neighbors are first or last.
fn Problem.recount(self, slot: Slot, edit row: Row, affected: [Size?]) {
  for wanted in affected {
    deal = wanted else continue
    (has_first, has_last) = (row.deal_at(0) == deal, row.deal_at(row.entries.size - 1) == deal)
    edit tally = row.tallies[deal]
    tally.counted = @accounts[deal].deal.terms.counted(slot.stage, tally.spots, has_first, has_last)
  }
}

// Adds `change` to the tally if the spot at `at` comes straight after itself.
fn Row.count_double(edit self, at: Size, change: Int) {
  if @deal_at(at) is some(deal) and @deal_at(at - 1) == deal { @tallies[deal].doubles += change }
}
