// The whole schedule, and every way in which it can change. A change that's refused leaves it as it
// was.
import json { Json }
import unicode
import ./breaks { Break, Stage }
import ./deals { Deal }
import ./endings { Chances, Endings, even_best_of_five }
import ./names
import ./refusals { Refusal }
import ./spots { Name, Seconds, Spot, keeps_rivals_apart }
import ./terms { Breach, Terms }

pub type Plan {
  pub readonly endings: Endings = even_best_of_five,
  pub readonly deals: List<Deal> = [],
  pub readonly breaks: List<Break> = [],
}
  // The breaks are in the order of the broadcast.
  // allow(slow-guard): an event has dozens of breaks.
  claim every later in 0..@breaks.size {
    every earlier in 0..later { not @breaks[later].stage.precedes(@breaks[earlier].stage) }
  }
  // No advertiser has two deals, or one showing would count toward both.
  // allow(slow-guard): an event has dozens of advertisers.
  claim every later in 0..@deals.size {
    every earlier in 0..later {
      @deals[later].spot.advertiser != @deals[earlier].spot.advertiser
    }
  }
  // Every spot has its advertiser's name and length, and until it airs its sector too, so a break's
  // rules go by the true ones.
  // allow(slow-guard): an event has dozens of advertisers.
  claim every lane in @breaks {
    every spot in lane.lineup {
      any deal in @deals { deal.covers(spot, lane.status is :aired) }
    }
  }
  // A break whose time has passed is never left open, where a promise could still count on it.
  // allow(slow-guard): an event has dozens of breaks.
  claim every later in 0..@breaks.size {
    every earlier in 0..later {
      not (@breaks[earlier].status is :open and @breaks[later].status is :aired)
    }
  }
  // The endings agree with what has aired and what's still to come.
  claim every lane in @breaks {
    (lane.status is not :aired or lane.stage.games_needed() <= @endings.fewest)
      and (lane.status is not :open or lane.stage.games_needed() <= @endings.most)
  }
  // No change gives two advertisers one name, in any spelling, or one could be its own rival. This
  // is the first rule in names.stet. Storage checks it of a plan that's loaded, so that it can say
  // which name is shared, as a broken claim couldn't.
  claim every method {
    if names_differ((old self).deals) { names_differ(@deals) }
  }
  // **No second name,** which is the second rule there. Two names look alike only if both were
  // there before, as they may be in a plan from an earlier version.
  claim every method {
    every one in @deals {
      every other in @deals {
        one.spot.advertiser == other.spot.advertiser
          or names.visible_key(one.spot.advertiser) != names.visible_key(other.spot.advertiser)
          or any earlier in (old self).deals { earlier.spot.advertiser == one.spot.advertiser }
      }
    }
  }
  // **Aired spots never move.** An aired break keeps its place, and all that's in it.
  claim every method { keeps_aired((old self).breaks, @breaks) }

pub Plan is Json { is_saved = true }

pub spec fn keeps_aired(before: [Break], after: [Break]) -> Bool {
  every at in 0..before.size {
    before[at].status is not :aired or (at < after.size and after[at] == before[at])
  }
}

pub spec fn names_differ(deals: [Deal]) -> Bool {
  every later in 0..deals.size {
    every earlier in 0..later {
      unicode.name_key(deals[later].spot.advertiser)
        != unicode.name_key(deals[earlier].spot.advertiser)
    }
  }
}

pub fn Plan.new() -> Plan { Plan {} }

// The spots of each break, in order.
pub type Lineups = List<List<Spot>>

pub fn Plan.lineups(self) -> Lineups { @breaks.map(lane => lane.lineup) }

// Whether the rules let the breaks hold these spots in place of their own.
pub spec fn Plan.allows(self, lineups: Lineups) -> Bool {
  lineups.size == @breaks.size and every at, lane in @breaks {
    lineups[at].sum(spot => spot.seconds) <= lane.seconds
      and keeps_rivals_apart(lineups[at])
      and (every spot in lineups[at] {
        lane.status is :aired or any deal in @deals { deal.spot == spot }
      })
      and match lane.status {
        :open => true
        :aired => lineups[at] == lane.lineup
        :lost | :ruled_out => lineups[at].size <= lane.lineup.size
      }
  }
}

// Moves any number of spots at once. Moves by hand and proposals both come through here.
pub fn Plan.rearrange(edit self, lineups: Lineups) {
  require lineups.size == @breaks.size

  claim succeeds == (old self).allows(lineups)
  claim if succeeds {
    every at, lane in @breaks { lane.lineup == lineups[at] }
  }

  claim if fails { self == old self }

  if find_stray(@deals, @breaks, lineups) is some(stray) { fail Refusal.no_deal(stray.advertiser) }
  @breaks = with_lineups(@breaks, lineups)
}

// Returns a spot that no deal would cover, if the breaks held these lineups.
pub fn find_stray(deals: [Deal], lanes: [Break], lineups: Lineups) -> Spot? {
  require lineups.size == lanes.size

  claim (result is none) == every at, lane in lanes {
    every spot in lineups[at] {
      any deal in deals { deal.covers(spot, lane.status is :aired) }
    }
  }

  for at, lane in lanes {
    for spot in lineups[at] {
      if not deals.any(deal => deal.covers(spot, lane.status is :aired)) { return spot }
    }
  }

  none
}

fn with_lineups(lanes: [Break], lineups: Lineups) -> List<Break> {
  require lineups.size == lanes.size

  claim if succeeds {
    result.size == lanes.size and every at, lane in result {
      lane.lineup == lineups[at]
        and lane.stage == lanes[at].stage
        and lane.status == lanes[at].status
    }
  }

  claim if succeeds { keeps_aired(lanes, result) }

  var changed = List<Break>()
  for at, lane in lanes {
    if lane.status.is_lost() and lineups[at].size > lane.lineup.size {
      fail Refusal.is_lost(lane.name)
    }

    changed.push(if lane.lineup == lineups[at] { lane } else { lane.with_lineup(lineups[at]) })
  }

  changed
}

// Where a new break goes: as near to the wanted index as the order of the broadcast allows.
pub fn Plan.index_for_break(self, stage: Stage, wanted: Size) -> Size {
  last_earlier =
    @breaks.find_last_where(lane => lane.stage.precedes(stage) or lane.status is :aired)
  first = if last_earlier is some(at) { at + 1 } else { 0 }
  last = @breaks.find_where(lane => stage.precedes(lane.stage)) else @breaks.size
  min(max(wanted, first), last)
}

pub fn Plan.add_break(edit self, name: Name, stage: Stage, seconds: Seconds, near: Size) {
  if stage.games_needed() > @endings.most { fail Refusal.no_such_game(stage.games_needed()) }
  check_none_aired(@breaks, lane => stage.precedes(lane.stage))
  @breaks.insert(@index_for_break(stage, near), Break.new(name, stage, seconds))
}

pub fn Plan.edit_break(edit self, at: Size, name: Name, seconds: Seconds) {
  @breaks[at] = @breaks[at].revised(name, seconds, @breaks[at].lineup)
}

pub fn Plan.remove_break(edit self, at: Size) {
  if @breaks[at].status is :aired { fail Refusal.has_aired(@breaks[at].name) }
  check_none_aired(@breaks[at..], _ => true)
  @breaks.remove(at)
}

fn check_none_aired(lanes: [Break], is_later: fn(Break) -> Bool) {
  if lanes.first_where(lane => lane.status is :aired and is_later(lane)) is some(aired) {
    fail Refusal.time_has_passed(aired.name)
  }
}

fn check_name_is_free(deals: [Deal], name: Name, except: Size?) {
  for at, deal in deals {
    other = deal.spot.advertiser
    if some(at) != except and names.clash(other, name) { fail Refusal.name_taken(other) }
  }
}

pub fn Plan.add_deal(edit self, deal: Deal) {
  check_name_is_free(@deals, deal.spot.advertiser, except: none)
  @deals.push(deal)
}

// Whether one of the advertiser's spots would be next to a rival, if it were in that sector.
spec fn meets_rival(lineup: [Spot], advertiser: Str, sector: Str) -> Bool {
  sector != "" and any at in 1..lineup.size {
    (first, second) = (lineup[at - 1], lineup[at])
    (first.advertiser == advertiser and second.advertiser != advertiser and second.sector == sector)
      or (second.advertiser == advertiser
        and first.advertiser != advertiser
        and first.sector == sector)
  }
}

// A new name, sector or length also applies to the spots that are already in breaks. A spot that
// has aired keeps its sector, and stands in the way of a new name or length.
pub fn Plan.edit_deal(edit self, at: Size, deal: Deal) {
  require at < @deals.size

  // **A sector can be corrected,** unless rivals would then meet in a break that hasn't aired.
  claim if deal.spot.advertiser == (old @deals)[at].spot.advertiser
      and deal.spot.seconds == (old @deals)[at].spot.seconds {
    succeeds == every lane in old @breaks {
      lane.status is :aired or not meets_rival(lane.lineup, deal.spot.advertiser, deal.spot.sector)
    }
  }

  claim if succeeds { @deals[at] == deal }

  // A name that's left as it was may look like another, in a plan from an earlier version.
  former = @deals[at].spot.advertiser
  if deal.spot.advertiser != former { check_name_is_free(@deals, deal.spot.advertiser, except: at) }
  lineups = @breaks.map(lane => lane.lineup.map(spot => {
    if spot.advertiser != former { return spot }
    if lane.status is :aired { Spot { ..deal.spot, sector: spot.sector } } else { deal.spot }
  }))

  prove if deal.spot.advertiser == former and deal.spot.seconds == @deals[at].spot.seconds {
    every index, lane in @breaks {
      lineups[index].sum(spot => spot.seconds) == lane.lineup.sum(spot => spot.seconds)
    }
  }

  prove if deal.spot.advertiser == former and deal.spot.seconds == @deals[at].spot.seconds {
    every index, lane in @breaks {
      if lane.status is :aired { lineups[index] == lane.lineup }
    }
  }

  prove if deal.spot.advertiser == former {
    every index, lane in @breaks {
      lane.status is :aired
        or keeps_rivals_apart(lineups[index])
          == not meets_rival(lane.lineup, former, deal.spot.sector)
    }
  }

  @breaks = with_lineups(@breaks, lineups)
  @deals[at] = deal
}

pub fn Plan.set_terms(edit self, at: Size, terms: Terms) { @deals[at].terms = terms }

// For each of these spots, why it would be off terms in a break of that stage.
pub fn Plan.breaches(self, stage: Stage, lineup: [Spot]) -> List<Breach?> {
  claim result.size == lineup.size

  // A spot has a reason exactly when it doesn't count toward its promise.
  claim every deal in @deals {
    every at, spot in lineup {
      spot.advertiser != deal.spot.advertiser
        or (result[at] is none) == deal.counts_at(stage, lineup, at)
    }
  }

  var found = List<Breach?>.filled(lineup.size, none)
  for index, deal in @deals {
    invariant every other_index, other in @deals {
      every at, spot in lineup {
        spot.advertiser != other.spot.advertiser
          or (found[at] is none) == (other_index >= index or other.counts_at(stage, lineup, at))
      }
    }

    if deal.terms != Terms {} { deal.find_breaches(stage, lineup, edit found) }
  }

  found
}

pub fn Plan.remove_deal(edit self, at: Size) {
  former = @deals[at].spot.advertiser
  lineups = @breaks.map(lane => lane.lineup.filter(spot => spot.advertiser != former))
  @breaks = with_lineups(@breaks, lineups)
  @deals.remove(at)
}

// A break that airs shows that its game is being played, which rules out the shorter endings.
pub fn Plan.air(edit self, at: Size) {
  require at < @breaks.size

  // **What aired can be recorded,** even if it was marked lost and later breaks have aired.
  claim succeeds
    == ((old @breaks)[at].status is not :aired
      and (old @breaks)[at].stage.games_needed() <= (old @endings).most
      and every lane in (old @breaks)[..at] { lane.status is not :open })
  claim if succeeds {
    @breaks[at].status is :aired and @breaks[at].lineup == (old @breaks)[at].lineup
  }

  if @breaks[at].status is :aired { fail Refusal.has_aired(@breaks[at].name) }
  games = @breaks[at].stage.games_needed()
  if games > @endings.most { fail Refusal.no_such_game(games) }
  if @breaks[..at].first_where(lane => lane.status is :open) is some(earlier) {
    fail Refusal.earlier_is_open(earlier.name)
  }

  @endings = Endings { ..@endings, fewest: max(@endings.fewest, games) }
  @breaks[at].status = :aired
}

// This says nothing about the ending, since a break can also be lost to an overrun or a fault.
pub fn Plan.lose(edit self, at: Size) {
  require at < @breaks.size

  claim succeeds == ((old @breaks)[at].status is not :aired)

  if @breaks[at].status is :aired { fail Refusal.has_aired(@breaks[at].name) }
  @breaks[at].status = :lost
}

pub fn Plan.reopen(edit self, at: Size) {
  games = @breaks[at].stage.games_needed()
  if games > @endings.most { fail Refusal.no_such_game(games) }
  check_none_aired(@breaks[at..], _ => true)
  @breaks[at].status = :open
}

// The open breaks of games that can no longer be played are ruled out. They're open again once
// their game is possible, unless their time has passed.
fn Plan.set_endings(edit self, latest: Endings) {
  check_none_aired(@breaks, lane => lane.stage.games_needed() > latest.fewest)
  first_to_come = if @breaks.find_last_where(lane => lane.status is :aired) is some(at) {
    at + 1
  } else {
    0
  }

  for at, edit lane in @breaks {
    if at >= first_to_come and lane.status is :open | :ruled_out {
      lane.status = if lane.stage.games_needed() <= latest.most { :open } else { :ruled_out }
    }
  }

  @endings = latest
}

pub fn Plan.set_chances(edit self, chances: Chances) {
  @set_endings(@endings.with_chances(chances))
}

pub fn Plan.set_length(edit self, fewest: Int, most: Int) {
  narrowed = @endings.between(fewest, most)
    else fail Refusal.no_such_length(@endings.shortest(), @endings.best_of())
  @set_endings(narrowed)
}

// **Rivals apart** and **No overrun,** going by what the table of advertisers says of each. An
// aired break is judged by the sectors that it aired with, which is the claim on Break.
pub proof fn breaks_agree_with_deals(plan: Plan, lane: Break, first: Deal, second: Deal) {
  require plan.breaks.has(lane) and plan.deals.has(first) and plan.deals.has(second)

  claim every spot in lane.lineup {
    if spot.advertiser == first.spot.advertiser { spot.seconds == first.spot.seconds }
  }

  claim if lane.status is not :aired
      and first != second
      and first.spot.sector == second.spot.sector
      and first.spot.sector != "" {
    every at in 1..lane.lineup.size {
      lane.lineup[at - 1].advertiser != first.spot.advertiser
        or lane.lineup[at].advertiser != second.spot.advertiser
    }
  }
}
