// The whole schedule, and every way in which it can change. A change that's refused leaves it as it
// was.
import unicode
import ./breaks { Break, Stage }
import ./deals { Deal }
import ./endings { Endings, even_best_of_five }
import ./refusals { Refusal }
import ./spots { Name, Seconds, Spot }

pub type Plan {
  pub readonly endings: Endings = even_best_of_five,
  pub readonly deals: List<Deal> = [],
  pub readonly breaks: List<Break> = [],
}
  // The breaks are in the order of the broadcast.
  claim every later in 0..@breaks.size {
    every earlier in 0..later { not @breaks[later].stage.precedes(@breaks[earlier].stage) }
  }
  // No advertiser has two deals, or one showing would count toward both.
  claim every later in 0..@deals.size {
    every earlier in 0..later {
      @deals[later].spot.advertiser != @deals[earlier].spot.advertiser
    }
  }

pub fn Plan.new() -> Plan { Plan {} }

// The spots of each break, in order.
pub type Lineups = List<List<Spot>>

pub fn Plan.lineups(self) -> Lineups { @breaks.map(lane => lane.lineup) }

// Moves any number of spots at once. Moves by hand and proposals both come through here.
pub fn Plan.rearrange(edit self, lineups: Lineups) {
  require lineups.size == @breaks.size

  claim if succeeds {
    every at, lane in @breaks { lane.lineup == lineups[at] }
  }

  claim if fails { self == old self }

  @breaks = with_lineups(@breaks, lineups)
}

fn with_lineups(lanes: [Break], lineups: Lineups) -> List<Break> {
  require lineups.size == lanes.size

  var changed = List<Break>()
  for at, lane in lanes {
    changed.push(if lane.lineup == lineups[at] { lane } else { lane.with_lineup(lineups[at]) })
  }

  changed
}

// Where a new break goes: as near to the wanted position as the order of the broadcast allows.
pub fn Plan.position_for(self, stage: Stage, wanted: Size) -> Size {
  last_earlier = @breaks.find_last_where(lane => lane.stage.precedes(stage))
  first = if last_earlier is some(at) { at + 1 } else { 0 }
  last = @breaks.find_where(lane => stage.precedes(lane.stage)) else @breaks.size
  min(max(wanted, first), last)
}

pub fn Plan.add_break(edit self, name: Name, stage: Stage, seconds: Seconds, near: Size) {
  @breaks.insert(@position_for(stage, near), Break.new(name, stage, seconds))
}

pub fn Plan.edit_break(edit self, at: Size, name: Name, seconds: Seconds) {
  @breaks[at] = @breaks[at].revised(name, seconds, @breaks[at].lineup)
}

pub fn Plan.remove_break(edit self, at: Size) { @breaks.remove(at) }

fn check_name_is_free(signed: [Deal], name: Name, except: Size?) {
  for at, deal in signed {
    if some(at) != except and unicode.name_key(deal.spot.advertiser) == unicode.name_key(name) {
      fail Refusal.name_taken(deal.spot.advertiser)
    }
  }
}

pub fn Plan.add_deal(edit self, deal: Deal) {
  check_name_is_free(@deals, deal.spot.advertiser, except: none)
  @deals.push(deal)
}

// A new name, sector or length also applies to the spots that are already in breaks.
pub fn Plan.edit_deal(edit self, at: Size, deal: Deal) {
  check_name_is_free(@deals, deal.spot.advertiser, except: at)
  former = @deals[at].spot
  @rearrange(@breaks.map(lane => lane.lineup.map(spot => if spot == former {
    deal.spot
  } else {
    spot
  })))

  @deals[at] = deal
}

pub fn Plan.remove_deal(edit self, at: Size) {
  former = @deals[at].spot
  @rearrange(@breaks.map(lane => lane.lineup.filter(spot => spot != former)))
  @deals.remove(at)
}
