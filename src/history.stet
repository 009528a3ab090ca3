// The plan in use, and the earlier ones that undo goes back to.
import ./breaks { Break, Stage, Status }
import ./deals { Deal }
import ./endings { Chances }
import ./forecast { is_always_kept }
import ./plans { Lineups, Plan, keeps_aired }
import ./refusals { Refusal }
import ./spots { Name, Seconds }
import ./terms { Terms }

pub type Change =
  | rearrange(Lineups)
  | add_break(name: Name, stage: Stage, seconds: Seconds, near: Size)
  | edit_break(at: Size, name: Name, seconds: Seconds)
  | remove_break(at: Size)
  | add_deal(Deal)
  | edit_deal(at: Size, deal: Deal)
  | set_terms(at: Size, terms: Terms)
  | remove_deal(at: Size)
  | air(at: Size)
  | lose(at: Size)
  | reopen(at: Size)
  | set_chances(Chances)
  | set_length(fewest: Int, most: Int)

pub type History { pub readonly plan: Plan, past: List<Frozen<Plan>> = [] }
  // **Aired spots never move,** not even by undo.
  claim every method { keeps_aired((old self).plan.breaks, @plan.breaks) }

pub fn History.new(plan: Plan) -> History { History { plan } }

// Whether a match of that many games is possible once the change has been made.
spec fn is_possible_after(plan: Plan, change: Change, games: Int) -> Bool {
  was_possible = plan.endings.allows(games)
  match change {
    // A break of game 4 can't air in a match of three.
    :air(at) if plan.breaks.get(at)?.stage is some(:game(number)) =>
      was_possible and number <= games
    :set_length(fewest, most) => fewest <= games <= most
    // This is another kind of match, which takes as many wins as it has lengths.
    :set_chances(chances) if chances.size != plan.endings.chances.size =>
      chances.size <= games <= chances.size + (chances.size - 1)
    else => was_possible
  }
}

// These say how the event is going, where the other changes edit the schedule.
spec fn is_news(change: Change) -> Bool {
  change is :air(_) | :lose(_) | :reopen(_) | :set_chances(_) | :set_length(_, _)
}

// The status that news gives a break, when the match can then last at most `most` games.
spec fn status_after(lanes: [Break], at: Int, news: Change, most: Int) -> Status {
  require 0 <= at < lanes.size

  lane = lanes[at]
  is_unplayable = lane.stage is :game(number) and number > most
  is_past = any later in at + 1..lanes.size { lanes[later].status is :aired }
  match news {
    :air(marked) if marked == at => :aired
    :lose(marked) if marked == at => :lost
    :reopen(marked) if marked == at => :open
    :set_chances(_) | :set_length(_, _) => match lane.status {
      :open if is_unplayable => :ruled_out
      :ruled_out if not is_unplayable and not is_past => :open
      else => lane.status
    }
    else => lane.status
  }
}

// Where a break is once the change has been made, or none if it's deleted.
spec fn index_after(plan: Plan, at: Int, change: Change) -> Int? {
  match change {
    :add_break(_, stage, _, near) if plan.index_for_break(stage, near) <= at => at + 1
    :remove_break(removed) if removed == at => none
    :remove_break(removed) if removed < at => at - 1
    else => at
  }
}

pub fn History.apply(edit self, change: Change) {
  claim if fails { @plan == old @plan }

  // **The right endings.** Only what has happened rules one out, and chances never do.
  claim if succeeds {
    every games: Int {
      @plan.endings.allows(games) == is_possible_after(old @plan, change, games)
    }
  }

  claim if succeeds {
    @plan.endings.chances
      == if change is :set_chances(chances) { chances } else { (old @plan).endings.chances }
  }

  // News marks just the breaks that it's about, and moves no spot.
  claim if succeeds and is_news(change) {
    @plan.deals == (old @plan).deals
      and @plan.breaks.size == (old @plan).breaks.size
      and every at, lane in (old @plan).breaks {
        @plan.breaks[at].status == status_after((old @plan).breaks, at, change, @plan.endings.most)
          and @plan.breaks[at].stage == lane.stage
          and @plan.breaks[at].lineup == lane.lineup
      }
  }

  // An edit marks no break, so it's still known why each one was lost.
  claim if succeeds and not is_news(change) {
    every at, lane in (old @plan).breaks {
      if index_after(old @plan, at, change) is some(moved) {
        @plan.breaks.get(moved)?.status == lane.status
      }
    }
  }

  // **Changing terms never moves a spot,** and is never refused.
  claim if change is :set_terms(at, terms) {
    succeeds and @plan.breaks == (old @plan).breaks and @plan.deals.get(at)?.terms == terms
  }

  // **Lost by hand stays lost,** until the scheduler marks that break again.
  claim if is_news(change) {
    every at, lane in (old @plan).breaks {
      if lane.status is :lost and change != :air(at) and change != :reopen(at) {
        @plan.breaks.get(at)?.status == :lost
      }
    }
  }

  // **Safe stays safe,** however the match goes, unless a break is marked lost or an ending is
  // brought back.
  claim if is_news(change)
      and change is not :lose(_)
      and (old @plan).endings.fewest <= @plan.endings.fewest
      and @plan.endings.most <= (old @plan).endings.most {
    every deal in @plan.deals {
      if is_always_kept(old @plan, deal) { is_always_kept(@plan, deal) }
    }
  }

  claim @past == if @plan == old @plan { old @past } else { old @past + [Frozen.of(old @plan)] }

  var next = @plan
  match change {
    :rearrange(lineups) => next.rearrange(lineups)
    :add_break(name, stage, seconds, near) => next.add_break(name, stage, seconds, near)
    :edit_break(at, name, seconds) => next.edit_break(at, name, seconds)
    :remove_break(at) => next.remove_break(at)
    :add_deal(deal) => next.add_deal(deal)
    :edit_deal(at, deal) => next.edit_deal(at, deal)
    :set_terms(at, terms) => next.set_terms(at, terms)
    :remove_deal(at) => next.remove_deal(at)
    :air(at) => next.air(at)
    :lose(at) => next.lose(at)
    :reopen(at) => next.reopen(at)
    :set_chances(chances) => next.set_chances(chances)
    :set_length(fewest, most) => next.set_length(fewest, most)
  }

  if next != @plan { @past.push(Frozen.of(replace(edit @plan, next))) }
}

pub fn History.undo(edit self) {
  // It brings back the whole plan from before the last change, with its endings.
  claim if succeeds { old @past == @past + [Frozen.of(@plan)] }
  claim if fails { self == old self }

  // If there's a change to undo, only an aired break can stand in its way.
  claim succeeds
    == ((old @past).last() is some(before) and keeps_aired((old @plan).breaks, before.breaks))

  previous = @past.last() else fail Refusal.nothing_to_undo
  for at, lane in @plan.breaks {
    if lane.status is :aired and previous.breaks.get(at) != lane { fail Refusal.airing_is_final }
  }

  @plan = previous.value
  _ = @past.pop()
}
