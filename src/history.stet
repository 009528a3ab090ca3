// The plan in use, and the earlier ones that undo goes back to.
import ./breaks { Stage }
import ./deals { Deal }
import ./endings { Endings }
import ./plans { Lineups, Plan, keeps_aired }
import ./refusals { Refusal }
import ./spots { Name, Seconds }

pub type Change =
  | rearrange(Lineups)
  | add_break(name: Name, stage: Stage, seconds: Seconds, near: Size)
  | edit_break(at: Size, name: Name, seconds: Seconds)
  | remove_break(at: Size)
  | add_deal(Deal)
  | edit_deal(at: Size, deal: Deal)
  | remove_deal(at: Size)
  | air(at: Size)
  | lose(at: Size)
  | reopen(at: Size)
  | set_endings(Endings)
  | set_length(fewest: Int, most: Int)

pub type History { pub readonly plan: Plan, past: List<Frozen<Plan>> = [] }
  // **Aired spots never move,** not even by undo.
  claim every method { keeps_aired((old self).plan.breaks, @plan.breaks) }

pub fn History.new(plan: Plan) -> History { History { plan } }

pub fn History.apply(edit self, change: Change) {
  claim if fails { @plan == old @plan }

  var next = @plan
  match change {
    :rearrange(lineups) => next.rearrange(lineups)
    :add_break(name, stage, seconds, near) => next.add_break(name, stage, seconds, near)
    :edit_break(at, name, seconds) => next.edit_break(at, name, seconds)
    :remove_break(at) => next.remove_break(at)
    :add_deal(deal) => next.add_deal(deal)
    :edit_deal(at, deal) => next.edit_deal(at, deal)
    :remove_deal(at) => next.remove_deal(at)
    :air(at) => next.air(at)
    :lose(at) => next.lose(at)
    :reopen(at) => next.reopen(at)
    :set_endings(latest) => next.set_endings(latest)
    :set_length(fewest, most) => next.set_length(fewest, most)
  }

  if next != @plan { @past.push(Frozen.of(replace(edit @plan, next))) }
}

pub fn History.undo(edit self) {
  previous = @past.last() else fail Refusal.nothing_to_undo
  for at, lane in @plan.breaks {
    if lane.status is :aired and previous.breaks.get(at) != lane { fail Refusal.airing_is_final }
  }

  @plan = previous.value
  _ = @past.pop()
}
