// Which showings an advertiser will pay for.
import ./breaks { Stage }

pub const max_per_break = 10_000

pub type PerBreak = Int where 1 <= it <= max_per_break
pub type Position = first | last

// A term that's none sets no condition. `from` and `until` are both included.
pub data Terms {
  from: Stage? = none,
  until: Stage? = none,
  position: Position? = none,
  per_break: PerBreak? = none,
} where is_in_order(from, until), "can't have a From that comes after its Until"

pub fn is_in_order(from: Stage?, until: Stage?) -> Bool {
  not (from is some(start) and until is some(end) and end.precedes(start))
}

// Lists the terms that are set, in the words of their form.
pub fn Terms.describe(self) -> Text {
  var parts = List<Text>()
  if @from is some(start) { parts.push("From {start.as_typed()}") }
  if @until is some(end) { parts.push("Until {end.as_typed()}") }
  if @position is some(wanted) { parts.push("Position {wanted.name}") }
  if @per_break is some(limit) { parts.push("Per break {limit.with_commas()}") }
  parts.join(", ")
}

// Why a spot is off terms, with the term that it breaks.
pub type Breach =
  | too_early(from: Stage)
  | too_late(until: Stage)
  | out_of_position(Position)
  | over_limit(PerBreak)

pub fn Breach.reason(self) -> Text {
  match self {
    :too_early(from) => "too early for From {from.as_typed()}"
    :too_late(until) => "too late for Until {until.as_typed()}"
    :out_of_position(wanted) => "not {wanted.name} in the break"
    :over_limit(limit) => "over the limit of {limit.with_commas()} per break"
  }
}

// The first reason why the spot at `at`, of `size` in its break, is off terms. `counted` is how
// many of its advertiser's earlier spots in that break count.
pub fn Terms.breach(self, stage: Stage, at: Size, size: Size, counted: Size) -> Breach? {
  claim (result is none) == @are_met(stage, at, size, counted)

  if @stage_breach(stage) is some(breach) { return breach }
  if @position is some(wanted) and at != if wanted is :first { 0 } else { size - 1 } {
    return :out_of_position(wanted)
  }

  if @per_break is some(limit) and counted >= limit { :over_limit(limit) } else { none }
}

fn Terms.stage_breach(self, stage: Stage) -> Breach? {
  if @from is some(start) and stage.precedes(start) { return :too_early(start) }
  if @until is some(end) and end.precedes(stage) { :too_late(end) } else { none }
}

// How many of an advertiser's `spots` in a break count, given whether one is first and one is last.
pub fn Terms.counted(self, stage: Stage, spots: Size, has_first: Bool, has_last: Bool) -> Size {
  if @stage_breach(stage) is not none { return 0 }
  match @position {
    none => min(spots, @per_break else spots)
    some(:first) => if has_first { 1 } else { 0 }
    some(:last) => if has_last { 1 } else { 0 }
  }
}

// The terms as an advertiser would read them. This is stated apart from the code, in order to check
// it.
pub spec fn Terms.are_met(self, stage: Stage, at: Int, size: Int, counted: Int) -> Bool {
  is_no_later(@from else :before, stage)
    and is_no_later(stage, @until else :after)
    and (@position != :first or at == 0)
    and (@position != :last or at == size - 1)
    and (if @per_break is some(limit) { counted < limit } else { true })
}

spec fn is_no_later(one: Stage, other: Stage) -> Bool {
  match (one, other) {
    (:before, _) | (_, :after) => true
    (:game(number), :game(other_number)) => number <= other_number
    else => false
  }
}
