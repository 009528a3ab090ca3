// One commercial break, and the two rules about what it may hold.
import json { Json }
import ./refusals { Refusal }
import ./spots { Name, Seconds, Spot, find_clash, keeps_rivals_apart }

pub type Game = Int where it >= 1

// A game's breaks come only if that game is played. The others come however the match ends.
pub type Stage = before | game(Game) | after

pub fn Stage.games_needed(self) -> Int {
  if self is :game(number) { number } else { 0 }
}

pub fn Stage.precedes(self, other: Stage) -> Bool {
  match self {
    :before => other is not :before
    :game(number) => other is :after or number < other.games_needed()
    :after => false
  }
}

pub fn Stage.title(self) -> Text {
  match self {
    :before => "Before"
    :game(number) => "Game {number}"
    :after => "After"
  }
}

pub fn Stage.as_typed(self) -> Text {
  match self {
    :before => "before"
    :game(number) => "{number}"
    :after => "after"
  }
}

// A break is `lost` by the scheduler's own mark, and `ruled_out` if it was lost only because its
// game couldn't be played. She sees both as lost, but a corrected ending brings back only the
// second.
pub type Status = open | aired | lost | ruled_out

pub fn Status.is_lost(self) -> Bool { self is :lost | :ruled_out }

// A lost break keeps its spots, as a record of what was displaced. `break` is a keyword, so a
// variable that holds one is called `lane`, after the way that it's drawn.
pub type Break {
  pub readonly name: Name,
  pub readonly stage: Stage,
  pub readonly seconds: Seconds,
  pub readonly lineup: List<Spot> = [],
  pub status: Status = :open,
}
  // **No overrun.** The spots never add up to more than the break's length.
  claim @lineup.sum(spot => spot.seconds) <= @seconds
  // **Rivals apart.** Rivals never play back to back.
  claim keeps_rivals_apart(@lineup)

pub Break is Json

pub fn Break.new(name: Name, stage: Stage, seconds: Seconds) -> Break {
  Break { name, stage, seconds }
}

// The time that these spots would leave. It's negative if they'd run over, as a carried one may.
pub fn Break.free_seconds(self, lineup: [Spot]) -> Int {
  @seconds - lineup.sum(spot => spot.seconds)
}

// Returns this break with other spots in it.
pub fn Break.with_lineup(self, lineup: [Spot]) -> Break {
  claim succeeds
    == (@status is not :aired
      and lineup.sum(spot => spot.seconds) <= @seconds
      and keeps_rivals_apart(lineup))
  claim if succeeds { result.lineup == lineup and result.seconds == @seconds }

  @revised(@name, @seconds, lineup)
}

pub fn Break.revised(self, name: Name, seconds: Seconds, lineup: [Spot]) -> Break {
  if @status is :aired { fail Refusal.has_aired(@name) }

  needed = lineup.sum(spot => spot.seconds)
  if needed > seconds { fail Refusal.too_long(name, needed - seconds) }
  if find_clash(lineup) is some(at) {
    fail Refusal.rivals_meet(lineup[at - 1].advertiser, lineup[at].advertiser, name)
  }

  Break { name, stage: @stage, seconds, lineup, status: @status }
}
