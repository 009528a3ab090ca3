// Why a change to the plan can be refused, in the scheduler's words.

pub type Refusal =
  | too_long(break_name: Text, extra_seconds: Int)
  | rivals_meet(first: Text, second: Text, break_name: Text)
  | has_aired(break_name: Text)
  | name_taken(advertiser: Text)
  | no_deal(advertiser: Text)
  | is_lost(break_name: Text)
  | earlier_is_open(break_name: Text)
  | time_has_passed(aired_break: Text)
  | no_such_game(game: Int)
  | no_such_length(shortest: Int, longest: Int)
  | nothing_to_undo
  | airing_is_final
  | no_breaks
  | no_break_selected
  | no_advertiser_selected

pub fn Refusal.message(self) -> Text {
  match self {
    :too_long(name, extra) => "{name} would run {extra}s over."
    :rivals_meet(first, second, name) =>
      "Rivals {first} and {second} would play back to back in {name}."
    :has_aired(name) => "{name} has aired, so it can't change."
    :name_taken(name) => "There's already an advertiser called {name}."
    :no_deal(name) => "A spot for {name} matches no deal."
    :is_lost(name) => "{name} is lost, so nothing can air in it."
    :earlier_is_open(name) => "{name} comes first. Mark it aired or lost."
    :time_has_passed(name) => "It's too late for that: {name} has aired."
    :no_such_game(game) => "There will be no game {game}."
    :no_such_length(shortest, longest) => "The match lasts from {shortest} to {longest} games."
    :nothing_to_undo => "There's nothing to undo."
    :airing_is_final => "A break that has aired can't be undone."
    :no_breaks => "There's no break to put a spot in yet."
    :no_break_selected => "Select a break first."
    :no_advertiser_selected => "Select an advertiser, or one of its spots, first."
  }
}
