// Why a change to the plan can be refused, in the scheduler's words.

pub type Refusal =
  | too_long(break_name: Text, extra_seconds: Int)
  | rivals_meet(first: Text, second: Text)
  | has_aired(break_name: Text)
  | name_taken(advertiser: Text)

pub fn Refusal.message(self) -> Text {
  match self {
    :too_long(name, extra) => "{name} would run {extra}s over."
    :rivals_meet(first, second) => "Rivals {first} and {second} would play back to back."
    :has_aired(name) => "{name} has aired, so it can't change."
    :name_taken(name) => "There's already an advertiser called {name}."
  }
}
