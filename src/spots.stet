// A commercial, and which ones may follow each other.
import unicode

// A day is far longer than any break, and keeps sums of lengths from overflowing.
pub const max_seconds = 86_400

pub type Seconds = Int where 1 <= it <= max_seconds
pub type Name = Text where not it.is_empty() and is_printable(it), "must be printable text"

// A sector has one spelling, so that "Cars" and "cars" can't pass for different ones.
pub type Sector = Text
  where is_printable(it) and it == unicode.name_key(it),
    "must be in lower case, with no extra spaces"

fn is_printable(text: Str) -> Bool { text.chars.all(char => not char.is_unsafe_to_print()) }

// An advertiser has one commercial, so all of its spots are equal.
pub data Spot { advertiser: Name, sector: Sector, seconds: Seconds }

pub fn are_rivals(a: Spot, b: Spot) -> Bool {
  a.advertiser != b.advertiser and a.sector == b.sector and not a.sector.is_empty()
}

pub spec fn keeps_rivals_apart(lineup: [Spot]) -> Bool {
  every at in 1..lineup.size {
    lineup[at].sector == ""
      or lineup[at].sector != lineup[at - 1].sector
      or lineup[at].advertiser == lineup[at - 1].advertiser
  }
}

// Returns the index of the first spot that comes straight after a rival.
pub fn find_clash(lineup: [Spot]) -> Size? {
  claim (result is none) == keeps_rivals_apart(lineup)
  claim if result is some(at) { 1 <= at < lineup.size }

  for at in 1..lineup.size {
    if are_rivals(lineup[at - 1], lineup[at]) { return at }
  }

  none
}
