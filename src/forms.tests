import ./fixtures { fizz, plan_with }
import ./history { History }

// Types over the form's first fields, from the top down, and saves it.
fn submit(form: Form, values: List<Text>, plan: Plan = Plan.new()) -> Change {
  var filled = copy form
  for at, value in values { filled.fields[at].value = value }
  filled.change(plan)
}

fn complaint(form: Form, values: List<Text>) -> Text {
  _ = submit(form, values) catch mistake { return mistake.message }
  "accepted"
}

test "an advertiser's details are tidied as they're read" {
  expect submit(new_deal(), [" Fizz ", "DRINKS ", "30", "2", "$1,500", ""])
    == :add_deal(Deal { spot: fizz, promised: 2, price: 1500 })
}

type Word = soft | drinks | cars
type Gap = Int where 0 <= it <= 3

test "a sector is its words, however they're spaced or capitalized, in either form" (
  words: List<(Word, Gap, Bool)>,
  margin: Gap,
) {
  space = each(" ", "\u{a0}")
  var typed = space.repeat(margin)
  for (word, gap, is_capital) in words {
    typed.add(if is_capital { unicode.upper(word.name) } else { word.name })
    typed.add(" " + space.repeat(gap))
  }

  plan = plan_with([[], [], [], []])
  form = each(new_deal(), existing_deal(plan, 0))
  :add_deal(deal) | :edit_deal(_, deal) =
    submit(form, ["Cola", typed, "15", "1", "1"], plan) else panic("the form is about a deal")
  expect deal.spot.sector == words.map(((word, _, _)) => word.name).join(" ")
}

test "a form that's left as it was changes nothing" {
  plan = plan_with([[], [], [], []])
  expect existing_deal(plan, 0).change(plan) == :edit_deal(0, plan.deals[0])
  expect existing_break(plan, 1).change(plan) == :edit_break(1, "Fourth", 60)
  expect chances(plan.endings).change(plan) == :set_chances(plan.endings.chances)
}

test "a sector that was saved with a run of spaces stays as it is until it's retyped" {
  var plan = Plan.new()
  plan.add_deal(Deal { spot: Spot { ..fizz, sector: "soft  drinks" }, promised: 1, price: 1 })
  form = existing_deal(plan, 0)
  expect submit(form, ["Fizz", "soft  drinks", "30", "1", "9"], plan)
    == :edit_deal(0, Deal { ..plan.deals[0], price: 9 })
  expect submit(form, ["Fizz", each("soft drinks", "soft   drinks")], plan) is :edit_deal(_, deal)
    and deal.spot.sector == "soft drinks"
}

test "numbers are whole, and within their ranges" {
  expect complaint(new_break(0), ["A", "7.5", "1"]) == "Length must be a whole number."
  expect complaint(new_break(0), ["A", "0", "1"]) == "Length must be from 1 to 86,400."
  expect complaint(new_break(0), ["A", "9", "0"]).starts_with("Game must be")
  expect complaint(new_break(0), [" ", "9", "1"]).starts_with("Name must be")
  expect complaint(new_deal(), ["A", "", "9", "0"]) == "Showings must be from 1 to 10,000."
  expect complaint(new_deal(), ["A", "", "9", "1", "12,50"]) == "Price must be a whole number."
  expect complaint(new_deal(), ["A", "", "9", "1", "-1"]).starts_with("Price must be from 0")
}

test "there's a chance for each length, and they add up to 100" {
  form = chances(Plan.new().endings)
  expect complaint(form, ["4", "50 50"]).starts_with("Best of must be odd")
  expect complaint(form, ["7", "25 25 50"]).contains("each length from 4 to 7 games")
  expect complaint(form, ["5", "33.3 33.3 33.3"]) == "Chances must add up to 100, and not 99.9."
  expect complaint(form, ["5", "-10 10 100"]) == "Chances must be from 0 to 100."
  expect submit(form, ["3", "40%, 60%"]) == :set_chances([4000, 6000])
}

test "the match is over at the game that's typed" {
  games = each(3..=5)
  expect submit(over(Plan.new().endings), ["{games}"]) == :set_length(games, games)
}

test "a score is read in either order, with either dash, and with or without spaces" {
  (one, other, dash, gap) = (each(0..=2), each(0..=2), each("-", "–"), each("", " ", " \u{a0}"))
  expect submit(score(), ["{gap}{one}{gap}{dash}{gap}{other}{gap}"])
    == :set_length(3 + min(one, other), 5)
}

test "a score is two whole numbers from 0 up" {
  typed = each("", "-", "2", "2-", "-1", "2 1", "2--1", "+2-1", "$2-1", "1.5-1", "1-1-1", "1 1-1")
  expect complaint(score(), [typed]) == "Score must be each side's wins, such as 2-1."
}

test "a score at which a side has won is for o" {
  expect complaint(score(), [each("3-0", "2-3", "3-3", "4-1", "0-99999999999999999999")])
    == "Score means that a side has won. Close this with Esc, and press o."
}

fn blank_terms() -> Form { deal_terms(plan_with([[], [], [], []]), 0) }

test "terms are read in any capitals, and a blank one sets no condition" {
  expect submit(blank_terms(), [" Before", "99", "LAST ", "10,000"])
    == :set_terms(0, Terms { from: :before, until: :game(99), position: :last, per_break: 10_000 })
  expect submit(blank_terms(), ["", " ", "", " "]) == :set_terms(0, Terms {})
}

test "terms that make no sense are refused, with the reason" {
  form = blank_terms()
  (from, until) = each(("3", "2"), ("after", "5"), ("1", "before"))
  expect complaint(form, [from, until]) == "From can't come after Until."
  expect complaint(form, ["0"]).starts_with("From must be a game's number")
  expect complaint(form, ["", "end"]).starts_with("Until must be a game's number")
  expect complaint(form, ["", "", "middle"]) == `Position must be "first" or "last".`
  expect complaint(form, ["", "", "", each("0", "10001")]) == "Per break must be from 1 to 10,000."
  expect complaint(form, ["", "", "", each("1.5", "$1")]) == "Per break must be a whole number."
}

test "any terms survive their own form, and the advertiser's" (terms: Terms) {
  var plan = plan_with([[], [], [], []])
  plan.set_terms(0, terms)
  expect deal_terms(plan, 0).change(plan) == :set_terms(0, terms)
  expect submit(existing_deal(plan, 0), ["Cola", "", "10"], plan) is :edit_deal(0, deal)
    and deal.terms == terms
}

test "nothing that's typed can crash a form" (a: Text, b: Text, number: Int) {
  _ = complaint(new_deal(), [a, b, "{number}", "{number}", "{number}", b])
  _ = complaint(chances(Plan.new().endings), ["{number}", "{a} {number}"])
  _ = complaint(score(), ["{a}{number}-{b}"])
  _ = complaint(blank_terms(), [each(a, "{number}"), "", each(b, ""), "{number}"])
}

// Every invisible character, but just one in 64 of the 4,096 in the block of tags.
fn invisible_chars() -> List<Char> {
  codes = List.filled_by(0x20000, code => code) + List.filled_by(64, at => 0xe0001 + 64 * at)
  codes.filter_map(code => Char.of(u32(code))).filter(char => unicode.is_default_ignorable(char))
}

// The name and sector that an advertiser is saved with, or why its form is refused.
fn outcome(plan: Plan, form: Form, name: Str, sector: Str) -> Text {
  var history = History.new(plan)
  change = submit(form, [name, sector, "15", "1", "1"], plan) catch mistake {
    return mistake.message
  }

  history.apply(change) catch refusal { return refusal.message() }
  spot = history.plan.deals[history.plan.deals.size - 1].spot
  "{spot.advertiser}/{spot.sector}"
}

test "no invisible character, wherever it's typed, makes a new sector or a second name" {
  var plan = plan_with([[], [], [], []])
  plan.edit_deal(0, Deal { ..plan.deals[0], spot: Spot { ..fizz, advertiser: "Café Co" } })
  plan.edit_deal(1, Deal { ..plan.deals[1], spot: Spot { ..fizz, advertiser: "Po\u{2060}p" } })
  form = each(new_deal(), existing_deal(plan, 2))
  for char in invisible_chars() {
    if char.is_unsafe_to_print() {
      expect outcome(plan, form, "Zing{char}", "") == "Name must be filled in, with printable text."
      expect outcome(plan, form, "Zing", "toys{char}") == "Sector must be printable text."
      continue
    }

    for text in ["{char} Café Co", "CAFE{char}\u{301} CO", "Café {char}{char}Co {char}"] {
      expect outcome(plan, form, "Zing", text) == "Zing/café co"
      expect outcome(plan, form, text, "") == "There's already an advertiser called Café Co."
    }

    expect outcome(plan, form, "Zing", "café {char} co") == "Zing/café co"
    expect outcome(plan, form, "Z{char}ing{char}", "{char} {char}") == "Z{char}ing{char}/"
    expect outcome(plan, form, "{char} {char}", "")
      == "Name must be filled in, with printable text."
  }

  expect outcome(plan, form, "Pop", "") == "There's already an advertiser called Po\u{2060}p."
}
