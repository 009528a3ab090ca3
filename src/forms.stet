// The forms that the scheduler fills in, and how what she types becomes a change to the plan.
import unicode
import ./breaks { Break, Game, Stage }
import ./deals { Deal, Dollars, Showings, max_dollars, max_showings }
import ./endings { Chance, Chances, Endings, Score, can_follow }
import ./history { Change }
import ./names
import ./plans { Plan }
import ./spots { Name, Seconds, Sector, Spot, max_seconds }
import ./terms { PerBreak, Position, Terms, is_in_order, max_per_break }

pub type Subject =
  | new_break(near: Size)
  | existing_break(at: Size)
  | new_deal
  | existing_deal(at: Size)
  | terms(at: Size)
  | chances
  | score
  | over

const stage_hint = `a number, "before" or "after"`

// Every field of every form. A form lists its own in the order that they're shown, and is read by
// these names.
pub table FieldId | label: Str  | hint: Str {
  name            | "Name"      | ""
  break_length    | "Length"    | "in seconds"
  game            | "Game"      | stage_hint
  sector          | "Sector"    | "shared with its rivals, if any"
  spot_length     | "Length"    | "of its spot, in seconds"
  showings        | "Showings"  | "that were promised"
  price           | "Price"     | "$ a showing, refunded if missed"
  penalty         | "Penalty"   | "$ owed once, if any is missed"
  from            | "From"      | stage_hint
  until           | "Until"     | stage_hint
  position        | "Position"  | `"first" or "last" in the break`
  per_break       | "Per break" | "the most showings that count"
  best_of         | "Best of"   | "an odd number of games"
  chances         | "Chances"   | "% of each length, shortest first"
  score           | "Score"     | "each side's wins, such as 2-1"
  games           | "Games"     | "that were played"
}

pub data Field { id: FieldId, value: Text }
pub data Form { subject: Subject, title: Text, fields: List<Field>, problem: Text = "" }

pub data Mistake { label: Text, message: Text }

type Percent = Decimal(2)

fn text_field(id: FieldId, text: Str? = none) -> Field { Field { id, value: text else "" } }

fn number_field(id: FieldId, number: Int?) -> Field {
  Field { id, value: if number is some(shown) { "{shown}" } else { "" } }
}

fn break_fields(saved: read Break? = none) -> List<Field> {
  [text_field(:name, saved?.name), number_field(:break_length, saved?.seconds)]
}

pub fn new_break(near: Size) -> Form {
  Form {
    subject: :new_break(near),
    title: "New break",
    fields: break_fields() + [text_field(:game)],
  }
}

pub fn existing_break(plan: Plan, at: Size) -> Form {
  Form { subject: :existing_break(at), title: "Edit break", fields: break_fields(plan.breaks[at]) }
}

fn deal_fields(saved: Deal? = none) -> List<Field> {
  [
    text_field(:name, saved?.spot.advertiser),
    text_field(:sector, saved?.spot.sector),
    number_field(:spot_length, saved?.spot.seconds),
    number_field(:showings, saved?.promised),
    number_field(:price, saved?.price),
    number_field(:penalty, saved?.penalty),
  ]
}

pub fn new_deal() -> Form {
  Form { subject: :new_deal, title: "New advertiser", fields: deal_fields() }
}

pub fn existing_deal(plan: Plan, at: Size) -> Form {
  Form {
    subject: :existing_deal(at),
    title: "Edit advertiser",
    fields: deal_fields(plan.deals[at]),
  }
}

pub fn deal_terms(plan: Plan, at: Size) -> Form {
  Deal { spot, terms, .. } = plan.deals[at]
  fields: List<Field> = [
    text_field(:from, terms.from?.as_typed()),
    text_field(:until, terms.until?.as_typed()),
    text_field(:position, terms.position?.name),
    number_field(:per_break, terms.per_break),
  ]

  Form { subject: :terms(at), title: "Terms for {spot.advertiser} (blank for none)", fields }
}

pub fn chances(current: Endings) -> Form {
  fields: List<Field> = [
    number_field(:best_of, current.best_of()),
    text_field(:chances, current.chances.map(chance => percent(chance)).join(" ")),
  ]

  Form { subject: :chances, title: "How long will the match be?", fields }
}

// The score starts blank, since a guess could rule out an ending that can still come.
pub fn score() -> Form {
  Form { subject: :score, title: "The match goes on", fields: [text_field(:score)] }
}

pub fn over(current: Endings) -> Form {
  Form {
    subject: :over,
    title: "The match is over",
    fields: [number_field(:games, current.fewest)],
  }
}

fn percent(hundredths: Int) -> Text { Percent.units(hundredths).text().without_trailing_zeros() }

fn Form.field(self, id: FieldId) -> read Field {
  @fields.first_where(field => field.id == id) else panic("a form reads only its own fields")
}

fn Form.unless_blank(self, id: FieldId) -> read Field? {
  field = @field(id)
  if field.value.is_blank() { none } else { field }
}

pub fn Form.change(self, plan: Plan) -> Change {
  // Only two forms speak of the match's length, and one that goes on may still go all the way.
  claim if succeeds {
    match @subject {
      :score => result is :set_length(_, most) and most == 2 * plan.endings.chances.size - 1
      :over => result is :set_length(fewest, most) and fewest == most
      :chances => result is :set_chances(_)
      else => result is not :set_length(_, _) | :set_chances(_) | :air(_)
    }
  }

  // **A score leaves exactly the endings that can follow it,** and is refused once a side has won.
  claim if @subject is :score and @field(:score).score() returns typed {
    wins_needed = plan.endings.chances.size
    if typed.one >= wins_needed or typed.other >= wins_needed {
      fails
    } else {
      succeeds and result is :set_length(fewest, most) and every games: Int {
        (fewest <= games <= most) == can_follow(wins_needed, typed.one, typed.other, games)
      }
    }
  }

  // Terms survive the other edits of an advertiser.
  claim if succeeds and result is :edit_deal(at, deal) { plan.deals.get(at)?.terms == deal.terms }

  match @subject {
    :new_break(near) => {
      (name, seconds) = (@field(:name).name(), @field(:break_length).seconds())
      :add_break(name, @field(:game).stage(), seconds, near)
    }
    :existing_break(at) => :edit_break(at, @field(:name).name(), @field(:break_length).seconds())
    :new_deal => :add_deal(@read_deal())
    :existing_deal(at) => {
      saved = plan.deals[at]
      :edit_deal(at, Deal { ..@read_deal(saved.spot), terms: saved.terms })
    }
    :terms(at) => :set_terms(at, @read_terms())
    :chances => :set_chances(read_chances(@field(:best_of), @field(:chances)))
    :score => {
      field = @field(:score)
      fewest = plan.endings.shortest_after(field.score())
        else fail field.mistake("means that a side has won. Close this with Esc, and press o")
      :set_length(fewest, plan.endings.best_of())
    }
    :over => {
      games = @field(:games).number()
      :set_length(games, games)
    }
  }
}

fn Form.read_deal(self, saved: Spot? = none) -> Deal {
  Deal {
    spot: Spot {
      advertiser: @field(:name).advertiser(saved?.advertiser),
      sector: @field(:sector).sector(saved?.sector else ""),
      seconds: @field(:spot_length).seconds(),
    },
    promised: @field(:showings).showings(),
    price: @field(:price).dollars(),
    penalty: @unless_blank(:penalty)?.dollars() else 0,
  }
}

fn Form.read_terms(self) -> Terms {
  from = @unless_blank(:from)?.stage()
  until = @unless_blank(:until)?.stage()
  if not is_in_order(from, until) { fail @field(:from).mistake("can't come after Until") }

  Terms {
    from,
    until,
    position: @unless_blank(:position)?.position(),
    per_break: @unless_blank(:per_break)?.per_break(),
  }
}

fn read_chances(length: Field, percents: Field) -> Chances {
  best_of = length.number()
  if best_of < 1 or best_of % 2 == 0 { fail length.mistake("must be odd, such as 3, 5 or 7") }

  var typed = List<Chance>()
  for word in percents.value.words() {
    amount = Percent.read(word.trim_suffix(",").trim_suffix("%"))
      else fail percents.mistake("must be numbers such as 25 or 37.5, with spaces between")
    typed.push(Chance.of(amount.units) else fail percents.mistake("must be from 0 to 100"))
  }

  shortest = best_of / 2 + 1
  if typed.size != shortest {
    fail percents.mistake("must have a number for each length from {shortest} to {best_of} games")
  }

  Chances.of(typed) else fail percents.mistake("must add up to 100, and not {percent(typed.sum())}")
}

fn Field.mistake(self, rule: Str) -> Mistake {
  Mistake { label: @id.label, message: "{@id.label} {rule}." }
}

fn Field.out_of_range(self, low: Int, high: Int) -> Mistake {
  @mistake("must be from {low} to {high.with_commas()}")
}

fn Field.not_a_name(self) -> Mistake { @mistake("must be filled in, with printable text") }

fn Field.name(self) -> Name { Name.of(unicode.trim(@value)) else fail @not_a_name() }

// A saved name stays as it is unless the field is changed, even if nothing of it shows.
fn Field.advertiser(self, saved: Name?) -> Name {
  if saved is some(name) and @value == name { return name }
  if names.visible_key(@value).is_empty() { fail @not_a_name() }
  @name()
}

// A run of spaces counts as one, and invisible characters are dropped. A saved sector may still
// have either, and keeps them unless the field is changed, or editing a price could take an
// advertiser out of its rivals' sector.
fn Field.sector(self, saved: Sector) -> Sector {
  if @value == saved { return saved }
  Sector.of(unicode.name_key(unicode.words(names.without_invisible(@value)).join(" ")))
    else fail @mistake("must be printable text")
}

// Commas count only between thousands, so that 12,50 isn't taken for 1,250.
fn Field.number(self) -> Int {
  text = @value.trim().trim_prefix("$")
  if text.replace(",", "").to_int() is some(number)
      and (not text.has(',') or number.with_commas() == text) {
    return number
  }

  fail @mistake("must be a whole number")
}

fn Field.seconds(self) -> Seconds {
  Seconds.of(@number()) else fail @out_of_range(1, max_seconds)
}

fn Field.showings(self) -> Showings {
  Showings.of(@number()) else fail @out_of_range(1, max_showings)
}

fn Field.dollars(self) -> Dollars {
  Dollars.of(@number()) else fail @out_of_range(0, max_dollars)
}

fn Field.stage(self) -> Stage {
  text = @value.trim().lower_ascii()
  if text == "before" { return :before }
  if text == "after" { return :after }
  if text.to_int() is some(number) and Game.of(number) is some(game) { return :game(game) }
  fail @mistake(`must be a game's number, "before" or "after"`)
}

// A number that's too large to hold is still a side's win.
fn Field.score(self) -> Score {
  sides = @value.replace("–", "-").split('-').map(side => unicode.trim(side).parse_size_clamped())
  [some(one), some(other)] = sides else fail @mistake("must be each side's wins, such as 2-1")
  Score { one, other }
}

fn Field.position(self) -> Position {
  Position.from_name(@value.trim().lower_ascii()) else fail @mistake(`must be "first" or "last"`)
}

fn Field.per_break(self) -> PerBreak {
  if @value.has('$') { fail @mistake("must be a whole number") }
  PerBreak.of(@number()) else fail @out_of_range(1, max_per_break)
}
