// The forms that the scheduler fills in, and how what she types becomes a change to the plan.
import unicode
import ./breaks { Game, Stage }
import ./deals { Deal, Dollars, Showings, max_dollars, max_showings }
import ./endings { Chance, Chances, Endings, Score, can_follow }
import ./history { Change }
import ./plans { Plan }
import ./spots { Name, Seconds, Sector, Spot, max_seconds, visible_key, without_invisible }
import ./terms { PerBreak, Position, Terms, is_in_order, max_per_break }

pub type Subject =
  | new_break(near: Size)
  | existing_break(at: Size)
  | new_deal
  | existing_deal(at: Size)
  | terms(at: Size)
  | chances
  | going_on
  | over

pub data Field { label: Text, hint: Text, value: Text }
pub data Form { subject: Subject, title: Text, fields: List<Field>, problem: Text = "" }

pub data Mistake { label: Text, message: Text }

type Percent = Decimal(2)

const stage_hint = `a number, "before" or "after"`

fn field(label: Str, hint: Str, value: Str = "") -> Field { Field { label, hint, value } }

fn break_fields() -> List<Field> { [field("Name", ""), field("Length", "in seconds")] }

pub fn new_break(near: Size) -> Form {
  fields = break_fields() + [field("Game", stage_hint)]
  Form { subject: :new_break(near), title: "New break", fields }
}

pub fn existing_break(plan: Plan, at: Size) -> Form {
  lane = plan.breaks[at]
  fields = filled(break_fields(), [lane.name, "{lane.seconds}"])
  Form { subject: :existing_break(at), title: "Edit break", fields }
}

fn deal_fields() -> List<Field> {
  [
    field("Name", ""),
    field("Sector", "shared with its rivals, if any"),
    field("Length", "of its spot, in seconds"),
    field("Showings", "that were promised"),
    field("Price", "$ a showing, refunded if missed"),
    field("Penalty", "$ owed once, if any is missed"),
  ]
}

pub fn new_deal() -> Form {
  Form { subject: :new_deal, title: "New advertiser", fields: deal_fields() }
}

pub fn existing_deal(plan: Plan, at: Size) -> Form {
  Deal { spot, promised, price, penalty, .. } = plan.deals[at]
  values: List<Text> = [
    spot.advertiser,
    spot.sector,
    "{spot.seconds}",
    "{promised}",
    "{price}",
    "{penalty}",
  ]
  Form {
    subject: :existing_deal(at),
    title: "Edit advertiser",
    fields: filled(deal_fields(), values),
  }
}

pub fn deal_terms(plan: Plan, at: Size) -> Form {
  Deal { spot, terms, .. } = plan.deals[at]
  fields: List<Field> = [
    field("From", stage_hint, terms.from?.as_typed() else ""),
    field("Until", stage_hint, terms.until?.as_typed() else ""),
    field("Position", `"first" or "last" in the break`, terms.position?.name else ""),
    field(
      "Per break",
      "the most showings that count",
      terms.per_break.map(most => "{most}") else "",
    ),
  ]

  Form { subject: :terms(at), title: "Terms for {spot.advertiser} (blank for none)", fields }
}

pub fn chances(current: Endings) -> Form {
  fields: List<Field> = [
    field("Best of", "an odd number of games", "{current.best_of()}"),
    field(
      "Chances",
      "% of each length, shortest first",
      current.chances.map(chance => percent(chance)).join(" "),
    ),
  ]

  Form { subject: :chances, title: "How long will the match be?", fields }
}

// The score starts blank, since a guess could rule out an ending that can still come.
pub fn going_on() -> Form {
  score = field("Score", "each side's wins, such as 2-1")
  Form { subject: :going_on, title: "The match goes on", fields: [score] }
}

pub fn over(current: Endings) -> Form {
  games = field("Games", "that were played", "{current.fewest}")
  Form { subject: :over, title: "The match is over", fields: [games] }
}

fn filled(take fields: List<Field>, values: [Text]) -> List<Field> {
  for at, value in values { fields[at].value = value }
  fields
}

fn percent(hundredths: Int) -> Text { Percent.units(hundredths).text().without_trailing_zeros() }

pub fn Form.change(self, plan: Plan) -> Change {
  // Only two forms speak of the match's length, and one that goes on may still go all the way.
  claim if succeeds {
    match @subject {
      :going_on => result is :set_length(_, most) and most == 2 * plan.endings.chances.size - 1
      :over => result is :set_length(fewest, most) and fewest == most
      :chances => result is :set_chances(_)
      else => result is not :set_length(_, _) | :set_chances(_) | :air(_)
    }
  }

  // **A score leaves exactly the endings that can follow it,** and is refused once a side has won.
  claim if @subject is :going_on and @fields[0].score() returns score {
    wins_needed = plan.endings.chances.size
    if score.one >= wins_needed or score.other >= wins_needed {
      fails
    } else {
      succeeds and result is :set_length(fewest, most) and every games: Int {
        (fewest <= games <= most) == can_follow(wins_needed, score.one, score.other, games)
      }
    }
  }

  // Terms survive the other edits of an advertiser.
  claim if succeeds and result is :edit_deal(at, deal) { plan.deals.get(at)?.terms == deal.terms }

  match @subject {
    :new_break(near) => {
      (name, seconds) = (@fields[0].name(), @fields[1].seconds())
      :add_break(name, @fields[2].stage(), seconds, near)
    }
    :existing_break(at) => :edit_break(at, @fields[0].name(), @fields[1].seconds())
    :new_deal => :add_deal(read_deal(@fields))
    :existing_deal(at) => {
      saved = plan.deals[at]
      :edit_deal(at, Deal { ..read_deal(@fields, saved.spot), terms: saved.terms })
    }
    :terms(at) => :set_terms(at, read_terms(@fields))
    :chances => :set_chances(read_chances(@fields[0], @fields[1]))
    :going_on => {
      fewest = plan.endings.shortest_after(@fields[0].score())
        else fail @fields[0].mistake("means that a side has won. Close this with Esc, and press o")
      :set_length(fewest, plan.endings.best_of())
    }
    :over => :set_length(@fields[0].number(), @fields[0].number())
  }
}

fn read_deal(fields: [Field], saved: Spot? = none) -> Deal {
  Deal {
    spot: Spot {
      advertiser: fields[0].advertiser(saved?.advertiser),
      sector: fields[1].sector(saved?.sector else ""),
      seconds: fields[2].seconds(),
    },
    promised: Showings.of(fields[3].number()) else fail fields[3].out_of_range(1, max_showings),
    price: fields[4].dollars(),
    penalty: if fields[5].value.is_blank() { 0 } else { fields[5].dollars() },
  }
}

fn read_terms(fields: [Field]) -> Terms {
  from: Stage? = if fields[0].value.is_blank() { none } else { fields[0].stage() }
  until: Stage? = if fields[1].value.is_blank() { none } else { fields[1].stage() }
  if not is_in_order(from, until) { fail fields[0].mistake("can't come after Until") }

  Terms {
    from,
    until,
    position: if fields[2].value.is_blank() { none } else { fields[2].position() },
    per_break: if fields[3].value.is_blank() { none } else { fields[3].per_break() },
  }
}

fn read_chances(length: Field, percents: Field) -> Chances {
  best_of = length.number()
  if best_of < 1 or best_of % 2 == 0 { fail length.mistake("must be odd, such as 3, 5 or 7") }

  var typed = List<Chance>()
  for word in percents.value.words() {
    amount = Percent.read(word.trim_suffix(",").trim_suffix("%"))
      else fail percents.mistake("must be numbers such as 25 or 37.5, with spaces between")
    typed.push(Chance.of(amount.units) else fail percents.mistake("must be from 0 to 100"))
  }

  shortest = best_of / 2 + 1
  if typed.size != shortest {
    fail percents.mistake("must have a number for each length from {shortest} to {best_of} games")
  }

  Chances.of(typed) else fail percents.mistake("must add up to 100, and not {percent(typed.sum())}")
}

fn Field.mistake(self, rule: Str) -> Mistake {
  Mistake { label: @label, message: "{@label} {rule}." }
}

fn Field.out_of_range(self, low: Int, high: Int) -> Mistake {
  @mistake("must be from {low} to {high.with_commas()}")
}

fn Field.not_a_name(self) -> Mistake { @mistake("must be filled in, with printable text") }

fn Field.name(self) -> Name { Name.of(unicode.trim(@value)) else fail @not_a_name() }

// A saved name stays as it is unless the field is changed, even if nothing of it shows.
fn Field.advertiser(self, saved: Name?) -> Name {
  if saved is some(name) and @value == name { return name }
  if visible_key(@value).is_empty() { fail @not_a_name() }
  @name()
}

// A run of spaces counts as one, and invisible characters are dropped. A saved sector may still
// have either, and keeps them unless the field is changed, or editing a price could take an
// advertiser out of its rivals' sector.
fn Field.sector(self, saved: Sector) -> Sector {
  if @value == saved { return saved }
  Sector.of(unicode.name_key(unicode.words(without_invisible(@value)).join(" ")))
    else fail @mistake("must be printable text")
}

// Commas count only between thousands, so that 12,50 isn't taken for 1,250.
fn Field.number(self) -> Int {
  text = @value.trim().trim_prefix("$")
  if text.replace(",", "").to_int() is some(number)
      and (not text.has(',') or number.with_commas() == text) {
    return number
  }

  fail @mistake("must be a whole number")
}

fn Field.seconds(self) -> Seconds {
  Seconds.of(@number()) else fail @out_of_range(1, max_seconds)
}

fn Field.dollars(self) -> Dollars {
  Dollars.of(@number()) else fail @out_of_range(0, max_dollars)
}

fn Field.stage(self) -> Stage {
  text = @value.trim().lower_ascii()
  if text == "before" { return :before }
  if text == "after" { return :after }
  if text.to_int() is some(number) and Game.of(number) is some(game) { return :game(game) }
  fail @mistake(`must be a game's number, "before" or "after"`)
}

// A number that's too large to hold is still a side's win.
fn Field.score(self) -> Score {
  sides = @value.replace("–", "-").split('-').map(side => unicode.trim(side).parse_size_clamped())
  [some(one), some(other)] = sides else fail @mistake("must be each side's wins, such as 2-1")
  Score { one, other }
}

fn Field.position(self) -> Position {
  Position.from_name(@value.trim().lower_ascii()) else fail @mistake(`must be "first" or "last"`)
}

fn Field.per_break(self) -> PerBreak {
  if @value.has('$') { fail @mistake("must be a whole number") }
  PerBreak.of(@number()) else fail @out_of_range(1, max_per_break)
}
