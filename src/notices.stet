// What the scheduler is told once she has done something. Each action has one function here, which
// chooses its notice. The words of a refusal are in refusals.stet.
import text_search
import ./forecast
import ./forms { Subject }
import ./plans { Plan }

pub type Notice = news(Text) | warning(Text)

pub const undone = Notice.news("Undone.")

pub fn after_form(subject: Subject, before: Plan, after: Plan) -> Notice? {
  match subject {
    :new_break(_) | :existing_break(_) => none
    :new_deal => warning(describe_lone_sector(before, after, at: before.deals.size))
    :existing_deal(at) => warning(describe_lone_sector(before, after, at))
    :terms(_) => warning(describe_more_off_terms(before, after))
    :chances | :score => news(describe_brought_back(before, after))
    :over => news_and_warning(
      describe_brought_back(before, after),
      describe_still_open(after) else describe_waiting(after),
      separator: " ",
    )
  }
}

pub fn after_clearing(before: Plan, after: Plan) -> Notice {
  news_and_warning(describe_cleared(before, after), describe_spacers(after), separator: "\n")
    else :news("No open break has a spot that's off terms.")
}

pub fn after_airing(plan: Plan) -> Notice? {
  if plan.breaks.any(lane => lane.status is :open) { return none }
  :news("That was the last break. Press w to save the final log.")
}

pub fn after_losing(plan: Plan) -> Notice? { warning(describe_waiting(plan)) }

pub fn no_proposal(plan: Plan) -> Notice {
  if forecast.all_waiting(plan) > 0 {
    :warning("Found no place for the waiting spots that would be worth making.")
  } else {
    :news("Every spot has a place, and no better arrangement was found.")
  }
}

fn news(sentence: Text?) -> Notice? { :news(try sentence) }

fn warning(sentence: Text?) -> Notice? { :warning(try sentence) }

// If there are both, the news is read first, and the whole is a warning.
fn news_and_warning(good: Text?, bad: Text?, separator: Str) -> Notice? {
  match (good, bad) {
    (_, none) => news(good)
    (none, some(_)) => warning(bad)
    (some(first), some(second)) => :warning("{first}{separator}{second}")
  }
}

// Each function below returns a sentence, or none if it has nothing to say.

// Sectors are matched by their spelling, so one that's new to the plan may be a slip of the hand.
fn describe_lone_sector(before: Plan, after: Plan, at: Size) -> Text? {
  sector = after.deals[at].spot.sector
  if sector.is_empty() or before.deals.any(deal => deal.spot.sector == sector) { return none }

  var others = after.deals.map(deal => copy deal.spot.sector)
  others.retain(other => other != sector and not other.is_empty())
  listed = Set.of(others).keys().sorted_by(other => text_search.fold(other))
  choices = if listed.is_empty() { "" } else { " Other sectors: {listed.join(", ")}." }
  "No other advertiser is in \"{sector}\".{choices}"
}

// The status line says this of a carried spot too.
pub fn describe_more_off_terms(before: Plan, after: Plan) -> Text? {
  names = forecast.more_off_terms(before, after)
  if names.is_empty() { none } else { "More spots off terms for {names.join(" and ")}." }
}

fn describe_brought_back(before: Plan, after: Plan) -> Text? {
  count = before.breaks.count(lane => lane.status is :ruled_out)
    - after.breaks.count(lane => lane.status is :ruled_out)
  if count <= 0 { none } else { "{count.with_noun("break is", "breaks are")} back." }
}

// The forecast counts on every open break, so one from a finished match has to be marked.
fn describe_still_open(plan: Plan) -> Text? {
  overdue = try plan.breaks.first_where(lane => lane.status is :open and lane.stage is not :after)
  "{overdue.name} is still open. If its time has passed, mark it aired or lost."
}

fn describe_waiting(plan: Plan) -> Text? {
  waiting = forecast.all_waiting(plan)
  if waiting == 0 { return none }
  "{waiting.with_noun("spot has", "spots have")} no place. Press p for proposals."
}

fn describe_cleared(before: Plan, after: Plan) -> Text? {
  var count = 0, names = List<Text>()
  for deal in before.deals {
    gone = before.breaks.sum(lane => deal.spots_in(lane.lineup))
      - after.breaks.sum(lane => deal.spots_in(lane.lineup))
    count += gone
    if gone > 0 { names.push(deal.spot.advertiser) }
  }

  if count == 0 { return none }
  "Took out {count.with_noun("spot that was", "spots that were")} off terms: {names.join(", ")}."
}

// After clearing, the only spots that are off terms in an open break are those that part rivals.
fn describe_spacers(plan: Plan) -> Text? {
  var count = 0, places = List<Text>()
  for lane in plan.breaks {
    if lane.status is not :open { continue }
    for deal in plan.deals {
      left = deal.off_terms_in(lane.stage, lane.lineup)
      count += left
      if left > 0 { places.push("{deal.spot.advertiser} in {lane.name}") }
    }
  }

  if count == 0 { return none }
  "Left {count.with_noun("spot that's", "spots that are")} off terms, to keep rivals apart: "
    + "{places.join(", ")}."
}
