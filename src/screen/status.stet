// The line that says what has just happened, or what's selected.
import extra/tui { Run }
import /src/app { App }
import /src/deals { Deal, dollars }
import /src/forecast
import /src/notices
import /src/plans { Plan }
import /src/proposals { Proposal }
import /src/spots { Spot }
import /src/terms { Terms }
import ./styles { bad, doubtful, focused, good }

pub fn line(state: App) -> Run {
  match state.notice {
    some(:news(text)) => Run { text, style: good }
    some(:warning(text)) => Run { text, style: bad }
    none => match state.mode {
      :carrying(spot, _) => about_move(state, spot)
      :choosing(offered, shown) => about_proposal(state, offered, shown)
      else => Run { text: about_selection(state) else "" }
    }
  }
}

fn about_move(state: App, spot: Spot) -> Run {
  preview = state.preview() catch refusal { return Run { text: refusal.message(), style: bad } }
  text = "Moving {spot.advertiser} with the arrows. Here: {gain(state.plan(), preview)}."
  warning = notices.describe_more_off_terms(state.plan(), preview)
    else return Run { text, style: focused }
  Run { text: "{text} {warning}", style: doubtful }
}

fn about_proposal(state: App, offered: [Proposal], shown: Size) -> Run {
  preview = state.preview() catch _ { panic("a proposal obeys the rules") }
  title = "Proposal {shown + 1} of {offered.size}, to {offered[shown].aim.title}"
  moves = offered[shown].describe(state.plan())
  Run { text: "{title}: {gain(state.plan(), preview)}.\n{moves}", style: focused }
}

fn gain(before: Plan, after: Plan) -> Text {
  change = forecast.outlook(after).expected_earnings - forecast.outlook(before).expected_earnings
  sign = if change < 0 { "" } else { "+" }
  "{sign}{dollars(change)} expected"
}

fn about_selection(state: App) -> Text? {
  spot = try state.selected_spot()
  deal = state.plan().deals[try state.selected_deal()]
  sector = if spot.sector.is_empty() { "" } else { " ({spot.sector})" }
  "{spot.advertiser}{sector}: {spot.seconds}s, {dollars(deal.price)} a showing, "
    + "{dollars(deal.penalty)} penalty if any is missed"
    + (about_terms(state, deal).map(second_line => "\n{second_line}") else "")
}

// An advertiser's terms, or why the selected spot is off them.
fn about_terms(state: App, deal: Deal) -> Text? {
  if deal.terms == Terms {} { return none }
  lane = state.selected_break() else return "Terms: {deal.terms.describe()}"
  if lane.status.is_lost() { return none }
  breach = try state.plan().breaches(lane.stage, lane.lineup)[state.spot_index]
  "Off terms: {breach.reason()}"
}
