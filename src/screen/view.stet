// The layout of the screen.
import extra/term_ui as ui
import extra/tui { Run }
import /src/app { App }
import /src/deals { dollars }
import /src/forecast
import /src/plans { Plan }
import ./keys
import ./lanes
import ./promises
import ./status
import ./styles { bad, doubtful, good, muted, strong }

// This runs several times for each key, so the state changes only inside a key's handler.
pub fn show(edit state: App) {
  // The figures follow a proposal, or a carried spot wherever it could be dropped.
  plan = state.preview() catch _ { state.plan() }
  summary(plan)
  panes(state, plan)
  ui.column(padding: (1, 0), () => {
    // A notice is gone at the next key, so it may take all the rows that it needs.
    height: ui.Length = if state.notice is none { :at_most(4) } else { :fit }
    ui.column(height: height, () => ui.styled_text([status.line(state)]))
    if state.save_problem is some(problem) { ui.label("Not saved: {problem}", style: bad) }
    ui.key_help()
  })

  keys.handle(edit state)
  if state.is_log_stale { stale_log_warning() }
}

// It has the last row to itself, and floats there so that no tall dialog or notice can hide it.
fn stale_log_warning() {
  ui.label("")
  ui.overlay(:bottom_left, () => ui.label(" The final log is out of date. Press w. ", style: bad))
}

fn summary(plan: Plan) {
  outlook = forecast.outlook(plan)
  risk = if outlook.refund_risk is :in_no_ending { good } else { doubtful }
  totals: List<Run> = [
    Run { text: "Expected earnings " },
    Run { text: dollars(outlook.expected_earnings), style: strong },
    Run { text: "   Refund risk " },
    Run { text: outlook.refund_risk.percent(), style: risk },
    Run { text: "   Expected refunds " },
    Run { text: dollars(outlook.expected_refunds), style: risk },
  ]
  ui.column(padding: (1, 0), () => ui.styled_text(totals))

  var runs = List<Run>()
  for at, ending in plan.endings.possible() {
    odds = plan.endings.odds(games => games == ending.games)
    earnings = forecast.earnings(plan, ending.games)
    if at > 0 { runs.push(Run { text: " │ ", style: muted }) }
    runs.push(Run { text: "{ending.games.with_noun("game", "games")} ", style: muted })
    runs.push(Run { text: odds.percent(), style: strong })
    runs.push(Run { text: " {dollars(earnings)}" })
  }

  ui.column(height: :at_most(3), padding: (1, 0), () => ui.styled_text(runs))
}

// When rows are short, each pane gets at least half of them, if it can use that many.
fn panes(state: App, plan: Plan) {
  ui.with_size((_, rows) => {
    room = max(rows - 2, 0)
    wanted_by_lanes = 1 + max(plan.breaks.size, 1)
    wanted_by_promises = 1 + max(plan.deals.size, 1)
    lane_rows = min(wanted_by_lanes, max(room - wanted_by_promises, room.ceil_div(2)))
    ui.separator()
    ui.canvas(height: :fixed(lane_rows), (edit frame) => lanes.draw(edit frame, state))
    ui.separator()
    ui.canvas((edit frame) => promises.draw(edit frame, state, plan))
  })
}
