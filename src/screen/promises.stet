// Draws a row for each advertiser, with the odds of keeping its promise.
import unicode
import extra/tui { Frame, Run, Style }
import /src/app { App }
import /src/deals { Deal, dollars }
import /src/forecast { Verdict }
import /src/plans { Plan }
import ./styles { bad, doubtful, focused, good, muted, plain }

// The name and the sector. The columns after them are aligned right.
const text_columns = 2

pub fn draw(edit frame: Frame, state: App, plan: Plan) {
  has_focus = state.pane is :promises
  (first, end) = styles.visible_rows(plan.deals.size, state.deal_index, frame.rows - 1)
  heading = if has_focus { focused } else { muted }
  var rows: List<List<Run>> = [titles(plan).map(text => Run { text, style: heading })]
  for at in first..end {
    is_selected = has_focus and at == state.deal_index
    if is_selected { frame.put(0, rows.size, "▶", focused) }
    rows.push(cells(plan, plan.deals[at], is_selected, frame.columns))
  }

  put_table(edit frame, rows)
  styles.mark_hidden_rows(edit frame, first, end, plan.deals.size)
  if plan.deals.is_empty() {
    frame.put(1, 1, "No advertisers yet. Press n to add one.", muted)
  }
}

fn titles(plan: Plan) -> List<Text> {
  fixed: List<Text> = [
    "Advertiser", "Sector", "Spot", "Sold", "Aired", "Wait", "Odds", "Promise", "Refund",
  ]
  fixed + plan.endings.possible().map(ending => "{ending.games}g")
}

fn cells(plan: Plan, deal: Deal, is_selected: Bool, columns: Size) -> List<Run> {
  verdict = forecast.verdict(plan, deal)
  waiting = forecast.waiting(plan, deal)
  refund = forecast.expected_refund(plan, deal)
  color = styles.advertiser_color(plan, deal.spot.advertiser)
  name_style = if is_selected { styles.selected } else { styles.label(color) }
  fixed: List<Run> = [
    Run { text: unicode.truncate(deal.spot.advertiser, columns / 7), style: name_style },
    Run { text: unicode.truncate(deal.spot.sector, columns / 11) },
    Run { text: "{deal.spot.seconds}s" },
    Run { text: "{deal.promised}" },
    Run { text: "{forecast.aired(plan, deal)}" },
    Run { text: "{waiting}", style: if waiting > 0 { bad } else { muted } },
    Run { text: forecast.odds_of_keeping(plan, deal).percent(), style: style_of(verdict) },
    Run { text: verdict.title, style: style_of(verdict) },
    Run { text: dollars(refund), style: if refund > 0 { plain } else { muted } },
  ]

  fixed + plan.endings.possible().map(ending => {
    shown = forecast.showings(plan, deal, ending.games)
    Run { text: "{shown}", style: if shown >= deal.promised { good } else { bad } }
  })
}

table style_of(verdict: Verdict) -> Style {
  :kept or :safe => good
  :at_risk       => doubtful
  :short         => bad
}

// A column that doesn't fit is left out, since part of a number would read as another number.
fn put_table(edit frame: Frame, rows: [List<Run>]) {
  widths = List.filled_by(rows[0].size, column => {
    rows.map(row => unicode.display_width(row[column].text)).max() else panic("there's a heading")
  })

  gap = if widths.sum() + 2 * widths.size <= frame.columns { 2 } else { 1 }
  var start = 1
  for column, width in widths {
    if start + width > frame.columns { return }
    for line, row in rows {
      cell = row[column]
      text = if column < text_columns {
        unicode.pad_end(cell.text, width)
      } else {
        unicode.pad_start(cell.text, width)
      }

      frame.put(start, line, text, cell.style)
    }

    start += width + gap
  }
}
