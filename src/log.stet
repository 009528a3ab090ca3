// The record of what aired, and of what each advertiser is refunded.
import unicode
import ./breaks { Break }
import ./deals { Deal, dollars }
import ./forecast { all_paid, is_always_kept, owed, owed_after, times_aired }
import ./plans { Plan }

pub const final_title = "FINAL LOG"

pub fn open_breaks(plan: Plan) -> Size {
  claim (result == 0) == every lane in plan.breaks { lane.status is :aired | :lost | :ruled_out }

  plan.breaks.count(lane => lane.status is :open)
}

pub fn text(plan: Plan) -> Text {
  var parts: List<Text> = [heading(plan)]
  for lane in plan.breaks { parts.push(entry(plan, lane)) }
  parts.push(settlement(plan))
  parts.join("\n")
}

fn heading(plan: Plan) -> Text {
  title = match open_breaks(plan) {
    0 => "{final_title}\n"
    open => "PROVISIONAL LOG: {open.with_noun("break is", "breaks are")} still open, and only aired spots count.\n"
  }

  if plan.endings.fewest < plan.endings.most { return title }
  "{title}A match of {plan.endings.most.with_noun("game", "games")}.\n"
}

// Each spot has its start, counted from the start of the break.
fn entry(plan: Plan, lane: Break) -> Text {
  status = if lane.status.is_lost() { "lost" } else { lane.status.name }
  var lines = "{lane.stage.title()}, {lane.name} ({lane.seconds}s): {status}\n", start = 0
  breaches = plan.breaches(lane.stage, lane.lineup)
  for at, spot in lane.lineup {
    clock = if lane.status is :aired { "{start / 60}:{(start % 60).zero_pad(2)}" } else { "-" }
    lines.add("{clock.pad_start(7)}  {spot.advertiser} ({spot.seconds}s)")
    if lane.status is :aired and breaches[at] is some(breach) {
      lines.add("  off terms: {breach.reason()}")
    }

    lines.add("\n")
    start += spot.seconds
  }

  lines
}

// What one advertiser, or all of them, paid and gets back.
data Amounts { sold: Int, refund: Int, earned: Int }
data Bill { aired: Size, off_terms: Size, amounts: Amounts }

fn bill(plan: Plan, deal: Deal) -> Bill {
  claim result.aired == times_aired(plan.breaks, deal)
  claim result.off_terms == plan.breaks.sum(lane => {
    if lane.status is :aired { deal.times_off_terms(lane.stage, lane.lineup) } else { 0 }
  })

  claim result.amounts.sold == deal.promised * deal.price
  claim result.amounts.refund == owed(deal, result.aired)
  claim result.amounts.earned == result.amounts.sold - result.amounts.refund

  // **The final log bears out the forecast,** so a promise that's safe is refunded nothing.
  claim if open_breaks(plan) == 0 {
    every games in plan.endings.fewest..=plan.endings.most {
      result.amounts.refund == owed_after(plan, deal, games)
    }
  }

  claim if open_breaks(plan) == 0 and is_always_kept(plan, deal) { result.amounts.refund == 0 }

  aired = forecast.aired(plan, deal)
  refund = deal.refund(aired)
  Bill {
    aired,
    off_terms: forecast.aired_off_terms(plan, deal),
    amounts: Amounts { sold: deal.value(), refund, earned: deal.value() - refund },
  }
}

fn totals(plan: Plan) -> Amounts {
  claim result.sold == all_paid(plan) and result.earned == result.sold - result.refund
  claim result.refund == plan.deals.sum(deal => owed(deal, times_aired(plan.breaks, deal)))

  sold = forecast.sold(plan)
  refund = plan.deals.sum(deal => deal.refund(forecast.aired(plan, deal)))
  Amounts { sold, refund, earned: sold - refund }
}

fn settlement(plan: Plan) -> Text {
  var rows: List<List<Text>> = [
    ["Advertiser", "Promised", "Aired", "Off terms", "Sold", "Refund", "Earned"],
  ]
  for deal in plan.deals {
    Bill { aired, off_terms, amounts } = bill(plan, deal)
    counts: List<Text> = [deal.spot.advertiser, "{deal.promised}", "{aired}", "{off_terms}"]
    rows.push(counts + amounts.cells())
  }

  total: List<Text> = ["Total", "", "", ""]
  rows.push(total + totals(plan).cells())
  unicode.format_table(rows, [:left, :right, :right, :right, :right, :right, :right])
}

fn Amounts.cells(self) -> List<Text> { [dollars(@sold), dollars(@refund), dollars(@earned)] }
