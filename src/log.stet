// The record of what aired, and of what each advertiser is refunded.
import unicode
import ./breaks { Break }
import ./deals { dollars }
import ./forecast
import ./plans { Plan }

pub fn open_breaks(plan: Plan) -> Size { plan.breaks.count(lane => lane.status is :open) }

pub fn text(plan: Plan) -> Text {
  var parts: List<Text> = [heading(plan)]
  for lane in plan.breaks { parts.push(entry(lane)) }
  parts.push(settlement(plan))
  parts.join("\n")
}

fn heading(plan: Plan) -> Text {
  title = match open_breaks(plan) {
    0 => "FINAL LOG\n"
    open => "PROVISIONAL LOG: {open.with_noun("break is", "breaks are")} still open, and only aired spots count.\n"
  }

  if plan.endings.fewest < plan.endings.most { return title }
  "{title}A match of {plan.endings.most.with_noun("game", "games")}.\n"
}

// Each spot has its start, counted from the start of the break.
fn entry(lane: Break) -> Text {
  var lines = "{lane.stage.title()}, {lane.name} ({lane.seconds}s): {lane.status.name}\n", start = 0
  for spot in lane.lineup {
    clock = if lane.status is :aired { "{start / 60}:{(start % 60).zero_pad(2)}" } else { "-" }
    lines.add("{clock.pad_start(7)}  {spot.advertiser} ({spot.seconds}s)\n")
    start += spot.seconds
  }

  lines
}

fn settlement(plan: Plan) -> Text {
  var rows: List<List<Text>> = [["Advertiser", "Promised", "Aired", "Sold", "Refund", "Earned"]]
  var refunds = 0
  for deal in plan.deals {
    aired = forecast.aired(plan, deal)
    refunds += deal.refund(aired)
    counts: List<Text> = [deal.spot.advertiser, "{deal.promised}", "{aired}"]
    rows.push(counts + amounts(deal.value(), deal.refund(aired)))
  }

  total: List<Text> = ["Total", "", ""]
  rows.push(total + amounts(forecast.sold(plan), refunds))
  unicode.format_table(rows, [:left, :right, :right, :right, :right, :right])
}

fn amounts(sold: Int, refund: Int) -> List<Text> {
  [dollars(sold), dollars(refund), dollars(sold - refund)]
}
