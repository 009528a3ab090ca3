// Drawn events and runs of keys, which cut across the subjects of the other files.
import random
import /src/fixtures {
  drawn_plan, fizz, plan_with, pop, spots_off_terms, volt, with_or_without_terms,
}
import /src/log
import /test/keystrokes { clear, down, escape, left, right, up }
import ./desk { Desk, endings_on, row_of }

test "however the match ends, the final log bears out what the screen foretold" {
  seed = each(0..40)
  start = with_or_without_terms(drawn_plan(seed), seed)
  foretold = Desk(start, (160, 30)).press("")
  endings = endings_on(foretold)
  var is_ever_refunded = false
  for column, (games, earnings) in endings {
    var desk = Desk(start, (160, 30))
    _ = desk.end_match(games)
    while desk.state.plan().breaks.find_where(lane => lane.status is :open) is some(at) {
      desk.go_to(at)
      _ = desk.press("ay")
    }

    record = log.text(desk.state.plan())
    expect record.starts_with("FINAL LOG") and row_of(record, "Total").last() == earnings
    for deal in start.deals {
      name = deal.spot.advertiser
      aired = record.lines().filter(line => line.contains(" {name} (") and not line.contains("-"))
      seen = aired.count(line => not line.contains("off terms"))
      off_terms = desk.state.plan().breaks.sum(lane => {
        if lane.status is :aired { spots_off_terms(deal, lane.stage, lane.lineup) } else { 0 }
      })

      expect aired.size - seen == off_terms and row_of(record, name)[3] == "{off_terms}"
      refund = if seen < deal.promised {
        (deal.promised - seen) * deal.price + deal.penalty
      } else {
        0
      }

      expect row_of(record, name)[2] == "{seen}"
      expect row_of(record, name)[5] == "${refund.with_commas()}"
      if refund > 0 { is_ever_refunded = true }

      row = row_of(foretold, name)
      expect row.last_items(endings.size)[column] == "{seen}"
      expect row.has("100%") == (row.has("safe") or row.has("kept"))
      if row.has("100%") { expect seen >= deal.promised }
      if row.has("0%") { expect seen < deal.promised and row.has("short") }
    }
  }

  expect foretold.contains("Refund risk 0%") == not is_ever_refunded
}

test "no run of keys crashes the screen or disturbs what has aired" (seed: u16) {
  sequences: List<Text> = [up, down, left, right, escape, clear, "ay", "bB\r30\r4\r", "g2-1\r"]
  corrections: List<Text> = [
    "l{down}ay{up.repeat(4)}",
    "\te{down}{clear}toys\r\r\r\r\r",
    "t{clear}2\r\r{clear}last\r\r",
  ]
  choices = sequences + corrections + "  \r\r\txXncetDlgoup?35".char_list().map(char => "{char}")
  var desk = Desk(plan_with([[fizz, volt, pop], [fizz], [pop], []])), rng = random.new(seed)
  for _ in 0..40 {
    before = copy desk.state.plan().breaks
    _ = desk.press(choices[rng.below(choices.size)])
    for at, lane in before {
      if lane.status is :aired { expect desk.state.plan().breaks[at] == lane }
    }
  }
}
