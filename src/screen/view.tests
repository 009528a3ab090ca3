import random
import /src/deals { Deal }
import /src/fixtures {
  drawn_plan, fizz, plan_with, pop, spots_off_terms, volt, with_or_without_terms,
}
import /src/log
import /src/sample
import ./dialogs
import /src/spots { Spot }
import /test/keystrokes { clear, down, escape, left, right, up }
import ./tests/desk { Desk, endings_on, line_with, row_of }

test "the screen shows the earnings, the endings and each break's chance" {
  var desk = Desk(plan_with([[fizz], [fizz], [pop], [volt]]))
  screen = desk.press("")
  expect line_with(screen, "Expected")
    == "Expected earnings $2,075 Refund risk 62.5% Expected refunds $725"
  expect line_with(screen, "3 games")
    == "3 games 25% $800 │ 4 games 37.5% $2,200 │ 5 games 37.5% $2,800"
  expect line_with(screen, "Fourth") == "Game 4 Fourth 75% ▏Fizz 30 {"·".repeat(22)} 30s"
}

test "the arrows select a spot, and stop at the edges" {
  var desk = Desk(plan_with([[fizz, volt], [pop], [], []]))
  expect desk.press(up + left).contains("▶Fizz")
  expect desk.press(right + right).contains("▶Volt")
  expect desk.press(down).contains("▶Pop")
}

test "the lanes scroll down and across to the selection" {
  var small = Desk(sample.plan(), (80, 12))
  expect not small.press("").contains("Trophy")
  expect small.press(down.repeat(8)).contains("Trophy")

  blink = Spot { advertiser: "Blink", sector: "", seconds: 1 }
  var crowded = plan_with([[], [], [], []])
  crowded.add_deal(Deal { spot: blink, promised: 45, price: 1 })
  crowded.rearrange([List.filled(45, blink) + [volt], [], [], []])
  var desk = Desk(crowded)
  expect desk.press(right.repeat(45)).contains("▏B▶V")
}

test "a screen of any size can be drawn" (columns: u8, rows: u8) {
  var desk = Desk(sample.plan(), (Int(columns), Int(rows)))
  _ = desk.press(down + right)
}

test "each promise has its odds, its expected refund and its showings under each ending" {
  var desk = Desk(plan_with([[fizz], [fizz], [], [volt]]))
  screen = desk.press("")
  expect line_with(screen, "Advertiser")
    == "Advertiser Sector Spot Sold Aired Wait Odds Promise Refund 3g 4g 5g"
  expect line_with(screen, " Fizz ") == "Fizz drinks 30s 2 0 0 75% at risk $350 1 2 2"
  expect line_with(screen, " Pop ") == "Pop drinks 15s 1 0 1 0% short $600 0 0 0"
  expect line_with(screen, " Volt ") == "Volt cars 15s 1 0 0 100% safe $0 1 1 1"
}

test "Tab moves the selection to the promises, which scroll too" {
  var desk = Desk(sample.plan(), (80, 12))
  expect desk.press("\t" + down.repeat(9)).contains("▶Chip")
}

test "a carried spot shows what it would earn, and moves only when it's dropped" {
  start = plan_with([[fizz], [fizz], [], []])
  var desk = Desk(start)
  screen = desk.press(down + " " + down + down)
  expect screen.contains("+$350 expected") and line_with(screen, "drinks").contains("safe")
  expect desk.state.plan() == start

  _ = desk.press(" ")
  expect desk.state.plan().lineups() == [[fizz], [], [], [fizz]]
  expect desk.press("u").contains("Undone") and desk.state.plan() == start
  expect not desk.press(up).contains("Undone")
}

test "a spot can't be dropped beside a rival or where it doesn't fit, and Esc puts it back" {
  start = plan_with([[pop], [fizz], [fizz, fizz], []])
  var desk = Desk(start)
  expect desk.press(" " + down + " ")
    .contains("Rivals Pop and Fizz would play back to back in Fourth.")
  expect desk.press(down + " ").contains("Decider would run 15s over.")
  _ = desk.press(escape)
  expect desk.state.plan() == start and desk.state.mode is :browsing
}

test "a new spot comes from the promises, and x takes one out unless it parts rivals" {
  var desk = Desk(plan_with([[fizz, volt], [], [], []]))
  _ = desk.press("\t" + down + "\r" + right + right + "\r")
  expect desk.state.plan().breaks[0].lineup == [fizz, volt, pop]
  expect desk.press(left + "x").contains("Rivals Fizz and Pop")
  _ = desk.press(left + "x")
  expect desk.state.plan().breaks[0].lineup == [volt, pop]
}

test "a plan can be typed in from nothing" {
  var desk = Desk(Plan.new())
  expect desk.press(" xeD\t xeD\t").contains("No breaks yet")
  expect desk.press("nFizz\rDrinks\r30\r1\r1000\r\r ").contains("no break to put a spot in")
  _ = desk.press("bDecider\r60\r5\r")
  _ = desk.press("c" + down + clear + "50 30 20\r")
  screen = desk.press("\t  ")
  expect line_with(screen, "at risk") == "Fizz drinks 30s 1 0 0 20% at risk $800 0 0 1"
}

test "a form with a mistake stays open, at the field to mend" {
  var desk = Desk(plan_with([[fizz], [], [], []]))
  expect desk.press("bRecap\rlong\rafter\r").contains("Length must be a whole number.")
  expect desk.session.focused_name() == "Length"
  _ = desk.press(clear + "45\r\r")
  expect desk.state.selected_break()?.seconds == 45

  expect desk.press(up.repeat(4) + "e\r" + clear + "20\r").contains("Opener would run 10s over.")
  _ = desk.press(escape)
  expect desk.state.mode is :browsing and desk.state.plan().breaks[0].seconds == 60
}

test "e on an advertiser changes its spots in the breaks too" {
  var desk = Desk(plan_with([[fizz, volt, pop], [volt], [], []]))
  screen = desk.press("\t" + down.repeat(2) + "e\r" + clear + "Drinks" + "\r".repeat(5))
  expect screen.contains("Rivals Fizz and Volt would play back to back in Opener.")

  _ = desk.press(escape)
  _ = desk.press("e\r\r" + clear + "10" + "\r".repeat(4))
  shorter = Spot { ..volt, seconds: 10 }
  expect desk.state.plan().lineups() == [[fizz, shorter, pop], [shorter], [], []]
}

test "D deletes the selected break or advertiser" {
  var desk = Desk(plan_with([[volt], [], [], [fizz]]))
  _ = desk.press(down.repeat(3) + "D\t" + down.repeat(2) + "D")
  expect desk.state.plan().lineups() == [[], [], []]
  expect desk.state.lane == 2 and desk.state.deal == 1
}

test "? lists the keys" {
  var desk = Desk(Plan.new())
  expect desk.press("?").contains("enter the chance of each match length")
  expect not desk.press(escape).contains("Keys and columns")
}

test "all of the help fits on the screen" {
  screen = Desk(sample.plan()).press("?")
  for (term, meaning) in dialogs.glossary { expect screen.contains(term.pad_end(13) + meaning) }
  expect screen.contains("close") and screen.contains("off terms") and screen.contains("x  X")
}

test "no run of keys crashes the screen or disturbs what has aired" (seed: u16) {
  sequences: List<Text> = [up, down, left, right, escape, clear, "ay", "bB\r30\r4\r", "g2-1\r"]
  corrections: List<Text> = [
    "l{down}ay{up.repeat(4)}",
    "\te{down}{clear}toys\r\r\r\r\r",
    "t{clear}2\r\r{clear}last\r\r",
  ]
  choices = sequences + corrections + "  \r\r\txXncetDlgoup?35".char_list().map(char => "{char}")
  var desk = Desk(plan_with([[fizz, volt, pop], [fizz], [pop], []])), rng = random.new(seed)
  for _ in 0..40 {
    before = copy desk.state.plan().breaks
    _ = desk.press(choices[rng.below(choices.size)])
    for at, lane in before {
      if lane.status is :aired { expect desk.state.plan().breaks[at] == lane }
    }
  }
}

test "the totals wrap on a narrow screen" {
  var desk = Desk(sample.plan(), (60, 24))
  expect desk.press("").contains("$121,125")
}

test "however the match ends, the final log bears out what the screen foretold" {
  seed = each(0..40)
  start = with_or_without_terms(drawn_plan(seed), seed)
  foretold = Desk(start, (160, 30)).press("")
  endings = endings_on(foretold)
  var is_ever_refunded = false
  for column, (games, earnings) in endings {
    var desk = Desk(start, (160, 30))
    _ = desk.end_match(games)
    while desk.state.plan().breaks.find_where(lane => lane.status is :open) is some(at) {
      desk.go_to(at)
      _ = desk.press("ay")
    }

    record = log.text(desk.state.plan())
    expect record.starts_with("FINAL LOG") and row_of(record, "Total").last() == earnings
    for deal in start.deals {
      name = deal.spot.advertiser
      aired = record.lines().filter(line => line.contains(" {name} (") and not line.contains("-"))
      seen = aired.count(line => not line.contains("off terms"))
      off_terms = desk.state.plan().breaks.sum(lane => {
        if lane.status is :aired { spots_off_terms(deal, lane.stage, lane.lineup) } else { 0 }
      })

      expect aired.size - seen == off_terms and row_of(record, name)[3] == "{off_terms}"
      refund = if seen < deal.promised {
        (deal.promised - seen) * deal.price + deal.penalty
      } else {
        0
      }

      expect row_of(record, name)[2] == "{seen}"
      expect row_of(record, name)[5] == "${refund.with_commas()}"
      if refund > 0 { is_ever_refunded = true }

      row = row_of(foretold, name)
      expect row.last_items(endings.size)[column] == "{seen}"
      expect row.has("100%") == (row.has("safe") or row.has("kept"))
      if row.has("100%") { expect seen >= deal.promised }
      if row.has("0%") { expect seen < deal.promised and row.has("short") }
    }
  }

  expect foretold.contains("Refund risk 0%") == not is_ever_refunded
}

test "nothing on the screen hides the warning about the log, and it hides no notice or key" {
  var plan = sample.plan()
  plan.edit_break(0, "Walk-on", 9000)
  plan.rearrange([List.filled(600, plan.deals[1].spot)] + plan.lineups()[1..])
  var desk = Desk(plan)
  desk.state.is_log_stale = true
  desk.state.save_problem = "the disk is full"
  (keys, shown) = each(
    ("u", "There's nothing to undo."),
    ("", "q quit"),
    ("", "Not saved"),
    (" ", "Moving Pop"),
    ("?", "close"),
    ("n", "Esc cancel"),
    ("a", "Has Walk-on aired?"),
    ("nZing\r\x1b[200~{"z".repeat(2000)}\x1b[201~\r1\r1\r1\r\r", "No other advertiser"),
  )

  screen = desk.press(keys)
  expect screen.contains("The final log is out of date. Press w.") and screen.contains(shown)
}
