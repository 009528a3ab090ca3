// What the screen shows, where the selection goes, and what happens when room is short.
import /src/deals { Deal }
import /src/fixtures { fizz, plan_with, pop, volt }
import /src/plans { Plan }
import /src/sample
import /src/screen/dialogs
import /src/spots { Spot }
import /test/keystrokes { down, escape, left, right, up }
import ./desk { Desk, line_with }

// The figures

test "the screen shows the earnings, the endings and each break's chance" {
  var desk = Desk(plan_with([[fizz], [fizz], [pop], [volt]]))
  screen = desk.press("")
  expect line_with(screen, "Expected")
    == "Expected earnings $2,075 Refund risk 62.5% Expected refunds $725"
  expect line_with(screen, "3 games")
    == "3 games 25% $800 │ 4 games 37.5% $2,200 │ 5 games 37.5% $2,800"
  expect line_with(screen, "Fourth") == "Game 4 Fourth 75% ▏Fizz 30 {"·".repeat(22)} 30s"
}

test "each promise has its odds, its expected refund and its showings under each ending" {
  var desk = Desk(plan_with([[fizz], [fizz], [], [volt]]))
  screen = desk.press("")
  expect line_with(screen, "Advertiser")
    == "Advertiser Sector Spot Sold Aired Wait Odds Promise Refund 3g 4g 5g"
  expect line_with(screen, " Fizz ") == "Fizz drinks 30s 2 0 0 75% at risk $350 1 2 2"
  expect line_with(screen, " Pop ") == "Pop drinks 15s 1 0 1 0% short $600 0 0 0"
  expect line_with(screen, " Volt ") == "Volt cars 15s 1 0 0 100% safe $0 1 1 1"
}

test "the status line gives the selected spot's deal" {
  expect line_with(Desk(sample.plan()).press(""), "a showing")
    == "Fizz (drinks): 30s, $40,000 a showing, $25,000 penalty if any is missed"
}

// Selecting and scrolling

test "the arrows select a spot, and stop at the edges" {
  var desk = Desk(plan_with([[fizz, volt], [pop], [], []]))
  expect desk.press(up + left).contains("▶Fizz")
  expect desk.press(right + right).contains("▶Volt")
  expect desk.press(down).contains("▶Pop")
}

test "the lanes scroll down and across to the selection" {
  var small = Desk(sample.plan(), (80, 12))
  expect not small.press("").contains("Trophy")
  expect small.press(down.repeat(8)).contains("Trophy")

  blink = Spot { advertiser: "Blink", sector: "", seconds: 1 }
  var crowded = plan_with([[], [], [], []])
  crowded.add_deal(Deal { spot: blink, promised: 45, price: 1 })
  crowded.rearrange([List.filled(45, blink) + [volt], [], [], []])
  var desk = Desk(crowded)
  expect desk.press(right.repeat(45)).contains("▏B▶V")
}

test "the lanes' heading points to the breaks that are out of sight" {
  var desk = Desk(sample.plan(), (80, 12))
  (lane_index, arrow) = each((0, "↓"), (4, "↕"), (8, "↑"))
  expect line_with(desk.select_spot(lane_index, 0), "When").starts_with(arrow)
}

test "Tab moves the selection to the promises, which scroll too" {
  var desk = Desk(sample.plan(), (80, 12))
  expect desk.press("\t" + down.repeat(9)).contains("▶Chip")
}

// Making it all fit

test "the totals wrap on a narrow screen" {
  var desk = Desk(sample.plan(), (60, 24))
  expect desk.press("").contains("$121,125")
}

test "a column of the promises that doesn't fit is left out whole" {
  screen = Desk(sample.plan(), (60, 24)).press("")
  expect line_with(screen, "Advertiser") == "↓Advertiser Sector Spot Sold Aired Wait Odds Promise"
  expect line_with(screen, " Fizz  ") == "Fizz drin… 30s 4 0 0 37.5% at risk"
}

test "a screen of any size can be drawn" (columns: u8, rows: u8) {
  var desk = Desk(sample.plan(), (Int(columns), Int(rows)))
  _ = desk.press(down + right)
}

test "nothing on the screen hides the warning about the log, and it hides no notice or key" {
  var plan = sample.plan()
  plan.edit_break(0, "Walk-on", 9000)
  plan.rearrange([List.filled(600, plan.deals[1].spot)] + plan.lineups()[1..])
  var desk = Desk(plan)
  desk.state.is_log_stale = true
  desk.state.save_problem = "the disk is full"
  (keys, shown) = each(
    ("u", "There's nothing to undo."),
    ("", "q quit"),
    ("", "Not saved"),
    (" ", "Moving Pop"),
    ("?", "close"),
    ("n", "Esc cancel"),
    ("a", "Has Walk-on aired?"),
    ("nZing\r\x1b[200~{"z".repeat(2000)}\x1b[201~\r1\r1\r1\r\r", "No other advertiser"),
  )

  screen = desk.press(keys)
  expect screen.contains("The final log is out of date. Press w.") and screen.contains(shown)
}

// The help

test "? lists the keys" {
  var desk = Desk(Plan.new())
  expect desk.press("?").contains("enter the chance of each match length")
  expect not desk.press(escape).contains("Keys and columns")
}

test "all of the help fits on the screen" {
  screen = Desk(sample.plan()).press("?")
  for (term, meaning) in dialogs.glossary { expect screen.contains(term.pad_end(13) + meaning) }
  expect screen.contains("close") and screen.contains("off terms") and screen.contains("x  X")
}
