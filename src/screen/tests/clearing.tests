// Taking the spots that are off terms out of the open breaks with `X`.
import system { FakeDisk }
import /src/fixtures { drawn_plan, spots_off_terms, with_drawn_terms }
import /src/plans { Plan }
import /src/sample
import ./desk { Desk, line_with, marked_in }

with Fs, Disk, FileInfo, FileControl = FakeDisk.new()

// Which spots go

test "X takes out the spots that are off terms, and one u puts them all back" {
  var desk = Desk(sample.plan(), (80, 30))
  _ = desk.give("Volt", position: "first")
  expect desk.earnings() == "$480,125"
  screen = desk.press("X")
  expect line_with(screen, "Took") == "Took out 2 spots that were off terms: Volt."
  expect desk.spots_in("Studio") == "Acorn Pop Chip" and desk.spots_in("Comeback") == "Fizz"
  for name in ["Studio", "Comeback"] { expect line_with(screen, name).ends_with(" 60s") }
  expect desk.earnings() == "$480,125"

  undone = desk.press("u")
  expect desk.state.plan().breaks == sample.plan().breaks
  for name in ["Studio", "Comeback"] { expect marked_in(undone, name) == ["Volt"] }
}

test "X keeps a spot that comes into its Position" {
  var desk = Desk(sample.plan(), (80, 30))
  _ = desk.give("Fizz", from: "1")
  _ = desk.give("Acorn", position: "first")
  expect desk.promise("Acorn").contains("short") and desk.earnings() == "$544,500"
  expect line_with(desk.press("X"), "Took") == "Took out 1 spot that was off terms: Fizz."
  expect desk.spots_in("Walk-on") == "Acorn Pop Chip"
  expect desk.promise("Acorn").contains("safe") and desk.earnings() == "$574,500"
}

test "X judges Positions after From and Until, and the breaks are the same after a restart" {
  var desk = Desk(sample.plan())
  _ = desk.give("Volt", position: "last")
  _ = desk.give("Chip", until: "1")
  expect desk.earnings() == "$439,875"
  expect line_with(desk.press("X"), "Took") == "Took out 3 spots that were off terms: Volt, Chip."
  if each(false, true) { desk.restart() }
  expect desk.spots_in("Timeout 1") == "Chip" and desk.spots_in("Studio") == "Acorn Pop Volt"
  expect desk.spots_in("Timeout 3") == "Mint Roamer" and desk.earnings() == "$504,875"
}

test "X judges Positions from front to back, and names advertisers in the table's order" {
  var desk = Desk(sample.plan())
  _ = desk.give("Roamer", position: "last")
  _ = desk.give("Fizz", position: "first")
  expect desk.earnings() == "$470,250"
  expect line_with(desk.press("X"), "Took") == "Took out 4 spots that were off terms: Fizz, Roamer."
  expect desk.spots_in("Changeover") == "Mint" and desk.spots_in("Timeout 3") == "Mint Chip"
  expect desk.spots_in("Decider") == "Fizz" and desk.earnings() == "$485,250"
}

test "X takes out what's over Per break, even while an advertiser is selected" {
  var desk = Desk(sample.plan())
  _ = desk.give("Mint", per_break: "1")
  _ = desk.carry_to(4, 3)
  _ = desk.press(" \t")
  expect desk.spots_in("Timeout 3") == "Mint Roamer Chip Mint" and desk.state.pane is :promises
  _ = desk.press("X")
  expect desk.spots_in("Timeout 3") == "Mint Roamer Chip" and desk.earnings() == "$623,875"

  // The cursor was on the spot that went.
  expect line_with(desk.press("\t"), "Timeout 3").contains("▶Chip")
}

test "X takes out a spot that's over Per break in step 1, even if it's out of Position too" {
  (per_break, left_in, notice, verdict, earnings) = each(
    ("1", "Mint Roamer Chip", "3 spots that were off terms: Mint.", "safe", "$570,625"),
    ("2", "Mint Roamer", "4 spots that were off terms: Mint, Chip.", "short", "$558,625"),
  )

  var desk = Desk(sample.plan())
  _ = desk.give("Chip", position: "last")
  _ = desk.give("Mint", position: "first", per_break: per_break)
  _ = desk.carry_to(4, 3)
  expect desk.press(" ").contains("Off terms: not first in the break")
  expect line_with(desk.press("X"), "Took") == "Took out {notice}"
  expect desk.spots_in("Timeout 3") == left_in
  expect desk.promise("Chip").contains(verdict) and desk.earnings() == earnings
}

test "X leaves aired and lost breaks as they are" {
  var desk = Desk(sample.plan())
  _ = desk.press("ay")
  desk.go_to(4)
  _ = desk.press("l")
  _ = desk.give("Chip", from: "4")
  expect desk.earnings() == "$500,875"
  expect line_with(desk.press("X"), "Took") == "Took out 2 spots that were off terms: Chip."
  expect desk.spots_in("Timeout 1") == "Volt" and desk.spots_in("Studio") == "Acorn Pop Volt"
  expect desk.spots_in("Walk-on") == "Fizz Acorn Pop Chip"
  expect desk.spots_in("Timeout 3") == "Mint Roamer Chip" and desk.earnings() == "$500,875"
  expect desk.press("X").contains("No open break has a spot that's off terms.")
}

test "X does nothing while a spot is carried or a proposal is shown" {
  var desk = Desk(sample.plan())
  _ = desk.give("Volt", position: "first")
  before = copy desk.state.plan()
  screen = desk.press(each(" ", "p"))
  expect desk.state.mode is :carrying(_, _) | :choosing(_, _)
  expect desk.press("X") == screen and desk.state.plan() == before
}

// What the notice says

test "with no spot off terms, X says so, and leaves nothing to undo" {
  var desk = Desk(each(sample.plan(), Plan.new()))
  expect desk.press("X").contains("No open break has a spot that's off terms.")
  expect desk.press("u").contains("There's nothing to undo.")
}

test "X says which spots it left to keep rivals apart" {
  var desk = Desk(sample.plan())
  _ = desk.give("Acorn", position: "first")
  _ = desk.give("Volt", position: "first")
  before = copy desk.state.plan()
  warning = "Left 1 spot that's off terms, to keep rivals apart: Acorn in Walk-on."
  screen = desk.press("X")
  expect line_with(screen, "Took") == "Took out 2 spots that were off terms: Volt."
  expect line_with(screen, "Left") == warning and marked_in(screen, "Walk-on") == ["Acorn"]

  // The second X takes nothing out, so u takes back the first.
  again = desk.press("X")
  expect line_with(again, "Left") == warning
  expect not again.contains("Took") and not again.contains("No open break")
  _ = desk.press("u")
  expect desk.state.plan() == before
}

test "on drawn plans, X says how many spots it took out and left, and one u puts them back" {
  seed = each(0..60)
  before = with_drawn_terms(drawn_plan(seed), seed)
  var desk = Desk(before, (160, 30))
  screen = desk.press("X")
  after = copy desk.state.plan()
  gone = before.lineups().sum(lineup => lineup.size) - after.lineups().sum(lineup => lineup.size)
  left_off = after.breaks.filter(lane => lane.status is :open).sum(lane => {
    after.deals.sum(deal => spots_off_terms(deal, lane.stage, lane.lineup))
  })

  expect screen.contains("Took out {gone} spot") == (gone > 0)
  expect screen.contains("Left {left_off} spot") == (left_off > 0)
  expect screen.contains("No open break") == (gone + left_off == 0)
  expect desk.press("u").contains(if gone > 0 { "Undone." } else { "There's nothing to undo." })
  expect desk.state.plan() == before
}
