// An advertiser's terms: entering them with `t`, and how the spots that are off them are shown.
import system { FakeDisk }
import /src/deals { Deal }
import /src/fixtures { drawn_plan, fizz, plan_with, pop, spots_off_terms, volt, with_drawn_terms }
import /src/log
import /src/sample
import /src/spots { Spot }
import /src/terms { Terms }
import /test/keystrokes { down, escape, left, right, up }
import ./desk { Desk, after_three_games, line_with, marked_in, row_of, warned_about }

with Fs, Disk, FileInfo, FileControl = FakeDisk.new()

// Which spots count

test "t opens the terms of the selected advertiser or spot" {
  var desk = Desk(plan_with([[fizz, volt], [], [], []]))
  expect desk.press(right + "t").contains("Terms for Volt")
  _ = desk.press(escape)
  expect desk.press(down + "t").contains("Select an advertiser, or one of its spots, first.")
  expect desk.press("\t" + down + "t").contains("Terms for Pop")
}

test "From and Until leave out the other breaks, and one u takes them back" {
  var desk = Desk(sample.plan())
  screen = desk.give("Acorn", from: "1", until: "5")
  expect marked_in(screen, "Walk-on") == ["Acorn"] and marked_in(screen, "Studio").is_empty()
  expect marked_in(desk.select_spot(8, 1), "Trophy") == ["Acorn"]
  expect desk.promise("Acorn").ends_with("0 2 0% short $60,000 1 1 1")
  expect desk.earnings() == "$563,875" and desk.state.plan().breaks == sample.plan().breaks

  expect desk.give("Acorn", from: "3", until: "2").contains("From can't come after Until.")
  _ = desk.press(escape)
  expect desk.give("Acorn", from: "after", until: "5").contains("From can't come after Until.")
  _ = desk.press(escape)
  expect desk.give("Acorn", position: "middle").contains(`Position must be "first" or "last".`)
  _ = desk.press(escape)
  expect desk.give("Acorn", per_break: "0").contains("Per break must be from 1 to 10,000.")
  _ = desk.press(escape)

  _ = desk.press("u")
  expect desk.earnings() == "$623,875"
}

test "From alone takes in the breaks after the match, and Until leaves them out" {
  var desk = Desk(sample.plan())
  _ = desk.press("nZed\r\r15\r1\r10,000\r\r")
  _ = desk.give("Zed", from: "4")
  _ = desk.drop_last()
  expect desk.promise("Zed").contains("safe") and desk.earnings() == "$633,875"

  _ = desk.give("Zed", from: "4", until: "5")
  expect desk.promise("Zed").contains("short") and desk.earnings() == "$623,875"

  _ = desk.select_spot(8, 2)
  _ = desk.carry_to(5, 2)
  _ = desk.press(" ")
  expect desk.promise("Zed").contains("75% at risk") and desk.earnings() == "$631,375"

  _ = desk.give_score("2-1")
  expect desk.promise("Zed").contains("safe") and desk.earnings() == "$699,500"
}

test "a Position counts only the spots that hold it, and doesn't stop another from taking it" {
  var desk = Desk(sample.plan())
  _ = desk.give("Volt", position: "First")
  expect desk.promise("Volt").contains("short") and desk.earnings() == "$480,125"

  for (lane_index, spot_index) in [(3, 2), (5, 1)] {
    _ = desk.select_spot(lane_index, spot_index)
    _ = desk.carry_to(lane_index, 0)
    _ = desk.press(" ")
  }

  expect desk.promise("Volt").contains("75% at risk") and desk.earnings() == "$623,875"

  _ = desk.select_advertiser("Chip")
  carrying = desk.carry_to(3, 0)
  expect carrying.contains("Expected earnings $528,875") and warned_about(carrying) == "Volt"
  _ = desk.press(" ")
  expect desk.state.mode is :browsing and desk.earnings() == "$528,875"
}

test "Per break counts an advertiser's earlier spots in a break" {
  var desk = Desk(sample.plan())
  _ = desk.give("Mint", per_break: "1")
  _ = desk.carry_to(4, 3)
  expect line_with(desk.press(" "), "Timeout 3").contains("▏Mint 20▏Roamer 30 ▏Chip▶!Mint")
  expect desk.promise("Mint").contains("at risk") and desk.earnings() == "$623,875"

  _ = desk.give("Mint")
  expect desk.promise("Mint").contains("safe") and desk.earnings() == "$633,625"
}

test "terms judge what has aired, and survive a restart and an edit" {
  var desk = after_three_games()
  _ = desk.end_match(3)
  desk.go_to(8)
  _ = desk.press("ay")
  for name in ["Pop", "Chip"] { _ = desk.give(name, position: "last") }
  desk.restart()
  _ = desk.select_advertiser("Pop")
  _ = desk.press("e" + "\r".repeat(6))
  expect desk.promise("Chip").contains("kept")

  record = log.text(desk.state.plan())
  marked = record.split_text("\n\n").filter(part => part.contains("Pop (15s)  off terms: not last"))
  expect marked.size == 2 and marked[0].contains("Walk-on") and marked[1].contains("Studio")
  expect record.count("off terms") == 2
  expect row_of(record, "Pop") == ["Pop", "4", "1", "2", "$72,000", "$59,000", "$13,000"]
  expect row_of(record, "Total").last() == "$391,000"
}

// The "!", and the reason for it

test "selecting a spot says why it's off terms, and selecting an advertiser shows its terms" {
  var desk = Desk(plan_with([[volt], [volt, pop, volt], [], [pop, volt, pop]]))
  _ = desk.give("Pop", per_break: "1")
  _ = desk.give("Volt", "2", "5", "first", "10000")
  expect desk.select_advertiser("Volt")
    .contains("Terms: From 2, Until 5, Position first, Per break 10,000")
  expect desk.select_spot(0, 0).contains("Off terms: too early for From 2")
  expect not desk.select_spot(1, 0).contains("Off terms")
  expect desk.select_spot(1, 2).contains("Off terms: not first in the break")
  expect desk.select_spot(3, 1).contains("Off terms: too late for Until 5")
  expect desk.select_spot(3, 2).contains("Off terms: over the limit of 1 per break")
}

test "a spot that's off terms is marked in an open or aired break, and not in a lost one" {
  var plan = plan_with([[fizz], [], [], []])
  plan.set_terms(0, Terms { from: :after })
  var desk = Desk(plan)
  expect desk.press("").contains("▶!Fizz 30")
  lost = desk.press("l" + left)
  expect lost.contains("▶Fizz 30") and not lost.contains("Off terms")
  aired = desk.press("ay" + up)
  expect aired.contains("▶!Fizz 30") and aired.contains("Off terms")
}

test "the narrowest spot shows its mark, wherever the track has scrolled to" {
  blink = Spot { advertiser: "Blink", sector: "", seconds: 1 }
  var crowded = plan_with([[], [], [], []])
  crowded.add_deal(Deal { spot: blink, promised: 1, price: 1, terms: Terms { per_break: 1 } })
  crowded.rearrange([List.filled(45, blink), [], [], []])
  var desk = Desk(crowded, (each(80, 81), 24))
  expect desk.press("").contains("▶B!B!B")
  for _ in 1..45 { expect desk.press(right).contains("▶!") }
}

test "the marks follow a carried spot" {
  var desk = Desk(plan_with([[volt], [pop], [], []]))
  _ = desk.give("Volt", position: "first")
  _ = desk.select_spot(1, 0)
  expect marked_in(desk.carry_to(0, 0), "Opener") == ["Volt"]
  expect marked_in(desk.press(right), "Opener").is_empty()
}

test "each break that isn't lost has as many marks as spots that are off terms" {
  seed = each(0..60)
  plan = with_drawn_terms(drawn_plan(seed), seed)
  screen = Desk(plan, (each(80, 160), 30)).press("")
  for lane in plan.breaks {
    off_terms = plan.deals.sum(deal => spots_off_terms(deal, lane.stage, lane.lineup))
    expect line_with(screen, lane.name).count("!")
      == if lane.status.is_lost() { 0 } else { off_terms }
  }
}

// Being told who's off terms

test "while a spot is carried, the status line names each advertiser with more spots off terms" {
  var desk = Desk(plan_with([[volt], [volt, pop], [pop], []]))
  _ = desk.give("Volt", position: "first")
  _ = desk.give("Pop", from: "5")
  expect warned_about(desk.carry_to(0, 0)) == "Pop and Volt"
  expect warned_about(desk.press(right)) == "Pop"
  expect warned_about(desk.select_spot(3, 0)) is none
  _ = desk.press(escape)

  // This one is off terms already, unless its break is lost.
  is_lost = each(false, true)
  _ = desk.select_spot(1, 1)
  if is_lost { _ = desk.press("l") }
  expect warned_about(desk.carry_to(0, 1)) == if is_lost { "Pop" } else { none }
}

test "a change of terms brings a notice only if it puts more spots off them" {
  var desk = Desk(plan_with([[fizz], [fizz], [], [fizz]]))
  _ = desk.press("ay")
  expect warned_about(desk.give("Fizz", position: "last")) is none
  expect warned_about(desk.give("Fizz", from: "2")) == "Fizz"
  expect warned_about(desk.give("Fizz", until: "5")) is none
  expect warned_about(desk.give("Fizz", from: "2", until: "5")) == "Fizz"
  expect warned_about(desk.give("Fizz")) is none
}

test "the question before airing names the advertisers that are off terms there" {
  var desk = Desk(sample.plan())
  _ = desk.give("Chip", position: "last")
  _ = desk.select_spot(0, 0)
  expect not desk.press("a").contains("Off terms")
  _ = desk.press("n")

  _ = desk.give("Acorn", from: "1")
  _ = desk.give("Pop", position: "first")
  _ = desk.select_spot(0, 0)
  expect desk.press(each("a", "la")).contains("Off terms: Pop, Acorn")
}

test "the question before airing names who's off terms, however many spots the break has" {
  var plan = plan_with([[], [], [], []])
  plan.set_terms(2, Terms { per_break: 1 })
  plan.edit_break(0, "Opener", 9000)
  plan.rearrange([List.filled(600, volt), [], [], []])
  expect Desk(plan).press("a").contains("Off terms: Volt")
}
