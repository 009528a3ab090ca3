import random
import system { FakeDisk }
import /src/deals { Deal }
import /src/fixtures {
  drawn_plan, fizz, plan_with, pop, spots_off_terms, volt, with_drawn_terms, with_or_without_terms,
}
import /src/log
import /src/proposals
import /src/sample
import ./dialogs
import /src/spots { Spot }
import /src/storage
import /src/terms { Terms }
import /test/keystrokes { clear, down, escape, left, right, up }
import ./tests/desk {
  Desk, after_three_games, blocks_in, endings_on, line_with, marked_in, row_of, warned_about,
}

with Fs, Disk, FileInfo, FileControl = FakeDisk.new()

test "the screen shows the earnings, the endings and each break's chance" {
  var desk = Desk(plan_with([[fizz], [fizz], [pop], [volt]]))
  screen = desk.press("")
  expect line_with(screen, "Expected")
    == "Expected earnings $2,075 Refund risk 62.5% Expected refunds $725"
  expect line_with(screen, "3 games")
    == "3 games 25% $800 │ 4 games 37.5% $2,200 │ 5 games 37.5% $2,800"
  expect line_with(screen, "Fourth") == "Game 4 Fourth 75% ▏Fizz 30 {"·".repeat(22)} 30s"
}

test "the arrows select a spot, and stop at the edges" {
  var desk = Desk(plan_with([[fizz, volt], [pop], [], []]))
  expect desk.press(up + left).contains("▶Fizz")
  expect desk.press(right + right).contains("▶Volt")
  expect desk.press(down).contains("▶Pop")
}

test "the lanes scroll down and across to the selection" {
  var small = Desk(sample.plan(), (80, 12))
  expect not small.press("").contains("Trophy")
  expect small.press(down.repeat(8)).contains("Trophy")

  blink = Spot { advertiser: "Blink", sector: "", seconds: 1 }
  var crowded = plan_with([[], [], [], []])
  crowded.add_deal(Deal { spot: blink, promised: 45, price: 1 })
  crowded.rearrange([List.filled(45, blink) + [volt], [], [], []])
  var desk = Desk(crowded)
  expect desk.press(right.repeat(45)).contains("▏B▶V")
}

test "a screen of any size can be drawn" (columns: u8, rows: u8) {
  var desk = Desk(sample.plan(), (Int(columns), Int(rows)))
  _ = desk.press(down + right)
}

test "each promise has its odds, its expected refund and its showings under each ending" {
  var desk = Desk(plan_with([[fizz], [fizz], [], [volt]]))
  screen = desk.press("")
  expect line_with(screen, "Advertiser")
    == "Advertiser Sector Spot Sold Aired Wait Odds Promise Refund 3g 4g 5g"
  expect line_with(screen, " Fizz ") == "Fizz drinks 30s 2 0 0 75% at risk $350 1 2 2"
  expect line_with(screen, " Pop ") == "Pop drinks 15s 1 0 1 0% short $600 0 0 0"
  expect line_with(screen, " Volt ") == "Volt cars 15s 1 0 0 100% safe $0 1 1 1"
}

test "Tab moves the selection to the promises, which scroll too" {
  var desk = Desk(sample.plan(), (80, 12))
  expect desk.press("\t" + down.repeat(9)).contains("▶Chip")
}

test "a carried spot shows what it would earn, and moves only when it's dropped" {
  start = plan_with([[fizz], [fizz], [], []])
  var desk = Desk(start)
  screen = desk.press(down + " " + down + down)
  expect screen.contains("+$350 expected") and line_with(screen, "drinks").contains("safe")
  expect desk.state.plan() == start

  _ = desk.press(" ")
  expect desk.state.plan().lineups() == [[fizz], [], [], [fizz]]
  expect desk.press("u").contains("Undone") and desk.state.plan() == start
  expect not desk.press(up).contains("Undone")
}

test "a spot can't be dropped beside a rival or where it doesn't fit, and Esc puts it back" {
  start = plan_with([[pop], [fizz], [fizz, fizz], []])
  var desk = Desk(start)
  expect desk.press(" " + down + " ")
    .contains("Rivals Pop and Fizz would play back to back in Fourth.")
  expect desk.press(down + " ").contains("Decider would run 15s over.")
  _ = desk.press(escape)
  expect desk.state.plan() == start and desk.state.mode is :browsing
}

test "a new spot comes from the promises, and x takes one out unless it parts rivals" {
  var desk = Desk(plan_with([[fizz, volt], [], [], []]))
  _ = desk.press("\t" + down + "\r" + right + right + "\r")
  expect desk.state.plan().breaks[0].lineup == [fizz, volt, pop]
  expect desk.press(left + "x").contains("Rivals Fizz and Pop")
  _ = desk.press(left + "x")
  expect desk.state.plan().breaks[0].lineup == [volt, pop]
}

test "a plan can be typed in from nothing" {
  var desk = Desk(Plan.new())
  expect desk.press(" xeD\t xeD\t").contains("No breaks yet")
  expect desk.press("nFizz\rDrinks\r30\r1\r1000\r\r ").contains("no break to put a spot in")
  _ = desk.press("bDecider\r60\r5\r")
  _ = desk.press("c" + down + clear + "50 30 20\r")
  screen = desk.press("\t  ")
  expect line_with(screen, "at risk") == "Fizz drinks 30s 1 0 0 20% at risk $800 0 0 1"
}

test "a form with a mistake stays open, at the field to mend" {
  var desk = Desk(plan_with([[fizz], [], [], []]))
  expect desk.press("bRecap\rlong\rafter\r").contains("Length must be a whole number.")
  expect desk.session.focused_name() == "Length"
  _ = desk.press(clear + "45\r\r")
  expect desk.state.selected_break()?.seconds == 45

  expect desk.press(up.repeat(4) + "e\r" + clear + "20\r").contains("Opener would run 10s over.")
  _ = desk.press(escape)
  expect desk.state.mode is :browsing and desk.state.plan().breaks[0].seconds == 60
}

test "e on an advertiser changes its spots in the breaks too" {
  var desk = Desk(plan_with([[fizz, volt, pop], [volt], [], []]))
  screen = desk.press("\t" + down.repeat(2) + "e\r" + clear + "Drinks" + "\r".repeat(5))
  expect screen.contains("Rivals Fizz and Volt would play back to back in Opener.")

  _ = desk.press(escape)
  _ = desk.press("e\r\r" + clear + "10" + "\r".repeat(4))
  shorter = Spot { ..volt, seconds: 10 }
  expect desk.state.plan().lineups() == [[fizz, shorter, pop], [shorter], [], []]
}

test "D deletes the selected break or advertiser" {
  var desk = Desk(plan_with([[volt], [], [], [fizz]]))
  _ = desk.press(down.repeat(3) + "D\t" + down.repeat(2) + "D")
  expect desk.state.plan().lineups() == [[], [], []]
  expect desk.state.lane == 2 and desk.state.deal == 1
}

test "? lists the keys" {
  var desk = Desk(Plan.new())
  expect desk.press("?").contains("enter the chance of each match length")
  expect not desk.press(escape).contains("Keys and columns")
}

test "all of the help fits on the screen" {
  screen = Desk(sample.plan()).press("?")
  for (term, meaning) in dialogs.glossary { expect screen.contains(term.pad_end(13) + meaning) }
  expect screen.contains("close") and screen.contains("off terms") and screen.contains("x  X")
}

test "no run of keys crashes the screen or disturbs what has aired" (seed: u16) {
  sequences: List<Text> = [up, down, left, right, escape, clear, "ay", "bB\r30\r4\r", "g2-1\r"]
  corrections: List<Text> = [
    "l{down}ay{up.repeat(4)}",
    "\te{down}{clear}toys\r\r\r\r\r",
    "t{clear}2\r\r{clear}last\r\r",
  ]
  choices = sequences + corrections + "  \r\r\txXncetDlgoup?35".char_list().map(char => "{char}")
  var desk = Desk(plan_with([[fizz, volt, pop], [fizz], [pop], []])), rng = random.new(seed)
  for _ in 0..40 {
    before = copy desk.state.plan().breaks
    _ = desk.press(choices[rng.below(choices.size)])
    for at, lane in before {
      if lane.status is :aired { expect desk.state.plan().breaks[at] == lane }
    }
  }
}

test "after a sweep, a proposal is shown, and changes the plan only when it's accepted" {
  var desk = Desk(plan_with([[fizz, volt, pop], [fizz], [], [volt]]))
  expect desk.press("ayo\r").contains("1 spot has no place. Press p for proposals.")
  swept = copy desk.state.plan()

  screen = desk.press("p")
  expect screen.contains("Proposal 1 of 1, to fill the gaps: +$1,400 expected.")
  expect screen.contains("Trophy +Fizz") and line_with(screen, "After").contains("+Fizz 30")
  _ = desk.press("p" + escape)
  expect desk.state.plan() == swept

  expect desk.press("p\r").contains("Refund risk 0%")
  expect desk.state.plan().breaks[3].lineup == [volt, fizz]
  expect desk.press("p").contains("Every spot has a place")
}

test "the totals wrap on a narrow screen" {
  var desk = Desk(sample.plan(), (60, 24))
  expect desk.press("").contains("$121,125")
}

test "however the match ends, the final log bears out what the screen foretold" {
  seed = each(0..40)
  start = with_or_without_terms(drawn_plan(seed), seed)
  foretold = Desk(start, (160, 30)).press("")
  endings = endings_on(foretold)
  var is_ever_refunded = false
  for column, (games, earnings) in endings {
    var desk = Desk(start, (160, 30))
    _ = desk.end_match(games)
    while desk.state.plan().breaks.find_where(lane => lane.status is :open) is some(at) {
      desk.go_to(at)
      _ = desk.press("ay")
    }

    record = log.text(desk.state.plan())
    expect record.starts_with("FINAL LOG") and row_of(record, "Total").last() == earnings
    for deal in start.deals {
      name = deal.spot.advertiser
      aired = record.lines().filter(line => line.contains(" {name} (") and not line.contains("-"))
      seen = aired.count(line => not line.contains("off terms"))
      off_terms = desk.state.plan().breaks.sum(lane => {
        if lane.status is :aired { spots_off_terms(deal, lane.stage, lane.lineup) } else { 0 }
      })

      expect aired.size - seen == off_terms and row_of(record, name)[3] == "{off_terms}"
      refund = if seen < deal.promised {
        (deal.promised - seen) * deal.price + deal.penalty
      } else {
        0
      }

      expect row_of(record, name)[2] == "{seen}"
      expect row_of(record, name)[5] == "${refund.with_commas()}"
      if refund > 0 { is_ever_refunded = true }

      row = row_of(foretold, name)
      expect row.last_items(endings.size)[column] == "{seen}"
      expect row.has("100%") == (row.has("safe") or row.has("kept"))
      if row.has("100%") { expect seen >= deal.promised }
      if row.has("0%") { expect seen < deal.promised and row.has("short") }
    }
  }

  expect foretold.contains("Refund risk 0%") == not is_ever_refunded
}

test "on crowded plans, p shows each proposal, and Enter makes the one that's shown" {
  seed = each(0..12)
  start = with_or_without_terms(drawn_plan(seed), seed)
  var desk = Desk(start, (160, 30))
  _ = desk.press("p")
  :choosing(offered, _) = copy desk.state.mode else {
    expect desk.state.notice is not none and desk.state.plan() == start
    return
  }

  for at, proposal in offered {
    var trial = Desk { state: desk.state, session: ui.Session.new((160, 30)) }
    shown = trial.press("p".repeat(at) + down + right + "\t")
    expect shown.contains("Proposal {at + 1} of {offered.size}, to {proposal.aim.title}")
    expect trial.state.plan() == start

    accepted = trial.press("\r")
    expect trial.state.plan().lineups() == proposal.lineups
    expect accepted.lines()[..2] == shown.lines()[..2]
    expect trial.press("u").contains("Undone") and trial.state.plan() == start
  }
}

test "a doubled space in a sector doesn't let rivals play back to back" {
  var desk = Desk(sample.plan())
  _ = desk.add_advertiser("Cola", "soft drinks")
  _ = desk.add_advertiser("Lemo", "soft  drinks")
  _ = desk.press(up)
  _ = desk.drop_last()
  _ = desk.press("\t" + down)
  expect desk.drop_last().contains("Rivals Cola and Lemo would play back to back in Trophy.")
  expect desk.state.plan().breaks[8].lineup.map(spot => spot.advertiser) == ["Acorn", "Pop", "Cola"]
}

test "a sector that no other advertiser has is saved, with a notice that lists theirs" {
  var desk = Desk(sample.plan())
  expect line_with(desk.add_advertiser("Tonic", "drink"), "No other")
    == `No other advertiser is in "drink". Other sectors: banks, cars, drinks, snacks.`
  expect desk.state.plan().deals[7].spot.sector == "drink"

  expect not desk.retype(1, "Drinks").contains("No other")
  expect desk.state.plan().deals[7].spot.sector == "drinks"
}

// In alphabetical order, which for an accented letter isn't the order of the bytes.
const sectors: List<Text> = ["", "banks", "électronique", "energy", "soft drinks"]
type SectorIndex = Int where 0 <= it < 5
type Advertiser = Int where 0 <= it < 5

test "there's a notice exactly when an advertiser enters a sector that no other is in" (
  steps: List<(Advertiser, SectorIndex)>,
) {
  var desk = Desk(Plan.new(), (120, 24)), chosen = List<SectorIndex>()
  for (wanted, sector) in steps.first_items(12) {
    at = min(wanted, chosen.size)
    is_entered = chosen.get(at) != sector
    screen = if at == chosen.size {
      chosen.push(sector)
      desk.add_advertiser("Ad{at}", sectors[sector])
    } else {
      chosen[at] = sector
      _ = desk.press(up.repeat(5) + down.repeat(at))
      desk.retype(1, sectors[sector])
    }

    expect desk.state.plan().deals[at].spot.sector == sectors[sector]
    if is_entered and sector != 0 and chosen.count(other => other == sector) == 1 {
      others = [1, 2, 3, 4].filter(other => other != sector and chosen.has(other))
      listed = others.map(other => copy sectors[other]).join(", ")
      ending = if others.is_empty() { "" } else { " Other sectors: {listed}." }
      expect line_with(screen, "No other")
        == "No other advertiser is in \"{sectors[sector]}\".{ending}"
    } else {
      expect desk.state.notice is none
    }
  }
}

test "the notice lists every other sector, even when there are dozens" {
  var desk = Desk(Plan.new())
  for number in 10..50 { _ = desk.add_advertiser("Ad{number}", "business{number}") }
  screen = desk.add_advertiser("Tonic", "drink")
  for number in 10..50 { expect screen.contains("business{number}") }
}

test "a sector can be corrected after a spot has aired, and nothing else about the spot can" {
  var desk = Desk(sample.plan())
  _ = desk.press("ay\t" + down.repeat(6))
  walk_on = copy desk.state.plan().breaks[0]
  expect desk.retype(1, "cars")
    .contains("Rivals Volt and Chip would play back to back in Timeout 1.")
  _ = desk.press(escape)
  _ = desk.retype(1, "drinks")

  desk.restart()
  corrected = copy desk.state.plan()
  expect corrected.breaks[0] == walk_on
  expect walk_on.lineup.map(spot => spot.advertiser) == ["Fizz", "Acorn", "Pop", "Chip"]
  expect line_with(desk.press("\t" + down.repeat(6)), "▶Chip")
    == "▶Chip drinks 15s 4 1 0 100% safe $0 4 4 4"

  expect desk.drop_last().contains("Rivals Pop and Chip would play back to back in Trophy.")
  _ = desk.press(escape)
  expect desk.press("\tD").contains("Walk-on has aired")
  (field, value) = each((0, "Crisp"), (2, "10"))
  expect desk.retype(field, value).contains("Walk-on has aired")
  expect desk.state.plan() == corrected
}

test "t opens the terms of the selected advertiser or spot" {
  var desk = Desk(plan_with([[fizz, volt], [], [], []]))
  expect desk.press(right + "t").contains("Terms for Volt")
  _ = desk.press(escape)
  expect desk.press(down + "t").contains("Select an advertiser, or one of its spots, first.")
  expect desk.press("\t" + down + "t").contains("Terms for Pop")
}

test "From and Until leave out the other breaks, and one u takes them back" {
  var desk = Desk(sample.plan())
  screen = desk.give("Acorn", from: "1", until: "5")
  expect marked_in(screen, "Walk-on") == ["Acorn"] and marked_in(screen, "Studio").is_empty()
  expect marked_in(desk.select_spot(8, 1), "Trophy") == ["Acorn"]
  expect desk.promise("Acorn").ends_with("0 2 0% short $60,000 1 1 1")
  expect desk.earnings() == "$563,875" and desk.state.plan().breaks == sample.plan().breaks

  expect desk.give("Acorn", from: "3", until: "2").contains("From can't come after Until.")
  _ = desk.press(escape)
  expect desk.give("Acorn", from: "after", until: "5").contains("From can't come after Until.")
  _ = desk.press(escape)
  expect desk.give("Acorn", position: "middle").contains(`Position must be "first" or "last".`)
  _ = desk.press(escape)
  expect desk.give("Acorn", per_break: "0").contains("Per break must be from 1 to 10,000.")
  _ = desk.press(escape)

  _ = desk.press("u")
  expect desk.earnings() == "$623,875"
}

test "a Position counts only the spots that hold it, and doesn't stop another from taking it" {
  var desk = Desk(sample.plan())
  _ = desk.give("Volt", position: "First")
  expect desk.promise("Volt").contains("short") and desk.earnings() == "$480,125"

  for (lane_index, spot_index) in [(3, 2), (5, 1)] {
    _ = desk.select_spot(lane_index, spot_index)
    _ = desk.carry_to(lane_index, 0)
    _ = desk.press(" ")
  }

  expect desk.promise("Volt").contains("75% at risk") and desk.earnings() == "$623,875"

  _ = desk.select_advertiser("Chip")
  carrying = desk.carry_to(3, 0)
  expect carrying.contains("Expected earnings $528,875") and warned_about(carrying) == "Volt"
  _ = desk.press(" ")
  expect desk.state.mode is :browsing and desk.earnings() == "$528,875"
}

test "Per break counts an advertiser's earlier spots in a break" {
  var desk = Desk(sample.plan())
  _ = desk.give("Mint", per_break: "1")
  _ = desk.carry_to(4, 3)
  expect line_with(desk.press(" "), "Timeout 3").contains("▏Mint 20▏Roamer 30 ▏Chip▶!Mint")
  expect desk.promise("Mint").contains("at risk") and desk.earnings() == "$623,875"

  _ = desk.give("Mint")
  expect desk.promise("Mint").contains("safe") and desk.earnings() == "$633,625"
}

test "terms judge what has aired, and survive a restart and an edit" {
  var desk = after_three_games()
  _ = desk.end_match(3)
  desk.go_to(8)
  _ = desk.press("ay")
  for name in ["Pop", "Chip"] { _ = desk.give(name, position: "last") }
  desk.restart()
  _ = desk.select_advertiser("Pop")
  _ = desk.press("e" + "\r".repeat(6))
  expect desk.promise("Chip").contains("kept")

  record = log.text(desk.state.plan())
  marked = record.split_text("\n\n").filter(part => part.contains("Pop (15s)  off terms: not last"))
  expect marked.size == 2 and marked[0].contains("Walk-on") and marked[1].contains("Studio")
  expect record.count("off terms") == 2
  expect row_of(record, "Pop") == ["Pop", "4", "1", "2", "$72,000", "$59,000", "$13,000"]
  expect row_of(record, "Total").last() == "$391,000"
}

test "From alone takes in the breaks after the match, and Until leaves them out" {
  var desk = Desk(sample.plan())
  _ = desk.press("nZed\r\r15\r1\r10,000\r\r")
  _ = desk.give("Zed", from: "4")
  _ = desk.drop_last()
  expect desk.promise("Zed").contains("safe") and desk.earnings() == "$633,875"

  _ = desk.give("Zed", from: "4", until: "5")
  expect desk.promise("Zed").contains("short") and desk.earnings() == "$623,875"

  _ = desk.select_spot(8, 2)
  _ = desk.carry_to(5, 2)
  _ = desk.press(" ")
  expect desk.promise("Zed").contains("75% at risk") and desk.earnings() == "$631,375"

  _ = desk.give_score("2-1")
  expect desk.promise("Zed").contains("safe") and desk.earnings() == "$699,500"
}

test "selecting a spot says why it's off terms, and selecting an advertiser shows its terms" {
  var desk = Desk(plan_with([[volt], [volt, pop, volt], [], [pop, volt, pop]]))
  _ = desk.give("Pop", per_break: "1")
  _ = desk.give("Volt", "2", "5", "first", "10000")
  expect desk.select_advertiser("Volt")
    .contains("Terms: From 2, Until 5, Position first, Per break 10,000")
  expect desk.select_spot(0, 0).contains("Off terms: too early for From 2")
  expect not desk.select_spot(1, 0).contains("Off terms")
  expect desk.select_spot(1, 2).contains("Off terms: not first in the break")
  expect desk.select_spot(3, 1).contains("Off terms: too late for Until 5")
  expect desk.select_spot(3, 2).contains("Off terms: over the limit of 1 per break")
}

test "a spot that's off terms is marked in an open or aired break, and not in a lost one" {
  var plan = plan_with([[fizz], [], [], []])
  plan.set_terms(0, Terms { from: :after })
  var desk = Desk(plan)
  expect desk.press("").contains("▶!Fizz 30")
  lost = desk.press("l" + left)
  expect lost.contains("▶Fizz 30") and not lost.contains("Off terms")
  aired = desk.press("ay" + up)
  expect aired.contains("▶!Fizz 30") and aired.contains("Off terms")
}

test "the narrowest spot shows its mark, wherever the track has scrolled to" {
  blink = Spot { advertiser: "Blink", sector: "", seconds: 1 }
  var crowded = plan_with([[], [], [], []])
  crowded.add_deal(Deal { spot: blink, promised: 1, price: 1, terms: Terms { per_break: 1 } })
  crowded.rearrange([List.filled(45, blink), [], [], []])
  var desk = Desk(crowded, (each(80, 81), 24))
  expect desk.press("").contains("▶B!B!B")
  for _ in 1..45 { expect desk.press(right).contains("▶!") }
}

test "the marks follow a carried spot" {
  var desk = Desk(plan_with([[volt], [pop], [], []]))
  _ = desk.give("Volt", position: "first")
  _ = desk.select_spot(1, 0)
  expect marked_in(desk.carry_to(0, 0), "Opener") == ["Volt"]
  expect marked_in(desk.press(right), "Opener").is_empty()
}

test "while a spot is carried, the status line names each advertiser with more spots off terms" {
  var desk = Desk(plan_with([[volt], [volt, pop], [pop], []]))
  _ = desk.give("Volt", position: "first")
  _ = desk.give("Pop", from: "5")
  expect warned_about(desk.carry_to(0, 0)) == "Pop and Volt"
  expect warned_about(desk.press(right)) == "Pop"
  expect warned_about(desk.select_spot(3, 0)) is none
  _ = desk.press(escape)

  // This one is off terms already, unless its break is lost.
  is_lost = each(false, true)
  _ = desk.select_spot(1, 1)
  if is_lost { _ = desk.press("l") }
  expect warned_about(desk.carry_to(0, 1)) == if is_lost { "Pop" } else { none }
}

test "a change of terms brings a notice only if it puts more spots off them" {
  var desk = Desk(plan_with([[fizz], [fizz], [], [fizz]]))
  _ = desk.press("ay")
  expect warned_about(desk.give("Fizz", position: "last")) is none
  expect warned_about(desk.give("Fizz", from: "2")) == "Fizz"
  expect warned_about(desk.give("Fizz", until: "5")) is none
  expect warned_about(desk.give("Fizz", from: "2", until: "5")) == "Fizz"
  expect warned_about(desk.give("Fizz")) is none
}

test "the question before airing names the advertisers that are off terms there" {
  var desk = Desk(sample.plan())
  _ = desk.give("Chip", position: "last")
  _ = desk.select_spot(0, 0)
  expect not desk.press("a").contains("Off terms")
  _ = desk.press("n")

  _ = desk.give("Acorn", from: "1")
  _ = desk.give("Pop", position: "first")
  _ = desk.select_spot(0, 0)
  expect desk.press(each("a", "la")).contains("Off terms: Pop, Acorn")
}

test "a proposal can reorder a break, but only the scheduler can play a commercial twice running" {
  var desk = Desk(Plan.new())
  _ = desk.press("bOpener\r60\rbefore\r")
  for name in ["Ace", "Bee"] { _ = desk.press("n{name}\r\r30\r1\r1,000\r\r  ") }

  _ = desk.give("Ace", position: "first")
  expect desk.state.plan().breaks[0].lineup.map(spot => spot.advertiser) == ["Bee", "Ace"]
  expect desk.earnings() == "$1,000"
  expect desk.press("p").contains("Opener reordered") and desk.earnings() == "$2,000"

  _ = desk.press("\r")
  _ = desk.select_advertiser("Bee")
  _ = desk.press("D")
  _ = desk.give("Ace")
  _ = desk.retype(3, "2")
  expect desk.press("p").contains("Found no place") and desk.state.mode is :browsing
  _ = desk.drop_last()
  expect desk.promise("Ace").contains("safe")
}

test "a proposal's new spot has the +, even ahead of one of its own that's off terms" {
  var plan = plan_with([[fizz], [], [], [pop, volt]])
  plan.air(0)
  plan.set_length(3, 3)
  plan.edit_deal(0, Deal { ..plan.deals[0], promised: 1 })
  plan.set_terms(2, Terms { position: :first })
  expect line_with(Desk(plan).press("p"), "After").contains("+Volt 15 ▏Pop 15 !Volt 15")
}

test "each break that isn't lost has as many marks as spots that are off terms" {
  seed = each(0..60)
  plan = with_drawn_terms(drawn_plan(seed), seed)
  screen = Desk(plan, (each(80, 160), 30)).press("")
  for lane in plan.breaks {
    off_terms = plan.deals.sum(deal => spots_off_terms(deal, lane.stage, lane.lineup))
    expect line_with(screen, lane.name).count("!")
      == if lane.status.is_lost() { 0 } else { off_terms }
  }
}

test "the question before airing names who's off terms, however many spots the break has" {
  var plan = plan_with([[], [], [], []])
  plan.set_terms(2, Terms { per_break: 1 })
  plan.edit_break(0, "Opener", 9000)
  plan.rearrange([List.filled(600, volt), [], [], []])
  expect Desk(plan).press("a").contains("Off terms: Volt")
}

test "X takes out the spots that are off terms, and one u puts them all back" {
  var desk = Desk(sample.plan(), (80, 30))
  _ = desk.give("Volt", position: "first")
  expect desk.earnings() == "$480,125"
  screen = desk.press("X")
  expect line_with(screen, "Took") == "Took out 2 spots that were off terms: Volt."
  expect desk.spots_in("Studio") == "Acorn Pop Chip" and desk.spots_in("Comeback") == "Fizz"
  for name in ["Studio", "Comeback"] { expect line_with(screen, name).ends_with(" 60s") }
  expect desk.earnings() == "$480,125"

  undone = desk.press("u")
  expect desk.state.plan().breaks == sample.plan().breaks
  for name in ["Studio", "Comeback"] { expect marked_in(undone, name) == ["Volt"] }
}

test "X keeps a spot that comes into its Position" {
  var desk = Desk(sample.plan(), (80, 30))
  _ = desk.give("Fizz", from: "1")
  _ = desk.give("Acorn", position: "first")
  expect desk.promise("Acorn").contains("short") and desk.earnings() == "$544,500"
  expect line_with(desk.press("X"), "Took") == "Took out 1 spot that was off terms: Fizz."
  expect desk.spots_in("Walk-on") == "Acorn Pop Chip"
  expect desk.promise("Acorn").contains("safe") and desk.earnings() == "$574,500"
}

test "X judges Positions after From and Until, and the breaks are the same after a restart" {
  var desk = Desk(sample.plan())
  _ = desk.give("Volt", position: "last")
  _ = desk.give("Chip", until: "1")
  expect desk.earnings() == "$439,875"
  expect line_with(desk.press("X"), "Took") == "Took out 3 spots that were off terms: Volt, Chip."
  if each(false, true) { desk.restart() }
  expect desk.spots_in("Timeout 1") == "Chip" and desk.spots_in("Studio") == "Acorn Pop Volt"
  expect desk.spots_in("Timeout 3") == "Mint Roamer" and desk.earnings() == "$504,875"
}

test "X judges Positions from front to back, and names advertisers in the table's order" {
  var desk = Desk(sample.plan())
  _ = desk.give("Roamer", position: "last")
  _ = desk.give("Fizz", position: "first")
  expect desk.earnings() == "$470,250"
  expect line_with(desk.press("X"), "Took") == "Took out 4 spots that were off terms: Fizz, Roamer."
  expect desk.spots_in("Changeover") == "Mint" and desk.spots_in("Timeout 3") == "Mint Chip"
  expect desk.spots_in("Decider") == "Fizz" and desk.earnings() == "$485,250"
}

test "X takes out what's over Per break, even while an advertiser is selected" {
  var desk = Desk(sample.plan())
  _ = desk.give("Mint", per_break: "1")
  _ = desk.carry_to(4, 3)
  _ = desk.press(" \t")
  expect desk.spots_in("Timeout 3") == "Mint Roamer Chip Mint" and desk.state.pane is :promises
  _ = desk.press("X")
  expect desk.spots_in("Timeout 3") == "Mint Roamer Chip" and desk.earnings() == "$623,875"

  // The cursor was on the spot that went.
  expect line_with(desk.press("\t"), "Timeout 3").contains("▶Chip")
}

test "X leaves aired and lost breaks as they are" {
  var desk = Desk(sample.plan())
  _ = desk.press("ay")
  desk.go_to(4)
  _ = desk.press("l")
  _ = desk.give("Chip", from: "4")
  expect desk.earnings() == "$500,875"
  expect line_with(desk.press("X"), "Took") == "Took out 2 spots that were off terms: Chip."
  expect desk.spots_in("Timeout 1") == "Volt" and desk.spots_in("Studio") == "Acorn Pop Volt"
  expect desk.spots_in("Walk-on") == "Fizz Acorn Pop Chip"
  expect desk.spots_in("Timeout 3") == "Mint Roamer Chip" and desk.earnings() == "$500,875"
  expect desk.press("X").contains("No open break has a spot that's off terms.")
}

test "with no spot off terms, X says so, and leaves nothing to undo" {
  var desk = Desk(each(sample.plan(), Plan.new()))
  expect desk.press("X").contains("No open break has a spot that's off terms.")
  expect desk.press("u").contains("There's nothing to undo.")
}

test "X says which spots it left to keep rivals apart" {
  var desk = Desk(sample.plan())
  _ = desk.give("Acorn", position: "first")
  _ = desk.give("Volt", position: "first")
  before = copy desk.state.plan()
  warning = "Left 1 spot that's off terms, to keep rivals apart: Acorn in Walk-on."
  screen = desk.press("X")
  expect line_with(screen, "Took") == "Took out 2 spots that were off terms: Volt."
  expect line_with(screen, "Left") == warning and marked_in(screen, "Walk-on") == ["Acorn"]

  // The second X takes nothing out, so u takes back the first.
  again = desk.press("X")
  expect line_with(again, "Left") == warning
  expect not again.contains("Took") and not again.contains("No open break")
  _ = desk.press("u")
  expect desk.state.plan() == before
}

test "X does nothing while a spot is carried or a proposal is shown" {
  var desk = Desk(sample.plan())
  _ = desk.give("Volt", position: "first")
  before = copy desk.state.plan()
  screen = desk.press(each(" ", "p"))
  expect desk.state.mode is :carrying(_, _) | :choosing(_, _)
  expect desk.press("X") == screen and desk.state.plan() == before
}

test "on drawn plans, X says how many spots it took out and left, and one u puts them back" {
  seed = each(0..60)
  before = with_drawn_terms(drawn_plan(seed), seed)
  var desk = Desk(before, (160, 30))
  screen = desk.press("X")
  after = copy desk.state.plan()
  gone = before.lineups().sum(lineup => lineup.size) - after.lineups().sum(lineup => lineup.size)
  left_off = after.breaks.filter(lane => lane.status is :open).sum(lane => {
    after.deals.sum(deal => spots_off_terms(deal, lane.stage, lane.lineup))
  })

  expect screen.contains("Took out {gone} spot") == (gone > 0)
  expect screen.contains("Left {left_off} spot") == (left_off > 0)
  expect screen.contains("No open break") == (gone + left_off == 0)
  expect desk.press("u").contains(if gone > 0 { "Undone." } else { "There's nothing to undo." })
  expect desk.state.plan() == before
}

test "nothing on the screen hides the warning about the log, and it hides no notice or key" {
  var plan = sample.plan()
  plan.edit_break(0, "Walk-on", 9000)
  plan.rearrange([List.filled(600, plan.deals[1].spot)] + plan.lineups()[1..])
  var desk = Desk(plan)
  desk.state.is_log_stale = true
  desk.state.save_problem = "the disk is full"
  (keys, shown) = each(
    ("u", "There's nothing to undo."),
    ("", "q quit"),
    ("", "Not saved"),
    (" ", "Moving Pop"),
    ("?", "close"),
    ("n", "Esc cancel"),
    ("a", "Has Walk-on aired?"),
    ("nZing\r\x1b[200~{"z".repeat(2000)}\x1b[201~\r1\r1\r1\r\r", "No other advertiser"),
  )

  screen = desk.press(keys)
  expect screen.contains("The final log is out of date. Press w.") and screen.contains(shown)
}

test "an invisible character in a sector doesn't let rivals play back to back" {
  var desk = Desk(sample.plan())
  expect not desk.add_advertiser("Zing", each("drinks\u{200b}", "dri\u{ad}nks"))
    .contains("No other")
  _ = desk.retype(2, "10")
  _ = desk.carry_to(2, 3)
  expect desk.press(" ").contains("Rivals Fizz and Zing would play back to back in Changeover.")
  expect desk.state.plan().breaks == sample.plan().breaks
}

test "an invisible character makes no second name, and isn't a name by itself" {
  var desk = Desk(sample.plan())
  (name, problem) = each(
    ("Fizz\u{200b}", "There's already an advertiser called Fizz."),
    ("\u{200b}", "Name must be filled in"),
  )

  expect desk.add_advertiser(name, "toys").contains(problem) and desk.state.plan() == sample.plan()
}

test "a plan that was saved with invisible characters opens, and keeps them as a price changes" {
  saved = storage.encode(sample.plan())
    .replace("Pop", "Fizz\u{200b}")
    .replace("Volt", "\u{200b}")
    .replace("snacks", "drinks\u{200b}")
  Fs.write_file("final/plan.json", saved.bytes)
  opened = storage.load_plan("final") else panic("it was just saved")

  var desk = Desk(opened)
  at = each(0, 1, 2, 6)
  _ = desk.press("\t" + down.repeat(at))
  _ = desk.retype(4, "7")
  expect desk.state.plan().deals[at] == Deal { ..opened.deals[at], price: 7 }
}

test "X takes out a spot that's over Per break in step 1, even if it's out of Position too" {
  (per_break, left_in, notice, verdict, earnings) = each(
    ("1", "Mint Roamer Chip", "3 spots that were off terms: Mint.", "safe", "$570,625"),
    ("2", "Mint Roamer", "4 spots that were off terms: Mint, Chip.", "short", "$558,625"),
  )

  var desk = Desk(sample.plan())
  _ = desk.give("Chip", position: "last")
  _ = desk.give("Mint", position: "first", per_break: per_break)
  _ = desk.carry_to(4, 3)
  expect desk.press(" ").contains("Off terms: not first in the break")
  expect line_with(desk.press("X"), "Took") == "Took out {notice}"
  expect desk.spots_in("Timeout 3") == left_in
  expect desk.promise("Chip").contains(verdict) and desk.earnings() == earnings
}

test "no spot has a + while a Chip is carried ahead of another" {
  var desk = Desk(sample.plan(), (80, 30))
  _ = if each(true, false) { desk.select_advertiser("Chip") } else { desk.select_spot(0, 3) }
  studio = line_with(desk.carry_to(3, 0), "Game 2")
  expect studio.contains("▶Chip") and studio.contains("▏Chip") and not studio.contains("+")
}

test "a proposal's new spot has the +, even ahead of one of its own that counts" {
  var plan = plan_with([[], [], [], [volt, pop]])
  plan.air(0)
  plan.set_length(3, 3)
  plan.remove_deal(0)
  plan.edit_deal(0, Deal { ..plan.deals[0], promised: 2 })
  expect line_with(Desk(plan).press("p"), "After").contains("+Pop 15 ▏Volt 15 ▏Pop 15")
}

test "whatever is carried, and wherever to, no spot has a +" {
  seed = each(0..30)
  plan = with_or_without_terms(drawn_plan(seed), seed)
  var desk = Desk(plan, (200, 30)), rng = random.new(seed)
  _ = desk.press(if rng.chance(0.5) { "\t" } else { down.repeat(8) })
  _ = desk.press(down.repeat(rng.below(3)) + right.repeat(rng.below(3)) + " ")
  for _ in 0..8 {
    screen = desk.select_spot(rng.below(plan.breaks.size), rng.below(3))
    for lane in plan.breaks {
      expect blocks_in(screen, lane.name).all(block => not block.1)
    }
  }
}

test "in a proposal, what a break gains has the +, and where it only gains, the rest is the plan" {
  seed = each(0..30)
  plan = with_or_without_terms(drawn_plan(seed), seed)
  var desk = Desk(plan, (200, 30))
  desk.state.pane = :promises
  for proposal in proposals.find(plan, rounds: 100) {
    desk.state.mode = :choosing([proposal], 0)
    screen = desk.press("")
    for at, lane in plan.breaks {
      blocks = blocks_in(screen, lane.name)
      for deal in plan.deals {
        gain = deal.spots_in(proposal.lineups[at]) - deal.spots_in(lane.lineup)
        expect blocks.count(block => block.0 == deal.spot.advertiser and block.1) == max(gain, 0)
      }

      if proposal.aim is :fill_gaps {
        expect blocks.filter(block => not block.1).map(block => copy block.0)
          == lane.lineup.map(spot => "{spot.advertiser}")
      }
    }
  }
}
