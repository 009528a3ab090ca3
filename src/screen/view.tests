import random
import system { FakeDisk }
import /src/deals { Deal }
import /src/fixtures {
  drawn_plan, fizz, plan_with, pop, spots_off_terms, volt, with_or_without_terms,
}
import /src/log
import /src/proposals
import /src/sample
import ./dialogs
import /src/spots { Spot }
import /src/storage
import /src/terms { Terms }
import /test/keystrokes { clear, down, escape, left, right, up }
import ./tests/desk { Desk, blocks_in, endings_on, line_with, row_of }

with Fs, Disk, FileInfo, FileControl = FakeDisk.new()

test "the screen shows the earnings, the endings and each break's chance" {
  var desk = Desk(plan_with([[fizz], [fizz], [pop], [volt]]))
  screen = desk.press("")
  expect line_with(screen, "Expected")
    == "Expected earnings $2,075 Refund risk 62.5% Expected refunds $725"
  expect line_with(screen, "3 games")
    == "3 games 25% $800 │ 4 games 37.5% $2,200 │ 5 games 37.5% $2,800"
  expect line_with(screen, "Fourth") == "Game 4 Fourth 75% ▏Fizz 30 {"·".repeat(22)} 30s"
}

test "the arrows select a spot, and stop at the edges" {
  var desk = Desk(plan_with([[fizz, volt], [pop], [], []]))
  expect desk.press(up + left).contains("▶Fizz")
  expect desk.press(right + right).contains("▶Volt")
  expect desk.press(down).contains("▶Pop")
}

test "the lanes scroll down and across to the selection" {
  var small = Desk(sample.plan(), (80, 12))
  expect not small.press("").contains("Trophy")
  expect small.press(down.repeat(8)).contains("Trophy")

  blink = Spot { advertiser: "Blink", sector: "", seconds: 1 }
  var crowded = plan_with([[], [], [], []])
  crowded.add_deal(Deal { spot: blink, promised: 45, price: 1 })
  crowded.rearrange([List.filled(45, blink) + [volt], [], [], []])
  var desk = Desk(crowded)
  expect desk.press(right.repeat(45)).contains("▏B▶V")
}

test "a screen of any size can be drawn" (columns: u8, rows: u8) {
  var desk = Desk(sample.plan(), (Int(columns), Int(rows)))
  _ = desk.press(down + right)
}

test "each promise has its odds, its expected refund and its showings under each ending" {
  var desk = Desk(plan_with([[fizz], [fizz], [], [volt]]))
  screen = desk.press("")
  expect line_with(screen, "Advertiser")
    == "Advertiser Sector Spot Sold Aired Wait Odds Promise Refund 3g 4g 5g"
  expect line_with(screen, " Fizz ") == "Fizz drinks 30s 2 0 0 75% at risk $350 1 2 2"
  expect line_with(screen, " Pop ") == "Pop drinks 15s 1 0 1 0% short $600 0 0 0"
  expect line_with(screen, " Volt ") == "Volt cars 15s 1 0 0 100% safe $0 1 1 1"
}

test "Tab moves the selection to the promises, which scroll too" {
  var desk = Desk(sample.plan(), (80, 12))
  expect desk.press("\t" + down.repeat(9)).contains("▶Chip")
}

test "a carried spot shows what it would earn, and moves only when it's dropped" {
  start = plan_with([[fizz], [fizz], [], []])
  var desk = Desk(start)
  screen = desk.press(down + " " + down + down)
  expect screen.contains("+$350 expected") and line_with(screen, "drinks").contains("safe")
  expect desk.state.plan() == start

  _ = desk.press(" ")
  expect desk.state.plan().lineups() == [[fizz], [], [], [fizz]]
  expect desk.press("u").contains("Undone") and desk.state.plan() == start
  expect not desk.press(up).contains("Undone")
}

test "a spot can't be dropped beside a rival or where it doesn't fit, and Esc puts it back" {
  start = plan_with([[pop], [fizz], [fizz, fizz], []])
  var desk = Desk(start)
  expect desk.press(" " + down + " ")
    .contains("Rivals Pop and Fizz would play back to back in Fourth.")
  expect desk.press(down + " ").contains("Decider would run 15s over.")
  _ = desk.press(escape)
  expect desk.state.plan() == start and desk.state.mode is :browsing
}

test "a new spot comes from the promises, and x takes one out unless it parts rivals" {
  var desk = Desk(plan_with([[fizz, volt], [], [], []]))
  _ = desk.press("\t" + down + "\r" + right + right + "\r")
  expect desk.state.plan().breaks[0].lineup == [fizz, volt, pop]
  expect desk.press(left + "x").contains("Rivals Fizz and Pop")
  _ = desk.press(left + "x")
  expect desk.state.plan().breaks[0].lineup == [volt, pop]
}

test "a plan can be typed in from nothing" {
  var desk = Desk(Plan.new())
  expect desk.press(" xeD\t xeD\t").contains("No breaks yet")
  expect desk.press("nFizz\rDrinks\r30\r1\r1000\r\r ").contains("no break to put a spot in")
  _ = desk.press("bDecider\r60\r5\r")
  _ = desk.press("c" + down + clear + "50 30 20\r")
  screen = desk.press("\t  ")
  expect line_with(screen, "at risk") == "Fizz drinks 30s 1 0 0 20% at risk $800 0 0 1"
}

test "a form with a mistake stays open, at the field to mend" {
  var desk = Desk(plan_with([[fizz], [], [], []]))
  expect desk.press("bRecap\rlong\rafter\r").contains("Length must be a whole number.")
  expect desk.session.focused_name() == "Length"
  _ = desk.press(clear + "45\r\r")
  expect desk.state.selected_break()?.seconds == 45

  expect desk.press(up.repeat(4) + "e\r" + clear + "20\r").contains("Opener would run 10s over.")
  _ = desk.press(escape)
  expect desk.state.mode is :browsing and desk.state.plan().breaks[0].seconds == 60
}

test "e on an advertiser changes its spots in the breaks too" {
  var desk = Desk(plan_with([[fizz, volt, pop], [volt], [], []]))
  screen = desk.press("\t" + down.repeat(2) + "e\r" + clear + "Drinks" + "\r".repeat(5))
  expect screen.contains("Rivals Fizz and Volt would play back to back in Opener.")

  _ = desk.press(escape)
  _ = desk.press("e\r\r" + clear + "10" + "\r".repeat(4))
  shorter = Spot { ..volt, seconds: 10 }
  expect desk.state.plan().lineups() == [[fizz, shorter, pop], [shorter], [], []]
}

test "D deletes the selected break or advertiser" {
  var desk = Desk(plan_with([[volt], [], [], [fizz]]))
  _ = desk.press(down.repeat(3) + "D\t" + down.repeat(2) + "D")
  expect desk.state.plan().lineups() == [[], [], []]
  expect desk.state.lane == 2 and desk.state.deal == 1
}

test "? lists the keys" {
  var desk = Desk(Plan.new())
  expect desk.press("?").contains("enter the chance of each match length")
  expect not desk.press(escape).contains("Keys and columns")
}

test "all of the help fits on the screen" {
  screen = Desk(sample.plan()).press("?")
  for (term, meaning) in dialogs.glossary { expect screen.contains(term.pad_end(13) + meaning) }
  expect screen.contains("close") and screen.contains("off terms") and screen.contains("x  X")
}

test "no run of keys crashes the screen or disturbs what has aired" (seed: u16) {
  sequences: List<Text> = [up, down, left, right, escape, clear, "ay", "bB\r30\r4\r", "g2-1\r"]
  corrections: List<Text> = [
    "l{down}ay{up.repeat(4)}",
    "\te{down}{clear}toys\r\r\r\r\r",
    "t{clear}2\r\r{clear}last\r\r",
  ]
  choices = sequences + corrections + "  \r\r\txXncetDlgoup?35".char_list().map(char => "{char}")
  var desk = Desk(plan_with([[fizz, volt, pop], [fizz], [pop], []])), rng = random.new(seed)
  for _ in 0..40 {
    before = copy desk.state.plan().breaks
    _ = desk.press(choices[rng.below(choices.size)])
    for at, lane in before {
      if lane.status is :aired { expect desk.state.plan().breaks[at] == lane }
    }
  }
}

test "after a sweep, a proposal is shown, and changes the plan only when it's accepted" {
  var desk = Desk(plan_with([[fizz, volt, pop], [fizz], [], [volt]]))
  expect desk.press("ayo\r").contains("1 spot has no place. Press p for proposals.")
  swept = copy desk.state.plan()

  screen = desk.press("p")
  expect screen.contains("Proposal 1 of 1, to fill the gaps: +$1,400 expected.")
  expect screen.contains("Trophy +Fizz") and line_with(screen, "After").contains("+Fizz 30")
  _ = desk.press("p" + escape)
  expect desk.state.plan() == swept

  expect desk.press("p\r").contains("Refund risk 0%")
  expect desk.state.plan().breaks[3].lineup == [volt, fizz]
  expect desk.press("p").contains("Every spot has a place")
}

test "the totals wrap on a narrow screen" {
  var desk = Desk(sample.plan(), (60, 24))
  expect desk.press("").contains("$121,125")
}

test "however the match ends, the final log bears out what the screen foretold" {
  seed = each(0..40)
  start = with_or_without_terms(drawn_plan(seed), seed)
  foretold = Desk(start, (160, 30)).press("")
  endings = endings_on(foretold)
  var is_ever_refunded = false
  for column, (games, earnings) in endings {
    var desk = Desk(start, (160, 30))
    _ = desk.end_match(games)
    while desk.state.plan().breaks.find_where(lane => lane.status is :open) is some(at) {
      desk.go_to(at)
      _ = desk.press("ay")
    }

    record = log.text(desk.state.plan())
    expect record.starts_with("FINAL LOG") and row_of(record, "Total").last() == earnings
    for deal in start.deals {
      name = deal.spot.advertiser
      aired = record.lines().filter(line => line.contains(" {name} (") and not line.contains("-"))
      seen = aired.count(line => not line.contains("off terms"))
      off_terms = desk.state.plan().breaks.sum(lane => {
        if lane.status is :aired { spots_off_terms(deal, lane.stage, lane.lineup) } else { 0 }
      })

      expect aired.size - seen == off_terms and row_of(record, name)[3] == "{off_terms}"
      refund = if seen < deal.promised {
        (deal.promised - seen) * deal.price + deal.penalty
      } else {
        0
      }

      expect row_of(record, name)[2] == "{seen}"
      expect row_of(record, name)[5] == "${refund.with_commas()}"
      if refund > 0 { is_ever_refunded = true }

      row = row_of(foretold, name)
      expect row.last_items(endings.size)[column] == "{seen}"
      expect row.has("100%") == (row.has("safe") or row.has("kept"))
      if row.has("100%") { expect seen >= deal.promised }
      if row.has("0%") { expect seen < deal.promised and row.has("short") }
    }
  }

  expect foretold.contains("Refund risk 0%") == not is_ever_refunded
}

test "on crowded plans, p shows each proposal, and Enter makes the one that's shown" {
  seed = each(0..12)
  start = with_or_without_terms(drawn_plan(seed), seed)
  var desk = Desk(start, (160, 30))
  _ = desk.press("p")
  :choosing(offered, _) = copy desk.state.mode else {
    expect desk.state.notice is not none and desk.state.plan() == start
    return
  }

  for at, proposal in offered {
    var trial = Desk { state: desk.state, session: ui.Session.new((160, 30)) }
    shown = trial.press("p".repeat(at) + down + right + "\t")
    expect shown.contains("Proposal {at + 1} of {offered.size}, to {proposal.aim.title}")
    expect trial.state.plan() == start

    accepted = trial.press("\r")
    expect trial.state.plan().lineups() == proposal.lineups
    expect accepted.lines()[..2] == shown.lines()[..2]
    expect trial.press("u").contains("Undone") and trial.state.plan() == start
  }
}

test "a doubled space in a sector doesn't let rivals play back to back" {
  var desk = Desk(sample.plan())
  _ = desk.add_advertiser("Cola", "soft drinks")
  _ = desk.add_advertiser("Lemo", "soft  drinks")
  _ = desk.press(up)
  _ = desk.drop_last()
  _ = desk.press("\t" + down)
  expect desk.drop_last().contains("Rivals Cola and Lemo would play back to back in Trophy.")
  expect desk.state.plan().breaks[8].lineup.map(spot => spot.advertiser) == ["Acorn", "Pop", "Cola"]
}

test "a sector that no other advertiser has is saved, with a notice that lists theirs" {
  var desk = Desk(sample.plan())
  expect line_with(desk.add_advertiser("Tonic", "drink"), "No other")
    == `No other advertiser is in "drink". Other sectors: banks, cars, drinks, snacks.`
  expect desk.state.plan().deals[7].spot.sector == "drink"

  expect not desk.retype(1, "Drinks").contains("No other")
  expect desk.state.plan().deals[7].spot.sector == "drinks"
}

// In alphabetical order, which for an accented letter isn't the order of the bytes.
const sectors: List<Text> = ["", "banks", "électronique", "energy", "soft drinks"]
type SectorIndex = Int where 0 <= it < 5
type Advertiser = Int where 0 <= it < 5

test "there's a notice exactly when an advertiser enters a sector that no other is in" (
  steps: List<(Advertiser, SectorIndex)>,
) {
  var desk = Desk(Plan.new(), (120, 24)), chosen = List<SectorIndex>()
  for (wanted, sector) in steps.first_items(12) {
    at = min(wanted, chosen.size)
    is_entered = chosen.get(at) != sector
    screen = if at == chosen.size {
      chosen.push(sector)
      desk.add_advertiser("Ad{at}", sectors[sector])
    } else {
      chosen[at] = sector
      _ = desk.press(up.repeat(5) + down.repeat(at))
      desk.retype(1, sectors[sector])
    }

    expect desk.state.plan().deals[at].spot.sector == sectors[sector]
    if is_entered and sector != 0 and chosen.count(other => other == sector) == 1 {
      others = [1, 2, 3, 4].filter(other => other != sector and chosen.has(other))
      listed = others.map(other => copy sectors[other]).join(", ")
      ending = if others.is_empty() { "" } else { " Other sectors: {listed}." }
      expect line_with(screen, "No other")
        == "No other advertiser is in \"{sectors[sector]}\".{ending}"
    } else {
      expect desk.state.notice is none
    }
  }
}

test "the notice lists every other sector, even when there are dozens" {
  var desk = Desk(Plan.new())
  for number in 10..50 { _ = desk.add_advertiser("Ad{number}", "business{number}") }
  screen = desk.add_advertiser("Tonic", "drink")
  for number in 10..50 { expect screen.contains("business{number}") }
}

test "a sector can be corrected after a spot has aired, and nothing else about the spot can" {
  var desk = Desk(sample.plan())
  _ = desk.press("ay\t" + down.repeat(6))
  walk_on = copy desk.state.plan().breaks[0]
  expect desk.retype(1, "cars")
    .contains("Rivals Volt and Chip would play back to back in Timeout 1.")
  _ = desk.press(escape)
  _ = desk.retype(1, "drinks")

  desk.restart()
  corrected = copy desk.state.plan()
  expect corrected.breaks[0] == walk_on
  expect walk_on.lineup.map(spot => spot.advertiser) == ["Fizz", "Acorn", "Pop", "Chip"]
  expect line_with(desk.press("\t" + down.repeat(6)), "▶Chip")
    == "▶Chip drinks 15s 4 1 0 100% safe $0 4 4 4"

  expect desk.drop_last().contains("Rivals Pop and Chip would play back to back in Trophy.")
  _ = desk.press(escape)
  expect desk.press("\tD").contains("Walk-on has aired")
  (field, value) = each((0, "Crisp"), (2, "10"))
  expect desk.retype(field, value).contains("Walk-on has aired")
  expect desk.state.plan() == corrected
}

test "a proposal can reorder a break, but only the scheduler can play a commercial twice running" {
  var desk = Desk(Plan.new())
  _ = desk.press("bOpener\r60\rbefore\r")
  for name in ["Ace", "Bee"] { _ = desk.press("n{name}\r\r30\r1\r1,000\r\r  ") }

  _ = desk.give("Ace", position: "first")
  expect desk.state.plan().breaks[0].lineup.map(spot => spot.advertiser) == ["Bee", "Ace"]
  expect desk.earnings() == "$1,000"
  expect desk.press("p").contains("Opener reordered") and desk.earnings() == "$2,000"

  _ = desk.press("\r")
  _ = desk.select_advertiser("Bee")
  _ = desk.press("D")
  _ = desk.give("Ace")
  _ = desk.retype(3, "2")
  expect desk.press("p").contains("Found no place") and desk.state.mode is :browsing
  _ = desk.drop_last()
  expect desk.promise("Ace").contains("safe")
}

test "a proposal's new spot has the +, even ahead of one of its own that's off terms" {
  var plan = plan_with([[fizz], [], [], [pop, volt]])
  plan.air(0)
  plan.set_length(3, 3)
  plan.edit_deal(0, Deal { ..plan.deals[0], promised: 1 })
  plan.set_terms(2, Terms { position: :first })
  expect line_with(Desk(plan).press("p"), "After").contains("+Volt 15 ▏Pop 15 !Volt 15")
}

test "nothing on the screen hides the warning about the log, and it hides no notice or key" {
  var plan = sample.plan()
  plan.edit_break(0, "Walk-on", 9000)
  plan.rearrange([List.filled(600, plan.deals[1].spot)] + plan.lineups()[1..])
  var desk = Desk(plan)
  desk.state.is_log_stale = true
  desk.state.save_problem = "the disk is full"
  (keys, shown) = each(
    ("u", "There's nothing to undo."),
    ("", "q quit"),
    ("", "Not saved"),
    (" ", "Moving Pop"),
    ("?", "close"),
    ("n", "Esc cancel"),
    ("a", "Has Walk-on aired?"),
    ("nZing\r\x1b[200~{"z".repeat(2000)}\x1b[201~\r1\r1\r1\r\r", "No other advertiser"),
  )

  screen = desk.press(keys)
  expect screen.contains("The final log is out of date. Press w.") and screen.contains(shown)
}

test "an invisible character in a sector doesn't let rivals play back to back" {
  var desk = Desk(sample.plan())
  expect not desk.add_advertiser("Zing", each("drinks\u{200b}", "dri\u{ad}nks"))
    .contains("No other")
  _ = desk.retype(2, "10")
  _ = desk.carry_to(2, 3)
  expect desk.press(" ").contains("Rivals Fizz and Zing would play back to back in Changeover.")
  expect desk.state.plan().breaks == sample.plan().breaks
}

test "an invisible character makes no second name, and isn't a name by itself" {
  var desk = Desk(sample.plan())
  (name, problem) = each(
    ("Fizz\u{200b}", "There's already an advertiser called Fizz."),
    ("\u{200b}", "Name must be filled in"),
  )

  expect desk.add_advertiser(name, "toys").contains(problem) and desk.state.plan() == sample.plan()
}

test "a plan that was saved with invisible characters opens, and keeps them as a price changes" {
  saved = storage.encode(sample.plan())
    .replace("Pop", "Fizz\u{200b}")
    .replace("Volt", "\u{200b}")
    .replace("snacks", "drinks\u{200b}")
  Fs.write_file("final/plan.json", saved.bytes)
  opened = storage.load_plan("final") else panic("it was just saved")

  var desk = Desk(opened)
  at = each(0, 1, 2, 6)
  _ = desk.press("\t" + down.repeat(at))
  _ = desk.retype(4, "7")
  expect desk.state.plan().deals[at] == Deal { ..opened.deals[at], price: 7 }
}

test "no spot has a + while a Chip is carried ahead of another" {
  var desk = Desk(sample.plan(), (80, 30))
  _ = if each(true, false) { desk.select_advertiser("Chip") } else { desk.select_spot(0, 3) }
  studio = line_with(desk.carry_to(3, 0), "Game 2")
  expect studio.contains("▶Chip") and studio.contains("▏Chip") and not studio.contains("+")
}

test "a proposal's new spot has the +, even ahead of one of its own that counts" {
  var plan = plan_with([[], [], [], [volt, pop]])
  plan.air(0)
  plan.set_length(3, 3)
  plan.remove_deal(0)
  plan.edit_deal(0, Deal { ..plan.deals[0], promised: 2 })
  expect line_with(Desk(plan).press("p"), "After").contains("+Pop 15 ▏Volt 15 ▏Pop 15")
}

test "whatever is carried, and wherever to, no spot has a +" {
  seed = each(0..30)
  plan = with_or_without_terms(drawn_plan(seed), seed)
  var desk = Desk(plan, (200, 30)), rng = random.new(seed)
  _ = desk.press(if rng.chance(0.5) { "\t" } else { down.repeat(8) })
  _ = desk.press(down.repeat(rng.below(3)) + right.repeat(rng.below(3)) + " ")
  for _ in 0..8 {
    screen = desk.select_spot(rng.below(plan.breaks.size), rng.below(3))
    for lane in plan.breaks {
      expect blocks_in(screen, lane.name).all(block => not block.1)
    }
  }
}

test "in a proposal, what a break gains has the +, and where it only gains, the rest is the plan" {
  seed = each(0..30)
  plan = with_or_without_terms(drawn_plan(seed), seed)
  var desk = Desk(plan, (200, 30))
  desk.state.pane = :promises
  for proposal in proposals.find(plan, rounds: 100) {
    desk.state.mode = :choosing([proposal], 0)
    screen = desk.press("")
    for at, lane in plan.breaks {
      blocks = blocks_in(screen, lane.name)
      for deal in plan.deals {
        gain = deal.spots_in(proposal.lineups[at]) - deal.spots_in(lane.lineup)
        expect blocks.count(block => block.0 == deal.spot.advertiser and block.1) == max(gain, 0)
      }

      if proposal.aim is :fill_gaps {
        expect blocks.filter(block => not block.1).map(block => copy block.0)
          == lane.lineup.map(spot => "{spot.advertiser}")
      }
    }
  }
}
