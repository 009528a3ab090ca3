// Typing and correcting an advertiser's sector and name.
import system { FakeDisk }
import /src/deals { Deal }
import /src/forms { FieldId }
import /src/plans { Plan }
import /src/sample
import /src/storage
import /test/keystrokes { down, escape, up }
import ./desk { Desk, line_with }

with Fs, Disk, FileInfo, FileControl = FakeDisk.new()

// Sectors

test "a doubled space in a sector doesn't let rivals play back to back" {
  var desk = Desk(sample.plan())
  _ = desk.add_advertiser("Cola", "soft drinks")
  _ = desk.add_advertiser("Lemo", "soft  drinks")
  _ = desk.press(up)
  _ = desk.drop_last()
  _ = desk.press("\t" + down)
  expect desk.drop_last().contains("Rivals Cola and Lemo would play back to back in Trophy.")
  expect desk.state.plan().breaks[8].lineup.map(spot => spot.advertiser) == ["Acorn", "Pop", "Cola"]
}

test "an invisible character in a sector doesn't let rivals play back to back" {
  var desk = Desk(sample.plan())
  expect not desk.add_advertiser("Zing", each("drinks\u{200b}", "dri\u{ad}nks"))
    .contains("No other")
  _ = desk.retype(:spot_length, "10")
  _ = desk.carry_to(2, 3)
  expect desk.press(" ").contains("Rivals Fizz and Zing would play back to back in Changeover.")
  expect desk.state.plan().breaks == sample.plan().breaks
}

test "a sector can be corrected after a spot has aired, and nothing else about the spot can" {
  var desk = Desk(sample.plan())
  _ = desk.press("ay\t" + down.repeat(6))
  walk_on = copy desk.state.plan().breaks[0]
  expect desk.retype(:sector, "cars")
    .contains("Rivals Volt and Chip would play back to back in Timeout 1.")
  _ = desk.press(escape)
  _ = desk.retype(:sector, "drinks")

  desk.restart()
  corrected = copy desk.state.plan()
  expect corrected.breaks[0] == walk_on
  expect walk_on.lineup.map(spot => spot.advertiser) == ["Fizz", "Acorn", "Pop", "Chip"]
  expect line_with(desk.press("\t" + down.repeat(6)), "▶Chip")
    == "▶Chip drinks 15s 4 1 0 100% safe $0 4 4 4"

  expect desk.drop_last().contains("Rivals Pop and Chip would play back to back in Trophy.")
  _ = desk.press(escape)
  expect desk.press("\tD").contains("Walk-on has aired")
  (field, value) = each((FieldId.name, "Crisp"), (FieldId.spot_length, "10"))
  expect desk.retype(field, value).contains("Walk-on has aired")
  expect desk.state.plan() == corrected
}

// The notice about a sector that no other advertiser has

test "a sector that no other advertiser has is saved, with a notice that lists theirs" {
  var desk = Desk(sample.plan())
  expect line_with(desk.add_advertiser("Tonic", "drink"), "No other")
    == `No other advertiser is in "drink". Other sectors: banks, cars, drinks, snacks.`
  expect desk.state.plan().deals[7].spot.sector == "drink"

  expect not desk.retype(:sector, "Drinks").contains("No other")
  expect desk.state.plan().deals[7].spot.sector == "drinks"
}

test "the notice lists every other sector, even when there are dozens" {
  var desk = Desk(Plan.new())
  for number in 10..50 { _ = desk.add_advertiser("Ad{number}", "business{number}") }
  screen = desk.add_advertiser("Tonic", "drink")
  for number in 10..50 { expect screen.contains("business{number}") }
}

// In alphabetical order, which for an accented letter isn't the order of the bytes.
const sectors: List<Text> = ["", "banks", "électronique", "energy", "soft drinks"]
type SectorIndex = Int where 0 <= it < 5
type Advertiser = Int where 0 <= it < 5

test "there's a notice exactly when an advertiser enters a sector that no other is in" (
  steps: List<(Advertiser, SectorIndex)>,
) {
  var desk = Desk(Plan.new(), (120, 24)), chosen = List<SectorIndex>()
  for (wanted, sector) in steps.first_items(12) {
    at = min(wanted, chosen.size)
    is_entered = chosen.get(at) != sector
    screen = if at == chosen.size {
      chosen.push(sector)
      desk.add_advertiser("Ad{at}", sectors[sector])
    } else {
      chosen[at] = sector
      _ = desk.press(up.repeat(5) + down.repeat(at))
      desk.retype(:sector, sectors[sector])
    }

    expect desk.state.plan().deals[at].spot.sector == sectors[sector]
    if is_entered and sector != 0 and chosen.count(other => other == sector) == 1 {
      others = [1, 2, 3, 4].filter(other => other != sector and chosen.has(other))
      listed = others.map(other => copy sectors[other]).join(", ")
      ending = if others.is_empty() { "" } else { " Other sectors: {listed}." }
      expect line_with(screen, "No other")
        == "No other advertiser is in \"{sectors[sector]}\".{ending}"
    } else {
      expect desk.state.notice is none
    }
  }
}

// Names

test "an invisible character makes no second name, and isn't a name by itself" {
  var desk = Desk(sample.plan())
  (name, problem) = each(
    ("Fizz\u{200b}", "There's already an advertiser called Fizz."),
    ("\u{200b}", "Name must be filled in"),
  )

  expect desk.add_advertiser(name, "toys").contains(problem) and desk.state.plan() == sample.plan()
}

test "a plan that was saved with invisible characters opens, and keeps them as a price changes" {
  saved = storage.encode(sample.plan())
    .replace("Pop", "Fizz\u{200b}")
    .replace("Volt", "\u{200b}")
    .replace("snacks", "drinks\u{200b}")
  Fs.write_file("final/plan.json", saved.bytes)
  opened = storage.load_plan("final") else panic("it was just saved")

  var desk = Desk(opened)
  at = each(0, 1, 2, 6)
  _ = desk.press("\t" + down.repeat(at))
  _ = desk.retype(:price, "7")
  expect desk.state.plan().deals[at] == Deal { ..opened.deals[at], price: 7 }
}
