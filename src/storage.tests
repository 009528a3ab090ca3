import sim
import system { FakeDisk }
import unicode
import ./spots { Name, Sector }
import ./terms { Terms }
import ./fixtures { drawn_plan, fizz, plan_with, pop, volt }

fn under_way() -> Plan {
  var plan = plan_with([[fizz, volt, pop], [fizz], [], []])
  plan.lose(0)
  plan.air(1)
  plan
}

test "a plan reads back as it was saved" { expect decode(encode(under_way())) == under_way() }

test "a plan reads back at any point in an event" {
  plan = drawn_plan(each(0..100))
  expect decode(encode(plan)) == plan
}

test "any name that the plan takes reads back" (name: Name, typed_sector: Text) {
  var plan = under_way()
  sector = Sector.of(unicode.name_key(typed_sector)) else ""
  spot = Spot { advertiser: name, sector, seconds: 5 }
  plan.add_deal(Deal { spot, promised: 1, price: 1 }) catch :name_taken(_) { return }
  plan.edit_break(3, name, 60)
  plan.rearrange(plan.lineups()[..3] + [[spot]])
  expect decode(encode(plan)) == plan
}

test "a file that was edited to break a rule is refused" {
  (from, to) = each(
    (`"seconds": 60`, `"seconds": 59`),
    (`"cars"`, `"drinks"`),
    (`"cars"`, `"Drinks"`),
    (`"Volt"`, `"Pop"`),
    (`"Volt"`, `"\u001b[2J"`),
    (`"lost"`, `"open"`),
    (`"fewest": 4`, `"fewest": 3`),
    (`"most": 5`, `"most": 6`),
    ("2500", "2501"),
    (`"penalty"`, `"penalti"`),
  )

  expect decode(encode(under_way()).replace(from, to)) fails json.Error { .. }
}

test "two advertisers whose names differ only in how they're typed are refused" {
  saved = encode(plan_with([[], [], [], []])).replace(`"Fizz"`, `"Café"`)
  expect decode(saved.replace(`"Volt"`, `"Cafe"`)).deals.size == 3

  twin = each(`"café"`, `"CAFÉ"`, `" Café "`, `"Cafe\u0301"`)
  expect decode(saved.replace(`"Volt"`, twin)) fails SharedName { .. }
}

test "sectors that differ only in their spaces open as they were saved" {
  saved = encode(under_way()).replace(`"drinks"`, `"soft drinks"`).replace("cars", "soft  drinks")
  expect decode(saved).breaks[0].lineup.map(spot => spot.sector)
    == ["soft drinks", "soft  drinks", "soft drinks"]
}

test "a spot that no advertiser has bought is refused" {
  plan = plan_with([[], [], [], []])
  stray = `"lineup": [{"advertiser": "Fizz", "sector": "cars", "seconds": 30}]`
  expect decode(encode(plan).replace(`"lineup": []`, stray)) fails StraySpot { advertiser: "Fizz" }
}

test "an aired spot may differ from its deal in its sector, and in nothing else" {
  var plan = plan_with([[], [], [], []])
  plan.air(0)
  aired = `"lineup": [{"advertiser": "Fizz", "sector": "cars", "seconds": 30}]`
  (before, some(after)) = encode(plan).cut_text(`"lineup": []`) else panic("it has a break")
  expect decode(before + aired + after).breaks[0].lineup == [Spot { ..fizz, sector: "cars" }]

  (from, to) = each(("30", "29"), ("Fizz", "Fuzz"))
  expect decode(before + aired.replace(from, to) + after) fails StraySpot { .. }
}

test "a break that an earlier version saved as lost stays lost when its game is possible again" {
  var plan = decode(`
    {
      "endings": {"chances": [2500, 3750, 3750], "fewest": 3, "most": 3},
      "deals": [],
      "breaks": [{"name": "B", "stage": {"game": 4}, "seconds": 60, "lineup": [], "status": "lost"}]
    }
    `)
  plan.set_length(4, 4)
  expect plan.breaks[0].status is :lost
}

test "any terms read back" (terms: Terms) {
  var plan = under_way()
  plan.set_terms(0, terms)
  expect decode(encode(plan)) == plan
}

test "an advertiser that an earlier version saved has no terms" {
  plan = decode(`
    {
      "endings": {"chances": [2500, 3750, 3750], "fewest": 3, "most": 5},
      "deals": [{
        "spot": {"advertiser": "Fizz", "sector": "drinks", "seconds": 30},
        "promised": 2, "price": 1000, "penalty": 400
      }],
      "breaks": []
    }
    `)
  expect plan.deals == [Deal { spot: fizz, promised: 2, price: 1000, penalty: 400 }]
}

test "terms that the form would refuse are refused in a file too" {
  var plan = under_way()
  plan.set_terms(0, Terms { from: :game(77), until: :game(78), position: :first, per_break: 99 })
  (from, to) = each(("77", "79"), (`"first"`, `"middle"`), ("99", "0"), ("99", "10001"))
  expect decode(encode(plan).replace(from, to)) fails json.Error { .. }
}

test "a crash or a failing disk leaves the old plan or the new one"
    with Fs, Disk, FileInfo, FileControl = FakeDisk.new() {
  io.make_folders("final")
  save_plan("final", Plan.new())
  simulate(() => sim.with_crashes(() => {
    save_plan("final", under_way()) catch _ {}
  }))

  Disk.restart(Sim.below(9))
  expect load_plan("final") is some(found) and (found == Plan.new() or found == under_way())
}

test "a log is stale if it's headed as final, and isn't the plan's to the byte"
    with Fs, Disk, FileInfo, FileControl = FakeDisk.new() {
  plan = Plan.new()
  io.make_folders("final")
  expect not has_stale_log("final", plan)

  current = log.text(plan)
  (saved, is_stale) = each(
    (current, false),
    ("", false),
    ("FINAL", false),
    (log.text(under_way()), false),
    ("FINAL LOG", true),
    ("\u{feff}FINAL LOG\r\n", true),
    (current + "\n", true),
    (current.replace("$0", "$1"), true),
  )

  io.save("final/log.txt", saved)
  expect has_stale_log("final", plan) == is_stale
}
