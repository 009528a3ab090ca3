// Moving spots by hand, and adding, editing or deleting a break or an advertiser.
import /src/fixtures { fizz, plan_with, pop, volt }
import /src/plans { Plan }
import /src/sample
import /src/spots { Spot }
import /test/keystrokes { clear, down, escape, left, right, up }
import ./desk { Desk, line_with }

// Moving spots

test "a carried spot shows what it would earn, and moves only when it's dropped" {
  start = plan_with([[fizz], [fizz], [], []])
  var desk = Desk(start)
  screen = desk.press(down + " " + down + down)
  expect screen.contains("+$350 expected") and line_with(screen, "drinks").contains("safe")
  expect desk.state.plan() == start

  _ = desk.press(" ")
  expect desk.state.plan().lineups() == [[fizz], [], [], [fizz]]
  expect desk.press("u").contains("Undone") and desk.state.plan() == start
  expect not desk.press(up).contains("Undone")
}

test "a carried spot shows what it would lose, until Esc puts it back" {
  var desk = Desk(sample.plan())
  _ = desk.select_spot(4, 1)
  expect line_with(desk.carry_to(7, 0), "Moving")
    == "Moving Roamer with the arrows. Here: -$22,500 expected."
  expect desk.earnings() == "$601,375"

  _ = desk.press(escape)
  expect desk.earnings() == "$623,875"
}

test "a spot can't be dropped beside a rival or where it doesn't fit, and Esc puts it back" {
  start = plan_with([[pop], [fizz], [fizz, fizz], []])
  var desk = Desk(start)
  expect desk.press(" " + down + " ")
    .contains("Rivals Pop and Fizz would play back to back in Fourth.")
  expect desk.press(down + " ").contains("Decider would run 15s over.")
  _ = desk.press(escape)
  expect desk.state.plan() == start and desk.state.mode is :browsing
}

test "a new spot comes from the promises, and x takes one out unless it parts rivals" {
  var desk = Desk(plan_with([[fizz, volt], [], [], []]))
  _ = desk.press("\t" + down + "\r" + right + right + "\r")
  expect desk.state.plan().breaks[0].lineup == [fizz, volt, pop]
  expect desk.press(left + "x").contains("Rivals Fizz and Pop")
  _ = desk.press(left + "x")
  expect desk.state.plan().breaks[0].lineup == [volt, pop]
}

// Breaks and advertisers

test "a plan can be typed in from nothing" {
  var desk = Desk(Plan.new())
  expect desk.press(" xeD\t xeD\t").contains("No breaks yet")
  expect desk.press("nFizz\rDrinks\r30\r1\r1000\r\r ").contains("no break to put a spot in")
  _ = desk.press("bDecider\r60\r5\r")
  _ = desk.press("c" + down + clear + "50 30 20\r")
  screen = desk.press("\t  ")
  expect line_with(screen, "at risk") == "Fizz drinks 30s 1 0 0 20% at risk $800 0 0 1"
}

test "a form with a mistake stays open, at the field to mend" {
  var desk = Desk(plan_with([[fizz], [], [], []]))
  expect desk.press("bRecap\rlong\rafter\r").contains("Length must be a whole number.")
  expect desk.session.focused_name() == "Length"
  _ = desk.press(clear + "45\r\r")
  expect desk.state.selected_break()?.seconds == 45

  expect desk.press(up.repeat(4) + "e\r" + clear + "20\r").contains("Opener would run 10s over.")
  _ = desk.press(escape)
  expect desk.state.mode is :browsing and desk.state.plan().breaks[0].seconds == 60
}

test "e on an advertiser changes its spots in the breaks too" {
  var desk = Desk(plan_with([[fizz, volt, pop], [volt], [], []]))
  screen = desk.press("\t" + down.repeat(2) + "e\r" + clear + "Drinks" + "\r".repeat(5))
  expect screen.contains("Rivals Fizz and Volt would play back to back in Opener.")

  _ = desk.press(escape)
  _ = desk.press("e\r\r" + clear + "10" + "\r".repeat(4))
  shorter = Spot { ..volt, seconds: 10 }
  expect desk.state.plan().lineups() == [[fizz, shorter, pop], [shorter], [], []]
}

test "D deletes the selected break or advertiser" {
  var desk = Desk(plan_with([[volt], [], [], [fizz]]))
  _ = desk.press(down.repeat(3) + "D\t" + down.repeat(2) + "D")
  expect desk.state.plan().lineups() == [[], [], []]
  expect desk.state.lane_index == 2 and desk.state.deal_index == 1
}
