// Marking a break aired with `a`, or lost with `l`.
import /src/fixtures { fizz, plan_with, volt }
import /src/log
import /src/sample
import /test/keystrokes { down, up }
import ./desk { Desk, line_with }

test "a break airs only after y, and then its spots stay put" {
  var desk = Desk(plan_with([[fizz, volt], [], [], []]))
  expect desk.press(down + "a").contains("Opener comes first.")
  expect desk.press(up + "a").contains("Has Opener aired?")
  expect line_with(desk.press("n"), "Opener").contains("100%")
  expect line_with(desk.press("ay"), "Opener").contains("aired") and desk.state.lane_index == 1

  aired = copy desk.state.plan()
  _ = desk.press(up + each(" ", "x", "D", "l", "u", "\tD"))
  expect desk.state.notice is some(:warning(_)) and desk.state.plan() == aired
}

test "a and l need a break to be selected" {
  expect Desk(sample.plan()).press("\t" + each("a", "l")).contains("Select a break first.")
}

test "the last break brings a reminder to save the log" {
  var desk = Desk(plan_with([[], [], [], []]))
  expect not desk.press("ayayay").contains("final log")
  expect desk.press("ay").contains("Press w to save the final log.")
}

test "l loses a break, and brings it back" {
  var desk = Desk(plan_with([[volt], [], [], []]))
  expect line_with(desk.press("l"), " cars ").contains("short")
  expect line_with(desk.press("l"), " cars ").contains("safe")
}

test "losing a break leaves its spots waiting, and no other can be put in it" {
  var desk = Desk(sample.plan())
  expect line_with(desk.press("l"), "no place") == "4 spots have no place. Press p for proposals."
  expect desk.earnings() == "$510,750"

  _ = desk.select_advertiser("Pop")
  expect line_with(desk.carry_to(0, 0), " is lost") == "Walk-on is lost, so nothing can air in it."
}

test "a break that was marked lost by mistake can be aired after a later one" {
  var desk = Desk(sample.plan())
  expect desk.press("ayl" + down + "ay").contains("Expected earnings $516,875")
  desk.go_to(1)
  expect desk.press("a").contains("Has Timeout 1 aired?")
  expect desk.press("y").contains("Expected earnings $623,875")
  expect log.text(desk.state.plan())
    .contains("Timeout 1 (60s): aired\n   0:00  Volt (45s)\n   0:45  Chip (15s)\n")
  expect desk.press("u").contains("A break that has aired can't be undone.")
}
