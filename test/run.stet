// Types into the built program, PROGRAM, on a terminal of its own, and checks what it draws.
import exec
import io
import net
import settings
import tasks
import extra/tui
import /src/breaks { Stage }
import /src/deals { Deal, max_dollars, max_showings }
import /src/plans { Plan }
import /src/sample
import /src/spots { Spot, max_seconds }
import /src/storage
import /src/terms { Terms }
import ./keystrokes { acorn_from_1, clear, down, right, sweep, sweep_and_trophy }

// Plays the program's output on `screen`, which is a terminal emulator, until that shows `text`.
fn wait_for(terminal: net.Conn, edit screen: tui.Pane, text: Str) {
  while not screen.frame(0).text().contains(text) {
    output = tasks.limit_waits(30s, () => terminal.next()) catch _ { none }
    _ = screen.push(output else panic("it didn't show {text}, but {screen.frame(0).text()}"))
  }
}

// Opens the event, types each step's keys and waits for its text, and then quits.
fn play(steps: List<(Text, Text)>, step_limit: Duration? = none) {
  program = settings.program("PROGRAM") else panic("PROGRAM isn't set")
  options = exec.Start {
    input: :terminal,
    output: :terminal,
    rows: 24,
    columns: 80,
    input_permit: exec.any_input(),
  }

  :started(child) = exec.start("{program} final", options) else panic("it didn't start")
  terminal = Exec.stream(child, :input) else panic("it has no terminal")
  var screen = tui.Pane.new(80, 24, 0)
  wait_for(terminal, edit screen, "Expected earnings")
  for (keys, text) in steps {
    start = Clock.monotonic()
    terminal.add(keys.bytes)
    wait_for(terminal, edit screen, text)
    took = Clock.monotonic() - start
    if step_limit is some(limit) and took > limit { panic("{text} took {took} to show") }
  }

  terminal.add("q".bytes)

  // Read to the end, since it can't end while the terminal's buffer is full.
  while tasks.limit_waits(30s, () => terminal.next()) is not none {}
  if not exec.wait_for_end(child) is :exited(0) { panic("it didn't end cleanly") }
}

fn start_event(plan: Plan) {
  io.make_folders("final")
  storage.save_plan("final", plan)
}

// These two follow README.md's steps.
fn readme_demo() {
  start_event(sample.plan())
  play([
    (sweep, "Expected earnings $427,000"),
    ("p", "Trophy +Roamer +Volt"),
    ("\r" + down.repeat(3) + "ayw", "Saved the final log"),
  ])
  if not io.read_text("final/log.txt").ends_with("$745,000  $167,000  $578,000\n") {
    panic("the log's totals aren't README.md's")
  }
}

fn readme_own_event() {
  io.remove_tree("final")
  play([
    ("c{clear}3\r{clear}60 40\r", "2 games 60%"),
    ("bDecider\r60\r3\r", "Game 3  Decider"),
    ("nFizz\rdrinks\r30\r1\r1000\r\r", "short"),
    ("  ", "Expected earnings $400"),
  ])
}

fn sweep_with_a_restart() {
  start_event(sample.plan())
  play([(sweep, "6 spots have no place")])
  play([("p", "Proposal 1 of"), ("\r", "all keys")])
  play([(down.repeat(8) + "ayw", "Saved the final log")])
  if not io.read_text("final/log.txt").contains("After, Trophy (120s): aired") {
    panic("the log lacks the last break")
  }
}

fn scores_with_a_restart() {
  start_event(sample.plan())
  play([
    ("ayayayayg1-1\ray", "Expected earnings $689,500"),
    ("g3–1\r", "press o"),
    ("{clear}2–1\r", "all keys"),
  ])
  play([("", "Refund risk 50%"), ("ayayg2 – 2\r", "Refund risk 0%")])
}

fn corrections_with_a_restart() {
  start_event(sample.plan())
  play([("ayl{down}ayayayo\r", "Expected earnings $350,000")])
  play([("o{clear}4\r", "2 breaks are back"), ("{down}ay", "Expected earnings $634,000")])
}

fn stale_log_with_a_restart() {
  warning = "The final log is out of date. Press w."
  start_event(sample.plan())
  play([(sweep_and_trophy + "w", "Saved the final log"), (acorn_from_1, warning)])
  play([("", warning), ("w", "Saved the final log")])
  if not io.read_text("final/log.txt").contains("$348,000") { panic("the log wasn't replaced") }

  io.remove("final/log.txt")
  io.make_folders("final/log.txt")
  play([("w", "The log wasn't saved")])
  io.remove("final/log.txt")
}

// Every number is at its limit, and there are 80,000 spots to place.
fn largest_numbers() {
  var plan = Plan.new()
  for game in 1..=5 {
    plan.add_break("Break {game}", :game(game), max_seconds, near: game)
  }

  for number in 0..8 {
    spot = Spot { advertiser: "Ad {number}", sector: "sector {number % 2}", seconds: 1 }
    plan.add_deal(Deal { spot, promised: max_showings, price: max_dollars, penalty: max_dollars })
  }

  start_event(plan)
  play([("p", "Proposal 1 of"), ("\r", "all keys"), ("", "Expected earnings $80,000,000,000,000")])
}

fn terms_with_a_restart() {
  start_event(sample.plan())
  play([("{right}t1\r5\r\r\r", "More spots off terms for Acorn.")])
  play([("", "Expected earnings $563,875"), (right, "Off terms: too early for From 1")])
}

fn clearing_with_a_restart() {
  var plan = sample.plan()
  plan.set_terms(2, Terms { position: :last })
  plan.set_terms(6, Terms { until: :game(1) })
  start_event(plan)
  play([("X", "Took out 3 spots that were off terms: Volt, Chip.")])
  play([("", "Expected earnings $504,875"), ("X", "No open break has a spot that's off terms.")])
}

// The longest break is full of the shortest spots, and half of the off-terms ones have to stay.
fn largest_clearing() {
  var plan = Plan.new()
  plan.add_break("Marathon", :game(1), max_seconds, near: 0)
  for (advertiser, sector) in [("Fizz", "drinks"), ("Pop", "drinks"), ("Volt", "cars")] {
    plan.add_deal(Deal { spot: Spot { advertiser, sector, seconds: 1 }, promised: 1, price: 1 })
  }

  plan.set_terms(2, Terms { from: :after })
  plan.rearrange([List.filled_by(max_seconds, at => plan.deals[[0, 2, 2, 1, 2, 2][at % 6]].spot)])
  start_event(plan)
  play([("X", "Took out 28,801 spots"), ("", "Left 28,799 spots"), ("u", "Undone.")])
  play([("ayw", "Saved the final log"), ("t\r\r\r1\r", "The final log is out of date.")])
  io.remove("final/log.txt")
}

// There are 24 advertisers that all have terms, and 26 breaks.
fn prompt_proposals() {
  var plan = Plan.new()
  for at in 0..26 {
    stage: Stage = if at < 2 { :before } else if at < 22 { :game((at + 2) / 4) } else { :after }
    plan.add_break("Break {at}", stage, 60 + 30 * (at % 3), near: at)
  }

  kinds: List<Terms> = [
    Terms { from: :game(1), until: :game(5) },
    Terms { position: :first },
    Terms { from: :game(3), per_break: 1 },
    Terms { until: :game(4), position: :last },
  ]
  for at in 0..24 {
    spot = Spot { advertiser: "Ad {at}", sector: "sector {at % 7}", seconds: 15 + 15 * (at % 3) }
    plan.add_deal(Deal { spot, promised: 2 + at % 5, price: 1000 * (5 + at), terms: kinds[at % 4] })
  }

  start_event(plan)
  play([("p", "Proposal 1 of"), ("\r", "all keys")], step_limit: 1s)
}

fn main() {
  readme_demo()
  readme_own_event()
  sweep_with_a_restart()
  scores_with_a_restart()
  corrections_with_a_restart()
  stale_log_with_a_restart()
  terms_with_a_restart()
  clearing_with_a_restart()
  prompt_proposals()
  largest_numbers()
  largest_clearing()
}
