// These tests run the real main on a fake terminal. Time is simulated, so waiting takes no time.
import random { Rng }
import sim
import sockets { FakeSignals }
import system { FakeDisk, FakeEnv, FakeLog, FakeStdin, FakeStdout }
import tasks
import unix { FakeTerminal }
import extra/tui
import /test/keystrokes {
  acorn_from_1, clear, ctrl_c, ctrl_z, down, escape, sweep, sweep_and_trophy, up,
}
import ./screen/tests/desk { Desk, row_of }

with Env = FakeEnv { vars: Map(), arguments: ["final", "--demo"] },
  Fs, Disk, FileInfo, FileControl = FakeDisk.new(),
  Log = FakeLog.new(),
  Signals = FakeSignals.new(),
  Stdin = FakeStdin { input: [], stays_open: true },
  Stdout, Console = FakeStdout.new(),
  Terminal = FakeTerminal.new()

// What a terminal of 80 by 24 now shows.
fn screen_text() -> Text {
  var emulator = tui.Pane.new(80, 24, 0)
  _ = emulator.push(Stdout.out)
  emulator.frame(0).text()
}

// Runs the program, and types each step's keys, three seconds apart. Just after each, `look` gets
// the step's number.
fn play(steps: [Text], look: concurrent fn(Size)) {
  start = Clock.monotonic()
  for step, keys in steps {
    if not keys.is_empty() { Stdin.after(1s + 3s * step, keys) }
  }

  Stdin.after(1s + 3s * steps.size, ctrl_c)
  (exit_code, _) = tasks.all(
    () => main(),
    () => {
      for step in 0..steps.size {
        _ = tasks.sleep(start + 1300ms + 3s * step - Clock.monotonic())
        look(step)
      }
    },
  )

  expect exit_code == 130
}

fn log_on_disk() -> Text? { Fs.files.get("final/log.txt")?.utf8_lossy() }

test "q quits, and the terminal is put back" {
  // If the q were lost, the program would rightly keep running.
  run_as_written()
  Stdin.after(2s, "q")
  expect main() == 0 and Terminal.mode is :normal
  expect Stdout.out.contains("Expected")
}

test "Ctrl-C isn't a success" {
  run_as_written()
  Stdin.after(1s, ctrl_c)
  expect main() == 130
}

test "the terminal is put back after SIGTERM" {
  run_as_written()  // If the signal were lost, the program would rightly keep running.
  Signals.after(1s, :term)
  _ = main()
  expect Terminal.mode is :normal and Signals.exit_signal == :term
}

test "it says so if there's no terminal" {
  Terminal.attached = false
  expect main() == 1 and Log.lines.any(line => line.contains("can't use the terminal"))
}

test "it needs a folder" {
  Env.arguments = []
  expect main() == 2
}

test "it says so if the folder is an ordinary file" {
  run_as_written()
  Fs.write_file("final", "shopping list")
  expect main() == 1 and Log.lines.any(line => line.contains("can't use the folder"))
}

test "without --demo, an event starts from nothing" {
  run_as_written()
  Env.arguments = ["final"]
  play(["", "bAnthem\r60\rbefore\ra"], step => {
    screen = screen_text()
    if step == 0 {
      expect screen.contains("No advertisers yet. Press n to add one.")
    } else {
      expect screen.contains("Has Anthem aired?") and screen.contains("It has no spots.")
    }
  })
}

test "a change made just before the end is saved, and --demo doesn't replace it" {
  run_as_written()
  Stdin.after(1s, "ay" + each("q", ctrl_c))
  _ = main()
  Stdin.after(1s, "q")
  expect main() == 0
  expect storage.load_plan("final") is some(plan) and plan.breaks[0].status is :aired
}

test "a plan that can't be saved is flagged on the screen, and printed at the end" {
  run_as_written()
  Fs.free_bytes = 0
  Stdin.after(1s, "ay")
  Stdin.after(2s, "q")
  expect main() == 1
  expect Stdout.out.contains("Not saved") and Stdout.out.contains(`"status": "aired"`)
}

test "a file that isn't a plan is left alone" {
  run_as_written()
  Fs.files["final/plan.json"] = copy "shopping list".bytes
  expect main() == 1 and Fs.files["final/plan.json"] == "shopping list"
}

test "a plan with one name in two spellings is left alone, and the name is given" {
  run_as_written()
  edited = storage.encode(sample.plan()).replace("Chip", "fizz")
  Fs.files["final/plan.json"] = copy edited.bytes
  expect main() == 1 and Fs.files["final/plan.json"] == edited
  expect Log.lines.any(line => line.contains("two advertisers are called fizz"))
}

test "a second copy is kept out while the first has the event open" {
  run_as_written()
  Stdin.after(2s, "q")
  exit_codes = tasks.map([0s, 1s], delay => {
    _ = tasks.sleep(delay)
    main()
  })

  expect exit_codes == [0, 1] and Log.lines.any(line => line.contains("already open"))
}

test "w saves the log, even straight before q" {
  run_as_written()
  Stdin.after(1s, "ay".repeat(9) + "wq")
  expect main() == 0
  expect Fs.files["final/log.txt"].starts_with("FINAL LOG\nA match of 5 games.")
}

test "while a break is open, w saves a provisional log of what has aired" {
  run_as_written()
  play([sweep + "w"], _ => {
    expect screen_text().lines().any(line => line.starts_with(" Saved the provisional log in"))
  })

  saved = log_on_disk() else panic("there's no log")
  expect saved.starts_with("""
    PROVISIONAL LOG: 1 break is still open, and only aired spots count.
    A match of 3 games.

    Before, Walk-on (90s): aired
       0:00  Fizz (30s)
       0:30  Acorn (30s)
       1:00  Pop (15s)
       1:15  Chip (15s)

    """)
  expect row_of(saved, "Total") == ["Total", "$745,000", "$366,000", "$379,000"]
}

test "it says so if the log can't be saved" {
  run_as_written()
  Fs.free_bytes = 0
  Stdin.after(1s, "w")
  Stdin.after(2s, "q")
  expect main() == 1 and Stdout.out.contains("The log wasn't saved")
}

test "a failed save is tried again, without another key" {
  run_as_written()
  Fs.free_bytes = 0
  Stdin.after(5s, "q")
  _ = tasks.map([true, false], is_program => {
    if is_program {
      expect main() == 0
    } else {
      _ = tasks.sleep(2s)
      Fs.free_bytes = 1_000_000
      _ = tasks.sleep(1s)
      expect storage.load_plan("final") == sample.plan()
    }
  })
}

test "a change made just before a signal is saved" {
  run_as_written()
  Stdin.after(1s, "ay")
  Signals.after(1010ms, each(:term, :hup, :int))
  _ = main()
  expect storage.load_plan("final") is some(plan) and plan.breaks[0].status is :aired
}

test "a plan that can't be saved after a signal is printed" {
  run_as_written()
  Fs.free_bytes = 0
  Stdin.after(1s, "ay")
  Signals.after(2s, :term)
  expect main() == 1 and Stdout.out.contains(`"status": "aired"`)
}

test "undoing a change that was saved is saved too" {
  run_as_written()
  Stdin.after(1s, "l")
  Stdin.after(2s, "uq")
  expect main() == 0 and storage.load_plan("final") == sample.plan()
}

test "a plan.json that's removed while the event is open is put back at the end" {
  run_as_written()
  Stdin.after(1s, "ay")
  Stdin.after(3s, "q")
  (exit_code, _) = tasks.all(
    () => main(),
    () => {
      _ = tasks.sleep(2s)
      io.remove("final/plan.json")
    },
  )

  expect exit_code == 0
  expect storage.load_plan("final") is some(plan) and plan.breaks[0].status is :aired
}

// Keys that change the demo's plan, undo a change, or move the selection.
fn drawn_keys(count: Size, edit rng: Rng) -> List<Text> {
  choices: List<Text> = ["l", "x", "D", "ay", "u", "u", "u", down]
  List.filled_by(count, _ => copy choices[rng.below(choices.size)])
}

// The plan that the scheduler sees after these keys, worked out with no disk.
fn plan_after(keys: [Text]) -> Plan {
  var desk = Desk(sample.plan())
  _ = desk.press(keys.join(""))
  copy desk.state.plan()
}

type Mishap = file_removed | folder_removed | cut_short | replaced | disk_filled

fn Mishap.happen(self) {
  match self {
    :file_removed => io.remove("final/plan.json")
    :folder_removed => io.remove_tree("final")
    :cut_short => io.save("final/plan.json", io.read("final/plan.json").first_items(900))
    :replaced => storage.save_plan("final", Plan.new())
    :disk_filled => Fs.free_bytes = 0
  }
}

test "whatever befalls the folder, the program ends with the plan either saved or printed" {
  run_as_written()
  var rng = random.new(each(0..6))
  keys = drawn_keys(rng.below(5), edit rng)
  for step, key in keys { Stdin.after(1s + 1s * step, key) }
  match each("quit", "interrupt", "hang up") {
    "quit" => Stdin.after(6s, "q")
    "interrupt" => Stdin.after(6s, ctrl_c)
    else => Signals.after(6s, :hup)
  }

  (mishap, delay) = (each(Mishap.all), 500ms + 1s * rng.below(6))
  (exit_code, _) = tasks.all(
    () => main(),
    () => {
      _ = tasks.sleep(delay)
      mishap.happen()
    },
  )

  if exit_code == 1 {
    expect mishap is :folder_removed | :disk_filled
    expect Stdout.out.contains(storage.encode(plan_after(keys)))
  } else {
    expect storage.load_plan("final") == plan_after(keys)
  }
}

test "undoing a change is saved, even if saving that change failed at its last step" {
  run_as_written()
  Stdin.after(1s, "\tD")
  Stdin.after(1100ms, "u")
  Stdin.after(4s, "q")
  _ = tasks.all(
    () => main(),
    () => {
      _ = tasks.sleep(900ms)
      Fs.failing_changes = [5]  // This is the folder's sync, when the new file is already in place.
      _ = tasks.sleep(2s)
      expect storage.load_plan("final") == sample.plan()
    },
  )
}

test "wherever saves fail, plan.json catches up with the screen once the disk works" {
  run_as_written()
  var rng = random.new(each(0..20)), now = 1s
  keys = drawn_keys(rng.between(2, 6), edit rng)
  for key in keys {
    Stdin.after(now, key)
    now += if rng.chance(0.5) { 50ms } else { 250ms }
  }

  Stdin.after(5s, "q")
  changes_that_work = each(0..7)
  _ = tasks.all(
    () => main(),
    () => {
      _ = tasks.sleep(900ms)
      Fs.failing_changes = List.filled(20, changes_that_work)
      _ = tasks.sleep(2s)
      Fs.failing_changes = []
      _ = tasks.sleep(1s)
      expect storage.load_plan("final") == plan_after(keys)
    },
  )
}

// A terminal that notes the plan on the disk when Ctrl-Z stops the program, since that's all there
// would be if it were never resumed.
shared type Shell { mode: unix.InputMode = :normal, plan_when_stopped: Text = "" }

Shell is Terminal {
  fn is_terminal(self, _of: unix.Stream) -> Bool { true }
  fn size(self, _of: unix.Stream) -> Terminal.size { :ok(80, 24) }
  fn set_exit_sequence(edit self, _bytes: [u8]) {}
  fn redirect_output(edit self) -> Terminal.redirect_output { :done }
  fn restore_output(edit self) {}

  fn set_input_mode(edit self, mode: unix.InputMode) -> Terminal.set_input_mode {
    if mode is :stopped {
      @plan_when_stopped = Fs.files["final/plan.json"].utf8_lossy()
    }

    :done(replace(edit @mode, if mode is :stopped { :normal } else { mode }))
  }
}

test "a change made just before Ctrl-Z is saved before the program stops" with Terminal = Shell {} {
  run_as_written()
  Stdin.after(1s, "ay")
  Stdin.after(1100ms, ctrl_z)
  Stdin.after(2s, "q")
  expect main() == 0 and Terminal.plan_when_stopped == storage.encode(plan_after(["ay"]))
}

// So nothing that comes after it can hold its save up.
test "each change is on the disk as soon as it's made, even while keys keep coming" {
  run_as_written()
  sim.set_max_delay(0ms)  // The disk takes no time, so any delay is the program's.
  seed = each(0..10)
  var rng = random.new(seed)
  keys: List<Text> = if seed == 0 { List.filled(9, "ay") } else { drawn_keys(9, edit rng) }
  for step, key in keys { Stdin.after(1s + 70ms * step, key) }
  Stdin.after(5s, "q")
  (exit_code, _) = tasks.all(
    () => main(),
    () => {
      _ = tasks.sleep(1001ms)
      for step in 0..keys.size {
        expect storage.load_plan("final") == plan_after(keys[..step + 1])
        _ = tasks.sleep(70ms)
      }
    },
  )

  expect exit_code == 0
}

const stale_warning = "The final log is out of date. Press w."

// Each step has its keys, and whether the warning shows after them.
fn expect_warnings(steps: List<(Text, Bool)>) {
  play(steps.map(step => copy step.0), at => {
    expect screen_text().contains(stale_warning) == steps[at].1
  })
}

test "a final log that's out of date is flagged until it agrees again, even after a restart" {
  run_as_written()
  expect_warnings([
    (sweep_and_trophy + "w", false),
    ("c\r{clear}10 40 50\r", false),
    (acorn_from_1, true),
    (up, true),
    ("u", false),
    (down + acorn_from_1, true),
  ])

  expect_warnings([("", true)])
  expect log_on_disk() is some(stale) and stale.contains("$318,000")
  expect_warnings([("", true), ("w", false)])
  expect log_on_disk() is some(fresh) and fresh.contains("$348,000")
}

test "a log that's out of date is flagged beside the notice of the change" {
  run_as_written()
  play([sweep_and_trophy + "w" + acorn_from_1], _ => {
    expect screen_text().contains("More spots off terms for Acorn.")
    expect screen_text().contains(stale_warning)
  })
}

test "a provisional log isn't flagged" {
  run_as_written()
  expect_warnings([("w", false), ("ay", false)])
  expect log_on_disk() is some(saved) and saved.starts_with("PROVISIONAL")
}

// What can happen to log.txt behind the program's back.
type Meddling = removed | cut_short | added_to | older_copy | denied | allowed | saves_fail

fn Meddling.happen(self) {
  match self {
    :removed => _ = Fs.files.swap_remove("final/log.txt")
    :cut_short => put_log(log_on_disk()?.first_bytes(200) else "")
    :added_to => put_log("{log_on_disk() else ""}Paid.\n")
    :older_copy => put_log(log.text(plan_after([sweep_and_trophy])))
    :denied => Fs.denied = ["final/log.txt"]
    :allowed => Fs.denied = []
    :saves_fail => Fs.failing_changes = [5, 0]  // The first fails with the new file in place.
  }
}

fn put_log(text: Str) { Fs.write_file("final/log.txt", text.bytes) }

fn expect_warning_if_stale(plan: Plan) {
  is_stale = log_on_disk() is some(saved)
    and Fs.denied.is_empty()
    and saved.starts_with("FINAL LOG")
    and saved != log.text(plan)
  expect screen_text().contains(stale_warning) == is_stale
}

test "whatever changes the plan or the file, the warning shows just when a final log differs" {
  set_time_limit(120s)
  run_as_written()
  choices: List<Text> = [
    "w",
    "w",
    "u",
    "u",
    "?",
    "e",
    "a",
    " ",
    "x",
    "l",
    "D",
    "\t",
    up,
    up + up,
    "g2-1\r",
    "o{clear}4\r",
    "t{clear}\r\r\r\r",
    "t{clear}2\r\r\r\r",
    "nZing\rtoys\r5\r1\r9\r\r",
    "bRecap\r9\rafter\r",
  ]

  // Esc closes whatever the step before left open.
  var rng = random.new(each(0..25)), steps: List<Text> = [sweep_and_trophy + "w"]
  for _ in 0..10 { steps.push(escape + choices[rng.below(choices.size)]) }
  meddlings = steps.map(_ => if rng.chance(0.3) { rng.choice(Meddling.all) } else { none })

  play(steps, at => {
    plan = plan_after(steps[..at + 1])
    expect_warning_if_stale(plan)
    if meddlings[at] is some(meddling) {
      meddling.happen()
      _ = tasks.sleep(1500ms)
      expect_warning_if_stale(plan)
    }
  })
}

test "only w writes the log" {
  run_as_written()
  var rng = random.new(each(0..5))
  put_log("FINAL LOG\n")
  play(drawn_keys(5, edit rng) + [sweep_and_trophy], _ => {})
  expect log_on_disk() == "FINAL LOG\n"
}
