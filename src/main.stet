// breaks FOLDER [--demo]
//
// Schedules the commercials of a live final. The plan is saved in FOLDER as it changes.
import cli
import io
import json
import screen_io { ScreenIo }
import terminal
import extra/term_ui as ui
import ./app { App }
import ./log
import ./plans { Plan }
import ./sample
import ./screen/view
import ./storage

// Schedules commercials for a live final whose later breaks may not come.
data Options {
  folder: cli.File,  // where the event is kept, which is made if it's missing
  demo: Bool,        // start a new event from a made-up final
}

Options is cli.Cli { folder as "FOLDER" }

// How long the program has to finish after a signal such as SIGTERM.
const time_to_stop = 5s
const retry_delay = 200ms
const log_check_period = 1s

type Failure { message: LogLine }

// `saved` is the plan that was last loaded or saved. It's none after a failed save, which may have
// left either the old plan or the new one.
type State { app: App, saved: Plan? }

fn State.is_saved(self) -> Bool { @saved is some(plan) and plan == @app.plan() }

// Two copies on one folder would save over each other's work.
fn reserve(folder: Path) -> io.Lock {
  {
    io.make_folders(folder)
    io.lock("{folder}/", 0s)
  } catch e {
    if e.reason is :busy {
      fail Failure { message: "that event is already open elsewhere" }
    }

    fail Failure { message: "can't use the folder: {e}" }
  }
}

fn load(folder: Path) -> Plan? {
  storage.load_plan(folder) catch e {
    reason: LogLine = match e {
      io.Error(problem) => "{problem}"
      json.Error(problem) => "{problem}"
      storage.StraySpot(stray) => "a spot for {stray.advertiser} matches no deal"
      storage.SharedName(shared) => "two advertisers are called {shared.advertiser}"
    }

    fail Failure { message: "can't load plan.json: {reason}" }
  }
}

// A change is saved at once, since the next key may suspend the program or start a long search. The
// event won't wait for a full disk, so work goes on after a failure, and the save is tried again.
fn autosave(folder: Path, edit state: State) {
  if state.app.save_problem is none and not state.is_saved() { save(folder, edit state) }
  if state.app.save_problem is not none and ui.every("retry", retry_delay) {
    save(folder, edit state)
  }
}

fn save(folder: Path, edit state: State) {
  storage.save_plan(folder, state.app.plan()) catch e {
    state.saved = none
    state.app.save_problem = "{e}"
    return
  }

  state.saved = copy state.app.plan()
  state.app.save_problem = none
}

fn write_log(folder: Path, edit state: App) {
  storage.save_log(folder, state.plan()) catch e {
    state.notice = :warning("The log wasn't saved: {e}")
    return
  }

  kind = if log.open_breaks(state.plan()) == 0 { "final" } else { "provisional" }
  state.notice = :news("Saved the {kind} log in {folder.display()}/log.txt.")
}

// This goes by the file each time, since a save that fails may leave either log, and anyone can
// replace it. The timer only makes the view run while no key is pressed.
fn check_log(folder: Path, edit state: App) {
  _ = ui.every("log", log_check_period)
  state.is_log_stale = storage.has_stale_log(folder, state.plan())
}

fn run_on_screen(folder: Path, edit state: State) -> ui.Ending {
  options = ui.Options { uses_mouse: false, uses_alt: false }
  (ending, received) = terminal.full_screen(time_to_stop, screen => with ScreenIo = screen.io() {
    ui.run(edit state, options, (edit draft, edit provider) => with ui.View = edit provider {
      check_log(folder, edit draft.app)
      view.show(edit draft.app)
      autosave(folder, edit draft)
      if replace(edit draft.app.is_log_wanted, false) { write_log(folder, edit draft.app) }
    })
  }) catch e {
    fail Failure { message: "can't use the terminal: {e}" }
  }

  // If a signal stopped the program, it exits by that signal once main has returned.
  if received is some(signal) { Signals.exit_with_signal(signal) }
  ending
}

// The file may have been removed or replaced since it was saved, and this is the last chance.
fn save_or_print(folder: Path, state: State) {
  if state.is_saved() and storage.holds_plan(folder, state.app.plan()) { return }
  storage.save_plan(folder, state.app.plan()) catch e {
    Console.print(storage.encode(state.app.plan()))
    fail Failure { message: "can't save the plan, so it's printed above: {e}" }
  }
}

fn run(options: Options) -> ui.Ending {
  folder = options.folder.path()
  _lock = reserve(folder)
  saved = load(folder)
  first = saved else if options.demo { sample.plan() } else { Plan.new() }
  var state = State { app: App.new(first), saved }
  ending = run_on_screen(folder, edit state) catch failure {
    if state.app.plan() != first { save_or_print(folder, state) }
    fail failure
  }

  save_or_print(folder, state)
  ending
}

fn main() -> u8 {
  options = cli.read<Options>("breaks") catch e { return cli.report(e) }
  ending = run(options) catch failure { return io.report(1, "breaks: {failure.message}") }
  match ending {
    :quit => 0
    :interrupted => 130  // as a shell reports Ctrl-C
  }
}
