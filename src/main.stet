// transcriber FILE [--out OUT] [--print]
//
// Edits the conversation in FILE on the terminal, and saves it there as it changes.
import cli
import io
import screen_io { ScreenIo }
import tasks
import terminal
import extra/term_ui as ui
import ./app { App }
import ./document { Document }
import ./export
import ./report
import ./rescue { NotSaved, save_or_rescue }
import ./storage { Storage }
import ./view

// Transcribes a conversation, keeping overlapping talk aligned.
data Options {
  file: cli.File,
  out: cli.File?,  // where Ctrl-E exports to, in place of FILE's name with .txt, in this folder
  print: Bool,     // print the export, and don't open the editor
}

Options is cli.Cli { file as "FILE", out as "--out OUT" }

const save_interval = 1s

// How long the program has to finish after a signal such as SIGTERM.
const time_to_stop = 5s

// How much of that the editor has, before its work is saved without it.
const time_to_take_over = 1s

type Failure { message: LogLine }
type State { app: App, storage: Storage }

fn open(file: cli.File) -> Storage {
  Storage.open(file.path()) catch e {
    fail match e {
      io.Error(problem) => Failure { message: "can't read {problem}" }
      document.Unreadable(problem) => Failure {
        message: "{file} isn't a transcript: {problem.reason}",
      }
    }
  }
}

// Typing goes on after a failure, and the save is tried again.
fn autosave(file: cli.File, edit state: State) {
  if ui.every("save", save_interval) {
    state.app.save_problem = none
    state.storage.save(file.path(), state.app.document()) catch e { state.app.save_problem = "{e}" }
  }
}

// Work that couldn't even be rescued is printed.
fn explain(failure: NotSaved, work: Document) -> LogLine {
  if failure.rescued_to is some(name) {
    return "can't save ({failure.reason}), so your work is in {name}"
  }

  Console.print(work.encode())
  "can't save ({failure.reason}), so your work is printed above"
}

fn export_on_request(options: Options, edit app: App) {
  if ui.is_pressed(:char('e'), mods: :ctrl) {
    app.notice = export.save(options.file, options.out, app.document())
  }
}

fn print_export(file: cli.File) {
  storage = open(file)
  if storage.is_new() { fail Failure { message: "{file} doesn't exist" } }
  io.write_stdout(report.full_text(storage.saved)) catch e {
    fail Failure { message: "can't print: {e}" }
  }
}

// A signal can't stop the editor while it waits for a terminal that isn't taking output. So another
// task stands by with a copy of its state, which is none once the editor has stopped.
shared port Standby = StateCopy { set, get }

type StateCopy { state: State? = none }

fn StateCopy.set(edit self, take state: State?) { @state = state }

fn StateCopy.get(self) -> State? { @state }

// Saves or rescues the work if the editor outlasts a signal. Returns the storage if it was saved.
fn stand_by(file: cli.File, stopped: tasks.Notify) -> Storage? {
  _ = tasks.sleep(forever)
  as_cleanup(() => {
    _ = stopped.wait_until(time_to_take_over, () => Standby.get() is none)
    var state = try Standby.get()

    // There's no terminal to say what happened on.
    save_or_rescue(edit state.storage, file, state.app.document()) catch _ { return none }
    state.storage
  })
}

fn run_view(options: Options, edit state: State, stopped: tasks.Notify) -> ui.Ending {
  // With the mouse off, the terminal's own selection can copy from the page.
  screen_options = ui.Options { uses_mouse: false }
  ending = ui.run(
    edit state,
    screen_options,
    (edit draft, edit provider) => with ui.View = edit provider {
      view.show(edit draft.app)
      export_on_request(options, edit draft.app)
      autosave(options.file, edit draft)
      Standby.set(draft)
    },
  )

  Standby.set(none)
  stopped.wake_all()
  ending
}

fn run_with_standby(options: Options, edit state: State) -> ui.Ending {
  stopped = tasks.Notify.new()
  (ending, saved) = with Standby = StateCopy {} {
    tasks.race(() => run_view(options, edit state, stopped), () => stand_by(options.file, stopped))
  }

  if saved is some(storage) { state.storage = storage }
  ending
}

fn edit_on_screen(options: Options) -> ui.Ending {
  file = options.file
  storage = open(file)
  var state = State { app: App.new(storage.saved), storage }
  (ending, received) = terminal.full_screen(time_to_stop, screen => with ScreenIo = screen.io() {
    run_with_standby(options, edit state)
  }) catch e {
    fail Failure { message: "can't use the terminal: {e}" }
  }

  // If a signal stopped the program, it exits by that signal once main has returned.
  if received is some(signal) { Signals.exit_with_signal(signal) }

  work = state.app.document()
  save_or_rescue(edit state.storage, file, work) catch e {
    fail Failure { message: explain(e, work) }
  }

  ending
}

fn run(options: Options) -> u8 {
  if options.print {
    print_export(options.file)
    return 0
  }

  match edit_on_screen(options) {
    :quit => 0
    :interrupted => 130  // as a shell reports Ctrl-C
  }
}

fn main() -> u8 {
  options = cli.read<Options>("transcriber") catch e { return cli.report(e) }
  run(options) catch failure { io.report(1, "transcriber: {failure.message}") }
}
