// transcriber FILE
//
// Edits the conversation in FILE on the terminal, and saves it there as it changes.
import cli
import io
import screen_io { ScreenIo }
import terminal
import extra/term_ui as ui
import ./app { App }
import ./document { Document }
import ./storage { Storage }
import ./view

// Transcribes a conversation, keeping overlapping talk aligned.
data Options { file: cli.File }

Options is cli.Cli { file as "FILE" }

const save_interval = 1s

// How long the program has to finish after a signal such as SIGTERM.
const time_to_stop = 5s

type Failure { message: LogLine }
type State { app: App, storage: Storage }

fn open(file: cli.File) -> Storage {
  Storage.open(file.path()) catch e {
    fail match e {
      io.Error(problem) => Failure { message: "can't read {problem}" }
      document.Unreadable(problem) => Failure {
        message: "{file} isn't a transcript: {problem.reason}",
      }
    }
  }
}

// Typing goes on after a failure, and the save is tried again.
fn autosave(file: cli.File, edit state: State) {
  if ui.every("save", save_interval) {
    state.app.save_problem = none
    state.storage.save(file.path(), state.app.document()) catch e { state.app.save_problem = "{e}" }
  }
}

fn name_of(file: cli.File) -> Str {
  (whole, last) = file.text().cut_last('/')
  last else whole
}

// Puts work that couldn't be saved in a new file, or failing that on the terminal.
fn rescue(file: cli.File, work: Document) -> LogLine {
  name = "{name_of(file)}.rescued-{Clock.now().seconds()}"
  io.save_new("./{name}", work.encode()) catch _ {
    Console.print(work.encode())
    return "your work is printed above"
  }

  "your work is in {name}"
}

fn edit_on_screen(file: cli.File) -> ui.Ending {
  storage = open(file)
  var state = State { app: App.new(storage.saved), storage }
  (ending, received) = terminal.full_screen(time_to_stop, screen => with ScreenIo = screen.io() {
    // With the mouse off, the terminal's own selection can copy from the page.
    options = ui.Options { uses_mouse: false }
    ui.run(edit state, options, (edit draft, edit provider) => with ui.View = edit provider {
      view.show(edit draft.app)
      autosave(file, edit draft)
    })
  }) catch e {
    fail Failure { message: "can't use the terminal: {e}" }
  }

  // If a signal stopped the program, it exits by that signal once main has returned.
  if received is some(signal) { Signals.exit_with_signal(signal) }

  work = state.app.document()
  state.storage.save(file.path(), work) catch e {
    fail Failure { message: "can't save ({e}), so {rescue(file, work)}" }
  }

  ending
}

fn main() -> u8 {
  options = cli.read<Options>("transcriber") catch e { return cli.report(e) }
  ending = edit_on_screen(options.file) catch failure {
    return io.report(1, "transcriber: {failure.message}")
  }

  match ending {
    :quit => 0
    :interrupted => 130  // as a shell reports Ctrl-C
  }
}
