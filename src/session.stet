// Runs the editor on the terminal, and saves the conversation as it changes and at the end.
import cli
import screen_io { ScreenIo }
import tasks
import terminal
import extra/term_ui as ui
import ./app { App }
import ./document { Document }
import ./export
import ./rescue { NotSaved, save_or_rescue }
import ./storage { Storage }
import ./view

part standby

const save_interval = 1s

// How long the program has to finish after a signal such as SIGTERM.
const time_to_stop = 5s

pub data Failure { message: LogLine }

type State { app: App, storage: Storage }

// `storage` has opened `file`, and `out` is where Ctrl-E exports to, if that was chosen.
pub fn run(file: cli.File, out: cli.File?, take storage: Storage) -> ui.Ending {
  var state = State { app: App.new(storage.saved), storage }
  (ending, received) = terminal.full_screen(time_to_stop, screen => {
    (view_ending, saved) = with ScreenIo = screen.io(), Standby = StateCopy {} {
      tasks.race(() => run_view(file, out, edit state), () => stand_by(file))
    }

    // Otherwise the standby's save would be taken for another program's.
    if saved is some(newer) { state.storage = newer }
    view_ending
  }) catch e {
    fail Failure { message: "can't use the terminal: {e}" }
  }

  // If a signal stopped the program, it exits by that signal once main has returned.
  if received is some(signal) { Signals.exit_with_signal(signal) }

  work = state.app.document()
  save_or_rescue(edit state.storage, file, work) catch e {
    fail Failure { message: "can't save ({e.reason}), so {hand_over(e, work)}" }
  }

  ending
}

fn run_view(file: cli.File, out: cli.File?, edit state: State) -> ui.Ending {
  // With the mouse off, the terminal's own selection can copy from the page.
  options = ui.Options { uses_mouse: false }
  ending = ui.run(edit state, options, (edit draft, edit provider) => with ui.View = edit provider {
    view.show(edit draft.app)
    if ui.is_pressed(:char('e'), mods: :ctrl) {
      draft.app.notice = export.save(file, out, draft.app.document())
    }

    if ui.every("save", save_interval) { autosave(file, edit draft) }
    Standby.set(draft)
  })

  dismiss_standby()
  ending
}

// Typing goes on after a failure, and the save is tried again.
fn autosave(file: cli.File, edit state: State) {
  state.app.save_problem = none
  state.storage.save(file.path(), state.app.document()) catch e { state.app.save_problem = "{e}" }
}

// Says where work that wasn't saved is. If it couldn't be rescued either, this prints it.
fn hand_over(failure: NotSaved, work: Document) -> LogLine {
  if failure.rescued_to is some(name) { return "your work is in {name}" }

  Console.print(work.encode())
  "your work is printed above"
}
