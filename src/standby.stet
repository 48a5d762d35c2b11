// A signal can't stop the editor while it waits for a terminal that isn't taking output. So another
// task stands by with a copy of its state, to save the work without it.
part of session

// How much of `time_to_stop` the editor has, before the standby takes over.
const time_to_take_over = 1s

const editor_stopped = tasks.Notify.new()

// The editor's latest state, which is none once it has stopped.
shared port Standby = StateCopy { set, get }

type StateCopy { state: State? = none }

fn StateCopy.set(edit self, take state: State?) { @state = state }

fn StateCopy.get(self) -> State? { @state }

fn dismiss_standby() {
  Standby.set(none)
  editor_stopped.wake_all()
}

// Saves or rescues the work if the editor outlasts a signal. Returns the storage if it was saved.
fn stand_by(file: cli.File) -> Storage? {
  // This sleep ends when the task is canceled, by a signal or because the editor has stopped. A
  // canceled task can't wait or write files, except in `as_cleanup`.
  _ = tasks.sleep(forever)
  as_cleanup(() => {
    _ = editor_stopped.wait_until(time_to_take_over, () => Standby.get() is none)
    var state = try Standby.get()

    // There's no terminal to report a failure on.
    save_or_rescue(edit state.storage, file, state.app.document()) catch _ { return none }
    state.storage
  })
}
