// Earlier and later states of the editor, for undo and redo.
import ./editor { Editor }

// Each step holds on to a list of all the turns, so the oldest are let go.
const max_steps = 1000

pub type History { past: Deque<Frozen<Editor>> = Deque(), future: List<Frozen<Editor>> = [] }

pub fn History.new() -> History { History {} }

// Records the state that an edit started from.
pub fn History.record(edit self, take before: Editor) {
  @future.clear()
  @past.push_back(Frozen.of(before))
  if @past.size > max_steps { _ = @past.pop_front() }
}

pub fn History.undo(edit self, edit current: Editor) {
  earlier = @past.pop_back() else return
  @future.push(Frozen.of(replace(edit current, earlier.into_owned())))
}

pub fn History.redo(edit self, edit current: Editor) {
  later = @future.pop() else return
  @past.push_back(Frozen.of(replace(edit current, later.into_owned())))
}
