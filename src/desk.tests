// Runs the editor's view for tests, in a ui.Session, which needs no terminal.
import extra/term_ui as ui
import extra/tui { Frame }
import ./app { App }
import ./document { Document }
import ./reader { overlaps_in }
import ./report
import ./turn { Item }
import ./view

// Keys that type two turns, with one overlap.
pub const shop = "to the [shop] today\r[oh really]"

// An editor on a screen, at which a test can type.
pub data Desk { app: App, session: ui.Session }

pub fn Desk.new(document: Document = Document.new(), columns: Int = 40, rows: Int = 12) -> Desk {
  Desk { app: App.new(document), session: ui.Session.new((columns, rows)) }
}

pub fn Desk.press(edit self, keys: Str) -> Frame {
  @session.send_keys(keys)
  @session.render((edit provider) => with ui.View = edit provider { view.show(edit @app) })
}

// The items of all the turns.
pub fn Desk.items(self) -> List<Item> { @app.editor.transcript.turns.flat_map(turn => turn.items) }

pub fn Desk.export(self) -> Text { report.full_text(@app.document()) }

// The export's list of overlaps, after these keys.
pub fn Desk.listed_after(edit self, keys: Str) -> List<Text> {
  _ = @press(keys)
  overlaps_in(@export())
}

// The status line is the last row but one, unless it gives a ruling and has wrapped.
fn status_row(frame: Frame) -> Int {
  frame.text().lines().find_where(row => row.starts_with("No ruling.") or row.starts_with("Ruled "))
    else frame.rows - 2
}

pub fn status_of(frame: Frame) -> Text {
  frame.text().lines()[status_row(frame)..frame.rows - 1].map(row => row.trim()).join(" ")
}

// The part of the screen that shows the transcript.
pub fn page_of(frame: Frame) -> Text {
  frame.text().lines()[..status_row(frame)].join("\n").trim_end()
}

pub fn frame_after(keys: Str) -> Frame {
  var desk = Desk.new()
  desk.press(keys)
}

pub fn page_after(keys: Str) -> Text { page_of(frame_after(keys)) }
