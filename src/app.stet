// The state of the interface, and what each key does to it.
import unicode
import extra/tui { Event }
import ./document { Document }
import ./editor { Editor, Merge, Refusal }
import ./history { History }
import ./overlaps { Verdict }
import ./page { Page, Width }
import ./report
import ./transcript { Name }
import ./turn { Bracket, Place, Tenths }

pub table Question | wording: Str {
  pause            | "Pause, in tenths of a second:"
  speaker          | "Who speaks this turn?"
  rename           | "New name for this speaker:"
  width            | "Width, in columns:"
  listening_words  | "Listening words:"
}

// A question on the status line, which takes the keys until it's answered or dismissed.
pub data Prompt { question: Question, answer: Text = "" }

// Something to read, which covers the page until it's closed.
pub type Sheet = help | counts(Tables)

// Wrapping would take numbers from under their titles, so tables are scrolled sideways.
pub data Tables { text: Text, first_column: Size = 0 }

pub type App {
  pub readonly editor: Editor,
  // The width that the typist has chosen. A narrower screen is wrapped to its own.
  width: Width,
  // The editor's transcript as the screen shows it.
  pub readonly page: Frozen<Page>,
  pub readonly unlinked: List<Bracket>,
  // The first of the page's rows that's on the screen, and how many the screen can hold.
  pub readonly top_row: Size = 0,
  screen_rows: Size = 1,
  // The column that Up and Down aim for, which they remember across shorter rows.
  goal_column: Size? = none,
  history: History = History.new(),
  // A run of letters is undone all at once, so the later ones aren't steps of their own.
  is_typing_letters: Bool = false,
  pub prompt: Prompt? = none,
  pub sheet: Sheet? = none,
  // What the last key has to report, such as why it was refused.
  pub notice: Text = "",
  // If the last key went to a [ or ruled on one, its ruling and how it's counted.
  pub readonly standing: Text? = none,
  // Why the last save failed. It stays on the screen until one succeeds.
  pub save_problem: Text? = none,
}

pub fn App.new(document: Document) -> App {
  App {
    editor: Editor.new(document.transcript, document.listening_words),
    width: document.width,
    page: Frozen.of(Page.new(document.transcript, document.width)),
    unlinked: document.transcript.unlinked(),
  }
}

pub fn App.document(self) -> Document {
  Document {
    transcript: @editor.transcript,
    width: @width,
    listening_words: @editor.listening_words.value,
  }
}

fn App.rewrap(edit self, width: Width) { @page = Frozen.of(Page.new(@editor.transcript, width)) }

// Brings what's shown up to date after an edit.
fn App.refresh(edit self) {
  @rewrap(@page.width)
  @unlinked = @editor.transcript.unlinked()
}

// Wraps the page to fit a screen of this size, and scrolls it to the cursor.
pub fn App.fit_screen(edit self, columns: Size, rows: Size) {
  require columns >= page.min_width and rows > 0

  width = Width(min(@width, columns))
  if width != @page.width { @rewrap(width) }

  @screen_rows = rows
  cursor_row = @page.rows[@page.row_of(@editor.cursor)].y
  last_top = max(@page.height() - rows, 0)
  @top_row = min(@top_row, last_top).clamp(cursor_row - rows + 1, cursor_row)
}

// Returns false if the event means nothing to the editor.
pub fn App.handle(edit self, event: Event) -> Bool {
  @notice.clear()
  @standing = none
  was_typing_letters = replace(edit @is_typing_letters, false)
  if @move_cursor(event) or @open_prompt(event) or @open_sheet(event) or @undo_or_redo(event) {
    return true
  }

  before = @editor
  is_edit = @edit_text(event) catch refusal {
    @notice = refusal.message
    return true
  }

  @is_typing_letters = event is :key(:char(char), :plain) and unicode.is_letter(char)
  if was_typing_letters and @is_typing_letters { @refresh() } else { @finish_step(before) }
  is_edit
}

fn App.finish_step(edit self, take before: Editor) {
  if before.transcript == @editor.transcript and before.listening_words == @editor.listening_words {
    return
  }

  @history.record(before)
  @refresh()
}

fn App.undo_or_redo(edit self, event: Event) -> Bool {
  match event {
    :key(:char('z'), :ctrl) => @history.undo(edit @editor)
    :key(:char('y'), :ctrl) => @history.redo(edit @editor)
    else => return false
  }

  @refresh()
  true
}

fn App.move_cursor(edit self, event: Event) -> Bool {
  goal = @goal_column.take() else @page.column_of(@editor.cursor)
  row = @page.row_of(@editor.cursor)
  y = @page.rows[row].y
  match event {
    :key(:left, :plain) => @editor.move_left()
    :key(:right, :plain) => @editor.move_right()
    :key(:up, :plain) => @move_to_row(row - 1, goal)
    :key(:down, :plain) => @move_to_row(row + 1, goal)
    :key(:page_up, :plain) => @move_to_row(@page.row_from(y - @screen_rows), goal)
    :key(:page_down, :plain) => @move_to_row(@page.row_from(y + @screen_rows), goal)
    :key(:home, :plain) => @editor.move_to(@page.place_at(row, 0))
    :key(:end, :plain) => @editor.move_to(@page.place_at(row, @page.width))
    :key(:home, :ctrl) => @editor.move_to(Place { turn: 0, index: 0 })
    :key(:end, :ctrl) => @editor.move_to(@editor.end_of(@editor.transcript.turns.size - 1))
    :key(:char('o'), :ctrl) => @move_to_next_overlap()
    else => return false
  }

  true
}

fn App.verdicts(self) -> List<Verdict> {
  overlaps.judge(@editor.transcript, @editor.listening_words.value)
}

fn App.move_to_next_overlap(edit self) {
  verdicts = @verdicts()
  place = overlaps.next_entry(verdicts, @editor.cursor) else {
    @notice = "There are no overlaps."
    return
  }

  @editor.move_to(place)
  @standing = report.standing(@editor.transcript, verdicts, place)
}

// The cursor stops at the page's first and last rows.
fn App.move_to_row(edit self, row: Int, column: Size) {
  @editor.move_to(@page.place_at(row.clamp(0, @page.rows.size - 1), column))
  @goal_column = column
}

fn App.open_sheet(edit self, event: Event) -> Bool {
  @sheet = match event {
    :key(:char('g'), :ctrl) | :key(:function(1), _) => :help
    :key(:char('t'), :ctrl) => :counts(Tables { text: report.counts(@document()) })
    else => return false
  }

  true
}

// Whether keys go to the transcript.
pub fn App.is_editing(self) -> Bool { @prompt is none and @sheet is none }

fn App.open_prompt(edit self, event: Event) -> Bool {
  @prompt = match event {
    :key(:char('p'), :ctrl) => Prompt { question: :pause }
    :key(:char('n'), :ctrl) => Prompt { question: :speaker }
    :key(:char('r'), :ctrl) => Prompt { question: :rename }
    :key(:char('w'), :ctrl) => Prompt { question: :width }
    :key(:char('l'), :ctrl) => Prompt {
      question: :listening_words,
      answer: @editor.listening_words.text,
    }
    else => return false
  }

  true
}

// Closes the prompt, and acts on its answer.
pub fn App.answer_prompt(edit self) {
  prompt = @prompt.take() else return
  before = @editor
  @act_on(prompt.question, unicode.trim(prompt.answer)) catch refusal { @notice = refusal.message }
  @finish_step(before)
}

fn App.act_on(edit self, question: Question, answer: Str) {
  match question {
    :pause => @editor.add_pause(tenths_in(answer) else fail Refusal.bad_pause)
    :speaker => @editor.choose_speaker(Name.of(answer) else fail Refusal.bad_name)
    :rename => {
      name = Name.of(answer) else fail Refusal.bad_name
      if @editor.rename_speaker(name) is some(merge) { @notice = notice_of(merge) }
    }
    :width => @width = width_in(answer) else fail Refusal.bad_width
    :listening_words => @editor.set_listening_words(answer)
  }
}

fn notice_of(merge: Merge) -> Text {
  noun = if merge.turn_count == 1 { "turn" } else { "turns" }
  "{merge.dropped} is now {merge.kept} ({merge.turn_count} {noun})."
}

fn width_in(answer: Str) -> Width? { Width.of(try answer.to_int()) }

fn tenths_in(answer: Str) -> Tenths? { Tenths.of(try answer.to_int()) }

fn App.edit_text(edit self, event: Event) -> Bool {
  match event {
    :key(:char(char), :plain) => @editor.type_char(char)
    :paste(text) => @editor.paste(text)
    :key(:escape, :plain) => @editor.cancel_waiting_bracket()
    :key(:enter, :plain) => @editor.start_turn()
    :key(:tab, :plain) => @editor.cycle_speaker(1)
    :key(:tab, :shift) => @editor.cycle_speaker(-1)
    :key(:backspace, _) => @editor.delete_before()
    :key(:delete, _) => @editor.delete_after()
    :key(:char('k'), :ctrl) => {
      place = @editor.cycle_ruling()
      @standing = report.standing(@editor.transcript, @verdicts(), place)
    }
    else => return false
  }

  @editor.mark_pauses()
  true
}
