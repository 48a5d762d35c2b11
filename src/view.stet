// What the screen shows.
import unicode
import extra/term_ui as ui
import extra/tui { Color, Frame, Style }
import ./app { App, Tables }
import ./page
import ./turn { Item, Ruling }

const speaker_colors: [Color; 4] = [:cyan, :green, :magenta, :blue]

const usual_keys = "^G help  ^Q quit  [ ] overlap  Tab speaker  ^P pause  ^T counts  ^E export"

// How many columns Left and Right scroll the counts by.
const sideways_step = 10

// A [ that several speakers share has a sentence for each of them.
const max_standing_rows = 4

const help = """
  LINKING OVERLAPS
  Type [ where an overlap begins, and again at the same moment in the other speaker's turn. Type ] in both turns where it ends. A highlighted bracket is waiting for its partner.

  To move a link, delete one bracket and type it elsewhere. To add a third speaker, type a bracket beside a linked one, and then in their turn. Dots are padding, and aren't part of the words.

  KEYS
  Enter   next turn, or split this one
  Tab     change this turn's speaker
  Ctrl-N  name this turn's speaker
  Ctrl-R  rename or merge a speaker
  Ctrl-P  pause, or type it as (0.5)
  Ctrl-O  go to the next overlap
  Ctrl-K  rule on a [: listening or not
  Ctrl-L  edit the listening words
  Esc     remove a waiting bracket
  Ctrl-Z  undo
  Ctrl-Y  redo
  Ctrl-W  set the width
  Ctrl-T  show the counts
  Ctrl-E  export
  Ctrl-Q  quit

  MERGING SPEAKERS
  Ctrl-R renames this turn's speaker everywhere. Answer with another speaker's name to merge the two: that speaker gets all of these turns, and the old name is gone. Two who overlap each other can't be merged.

  LISTENING
  Someone who says only listening words, such as mm hm, or a comment such as ((laughs)), isn't counted as interrupting. Ctrl-K overrules that guess: once for listening (a green [), twice for not listening (a red one), and again for no ruling. A ruled [ is underlined.

  Your work is saved as you type.
  """

// This runs again after every key or timer. Outside a handler it only fits the page to the screen,
// which is safe to repeat.
pub fn show(edit app: App) {
  keys = match edit app.sheet {
    none => {
      page_area(edit app)
      usual_keys
    }
    some(:help) => {
      ui.scroll("help", () => ui.text(help))
      "Esc back  ↑↓ scroll"
    }
    some(:counts(tables)) => {
      table_area(edit tables)
      "Esc back  ↑↓←→ scroll"
    }
  }

  if app.save_problem is some(problem) {
    ui.text("Not saved: {problem}", style: Style { color: :red, bold: true })
  }

  status_line(edit app)
  ui.label(keys, style: Style { dim: true })

  if ui.is_pressed(:char('q'), mods: :ctrl) { ui.quit() }

  // Off the page Ctrl-Z does nothing, but it has to be taken, or term_ui would suspend the program.
  ui.intercept_keys(event => {
    if app.is_editing() { app.handle(event) } else { event is :key(:char('z'), :ctrl) }
  })

  if app.sheet is not none and ui.is_pressed(:escape) { app.sheet = none }
}

fn page_area(edit app: App) {
  ui.with_size((columns, rows) => {
    if columns < page.min_width or rows == 0 {
      return ui.text("Make the window at least {page.min_width} columns wide.")
    }

    app.fit_screen(columns, rows)
    ui.canvas((edit frame) => draw_page(edit frame, app))
  })
}

fn table_area(edit tables: Tables) {
  lines = tables.text.lines()
  ui.scroll("tables", () => for line in lines { ui.label(line, first_column: tables.first_column) })

  next = tables.first_column + sideways_step
  if ui.is_pressed(:right) and lines.any(line => unicode.display_width(line) > next) {
    tables.first_column = next
  }

  if ui.is_pressed(:left) {
    tables.first_column = max(tables.first_column - sideways_step, 0)
  }
}

fn status_line(edit app: App) {
  style = Style { color: :yellow }
  if app.standing is some(standing) {
    return ui.column(height: :at_most(max_standing_rows), () => ui.text(standing, style: style))
  }

  edit prompt = app.prompt else return ui.label(status(app), style: style)

  var is_answered = false
  ui.row(gap: 1, () => {
    ui.label(prompt.question.wording, style: Style { bold: true })
    is_answered = ui.text_input("answer", edit prompt.answer)
  })

  if is_answered { app.answer_prompt() }
  if ui.is_pressed(:escape) { app.prompt = none }
}

fn status(app: App) -> Text {
  if not app.notice.is_empty() { return app.notice }
  if app.editor.picked is some(point) {
    return "Type {point.edge.bracket} in another speaker's turn to link it here. Esc cancels."
  }

  waiting = app.editor.nearest_bracket(app.unlinked) else return ""
  bracket = waiting.point.edge.bracket
  "Turn {waiting.place.turn + 1} has a {bracket} waiting for another speaker's {bracket}. Esc removes it."
}

fn item_style(item: Item, app: App) -> Style {
  match item {
    :letter(_) => Style {}
    :pause(_) => Style { italic: true, color: :magenta }
    :point(point) => {
      is_waiting = app.editor.picked?.moment == point.moment
        or app.unlinked.any(bracket => bracket.point == point)
      Style { ..bracket_style(point.ruling), bold: true, reverse: is_waiting }
    }
  }
}

// These differ on a screen with no colors too.
table bracket_style(ruling: Ruling?) -> Style {
  none                 => Style { color: :yellow }
  some(:listening)     => Style { color: :green, underline: true }
  some(:not_listening) => Style { color: :red, underline: true, italic: true }
}

fn speaker_style(speaker: Size) -> Style {
  Style { color: speaker_colors[speaker % speaker_colors.size], bold: true }
}

fn draw_page(edit frame: Frame, app: App) {
  for row in app.page.rows[app.page.row_from(app.top_row)..].first_items(frame.rows) {
    y = row.y - app.top_row
    frame.put(0, y, app.page.label(row), speaker_style(app.page.speaker_of(row)))
    for piece in app.page.pieces(row) {
      // Dots tell padding from the spaces that were typed.
      frame.put(piece.column - piece.padding, y, "·".repeat(piece.padding), Style { dim: true })
      style = item_style(piece.first, app)
      if piece.first.is_accent() {
        // A frame drops an accent that has nothing to join, so this one joins the gap before it.
        frame.put(piece.column - 1, y, " {piece.text}", style)
      } else {
        frame.put(piece.column, y, piece.text, style)
      }
    }
  }

  if app.prompt is not none { return }

  // After a word that fills its row, the cursor would be just past the screen's edge.
  cursor = app.editor.cursor
  column = min(app.page.column_of(cursor), frame.columns - 1)
  frame.cursor = (column, app.page.rows[app.page.row_of(cursor)].y - app.top_row)
}
