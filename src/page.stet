// A transcript as rows of text, at one width. The screen and the export both show a Page.
import unicode
import ./layout
import ./strand { Strand, TextWidth }
import ./transcript { Transcript }
import ./turn { Place }

// The supported widths, which include the margin.
pub const min_width = 40
pub const max_width = 1000
pub type Width = Int where min_width <= it <= max_width

// A longer name is shortened in the margin, to leave room for the words.
const max_name_columns = 14

// The items of one turn, from `from` up to `to`, that are on one line.
pub data Row { line: Size, turn: Size, from: Size, to: Size }

// Items that follow one another with no padding between them.
pub data Piece { column: Size, text: Text }

pub type Page {
  pub readonly width: Width,
  pub readonly rows: List<Row>,
  // The columns to the left of the words.
  pub readonly margin: Size,
  number_columns: Size,
  names: List<Text>,
  strands: List<Strand>,
}

pub fn Page.new(transcript: Transcript, width: Width) -> Page {
  names = transcript.speakers.map(name => unicode.truncate(name, max_name_columns))
  number_columns = "{transcript.turns.size}".size
  name_columns =
    names.map(name => unicode.display_width(name)).max() else panic("a turn has a speaker")
  margin = number_columns + " ".size + name_columns + ": ".size
  strands = layout.lay_out(transcript, TextWidth(width - margin))
  var rows = List<Row>()
  for turn, strand in strands { add_rows(edit rows, turn, strand) }
  Page { width, rows, margin, number_columns, names, strands }
}

// An empty turn has a row too, for the cursor.
fn add_rows(edit rows: List<Row>, turn: Size, strand: Strand) {
  var from = 0
  for to in 1..strand.next() {
    if strand.spots[to].line != strand.spots[from].line {
      rows.push(Row { line: strand.spots[from].line, turn, from, to })
      from = to
    }
  }

  rows.push(Row { line: strand.spots[from].line, turn, from, to: strand.next() })
}

pub fn Page.speaker_of(self, row: Row) -> Size { @strands[row.turn].turn.speaker }

// What the margin of a row says.
pub fn Page.label(self, row: Row) -> Text {
  if row.from > 0 { return "" }
  number = "{row.turn + 1}".pad_start(@number_columns)
  "{number} {@names[@speaker_of(row)]}:"
}

pub fn Page.column_of(self, place: Place) -> Size {
  @margin + @strands[place.turn].spots[place.index].column
}

pub fn Page.pieces(self, row: Row) -> List<Piece> {
  items = @strands[row.turn].turn.items[..]
  var pieces = List<Piece>(), end = 0
  for index in row.from..row.to {
    column = @column_of(Place { turn: row.turn, index })
    if pieces.is_empty() or column != end { pieces.push(Piece { column, text: "" }) }
    pieces[pieces.size - 1].text.add(items[index].text())
    end = column + items[index].width()
  }

  pieces
}

pub fn Page.text(self) -> Text {
  var text = ""
  for row in @rows {
    var line = @label(row)
    for piece in @pieces(row) { line = unicode.pad_end(line, piece.column) + piece.text }
    text.add("{line.trim_end()}\n")
  }

  text
}

// Returns the index of the row that shows this place.
pub fn Page.row_of(self, place: Place) -> Size {
  @rows.find_last_where(row => row.turn == place.turn and row.from <= place.index)
    else panic("every turn has a row that starts at its first item")
}

// Returns the last place in a row that isn't to the right of `column`, or else the row's first.
pub fn Page.place_at(self, row_index: Size, column: Size) -> Place {
  row = @rows[row_index]

  // The place at the end of a row is shown on the next one, unless it ends the turn.
  last = if row.to == @strands[row.turn].next() { row.to } else { row.to - 1 }
  var place = Place { turn: row.turn, index: row.from }
  while place.index < last and @column_of(Place { ..place, index: place.index + 1 }) <= column {
    place.index += 1
  }

  place
}
