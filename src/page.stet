// A transcript as rows of text, at one width. The screen and the export both show a Page.
import unicode
import ./chronology { moment_at }
import ./layout
import ./strand { Strand, TextWidth }
import ./transcript { Name, Transcript }
import ./turn { Item, Place }

// The supported widths, which include the margin.
pub const min_width = 40
pub const max_width = 1000
pub type Width = Int where min_width <= it <= max_width

// A longer name is shortened in the margin, to leave room for the words.
const max_name_columns = 14

// The items of one turn, from `from` up to `to`, that are on one line. `y` counts the rows above
// it, including blank ones.
pub data Row { line: Size, turn: Size, from: Size, to: Size, y: Size = 0, is_named: Bool = true }

// A point, a pause or a run of letters, which starts with the item `first` and has any accents that
// follow. `padding` is the gap between it and the row's previous piece.
pub data Piece { column: Size, padding: Size, first: Item, text: Text }

pub type Page {
  pub readonly width: Width,
  pub readonly rows: List<Row>,
  // The columns to the left of the words.
  pub readonly margin: Size,
  number_columns: Size,
  names: List<Text>,
  strands: List<Strand>,
}

pub fn Page.new(transcript: Transcript, width: Width) -> Page {
  // Every item of every turn is in a row, and within the page's width.
  claim result.strands.size == transcript.turns.size
  claim every at, turn in transcript.turns {
    result.strands[at].turn == turn and every index, item in turn.items {
      place = Place { turn: at, index }
      result.column_of(place) + item.width() <= width and any row in result.rows { row.has(place) }
    }
  }

  // Linked points are in the same column, of rows that are on the same line.
  claim every first: Place {
    every second: Place {
      if moment_at(transcript.turns, first) is some(moment)
          and moment_at(transcript.turns, second) == moment {
        result.column_of(first) == result.column_of(second) and every ours in result.rows {
          every theirs in result.rows {
            if ours.has(first) and theirs.has(second) { ours.line == theirs.line }
          }
        }
      }
    }
  }

  // The lines are in order, and the rows of one line are directly below one another.
  claim every at in 1..result.rows.size {
    (above, row) = (result.rows[at - 1], result.rows[at])
    above.line < row.line or (above.line == row.line and row.y == above.y + 1)
  }

  names = margin_names(transcript.speakers)
  number_columns = "{transcript.turns.size}".size
  name_columns =
    names.map(name => unicode.display_width(name)).max() else panic("a turn has a speaker")
  margin = number_columns + " ".size + name_columns + ": ".size
  strands = layout.lay_out(transcript, TextWidth(width - margin))
  var rows = List<Row>()
  for turn, strand in strands {
    invariant every row in rows { row.turn < turn and is_on_its_line(row, strands[row.turn]) }
    invariant every at in 0..turn { covers(rows, at, strands[at].next()) }

    add_rows(edit rows, turn, strand)
  }

  rows.sort_by_int(row => row.line)
  space_out(edit rows)
  Page { width, rows, margin, number_columns, names, strands }
}

// Shortens the names in a way that leaves no two alike.
fn margin_names(speakers: [Name]) -> List<Text> {
  starts = speakers.map(name => unicode.truncate(name, max_name_columns))
  if are_distinct(starts) { return starts }

  ends = speakers.map(name => unicode.truncate_start(name, max_name_columns))
  if are_distinct(ends) { return ends }

  List.filled_by(speakers.size, at => {
    number = " #{at + 1}"
    unicode.truncate(speakers[at], max_name_columns - number.size) + number
  })
}

fn are_distinct(names: [Text]) -> Bool {
  Set.of(names.map(name => unicode.name_key(name))).size == names.size
}

spec fn Row.has(self, place: Place) -> Bool { @turn == place.turn and @from <= place.index < @to }

spec fn is_on_its_line(row: Row, strand: Strand) -> Bool {
  row.to <= strand.next()
    and every index in row.from..row.to { strand.spots[index].line == row.line }
}

// Whether each of a turn's items before `end` is in one of the rows.
spec fn covers(rows: [Row], turn: Size, end: Size) -> Bool {
  every index in 0..end {
    any row in rows { row.has(Place { turn, index }) }
  }
}

// An empty turn has a row too, for the cursor.
fn add_rows(edit rows: List<Row>, turn: Size, strand: Strand) {
  claim (old rows).is_prefix_of(rows) and covers(rows, turn, strand.next())
  claim every at in (old rows).size..rows.size {
    rows[at].turn == turn and is_on_its_line(rows[at], strand)
  }

  var from = 0
  for to in 1..strand.next() {
    invariant every at in (old rows).size..rows.size {
      rows[at].turn == turn and is_on_its_line(rows[at], strand)
    }

    invariant every index in from..min(to, strand.next()) {
      strand.spots[index].line == strand.spots[from].line
    }

    if strand.spots[to].line != strand.spots[from].line {
      rows.push(Row { line: strand.spots[from].line, turn, from, to })
      from = to
    }
  }

  rows.push(Row { line: strand.spots[from].line, turn, from, to: strand.next() })
}

// Rows that are to be read together are set off from the rest by blank rows.
fn space_out(edit rows: List<Row>) {
  claim rows.size == (old rows).size
  claim every at, row in old rows {
    rows[at] == Row { ..row, y: rows[at].y, is_named: rows[at].is_named }
  }

  // Rows of one line have no blank row between them.
  claim every at in 1..rows.size {
    if rows[at].line == rows[at - 1].line { rows[at].y == rows[at - 1].y + 1 }
  }

  for at in 1..rows.size {
    above = rows[at - 1]
    starts_line = rows[at].line != above.line
    follows_group = at >= 2 and rows[at - 2].line == above.line
    starts_group = rows.get(at + 1)?.line == rows[at].line
    has_gap = starts_line and (follows_group or starts_group)
    rows[at].y = above.y + if has_gap { 2 } else { 1 }
    rows[at].is_named = has_gap or rows[at].turn != above.turn
  }
}

// How many rows the page has, including blank ones.
pub fn Page.height(self) -> Size { @rows[@rows.size - 1].y + 1 }

// Returns the index of the first row that's at least this far down the page.
pub fn Page.row_from(self, y: Int) -> Size { @rows.partition_point(row => row.y < y) }

pub fn Page.speaker_of(self, row: Row) -> Size { @strands[row.turn].turn.speaker }

// What the margin of a row says.
pub fn Page.label(self, row: Row) -> Text {
  if not row.is_named { return "" }
  number = if row.from == 0 { "{row.turn + 1}" } else { "" }
  "{number.pad_start(@number_columns)} {@names[@speaker_of(row)]}:"
}

pub fn Page.column_of(self, place: Place) -> Size {
  @margin + @strands[place.turn].spots[place.index].column
}

pub fn Page.pieces(self, row: Row) -> List<Piece> {
  spec shown = @strands[row.turn].turn.items

  // The pieces have just what was typed, and each point starts one in its own column.
  claim if row.from <= row.to <= shown.size {
    result.flat_map(piece => piece.text.bytes)
      == shown[row.from..row.to].flat_map(item => item.text().bytes)
  }

  claim every index in row.from..row.to {
    if shown[index] is :point(_) {
      any piece in result {
        piece.first == shown[index] and piece.column == @column_of(Place { turn: row.turn, index })
      }
    }
  }

  items = @strands[row.turn].turn.items[..]
  var pieces = List<Piece>(), end = 0, has_joined_emoji = false
  for index in row.from..row.to {
    invariant if row.from <= index <= shown.size {
      pieces.flat_map(piece => piece.text.bytes)
        == shown[row.from..index].flat_map(item => item.text().bytes)
    }

    column = @column_of(Place { turn: row.turn, index })
    item = items[index]
    padding = if index == row.from { 0 } else { column - end }

    // A joined emoji leaves columns to spare. Its run ends with its word, so that they come there
    // and not inside some later word.
    ends_run = has_joined_emoji and item.is_space()
    continues_run = pieces.last() is some(last)
      and padding == 0
      and item is :letter(_)
      and (item.is_accent() or (last.first is :letter(_) and not ends_run))
    if not continues_run {
      pieces.push(Piece { column, padding, first: item, text: "" })
      has_joined_emoji = false
    }

    if item.joins_emoji() { has_joined_emoji = true }
    pieces[pieces.size - 1].text.add(item.text())
    end = column + item.width()
  }

  pieces
}

pub fn Page.text(self) -> Text {
  var text = ""
  for at, row in @rows {
    if at > 0 and row.y > @rows[at - 1].y + 1 { text.add("\n") }
    var line = @label(row)
    for piece in @pieces(row) { line = unicode.pad_end(line, piece.column) + piece.text }
    text.add("{line.trim_end()}\n")
  }

  text
}

// Returns the index of the row that shows this place.
pub fn Page.row_of(self, place: Place) -> Size {
  @rows.find_last_where(row => row.turn == place.turn and row.from <= place.index)
    else panic("every turn has a row that starts at its first item")
}

// Returns the last place in a row that isn't to the right of `column`, or else the row's first.
pub fn Page.place_at(self, row_index: Size, column: Size) -> Place {
  row = @rows[row_index]

  // The place at the end of a row is shown on the next one, unless it ends the turn.
  last = if row.to == @strands[row.turn].next() { row.to } else { row.to - 1 }
  var place = Place { turn: row.turn, index: row.from }
  while place.index < last and @column_of(Place { ..place, index: place.index + 1 }) <= column {
    place.index += 1
  }

  // The cursor doesn't go between a letter and its accents, unless that's where the row starts.
  items = @strands[row.turn].turn.items[..]
  while place.index > row.from and items.get(place.index) is some(item) and item.is_accent() {
    place.index -= 1
  }

  place
}
