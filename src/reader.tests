// Reads a page or an export back as a person would, from its text alone.
import unicode
import ./transcript { Transcript }
import ./turn { Bracket, Item, text_of }

// A bracket is at a column of a group of rows, and blank rows divide the groups.
data Position { group: Int, column: Int }

// What a reader finds for one turn. `groups` has the group of each row.
data Reading {
  name: Text,
  rows: List<Text> = [],
  groups: List<Int> = [],
  brackets: List<Position> = [],
}

pub fn split_at_column(row: Str, column: Int) -> (Text, Text) {
  var left = "", right = ""
  for char in row.chars {
    if right.is_empty() and unicode.display_width(left) < column {
      left.push_char(char)
    } else {
      right.push_char(char)
    }
  }

  (left, right)
}

// A row with a number starts that turn. Any other continues its speaker's latest turn, and one with
// no name has the speaker of the row above.
fn read_turns(text: Str, number_columns: Int, margin: Int) -> Map<Int, Reading> {
  var turns = Map<Int, Reading>(), latest = Map<Text, Int>(), group = 0, name = ""
  for row in text.lines() {
    if row.is_blank() {
      group += 1
      continue
    }

    (label, words) = split_at_column(row, margin)
    if not label.is_blank() {
      name = label[number_columns + 1..].trim_end().trim_suffix(":")
    }

    if label[..number_columns].trim().to_int() is some(number) {
      expect not turns.has(number - 1) and (latest.get(name) else -1) < number - 1
      latest[name] = number - 1
    }

    edit reading = turns.get_or_insert(latest[name], Reading { name })
    reading.rows.push(words)
    reading.groups.push(group)
    for at, byte in words.bytes {
      if byte is '[' | ']' {
        reading.brackets.push(Position { group, column: unicode.display_width(words[..at]) })
      }
    }
  }

  turns
}

// Each word has to be there whole, unless it has a bracket or no line could hold it. Even then it
// mustn't run into the next.
fn expect_words(printed: Str, typed: Str, line_columns: Int) {
  var parts = printed.words().list().reversed()
  for word in typed.words() {
    var found: Text = parts.pop() else ""
    columns = word.char_list().sum(char => unicode.char_width(char))
    if word.has('[') or word.has(']') or columns >= line_columns {
      while found.size < word.size and parts.pop() is some(part) { found.add(part) }
    }

    // The columns that a joined emoji doesn't use come before a pause in its word.
    while found.size < word.size and found.contains("🏽") and parts.pop() is some(part) {
      expect part.starts_with("(")
      found.add(part)
    }

    expect found == word
  }

  expect parts.is_empty()
}

// The items on each side of the one at `index`, as far as the nearest that `is_end` accepts.
fn around(items: [Item], index: Size, is_end: fn(Item) -> Bool) -> (List<Item>, List<Item>) {
  start = (items[..index].find_last_where(is_end) else -1) + 1
  rest = items[index + 1..]
  (items[start..index], rest[..rest.find_where(is_end) else rest.size])
}

// The columns that it takes to stack the words of these linked brackets, with a space after them.
fn columns_to_stack(transcript: Transcript, linked: [Bracket]) -> Int {
  var left = 0, right = 0
  for bracket in linked {
    items = transcript.turns[bracket.place.turn].items[..]
    (before, after) = around(items, bracket.place.index, item => item.is_space())
    left = max(left, before.sum(item => item.width()))
    right = max(right, after.sum(item => item.width()))
  }

  left + "] ".size + right
}

// If the bracket at `index` is its word's only one, and has letters of it on both sides, the word
// has to be in one piece. `printed` has what a reader finds before and after that bracket.
fn expect_whole_word(items: [Item], index: Size, printed: (Str, Str)) {
  (before, after) = around(items, index, item => item.is_space() or item is :pause(_))

  // The columns that a joined emoji doesn't use come before a bracket in its word.
  if (before + after).any(item => item is :point(_) or item.joins_emoji()) { return }
  if before.any(item => item.is_speech()) and after.any(item => item.is_speech()) {
    expect printed.0.ends_with(text_of(before)) and printed.1.starts_with(text_of(after))
  }
}

// Expects `text` to show every turn as it was typed, with linked brackets above one another.
pub fn expect_page_shows(text: Str, transcript: Transcript, width: Int) {
  expect text.lines().all(row => unicode.display_width(row) <= width)

  names = transcript.speakers.map(name => unicode.truncate(name, 14))
  number_columns = "{transcript.turns.size}".size
  margin = number_columns + (names.map(name => unicode.display_width(name)).max() else 0) + 3
  readings = read_turns(text, number_columns, margin)
  expect readings.size == transcript.turns.size

  brackets = transcript.brackets()
  var anchors = Map<Int, Position>()
  for at, turn in transcript.turns {
    reading = readings[at]
    expect reading.name == names[turn.speaker]
    printed = reading.rows.join(" ")
    expect_words(printed, text_of(turn.items), width - margin)

    between_brackets = printed.replace("]", "[").split('[').map(part => Text(part))
    for nth, moment in turn.items.filter_map(item => item.moment()) {
      if columns_to_stack(transcript, brackets[moment]) <= width - margin {
        index = turn.items.find_where(item => item.moment() == moment) else panic("it's from here")
        expect_whole_word(turn.items, index, (between_brackets[nth], between_brackets[nth + 1]))
      }

      position = reading.brackets[nth]
      expect anchors.get_or_insert(moment, position) == position

      // A group with a link has one row for each turn, so there's no doubt what's read together.
      if brackets[moment].size > 1 {
        expect reading.groups.count(group => group == position.group) == 1
      }
    }
  }
}

// The lines under a heading of an export.
pub fn section(export: Str, heading: Str) -> List<Text> {
  body = export.cut_text("\n\n{heading}\n").1 else ""
  body.cut_text("\n\n").0.lines().map(line => Text(line))
}

// An export's list of overlaps, which has to be the last thing in it.
pub fn overlaps_in(export: Str) -> List<Text> {
  lines = section(export, "OVERLAPS")
  if export.contains("\nOVERLAPS\n") { expect export.ends_with("OVERLAPS\n{lines.join("\n")}\n") }
  lines
}
