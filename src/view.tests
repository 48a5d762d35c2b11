// What the screen shows. The view_*.tests files have what each key does.
import ./desk { Desk, frame_after, page_after, page_of, shop }
import ./document { Document }
import ./keys {
  Presses, down, end, escape, f1, home, left, page_up, rename, right, set_width, show_counts,
  show_help, to_bottom, to_top, up,
}
import ./page { Width }
import ./reader { expect_page_shows, section, split_at_column }
import ./report
import ./samples { random_conversation, random_transcript }
import ./transcript { Transcript }
import ./turn { Place }

// The whole page, as a screen that's tall enough shows it.
fn whole_screen(document: Document, columns: Int) -> Text {
  var desk = Desk.new(document, columns: columns, rows: 3)
  _ = desk.press("")
  desk.session.resize((columns, desk.app.page.height() + 2))
  page_of(desk.press(""))
}

// A cell of the screen holds no more than 15 marks on its letter.
fn as_drawn(transcript: Transcript) -> Transcript {
  var drawn = copy transcript
  for at, turn in transcript.turns {
    var marks = 0, dropped = 0
    for index, item in turn.items {
      marks = if item.is_accent() or item.joins_emoji() { marks + 1 } else { 0 }
      if marks > 15 {
        drawn.remove(Place { turn: at, index: index - dropped })
        dropped += 1
      }
    }
  }

  drawn
}

test "the screen follows the cursor through a long turn" {
  var desk = Desk.new(rows: 5)
  _ = desk.press("first {"word ".repeat(60)}last")
  expect page_of(desk.press("")).ends_with("last")
  expect desk.press(page_up).cursor == (16, 0)
  expect page_of(desk.press(to_top)).starts_with("1 INT: first")
  expect page_of(desk.press(to_bottom)).ends_with("last")
}

test "a resize rewraps the words, and a window that's too narrow says so" {
  var desk = Desk.new()
  expect page_of(desk.press("word ".repeat(10))).lines().size == 2
  desk.session.resize((70, 12))
  expect page_of(desk.press("")).lines().size == 1
  desk.session.resize((39, 12))
  expect desk.press("").text().contains("at least 40")
}

test "Ctrl-W rewraps the page, and leaves the words alone" {
  var desk = Desk.new(columns: 100)
  expect page_of(desk.press("{"word ".repeat(8)}{shop}")).lines().size == 2
  typed = copy desk.app.editor.transcript
  expect page_of(desk.press("{set_width}40\r")) == """
    1 INT: word word word word word word

      INT: word word to the [shop·····]
    2 RES:                  [oh really]

      INT: today
    """
  expect desk.press("{set_width}{each(39, 1001)}\r").text().contains("40 to 1000")
  expect desk.app.document() == Document { transcript: typed, width: 40 }
}

test "a long name is shortened in the margin" {
  expect page_after("a{rename}The second interviewer\r") == "1 The second in…: a"
}

test "long names that begin alike can be told apart" {
  expect page_after("a{rename}Research assistant 1\r\rb{rename}Research assistant 2\r")
    == "1 …h assistant 1: a\n2 …h assistant 2: b"
}

test "long names that begin and end alike are numbered in the margin, and whole in the counts" {
  (first, second) =
    ("Research assistant A from the night shift", "Research assistant B from the night shift")
  var desk = Desk.new()
  _ = desk.press("a\rb{up}{rename}{first}\r{down}{rename}{second}\r")
  expect desk.export().starts_with("1 Research a… #1: a\n2 Research a… #2: b\n")
  expect section(desk.export(), "BY SPEAKER")[1..].map(row => Text(row.cut_text("  ").0))
    == [first, second]
}

test "the screen and the export pad before a word that has punctuation after its ]" {
  var desk = Desk.new()
  expect page_of(desk.press("well [I don]'t know\r[no that is wrong]"))
    == "1 INT: well [I ···········don]'t know\n2 RES:      [no that is wrong]"
  expect desk.export()
    .starts_with("1 INT: well [I            don]'t know\n2 RES:      [no that is wrong]\n")
}

test "an accent is shown even if it has no letter to join" {
  typed = each("e[\u{301}x", "\u{301}x", "(0.5)\u{301}x")
  expect page_after(typed) == "1 INT: {typed}"
}

test "accents that the screen has no room for are still exported" {
  var desk = Desk.new()
  expect page_of(desk.press("e{"\u{301}".repeat(16)}")) == "1 INT: e{"\u{301}".repeat(15)}"
  expect desk.app.page.text() == "1 INT: e{"\u{301}".repeat(16)}\n"
}

test "the screen shows every word as typed, and linked brackets above one another" (
  seed: u32,
  width: Width,
  columns: Width,
) {
  for transcript in [random_transcript(seed), random_conversation(seed, 150)] {
    for window in [columns, page.min_width + columns % 20] {
      screen = whole_screen(Document { transcript, width }, window)
      expect_page_shows(screen.replace("·", " "), transcript, min(width, window))
    }
  }
}

test "the screen shows every word as typed, and aligned, after each correction" (
  seed: u32,
  presses: Presses,
) {
  var desk =
    Desk.new(Document { transcript: random_conversation(seed, 30) }, columns: 44, rows: 150)
  for press in presses {
    screen = page_of(desk.press(press.keys))
    expect_page_shows(screen.replace("·", " "), as_drawn(desk.app.editor.transcript), 44)
  }
}

test "a short screen shows a part of the same page, with the cursor on its letter" (
  seed: u32,
  moves: Presses,
) {
  document = Document { transcript: random_conversation(seed, 100) }
  whole = whole_screen(document, 50).lines().map(row => Text(row))
  var desk = Desk.new(document, columns: 50, rows: 7)
  for move in moves {
    keys = [up, up, page_up, down, left, right, home, end, to_top]
    frame = desk.press(keys[Int(move) % keys.size])
    expect page_of(frame) == whole[desk.app.top_row..].first_items(5).join("\n").trim_end()

    cursor = desk.app.editor.cursor
    item = document.transcript.turns[cursor.turn].items.get(cursor.index) else continue
    if item.is_space() or item.joins_emoji() { continue }
    (column, row) = frame.cursor else panic("the cursor is hidden")
    (_, rest) = split_at_column(frame.text().lines()[row], column)

    // An accent belongs to the column before.
    expect rest.trim_prefix("\u{301}").starts_with(item.text())
  }
}

test "the help and the counts cover the page, and take no typing" {
  var desk = Desk.new(columns: 80, rows: 24)
  page_before = page_of(desk.press(shop))
  expect desk.press("{show_help}x").text().contains("LINKING OVERLAPS")
  expect page_of(desk.press(escape)) == page_before
  expect desk.press("{show_counts}x").text().contains("RES  INT       1")
  expect page_of(desk.press(escape)) == page_before
}

test "F1 shows the help, and Esc goes back to the page" {
  var desk = Desk.new()
  expect desk.press("hi{f1}").text().contains("LINKING OVERLAPS")
  expect page_of(desk.press(escape)) == "1 INT: hi"
}

test "the help names the keys for listening" {
  var desk = Desk.new(columns: 80, rows: 24)
  expect desk.press(show_help).text().contains(each("Ctrl-O", "Ctrl-K", "Ctrl-L"))
}

test "the help says that Ctrl-R can merge" {
  var desk = Desk.new(columns: each(40, 80), rows: 24)
  expect desk.press(show_help).text().contains("Ctrl-R  rename or merge a speaker")
}

test "a narrow window keeps each count under its title" {
  rows = frame_after("{shop}{show_counts}").text().lines().map(row => Text(row))
  expect rows[1].starts_with("Who  Whom  Times") and rows[2].starts_with("RES  INT       1")
}

test "any window shows the counts row for row, and can be scrolled to their ends" (
  seed: u32,
  extra: u8,
) {
  transcript = random_conversation(seed, 40)
  counts = report.counts(Document { transcript })
  lines = counts.lines()
  var desk =
    Desk.new(Document { transcript }, columns: page.min_width + extra % 50, rows: 3 * lines.size)
  first = desk.press(show_counts).text()

  // The screen cuts a row off with an ellipsis, and may pad a wide letter that it cuts in two.
  var has_ended = List.filled(lines.size, false)
  for _ in 0..10 {
    screen = desk.press("").text()
    for at, row in screen.lines()[..lines.size] {
      shown = row.trim_suffix("…").trim()
      expect lines[at].contains(shown)
      if lines[at].is_empty() or (not shown.is_empty() and lines[at].ends_with(shown)) {
        has_ended[at] = true
      }
    }

    _ = desk.press(right)
  }

  expect not has_ended.has(false)
  expect desk.press(left.repeat(10)).text() == first
}
