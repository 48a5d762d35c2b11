// What the screen shows. The view_*.tests files have what each key does.
import ./desk { Desk, frame_after, page_after, page_of, shop, status_of }
import ./document { Document }
import ./keys {
  Presses, backspace, choose_speaker, clear_answer, down, edit_list, end, escape, home, left,
  next_overlap, page_up, redo, rename, right, rule, set_width, show_counts, show_help, to_bottom,
  to_top, undo, up,
}
import ./page { Width }
import ./reader { expect_page_shows, split_at_column }
import ./report
import ./samples {
  random_conversation, random_transcript, transcript_of, with_random_rulings, without_ruling,
}
import ./transcript { Transcript }
import ./turn { Place, Point }

test "the screen follows the cursor through a long turn" {
  var desk = Desk.new(rows: 5)
  _ = desk.press("first {"word ".repeat(60)}last")
  expect page_of(desk.press("")).ends_with("last")
  expect desk.press(page_up).cursor == (16, 0)
  expect page_of(desk.press(to_top)).starts_with("1 INT: first")
  expect page_of(desk.press(to_bottom)).ends_with("last")
}

test "a resize rewraps the words, and a window that's too narrow says so" {
  var desk = Desk.new()
  expect page_of(desk.press("word ".repeat(10))).lines().size == 2
  desk.session.resize((70, 12))
  expect page_of(desk.press("")).lines().size == 1
  desk.session.resize((39, 12))
  expect desk.press("").text().contains("at least 40")
}

test "a long name is shortened in the margin" {
  expect page_after("a{rename}The second interviewer\r") == "1 The second in…: a"
}

test "long names that begin alike can be told apart" {
  expect page_after("a{rename}Research assistant 1\r\rb{rename}Research assistant 2\r")
    == "1 …h assistant 1: a\n2 …h assistant 2: b"
}

test "the screen and the export pad before a word that has punctuation after its ]" {
  var desk = Desk.new()
  expect page_of(desk.press("well [I don]'t know\r[no that is wrong]"))
    == "1 INT: well [I ···········don]'t know\n2 RES:      [no that is wrong]"
  expect desk.export()
    .starts_with("1 INT: well [I            don]'t know\n2 RES:      [no that is wrong]\n")
}

test "Ctrl-W rewraps the page, and leaves the words alone" {
  var desk = Desk.new(columns: 100)
  expect page_of(desk.press("{"word ".repeat(8)}{shop}")).lines().size == 2
  typed = copy desk.app.editor.transcript
  expect page_of(desk.press("{set_width}40\r")) == """
    1 INT: word word word word word word

      INT: word word to the [shop·····]
    2 RES:                  [oh really]

      INT: today
    """
  expect desk.press("{set_width}{each(39, 1001)}\r").text().contains("40 to 1000")
  expect desk.app.document() == Document { transcript: typed, width: 40 }
}

test "the help and the counts cover the page, and take no typing" {
  var desk = Desk.new(columns: 80, rows: 24)
  page_before = page_of(desk.press(shop))
  expect desk.press("{show_help}x").text().contains("LINKING OVERLAPS")
  expect page_of(desk.press(escape)) == page_before
  expect desk.press("{show_counts}x").text().contains("RES  INT       1")
  expect page_of(desk.press(escape)) == page_before
}

test "a narrow window keeps each count under its title" {
  rows = frame_after("{shop}{show_counts}").text().lines().map(row => Text(row))
  expect rows[1].starts_with("Who  Whom  Times") and rows[2].starts_with("RES  INT       1")
}

test "any window shows the counts row for row, and can be scrolled to their ends" (
  seed: u32,
  extra: u8,
) {
  transcript = random_conversation(seed, 40)
  counts = report.counts(Document { transcript })
  lines = counts.lines()
  var desk =
    Desk.new(Document { transcript }, columns: page.min_width + extra % 50, rows: 3 * lines.size)
  first = desk.press(show_counts).text()

  // The screen cuts a row off with an ellipsis, and may pad a wide letter that it cuts in two.
  var has_ended = List.filled(lines.size, false)
  for _ in 0..10 {
    screen = desk.press("").text()
    for at, row in screen.lines()[..lines.size] {
      shown = row.trim_suffix("…").trim()
      expect lines[at].contains(shown)
      if lines[at].is_empty() or (not shown.is_empty() and lines[at].ends_with(shown)) {
        has_ended[at] = true
      }
    }

    _ = desk.press(right)
  }

  expect not has_ended.has(false)
  expect desk.press(left.repeat(10)).text() == first
}

// The whole page, as a screen that's tall enough shows it.
fn whole_screen(document: Document, columns: Int) -> Text {
  var desk = Desk.new(document, columns: columns, rows: 3)
  _ = desk.press("")
  desk.session.resize((columns, desk.app.page.height() + 2))
  page_of(desk.press(""))
}

test "the screen shows every word as typed, and linked brackets above one another" (
  seed: u32,
  width: Width,
  columns: Width,
) {
  for transcript in [random_transcript(seed), random_conversation(seed, 150)] {
    for window in [columns, page.min_width + columns % 20] {
      screen = whole_screen(Document { transcript, width }, window)
      expect_page_shows(screen.replace("·", " "), transcript, min(width, window))
    }
  }
}

// A cell of the screen holds no more than 15 marks on its letter.
fn as_drawn(transcript: Transcript) -> Transcript {
  var drawn = copy transcript
  for at, turn in transcript.turns {
    var marks = 0, dropped = 0
    for index, item in turn.items {
      marks = if item.is_accent() or item.joins_emoji() { marks + 1 } else { 0 }
      if marks > 15 {
        drawn.remove(Place { turn: at, index: index - dropped })
        dropped += 1
      }
    }
  }

  drawn
}

test "it still does after each correction" (seed: u32, presses: Presses) {
  var desk =
    Desk.new(Document { transcript: random_conversation(seed, 30) }, columns: 44, rows: 150)
  for press in presses {
    screen = page_of(desk.press(press.keys))
    expect_page_shows(screen.replace("·", " "), as_drawn(desk.app.editor.transcript), 44)
  }
}

test "a short screen shows a part of the same page, with the cursor on its letter" (
  seed: u32,
  moves: Presses,
) {
  document = Document { transcript: random_conversation(seed, 100) }
  whole = whole_screen(document, 50).lines().map(row => Text(row))
  var desk = Desk.new(document, columns: 50, rows: 7)
  for move in moves {
    keys = [up, up, page_up, down, left, right, home, end, to_top]
    frame = desk.press(keys[Int(move) % keys.size])
    expect page_of(frame) == whole[desk.app.top_row..].first_items(5).join("\n").trim_end()

    cursor = desk.app.editor.cursor
    item = document.transcript.turns[cursor.turn].items.get(cursor.index) else continue
    if item.is_space() or item.joins_emoji() { continue }
    (column, row) = frame.cursor else panic("the cursor is hidden")
    (_, rest) = split_at_column(frame.text().lines()[row], column)

    // An accent belongs to the column before.
    expect rest.trim_prefix("\u{301}").starts_with(item.text())
  }
}

test "an accent is shown even if it has no letter to join" {
  typed = each("e[\u{301}x", "\u{301}x", "(0.5)\u{301}x")
  expect page_after(typed) == "1 INT: {typed}"
}

test "accents that the screen has no room for are still exported" {
  var desk = Desk.new()
  expect page_of(desk.press("e{"\u{301}".repeat(16)}")) == "1 INT: e{"\u{301}".repeat(15)}"
  expect desk.app.page.text() == "1 INT: e{"\u{301}".repeat(16)}\n"
}

test "Ctrl-L offers the list for editing, and Esc leaves it as it was" {
  var desk = Desk.new(columns: 80)
  expect desk.press(edit_list)
    .text()
    .contains("Listening words: mm hm hmm mhm uh huh oh ah yeah yep right okay ok")
  _ = desk.press(" ja{escape}")
  expect desk.app.document() == Document.new()
  expect desk.press("{edit_list}, Ja!\r{edit_list}").text().contains("okay ok Ja")
}

test "the list says who is listening, may be empty, and is undone in one step" {
  listened: List<Text> = [`RES (turn 2) listened to INT (turn 1). "mm" / "then"`]
  interrupted: List<Text> = [`RES (turn 2) interrupted INT (turn 1); RES gave way. "mm" / "then"`]
  var desk = Desk.new(columns: 80)
  expect desk.listed_after("so [then] we\r[mm]") == listened
  expect desk.press(show_counts).text().contains("Gave way  Listened")
  _ = desk.press(escape)
  expect desk.listed_after("{edit_list}{clear_answer}{each("", "ja")}\r") == interrupted
  expect desk.press(show_counts).text().contains("RES  INT       1")
  _ = desk.press(escape)

  // An answer that changes nothing isn't a step.
  expect desk.listed_after("{edit_list}\r{undo}") == listened
  expect desk.listed_after(redo) == interrupted
}

// Spells the ruling of each [ in order, with L for listening, N for not listening and - for none.
fn rulings_in(items: [Item]) -> Text {
  items
    .filter(item => item.is_opening())
    .map(item => match item {
      :point(Point { ruling: some(:listening), .. }) => "L"
      :point(Point { ruling: some(:not_listening), .. }) => "N"
      else => "-"
    })
    .join("")
}

fn rulings_after(keys: Str) -> Text {
  var desk = Desk.new()
  _ = desk.press(keys)
  rulings_in(desk.items())
}

test "each Ctrl-K moves a ruling on, and is a step to undo" {
  for presses, expected in ["--", "-L", "-N", "--", "-L"] {
    expect rulings_after("{shop}{rule.repeat(presses)}") == expected
    expect rulings_after("{shop}{rule.repeat(presses + 2)}{undo}{undo}") == expected
    expect rulings_after("{shop}{rule.repeat(presses)}{undo}{redo}") == expected
  }
}

test "Ctrl-K takes the [ just after the cursor, or else the last before it in this turn" {
  expect rulings_after("a [b] [c{home}{right.repeat(each(2, 3, 5))}{rule}") == "L-"
  expect rulings_after("a [b] [c{home}{right.repeat(each(6, 8))}{rule}") == "-L"

  keys = each("", "a [b{home}{right}", "a [b\rc]")
  expect frame_after(keys + rule).text().contains("no [ to rule on")
  expect rulings_after(keys + rule) == rulings_after(keys)
}

test "a ruling isn't passed on by a link, and goes when its [ is deleted" {
  expect rulings_after("a [b{rule}\r[c") == "L-"
  expect rulings_after("a [{rule}[b\r[c") == "L-"
  expect rulings_after("a [[{rule}b\r[c") == "L-"
  expect rulings_after("a [b\r[{rule}{backspace}[") == "--"

  // This links two brackets that were both waiting.
  expect rulings_after("a [b{rule}\r\t[c{rule}{rule}\t{home}[") == "LN"
}

test "a ruled [ looks different, even without colors, and takes no extra column" {
  var desk = Desk.new(), looks = List<Style>()
  plain = page_of(desk.press(shop))
  for _ in 0..3 {
    frame = desk.press(rule)
    expect page_of(frame) == plain
    run = frame.runs()[1].first_where(run => run.text == "[") else panic("it isn't drawn")
    looks.push_unique(Style { ..run.style, color: :usual })
  }

  expect looks.size == 3
}

test "a picked [ stays highlighted when it's ruled on, as do those that are linked to it" {
  expect ui.highlighted_text(frame_after("{shop}{home}[{rule}")).count("[") == 2
}

// Where the cursor is among the items of all the turns.
fn Desk.offset(self) -> Int {
  cursor = @app.editor.cursor
  @app.editor.transcript.turns[..cursor.turn].sum(turn => turn.items.size) + cursor.index
}

test "no correction moves a ruling, and no ruling or list changes the page" (
  seed: u32,
  presses: Presses,
) {
  transcript = random_conversation(seed, 30)
  var plain = Desk.new(Document { transcript }, columns: 44, rows: 20)
  var ruled =
    Desk.new(Document { transcript: with_random_rulings(transcript, seed) }, columns: 44, rows: 20)
  for press in presses {
    // Rulings are steps, so undo would take the two desks to different places.
    if press is :undo | :redo { continue }
    before = ruled.items()
    _ = ruled.press(press.keys)

    // The other desk gets a question that's dismissed, since any key ends a run of Up and Down.
    _ = plain.press(
      if press is :ruling | :listed_word { "{set_width}{escape}" } else { press.keys }
    )
    after = ruled.items()
    expect after.map(without_ruling) == plain.items()
    expect ruled.app.page.text() == plain.app.page.text()

    (was, now) = (rulings_in(before), rulings_in(after))
    passed = rulings_in(after[..ruled.offset()]).size
    if now.size > was.size {
      expect now == "{was[..passed - 1]}-{was[passed - 1..]}"
    } else if now.size < was.size {
      gone = if press is :escape {
        before.filter(item => item.is_opening()).find_where(item => not after.has(item)) else 0
      } else {
        passed
      }

      expect now == was[..gone] + was[gone + 1..]
    } else if press is not :ruling {
      expect now == was
    }
  }
}

test "a ruling replaces the tests for its speaker, even one who holds the floor" {
  var desk = Desk.new()
  expect desk.listed_after("I waited [two hours] there\r[oh no]{up}{end}{rule}")
    == [`INT (turn 1) listened to RES (turn 2) (ruled). "two hours" / "oh no"`]
  expect desk.listed_after("{to_bottom}{rule}")
    == [`RES (turn 2) listened to INT (turn 1) (ruled). "oh no" / "two hours"`]
}

test "a ruling holds in every overlap at its [, and leaves the other speaker to the tests" {
  var desk = Desk.new()
  _ = desk.press("we [went home] early\r[yeah]\r{choose_speaker}Obs\r")
  _ = desk.press("{up}{home}[{to_bottom}[time is up{up}{end}]{to_bottom}]")
  expect desk.listed_after(rule.repeat(2)) == [
    `RES (turn 2) listened to INT (turn 1). "yeah" / "went home"`,
    `Obs (turn 3) interrupted INT (turn 1); Obs gave way (ruled). "time is up" / "went home"`,
    `RES (turn 2) listened to Obs (turn 3) (ruled). "yeah" / "time is up"`,
  ]
  expect desk.listed_after(rule.repeat(2))[1..] == [
    `Obs (turn 3) listened to INT (turn 1) (ruled). "time is up" / "went home"`,
    `Obs (turn 3) listened to RES (turn 2) (ruled). "time is up" / "yeah"`,
  ]
}

test "an overlap with no linked ] is an estimate again if it's ruled not to be listening" {
  var desk = Desk.new()
  expect desk.listed_after("\tso [we went (0.5) down to the old clinic\r[uh huh{rule}{rule}") == [
    `INT (turn 2) interrupted RES (turn 1); INT gave way (estimate) (ruled). "uh huh" / "we went (0.5) down to the ..."`,
  ]
}

test "a ruling never creates an overlap" {
  var desk = Desk.new()
  keys = each("so [then]", "so [then]\r[(0.5)]")
  expect desk.listed_after(keys + rule.repeat(each(1, 2))).is_empty()
}

test "the trainer goes to an overlap and rules on it" {
  guessed = "INT (turn 2) interrupted RES (turn 1); INT gave way"
  listened = "INT (turn 2) listened to RES (turn 1)"
  quotes = `. "oh no" / "two hours"`
  var desk = Desk.new(columns: each(40, 80))
  expect desk.listed_after("\tI waited [two hours] there\r[oh no]") == [guessed + quotes]
  expect status_of(desk.press(to_top + next_overlap)) == "No ruling. {guessed}."
  expect desk.app.editor.cursor == Place { turn: 1, index: 0 }

  expect status_of(desk.press(rule)) == "Ruled listening. {listened}."
  expect desk.listed_after("") == ["{listened} (ruled){quotes}"]
  expect status_of(desk.press(rule)) == "Ruled not listening. {guessed}."
  expect desk.listed_after("") == ["{guessed} (ruled){quotes}"]
  expect status_of(desk.press(rule)) == "No ruling. {guessed}."
  expect desk.listed_after("") == [guessed + quotes]
  expect desk.listed_after(undo) == ["{guessed} (ruled){quotes}"]
  expect not desk.press("").text().contains("uling")
}

test "Ctrl-O visits each [ at which someone comes in, in the order of the turns, and goes round" {
  transcript = transcript_of([
    "A: so [1then]2 [3mm]4 [9",
    "B: [1no]2 I went to [3the]4 shop",
    "A: [5mm]6",
    "B: [5well]6 it [7was",
    "C: [5hush]6",
  ])
  var desk = Desk.new(Document { transcript }, columns: 80, rows: 24)
  for (turn, index) in [(0, 10), (1, 0), (3, 0), (4, 0), (0, 10)] {
    _ = desk.press(next_overlap)
    expect desk.app.editor.cursor == Place { turn, index }
  }

  expect status_of(desk.press("{next_overlap}{next_overlap}"))
    == "No ruling. A (turn 3) listened to B (turn 4). B (turn 4) and C (turn 5) started together; C gave way."
}

test "the status line says if there are no overlaps, or none at a ruled [" {
  var desk = Desk.new()
  frame = desk.press("so [then{next_overlap}")
  expect status_of(frame) == "There are no overlaps." and frame.cursor == (15, 0)
  expect status_of(desk.press(rule)) == "Ruled listening. No overlap is counted at this [."
}

test "the help names the keys for listening" {
  var desk = Desk.new(columns: 80, rows: 24)
  expect desk.press(show_help).text().contains(each("Ctrl-O", "Ctrl-K", "Ctrl-L"))
}

test "the help says that Ctrl-R can merge" {
  var desk = Desk.new(columns: each(40, 80), rows: 24)
  expect desk.press(show_help).text().contains("Ctrl-R  rename or merge a speaker")
}
