// Typing and correcting words, moving the cursor, pasting and undo.
import ./desk { Desk, frame_after, page_after, page_of, shop }
import ./document { Document }
import ./keys {
  Press, backspace, delete, down, end, home, left, paste, redo, rename, right, to_top, undo, up,
}
import ./page
import ./transcript { Transcript }

test "words are typed and corrected at the cursor" {
  expect page_after("so tel{backspace}ll mee{left}{left}{delete}{right}?") == "1 INT: so tell me?"
  expect page_after("{backspace}{delete}{left}{right}a") == "1 INT: a"
}

test "a letter and its accent are passed and deleted together" {
  expect frame_after("e\u{301}x{left}{left}").cursor == (7, 0)
  expect page_after("ae\u{301}{backspace}") == "1 INT: a"
}

test "a character that would reorder the screen is refused" {
  expect frame_after("a\u{202e}").text().contains("Control characters")
  expect page_after("a\u{202e}b") == "1 INT: ab"
}

test "Up and Down keep their column across a shorter row" {
  var desk = Desk.new()
  expect desk.press("{"a".repeat(30)} {"b".repeat(10)} {"c".repeat(30)}").cursor == (37, 2)
  expect desk.press(up).cursor == (17, 1)
  expect desk.press(up).cursor == (37, 0)
  expect desk.press("{up}{home}{down}").cursor == (7, 1)
  expect desk.press("{down}{down}{end}").cursor == (37, 2)
}

test "Down gets past an emoji at the margin of text that has no spaces" {
  text = "{"話".repeat(16)}❤\u{fe0f}{"話".repeat(20)}"
  expect frame_after("{text}{to_top}{down}{down}").cursor == (7, 2)
}

test "End doesn't stop between a letter and its accent where a long word is broken" {
  var desk = Desk.new()
  _ = desk.press("{"e\u{301}".repeat(40)}{up}{end}")
  expect desk.app.editor.cursor.index == 64
}

test "Down and Up visit every row, and Home and End stay on it" (choices: List<u8>) {
  parts = [" ", "話".repeat(8), "\u{301}", "\u{200b}", "❤\u{fe0f}".repeat(9), "(0.5)", "[", "\r"]
  text = choices.first_items(60).map(choice => parts[choice % parts.size]).join("")
  var desk = Desk.new()
  _ = desk.press(text)
  last = desk.app.page.rows.size - 1
  _ = desk.press("{up.repeat(last)}{home}")
  for step in 0..=2 * last {
    for keys in ["", end, home] {
      _ = desk.press(keys)
      expect desk.app.page.row_of(desk.app.editor.cursor) == min(step, 2 * last - step)
    }

    _ = desk.press(if step < last { down } else { up })
  }
}

test "a paste is typed whole or not at all" {
  expect page_after(paste("a\t[b\r\n[c")) == "1 INT: a [b\n2 RES:   [c"
  expect page_after("a" + paste("b\x07c")) == "1 INT: a"
}

test "a paste does what typing its text would" {
  text = "so (0.5) [then] ((laughs))\r[no] x"
  var typed = Desk.new(), pasted = Desk.new()
  _ = typed.press("ab{left}{text}")
  _ = pasted.press("ab{left}{paste(text)}")
  expect pasted.app.editor == typed.app.editor
}

test "undo takes back a run of letters or a link at a time, and redo restores it" {
  expect page_after("one two{undo}") == "1 INT: one"
  expect page_after("one two{undo.repeat(5)}{redo}!") == "1 INT: one!"
  expect page_after("{shop}{backspace}{undo}") == page_after(shop)
  expect page_after("a{rename}Al\r{undo}") == "1 INT: a"
  expect page_after("one{undo}two{redo}") == "1 INT: two"
}

test "undo goes back 1,000 steps" {
  var desk = Desk.new()
  _ = desk.press("{"1".repeat(1002)}{undo.repeat(1002)}")
  expect page_of(desk.press("")) == "1 INT: 11"
}

test "Ctrl-Z leaves an answer alone, and undoes it once it's been given" {
  expect page_after("hello{rename}An{undo}n\r") == "1 Ann: hello"
  expect page_after("hello{rename}An{undo}n\r{undo}") == "1 INT: hello"
}

test "Ctrl-Z does nothing in whatever a key opens over the page" {
  opener = "{Char(u8(each(1..=26)))}"
  var desk = Desk.new(), undisturbed = Desk.new()
  _ = desk.press(shop + opener)
  _ = undisturbed.press(shop + opener)
  if desk.app.is_editing() { return }

  for keys in ["", "4", down, left, "5", right, "\r"] {
    (frame, expected) = (desk.press(undo + keys), undisturbed.press(keys))
    expect frame.text() == expected.text() and frame.cursor == expected.cursor
    expect desk.app.prompt == undisturbed.app.prompt and desk.app.editor == undisturbed.app.editor
  }
}

test "whatever is typed, the cursor is on screen and a refusal changes nothing" (
  presses: List<Press>,
) {
  var desk = Desk.new(rows: 6)
  _ = desk.press("{shop}\rand [then]\r[so]")
  for press in presses.first_items(40) {
    before = copy desk.app.editor
    frame = desk.press(press.keys)
    editor = desk.app.editor
    expect editor.transcript.has(editor.cursor)
    expect frame.cursor is some((column, row)) and 0 <= column < 40 and 0 <= row < 4
    expect desk.app.page.text() == page.Page.new(editor.transcript, 40).text()
    expect desk.app.unlinked == editor.transcript.unlinked()
    has_merged = press is :rename_first | :rename_third and desk.app.notice.contains(" is now ")
    expect desk.app.notice.is_empty() or has_merged or editor == before
    expect Document.decode(desk.app.document().encode()).encode() == desk.app.document().encode()
  }

  // A typed pause is five steps, so there can be more than 200.
  _ = desk.press(undo.repeat(300))
  expect desk.app.editor.transcript == Transcript.new()
  expect desk.app.document() == Document.new()
}
