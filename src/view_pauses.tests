// Noting pauses, by Ctrl-P or by typing them out.
import json
import ./desk { Desk, frame_after, page_after, page_of }
import ./document { Document }
import ./keys { backspace, delete, end, escape, home, left, paste, pause, right, to_top }
import ./turn { text_of }
import ./word_list { starting_words }

// A saved file in which INT has one turn, of these parts.
fn file_with(parts: Str) -> Text {
  head = `{"width":80,"listening_words":"` + starting_words + `","speakers":["INT","RES"],`
  json.pretty(head + `"turns":[{"speaker":"INT","parts":[` + parts + `]}]}`) + "\n"
}

// Returns what's saved after the text is typed, after it's pasted, and after it's read as words.
fn saved_three_ways(text: Str) -> List<Text> {
  var typed = Desk.new(), pasted = Desk.new()
  _ = typed.press(text)
  _ = pasted.press(paste(text))
  opened = Document.decode(file_with(`{"words":"` + text + `"}`))
  [typed.app.document().encode(), pasted.app.document().encode(), opened.encode()]
}

// How many pauses a reader would see in this text.
fn pauses_seen(text: Str) -> Int {
  text.split('(').list()[1..].count(rest => {
    (inside, some(_)) = rest.cut(')') else return false
    (_, some(tenths)) = inside.cut('.') else return false
    tenths.size == 1 and inside.to_float() is some(seconds) and 0.1 <= seconds <= 999.9
  })
}

test "Ctrl-P notes a pause in tenths of a second" {
  expect page_after("well{pause}5\ryes") == "1 INT: well (0.5) yes"
  expect page_after("well yes{left.repeat(4)}{pause}123\r") == "1 INT: well (12.3) yes"
  expect page_after("well{pause}5{escape}") == "1 INT: well"
}

test "a pause that's out of range is refused" {
  frame = frame_after("a{pause}{each("0", "10000", "-3", "0.5", "")}\r")
  expect page_of(frame) == "1 INT: a" and frame.text().contains("A pause is 1 to 9999")
}

test "a pause that's typed out is one thing, and other parentheses are words" {
  expect page_after("a{each("(0.5)", "(.5)", "(999.9)")}{backspace}") == "1 INT: a"
  typed = each("(.)", "(5)", "(0.0)", "(0.55)", "(1000.0)", "(1.2.3)", "0.5)", "((laughs))")
  expect page_after("{typed}{backspace})") == "1 INT: {typed}"
}

test "a pause that was mistyped and corrected counts as a pause" {
  var desk = Desk.new()
  _ = desk.press("I [was] (0.55){left}{backspace}{end} yes\r[no] listen")
  expect desk.export().contains("INT gave way")
}

test "the cursor keeps its place when letters become a pause" {
  expect page_after("a (){left}.5! b") == "1 INT: a (0.5)! b"
  expect page_after("a 0.5) b{home}{right}{right}(!") == "1 INT: a (0.5)! b"

  (move, expected) = each((left, "a (0.5) !b"), (home, "!a (0.5) b"))
  var desk = Desk.new()
  _ = desk.press("a (0[.5) b{move}{escape}")
  expect page_of(desk.press("!")) == "1 INT: {expected}"
}

test "the digits and dots beside a pause stay as they were" {
  for saved in saved_three_ways("in 1999(0.5) it was 2.5 miles.(1.2)") {
    expect saved
      == file_with(`{"words":"in 1999"},{"pause":5},{"words":" it was 2.5 miles."},{"pause":12}`)
  }
}

test "whatever stands around letters that become a pause stays as it was" (choices: List<u8>) {
  // None of these can spell a pause, even together, since no ( is followed by a number.
  others = ["7", "0", ".", ")", "(x", "2.5", " ", "é", "(())"]
  pauses = [("(0.5)", "(0.5)"), ("(.5)", "(0.5)"), ("(999.9)", "(999.9)"), ("((1.2))", "((1.2))")]
  var text = "", shown = "", count = 0
  for choice in choices.first_items(20) {
    other = others[choice % others.size]
    (typed, written) = pauses.get(choice / others.size % 12) else (other, other)
    text.add(typed)
    shown.add(written)
    if typed != other { count += 1 }
  }

  for saved in saved_three_ways(text) {
    expect saved.count(`"pause"`) == count
    expect text_of(Document.decode(saved).transcript.turns[0].items) == shown
  }
}

test "whatever reads as a pause is one, after any edit anywhere" {
  key = each("(", ")", ".", "5", backspace, delete, escape, paste("0.5"))
  for steps in 0..42 {
    var desk = Desk.new()
    _ = desk.press("(0[.5) () (0.55) (12) 1.5) (2.5 (0.\r\t5){to_top}{right.repeat(steps)}{key}")
    for turn in desk.app.editor.transcript.turns {
      expect pauses_seen(text_of(turn.items)) == turn.items.count(item => item is :pause(_))
    }
  }
}
