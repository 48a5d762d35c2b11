// Typing brackets, linking them, and removing those that are waiting.
import random
import extra/term_ui as ui
import ./app { App }
import ./desk { Desk, frame_after, page_after, page_of, shop, status_of }
import ./keys { choose_speaker, delete, down, end, escape, home, left, right, to_bottom, to_top }
import ./reader { overlaps_in }
import ./report
import ./turn { Place, text_of }

// Ranks every waiting bracket by how many turns away it is, and then by how much lies in between.
fn nearest_waiting(app: App) -> Place? {
  cursor = app.editor.cursor
  app.unlinked.map(bracket => bracket.place).min_by(place => {
    items = app.editor.transcript.turns[place.turn].items[..]
    from = if place.turn == cursor.turn {
      cursor.index
    } else if place.turn < cursor.turn {
      items.size
    } else {
      0
    }

    between = if place.index < from {
      items[place.index + 1..from]
    } else {
      items[from..place.index]
    }

    (
      (place.turn - cursor.turn).abs(),
      place.turn,
      between.count(item => not item.is_accent()),
      place.index,
    )
  })
}

test "brackets are linked as they're typed, and stay aligned through a correction" {
  expect page_after(shop) == "1 INT: to the [shop·····] today\n2 RES:        [oh really]"
  expect page_after("{shop}{to_top}back ")
    == "1 INT: back to the [shop·····] today\n2 RES:             [oh really]"
}

test "a bracket waits, highlighted, until another speaker's is typed" {
  frame = frame_after("a [b [c")
  expect ui.highlighted_text(frame).count("[") == 2
  expect frame.text().contains("Turn 1 has a [ waiting")
  expect ui.highlighted_text(frame_after(shop)).is_blank()
  expect page_after("a [b{escape}") == "1 INT: a b"
}

test "several waiting brackets are linked in order" {
  expect page_after("I [went] to the [shop]\r[no]")
    == "1 INT: I [went] to the [shop]\n2 RES:   [no··]"
  expect page_after("[a] b [c]\r[x]\r\t[y]") == "1 INT: [a] b [c]\n2 RES: [x]\n3 RES:       [y]"
}

test "a link is moved by deleting one bracket and typing it elsewhere" {
  expect page_after("a [b c\r[x{to_top}{right}{right}{delete}{right}{right}[")
    == "1 INT: a b [c\n2 RES:     [x"
}

test "a third speaker joins an overlap, from either end" {
  two = "a [b\r[x\r{choose_speaker}OBS\r"
  three = "1 INT: a [b\n2 RES:   [x\n3 OBS:   [y"
  expect page_after("{two}{to_top}{right}{right}[{to_bottom}[y") == three
  expect page_after("{two}[y{to_top}{right}{right}[") == three
}

test "a link that crosses another is refused" {
  frame = frame_after("[a] b\r[x]{to_top}{end}[{down}{home}y{left}[")
  expect frame.text().contains("come before itself")
  expect page_of(frame) == "1 INT:  [a] b[\n2 RES: y[x]"
}

test "splitting a turn inside an overlap doesn't change who gave way" {
  var desk = Desk.new()
  _ = desk.press("I was [going to say] something else\r[no no wait]")
  counts = report.counts(desk.app.document())
  _ = desk.press("{to_top}{right.repeat(each("I was [going", "I was [").size)}\r")
  expect report.counts(desk.app.document()) == counts
  expect overlaps_in(desk.export())
    == [`RES (turn 3) interrupted INT (turn 1); RES gave way. "no no wait" / "going to say"`]
}

test "Esc takes back the bracket that was just typed, and leaves the overlap before it" {
  var desk = Desk.new(columns: 80)
  expect status_of(desk.press("I [went] to the [{escape}")).starts_with("Turn 1 has a ] waiting")
  expect text_of(desk.items()) == "I [went] to the "
  expect desk.listed_after("\r[no]")
    == [`RES (turn 2) interrupted INT (turn 1); RES gave way. "no" / "went"`]
}

test "Esc lets go of a picked bracket, and only then removes one that's waiting" {
  var desk = Desk.new(columns: 80)
  _ = desk.press("a] [b\r[x")
  typed = copy desk.app.editor.transcript
  expect status_of(desk.press("{home}["))
    == "Type [ in another speaker's turn to link it here. Esc cancels."
  expect desk.app.editor.transcript == typed

  expect status_of(desk.press(escape)).starts_with("Turn 1 has a ] waiting")
  expect desk.app.editor.transcript == typed
  expect page_of(desk.press(escape)) == "1 INT: a [b\n2 RES:   [x"
}

test "in the cursor's turn Esc removes the nearest bracket, or in a tie the one before" {
  expect page_after("I [went] to the [shop]{escape}") == "1 INT: I [went] to the [shop"
  expect page_after("I [went] to the [shop]{home}{escape}") == "1 INT: I went] to the [shop]"
  expect page_after("[ab]{left}{left}{escape}") == "1 INT: ab]"

  // A pause is one thing, and so is a letter with its accent.
  between = each("(0.5)", "e\u{301}")
  expect page_after("[{between}b]{left}{left}{escape}") == "1 INT: {between}b]"
}

test "Esc removes the last bracket of an earlier turn, and the first of a later one" {
  expect page_after("I [went] to the [\rok{escape}") == "1 INT: I [went] to the\n2 RES: ok"
  expect page_after("ok\rI [went] to the [{to_top}{escape}") == "1 INT: ok\n2 RES: I went] to the ["
}

test "wherever the cursor is, the status line names the nearest waiting bracket, and Esc removes it" (
  seed: u32,
) {
  var rng = random.new(seed), desk = Desk.new(columns: 80)
  parts = ["[a", "]a", "[", "]", "a", " ", "(0.5)", "e\u{301}", "\r", "\r\t"]
  _ = desk.press(List.filled_by(20, _ => parts[rng.below(parts.size)]).join(""))
  if desk.app.editor.picked is not none { _ = desk.press(escape) }

  loop {
    status = status_of(desk.press(to_top + right.repeat(rng.below(25))))
    place = nearest_waiting(desk.app) else break
    var expected = copy desk.app.editor.transcript
    bracket = expected.point_at(place).edge.bracket
    expect status.starts_with("Turn {place.turn + 1} has a {bracket} waiting")

    expected.remove(place)
    _ = desk.press(escape)
    expect desk.app.editor.transcript == expected
  }
}
