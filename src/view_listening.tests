// Editing the listening words, going from overlap to overlap, and ruling on them.
import extra/term_ui as ui
import extra/tui { Style }
import ./desk { Desk, frame_after, page_of, shop, status_of }
import ./document { Document }
import ./keys {
  Presses, backspace, choose_speaker, clear_answer, edit_list, end, escape, home, next_overlap,
  redo, right, rule, set_width, show_counts, to_bottom, to_top, undo, up,
}
import ./samples { random_conversation, transcript_of, with_random_rulings, without_ruling }
import ./turn { Item, Place, Point }

// Spells the ruling of each [ in order, with L for listening, N for not listening and - for none.
fn rulings_in(items: [Item]) -> Text {
  items
    .filter(item => item.is_opening())
    .map(item => match item {
      :point(Point { ruling: some(:listening), .. }) => "L"
      :point(Point { ruling: some(:not_listening), .. }) => "N"
      else => "-"
    })
    .join("")
}

fn rulings_after(keys: Str) -> Text {
  var desk = Desk.new()
  _ = desk.press(keys)
  rulings_in(desk.items())
}

// Where the cursor is among the items of all the turns.
fn Desk.offset(self) -> Int {
  cursor = @app.editor.cursor
  @app.editor.transcript.turns[..cursor.turn].sum(turn => turn.items.size) + cursor.index
}

test "Ctrl-L offers the list for editing, and Esc leaves it as it was" {
  var desk = Desk.new(columns: 80)
  expect desk.press(edit_list)
    .text()
    .contains("Listening words: mm hm hmm mhm uh huh oh ah yeah yep right okay ok")
  _ = desk.press(" ja{escape}")
  expect desk.app.document() == Document.new()
  expect desk.press("{edit_list}, Ja!\r{edit_list}").text().contains("okay ok Ja")
}

test "the list says who is listening, may be empty, and is undone in one step" {
  listened: List<Text> = [`RES (turn 2) listened to INT (turn 1). "mm" / "then"`]
  interrupted: List<Text> = [`RES (turn 2) interrupted INT (turn 1); RES gave way. "mm" / "then"`]
  var desk = Desk.new(columns: 80)
  expect desk.listed_after("so [then] we\r[mm]") == listened
  expect desk.press(show_counts).text().contains("Gave way  Listened")
  _ = desk.press(escape)
  expect desk.listed_after("{edit_list}{clear_answer}{each("", "ja")}\r") == interrupted
  expect desk.press(show_counts).text().contains("RES  INT       1")
  _ = desk.press(escape)

  // An answer that changes nothing isn't a step.
  expect desk.listed_after("{edit_list}\r{undo}") == listened
  expect desk.listed_after(redo) == interrupted
}

test "Ctrl-O visits each [ at which someone comes in, in the order of the turns, and goes round" {
  transcript = transcript_of([
    "A: so [1then]2 [3mm]4 [9",
    "B: [1no]2 I went to [3the]4 shop",
    "A: [5mm]6",
    "B: [5well]6 it [7was",
    "C: [5hush]6",
  ])
  var desk = Desk.new(Document { transcript }, columns: 80, rows: 24)
  for (turn, index) in [(0, 10), (1, 0), (3, 0), (4, 0), (0, 10)] {
    _ = desk.press(next_overlap)
    expect desk.app.editor.cursor == Place { turn, index }
  }

  expect status_of(desk.press("{next_overlap}{next_overlap}"))
    == "No ruling. A (turn 3) listened to B (turn 4). B (turn 4) and C (turn 5) started together; C gave way."
}

test "the status line says if there are no overlaps, or none at a ruled [" {
  var desk = Desk.new()
  frame = desk.press("so [then{next_overlap}")
  expect status_of(frame) == "There are no overlaps." and frame.cursor == (15, 0)
  expect status_of(desk.press(rule)) == "Ruled listening. No overlap is counted at this [."
}

test "the trainer goes to an overlap and rules on it" {
  guessed = "INT (turn 2) interrupted RES (turn 1); INT gave way"
  listened = "INT (turn 2) listened to RES (turn 1)"
  quotes = `. "oh no" / "two hours"`
  var desk = Desk.new(columns: each(40, 80))
  expect desk.listed_after("\tI waited [two hours] there\r[oh no]") == [guessed + quotes]
  expect status_of(desk.press(to_top + next_overlap)) == "No ruling. {guessed}."
  expect desk.app.editor.cursor == Place { turn: 1, index: 0 }

  expect status_of(desk.press(rule)) == "Ruled listening. {listened}."
  expect desk.listed_after("") == ["{listened} (ruled){quotes}"]
  expect status_of(desk.press(rule)) == "Ruled not listening. {guessed}."
  expect desk.listed_after("") == ["{guessed} (ruled){quotes}"]
  expect status_of(desk.press(rule)) == "No ruling. {guessed}."
  expect desk.listed_after("") == [guessed + quotes]
  expect desk.listed_after(undo) == ["{guessed} (ruled){quotes}"]
  expect not desk.press("").text().contains("uling")
}

test "each Ctrl-K moves a ruling on, and is a step to undo" {
  for presses, expected in ["--", "-L", "-N", "--", "-L"] {
    expect rulings_after("{shop}{rule.repeat(presses)}") == expected
    expect rulings_after("{shop}{rule.repeat(presses + 2)}{undo}{undo}") == expected
    expect rulings_after("{shop}{rule.repeat(presses)}{undo}{redo}") == expected
  }
}

test "Ctrl-K takes the [ just after the cursor, or else the last before it in this turn" {
  expect rulings_after("a [b] [c{home}{right.repeat(each(2, 3, 5))}{rule}") == "L-"
  expect rulings_after("a [b] [c{home}{right.repeat(each(6, 8))}{rule}") == "-L"

  keys = each("", "a [b{home}{right}", "a [b\rc]")
  expect frame_after(keys + rule).text().contains("no [ to rule on")
  expect rulings_after(keys + rule) == rulings_after(keys)
}

test "a ruling isn't passed on by a link, and goes when its [ is deleted" {
  expect rulings_after("a [b{rule}\r[c") == "L-"
  expect rulings_after("a [{rule}[b\r[c") == "L-"
  expect rulings_after("a [[{rule}b\r[c") == "L-"
  expect rulings_after("a [b\r[{rule}{backspace}[") == "--"

  // This links two brackets that were both waiting.
  expect rulings_after("a [b{rule}\r\t[c{rule}{rule}\t{home}[") == "LN"
}

test "a ruled [ looks different, even without colors, and takes no extra column" {
  var desk = Desk.new(), looks = List<Style>()
  plain = page_of(desk.press(shop))
  for _ in 0..3 {
    frame = desk.press(rule)
    expect page_of(frame) == plain
    run = frame.runs()[1].first_where(run => run.text == "[") else panic("it isn't drawn")
    looks.push_unique(Style { ..run.style, color: :usual })
  }

  expect looks.size == 3
}

test "a picked [ stays highlighted when it's ruled on, as do those that are linked to it" {
  expect ui.highlighted_text(frame_after("{shop}{home}[{rule}")).count("[") == 2
}

test "a ruling replaces the guess for its speaker, even one who holds the floor" {
  var desk = Desk.new()
  expect desk.listed_after("I waited [two hours] there\r[oh no]{up}{end}{rule}")
    == [`INT (turn 1) listened to RES (turn 2) (ruled). "two hours" / "oh no"`]
  expect desk.listed_after("{to_bottom}{rule}")
    == [`RES (turn 2) listened to INT (turn 1) (ruled). "oh no" / "two hours"`]
}

test "a ruling holds in every overlap at its [, and leaves the other speaker to the guess" {
  var desk = Desk.new()
  _ = desk.press("we [went home] early\r[yeah]\r{choose_speaker}Obs\r")
  _ = desk.press("{up}{home}[{to_bottom}[time is up{up}{end}]{to_bottom}]")
  expect desk.listed_after(rule.repeat(2)) == [
    `RES (turn 2) listened to INT (turn 1). "yeah" / "went home"`,
    `Obs (turn 3) interrupted INT (turn 1); Obs gave way (ruled). "time is up" / "went home"`,
    `RES (turn 2) listened to Obs (turn 3) (ruled). "yeah" / "time is up"`,
  ]
  expect desk.listed_after(rule.repeat(2))[1..] == [
    `Obs (turn 3) listened to INT (turn 1) (ruled). "time is up" / "went home"`,
    `Obs (turn 3) listened to RES (turn 2) (ruled). "time is up" / "yeah"`,
  ]
}

test "an overlap with no linked ] is an estimate again if it's ruled not to be listening" {
  var desk = Desk.new()
  expect desk.listed_after("\tso [we went (0.5) down to the old clinic\r[uh huh{rule}{rule}") == [
    `INT (turn 2) interrupted RES (turn 1); INT gave way (estimate) (ruled). "uh huh" / "we went (0.5) down to the ..."`,
  ]
}

test "a ruling never creates an overlap" {
  var desk = Desk.new()
  keys = each("so [then]", "so [then]\r[(0.5)]")
  expect desk.listed_after(keys + rule.repeat(each(1, 2))).is_empty()
}

test "no correction moves a ruling, and no ruling or list changes the page" (
  seed: u32,
  presses: Presses,
) {
  transcript = random_conversation(seed, 30)
  var plain = Desk.new(Document { transcript }, columns: 44, rows: 20)
  var ruled =
    Desk.new(Document { transcript: with_random_rulings(transcript, seed) }, columns: 44, rows: 20)
  for press in presses {
    // Rulings are steps, so undo would take the two desks to different places.
    if press is :undo | :redo { continue }
    before = ruled.items()
    _ = ruled.press(press.keys)

    // The other desk gets a question that's dismissed, since any key ends a run of Up and Down.
    _ = plain.press(
      if press is :ruling | :listed_word { "{set_width}{escape}" } else { press.keys }
    )
    after = ruled.items()
    expect after.map(without_ruling) == plain.items()
    expect ruled.app.page.text() == plain.app.page.text()

    (was, now) = (rulings_in(before), rulings_in(after))
    passed = rulings_in(after[..ruled.offset()]).size
    if now.size > was.size {
      expect now == "{was[..passed - 1]}-{was[passed - 1..]}"
    } else if now.size < was.size {
      gone = if press is :escape {
        before.filter(item => item.is_opening()).find_where(item => not after.has(item)) else 0
      } else {
        passed
      }

      expect now == was[..gone] + was[gone + 1..]
    } else if press is not :ruling {
      expect now == was
    }
  }
}
