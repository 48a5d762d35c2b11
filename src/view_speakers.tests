// Starting turns, choosing who speaks them, and renaming and merging speakers.
import random
import ./desk { Desk, frame_after, page_after, page_of, shop, status_of }
import ./document { Document }
import ./keys {
  back_tab, backspace, choose_speaker, delete, down, home, left, redo, rename, rule, to_top, undo,
  up,
}
import ./page
import ./report
import ./samples { random_conversation, random_remarks, random_transcript, with_random_rulings }
import ./transcript { Transcript }
import ./turn { Place, Turn }

// Types each turn, as in "RSE: two hours", under its own name.
fn desk_after_typing(turns: [Str]) -> Desk {
  var desk = Desk.new(columns: 80, rows: 24)
  for at, line in turns {
    (name, some(words)) = line.cut_text(": ") else panic("it has no name")
    _ = desk.press("{if at > 0 { "\r" } else { "" }}{choose_speaker}{name}\r{words}")
  }

  desk
}

fn interview_with(name: Str) -> Desk {
  desk_after_typing([
    "INT: how was it",
    "RES: it was fine",
    "INT: go on",
    "{name}: well I [waited] a while",
    "INT: [how long]",
    "{name}: two hours",
  ])
}

// Who speaks each turn.
fn Desk.names(self) -> Text {
  transcript = @app.editor.transcript
  transcript.turns.map(turn => transcript.speakers[turn.speaker]).join(" ")
}

fn Desk.names_after(edit self, keys: Str) -> Text {
  _ = @press(keys)
  @names()
}

// Gives some turns of one speaker, including `turn`, to a new one who is listed at any place.
fn with_typo(transcript: Transcript, turn: Size, edit rng: random.Rng) -> Transcript {
  var names = copy transcript.speakers, turns = List<Frozen<Turn>>()
  names.insert(rng.below(names.size + 1), "typo")
  for at, each_turn in transcript.turns {
    is_own = each_turn.speaker == transcript.turns[turn].speaker
    name = if at == turn or (is_own and rng.below(2) == 0) {
      "typo"
    } else {
      transcript.speaker_of(at)
    }

    speaker = names.find_where(known => known == name) else panic("every name is listed")
    turns.push(Frozen.of(Turn { speaker, items: each_turn.items }))
  }

  Transcript.of(names, turns) else panic("another speaker only loosens the order")
}

test "Enter starts the other speaker's turn, and Tab changes whose it is" {
  expect page_after("hi\rhello\rwell") == "1 INT: hi\n2 RES: hello\n3 INT: well"
  expect page_after("hi\r{each("\t", back_tab)}again") == "1 INT: hi\n2 INT: again"
}

test "Shift-Tab goes through the speakers backward" {
  var desk = Desk.new()
  expect desk.names_after("a{choose_speaker}Obs\r") == "Obs"
  for name in ["RES", "INT", "Obs"] { expect desk.names_after(back_tab) == name }
}

test "a turn is split and joined without its words changing hands" {
  expect page_after("onetwo{left.repeat(3)}\r") == "1 INT: one\n2 INT: two"
  expect page_after("onetwo{left.repeat(3)}\r{backspace}-") == "1 INT: one-two"
  expect page_after("one\r{backspace}!") == "1 INT: one!"
  expect page_after("\rtwo{home}{backspace}") == "1 RES: two"

  frame = frame_after("one\rtwo{home}{each(backspace, "{left}{delete}")}")
  expect page_of(frame) == "1 INT: one\n2 RES: two" and frame.text().contains("Only one speaker's")
}

test "Tab doesn't give a turn to the speaker that it overlaps" {
  expect frame_after("{shop}\t").text().contains("come before itself")
  expect page_after("{shop}{choose_speaker}OBS\r\t").contains("2 RES")
}

test "speakers are added and renamed" {
  expect page_after("a\rb{choose_speaker}Zoë\r\rc{rename}Al\r") == "1 Al:  a\n2 Zoë: b\n3 Al:  c"
  expect page_after("a{choose_speaker}res\r") == "1 RES: a"
  expect status_of(frame_after("{rename}res\r")) == "INT is now RES (1 turn)."
  expect frame_after("{rename} \r").text().contains("A name needs")
}

test "a lone speaker takes each new turn, until Ctrl-N adds another" {
  file = `{"width":80,"speakers":["INT"],"turns":[{"speaker":"INT","parts":[{"words":"a"}]}]}`
  var desk = Desk.new(Document.decode(file), columns: 80, rows: 12)
  frame = desk.press("\rb{each("\t", back_tab)}")
  expect page_of(frame) == "1 INT: a\n2 INT: b"
  expect status_of(frame) == "There's only one speaker. Ctrl-N adds another."
  expect page_of(desk.press("{choose_speaker}Al\r\rc\t")) == "1 INT: a\n2 Al:  b\n3 Al:  c"
}

test "Ctrl-R with another speaker's name, in any case, merges the two" {
  var desk = interview_with("RSE")
  frame = desk.press("{left}{rename}{each("RES", "res")}\r")
  expect status_of(frame) == "RSE is now RES (2 turns)." and not page_of(frame).contains("RSE")
  expect desk.names() == "INT RES INT RES INT RES"
  expect desk.app.editor.cursor == Place { turn: 5, index: 8 }
  expect desk.export() == interview_with("RES").export() and not desk.export().contains("RSE")
  expect desk.listed_after("")
    == [`INT (turn 5) interrupted RES (turn 4); INT gave way. "how long" / "waited"`]
}

test "a merge is one step for undo" {
  var desk = interview_with("RSE")
  expect desk.names_after("{rename}res\r{undo}") == "INT RES INT RSE INT RSE"
  expect desk.app.editor == interview_with("RSE").app.editor
  expect desk.names_after(redo) == "INT RES INT RES INT RES"
}

test "after a merge, Tab doesn't offer the old name, and Ctrl-N takes it as new" {
  var desk = interview_with("RSE")
  expect desk.names_after("{rename}RES\r\t") == "INT RES INT RES INT INT"
  expect desk.names_after("\t") == "INT RES INT RES INT RES"
  expect desk.names_after("{choose_speaker}rse\r") == "INT RES INT RES INT rse"
}

test "the speaker who was named keeps their place in Tab's order" {
  var desk = desk_after_typing(["INT: one", "RES: two", "Obs: three", "Kid: four"])
  expect status_of(desk.press("{up}{up}{rename}Kid\r")) == "RES is now Kid (1 turn)."
  expect desk.names_after(to_top) == "INT Kid Obs Kid"
  for name in ["Obs", "Kid", "INT"] { expect desk.names_after("\t") == "{name} Kid Obs Kid" }
}

test "merged speakers are counted as one, and keep their rulings" {
  var desk = desk_after_typing([
    "INT: so [tell me] more",
    "RES: [well]",
    "INT: and [after that]",
    "RSE: [no wait] I forgot",
    "INT: take [your time] now",
    "RSE: [I see]",
  ])
  expect desk.listed_after("{rule}{rename}RES\r") == [
    `RES (turn 2) interrupted INT (turn 1); RES gave way. "well" / "tell me"`,
    `RES (turn 4) interrupted INT (turn 3); INT gave way. "no wait" / "after that"`,
    `RES (turn 6) listened to INT (turn 5) (ruled). "I see" / "your time"`,
  ]
  expect report.counts(desk.app.document()) == """
    WHO INTERRUPTED WHOM
    Who  Whom  Times  Won the floor  Gave way  Neither
    RES  INT       2              1         1        0

    BY SPEAKER
    Speaker  Interrupted  Was interrupted  Joint starts  Gave way  Listened
    INT                0                2             0         1         0
    RES                2                0             0         1         1

    """
}

test "an overlap that a mistyped name had cut short runs on after the merge" {
  var desk = desk_after_typing(["RES: we [went down", "RSE: to the]", "INT: [which clinic] was it"])
  expect desk.listed_after("") == [
    `INT (turn 3) interrupted RES (turn 1); RES gave way (estimate). "which clinic was it" / "went down"`,
  ]
  expect desk.listed_after("{up}{rename}RES\r")
    == [`INT (turn 3) interrupted RES (turn 1); RES gave way. "which clinic" / "went down to the"`]
  expect desk.names() == "RES RES INT"
}

test "a speaker's own name only changes its case, and one with no turns can be merged into" {
  var desk = desk_after_typing(["INT: hello", "Ann: hi"])
  expect status_of(desk.press("{rename}ANN\r")) == "" and desk.names() == "INT ANN"
  expect status_of(desk.press("{rename}res\r")) == "ANN is now RES (1 turn)."
  expect desk.names() == "INT RES"
}

test "a merge counts empty turns, and leaves waiting brackets as they are" {
  var desk = desk_after_typing(["RES: a [b", "RSE: ", "RSE: c]"])
  expect status_of(desk.press("{rename}RES\r")) == "RSE is now RES (2 turns)."
  expect desk.names() == "RES RES RES" and desk.app.unlinked.size == 2
}

test "a merge of two speakers who overlap is refused, and isn't a step" {
  var desk = desk_after_typing(["INT: so [then]", "RES: [no]"])
  before = copy desk.app.editor
  expect status_of(desk.press("{rename}INT\r")) == "No: a moment would come before itself."
  expect desk.app.editor == before
  expect page_of(desk.press(undo)) == "1 INT: so [then]\n2 RES:    [no"
}

test "merging a mistyped name gives the conversation that was meant" (seed: u32) {
  var rng = random.new(seed)
  for plain in [random_transcript(seed), random_conversation(seed, 100), random_remarks(seed)] {
    meant = with_random_rulings(plain, seed)
    turn = rng.below(meant.turns.size)
    typed = with_typo(meant, turn, edit rng)
    var desk = Desk.new(Document { transcript: typed }, columns: 80, rows: 24)

    // A turn may be drawn above the first, so this starts from the top row and not the first turn.
    _ = desk.press(up.repeat(desk.app.page.rows.size))
    while desk.app.editor.cursor.turn != turn { _ = desk.press(down) }

    name = meant.speaker_of(turn)
    count = typed.turns.count(each_turn => typed.speakers[each_turn.speaker] == "typo")
    expect status_of(desk.press("{rename}{name.upper_ascii()}\r"))
      == "typo is now {name} ({count.with_noun("turn")})."
    expect desk.app.document() == Document { transcript: meant }
    expect desk.export() == report.full_text(Document { transcript: meant })
    expect desk.app.page.text() == page.Page.new(meant, 80).text()

    _ = desk.press(undo)
    expect desk.app.editor.transcript == typed
  }
}

test "any merge does what replacing the name in the file would, or is refused as that file is" (
  seed: u32,
) {
  transcript = with_random_rulings(random_transcript(seed), seed)
  dropped = transcript.speaker_of(transcript.turns.size - 1)
  for kept in transcript.speakers {
    if kept == dropped { continue }
    var desk = Desk.new(Document { transcript }, columns: 80, rows: 24)
    file =
      desk.app.document().encode().replace("\"speaker\": \"{dropped}\"", "\"speaker\": \"{kept}\"")
    status = status_of(desk.press("{rename}{kept}\r"))
    edited = Document.decode(file) catch _ {
      expect status.contains("before itself") and desk.app.editor.transcript == transcript
      continue
    }

    expect desk.export() == report.full_text(edited)
    expect desk.app.editor.transcript.speakers
      == transcript.speakers.filter(name => name != dropped)
  }
}
