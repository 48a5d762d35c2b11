import ./samples { random_transcript, transcript_of, with_random_rulings }

const list = `"listening_words":"ja genau",`

const sample = `{"width":60,`
  + list
  + `"speakers":["A","B","C","D"],"turns":[`
  + `{"speaker":"A","parts":[{"words":"so "},{"begins":1},{"words":"yes"},{"ends":2}]},`
  + `{"speaker":"B","parts":[{"begins":1},{"pause":5},{"ends":2}]}]}`

test "the file holds words, pauses and links, and no padding" {
  transcript = transcript_of(["A: so [1yes]2", "B: [1(5)]2"])
  document = Document { transcript, width: 60, listening_words: WordList.of("ja, genau") }
  expect document.encode() == json.pretty(sample) + "\n"
  expect Document.decode(sample) == document
}

test "an older file opens with the starting list" {
  expect Document.decode(sample.replace(list, ""))
    == Document { ..Document.decode(sample), listening_words: WordList.starting() }
}

test "a ruling is saved with its own [" {
  ruled = sample.replace(`[{"begins":1}`, `[{"begins_ruled":[1,"not_listening"]}`)
  var document = Document.decode(sample)
  document.transcript.rule(turn.Place { turn: 1, index: 0 }, :not_listening)
  expect document.encode() == json.pretty(ruled) + "\n"
  expect Document.decode(ruled) == document
}

test "a document reads back as it was" (seed: u32, width: Width, typed: Text) {
  document = Document {
    transcript: with_random_rulings(random_transcript(seed), seed),
    width,
    listening_words: WordList.of(typed),
  }

  expect Document.decode(document.encode()) == document
}

test "a file may have just one speaker" {
  alone = sample.replace(`,"B","C","D"`, "").cut_text(`,{"speaker":"B"`).0 + "]}"
  expect Document.decode(alone).transcript.speakers == ["A"]
  expect Document.decode(alone).encode() == json.pretty(alone) + "\n"
}

test "a pause that's in a file's words is read as a pause" {
  spelled = each(`{"words":"(0.5)"}`, `{"words":"(0"},{"words":".5)"}`)
  expect Document.decode(sample.replace(`{"pause":5}`, spelled)) == Document.decode(sample)
}

fn complaint(from: Str, to: Str) -> Text {
  _ = Document.decode(sample.replace(from, to)) catch e { return "{e.reason}" }
  "it was accepted"
}

test "a file that breaks a rule is refused, with the reason" {
  expect complaint(`{"ends":2}]}]`, `{"begins":1}]}]`).contains("come before itself")
  expect complaint(`{"ends":2}]}]`, `{"ends":1}]}]`).contains("[ is linked to a ] in turn 2")
  expect complaint(`{"ends":2}]}]`, `{"begins":2}]}]`).contains("[ is linked to a ] in turn 2")
  expect complaint(`{"ends":2}]}]`, `{"begins_ruled":[2,"listening"]}]}]`)
    .contains("[ is linked to a ]")
  expect complaint(`"speaker":"B"`, `"speaker":"E"`).contains("turn 2 isn't listed")
  expect complaint(`"A","B","C","D"`, "").contains("needs a speaker")
  expect complaint(`"C"`, `"a"`).contains("same name")
  expect complaint(`"C"`, `" "`).contains("a name needs")
  expect complaint(`"yes"`, each(`"y[s"`, `"y\u001bs"`)).contains("words can't have")
  expect complaint(`"pause":5`, `"pause":0`).contains("pause")
  expect complaint(`"width":60`, `"width":39`).contains("width")
  expect complaint(`"width":60`, `"width":60,"from_a_later_version":1`).contains("newer one")
}

test "a damaged file is refused or can be shown" (position: u16, byte: u8) {
  var bytes = copy sample.bytes
  bytes[position % bytes.size] = byte
  document = Document.decode(bytes) catch _ { return }
  _ = page.Page.new(document.transcript, document.width).text()
}
