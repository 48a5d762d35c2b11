// What's kept between sessions, and the JSON that it's kept as. The file has no padding in it.
import json { Json }
import unicode
import ./page { Width }
import ./timeline { MomentId }
import ./transcript { Name, Transcript, find_unlike_link, has_marked_pauses, is_marking_pauses }
import ./turn { Item, Point, Ruling, Tenths, Turn }
import ./word_list { WordList, starting_words }

pub data Document {
  transcript: Transcript,
  width: Width = 80,
  listening_words: WordList = WordList.starting(),
}

pub fn Document.new() -> Document { Document { transcript: Transcript.new() } }

type Words = Text where are_words(it), "words can't have brackets or control characters"

fn are_words(text: Str) -> Bool {
  not text.char_list().any(char => char is '[' | ']' or char.is_unsafe_to_print())
}

// Brackets that have the same number are linked.
type Part =
  | words(Words)
  | pause(Tenths)
  | begins(MomentId)
  | ends(MomentId)
  | begins_ruled(MomentId, Ruling)

data SavedTurn { speaker: Text, parts: List<Part> }

data Saved {
  width: Width,
  listening_words: Text = starting_words,
  speakers: List<Name>,
  turns: List<SavedTurn>,
} where speakers.size > 0 and turns.size > 0, "it needs a speaker and a turn"

Saved is Json { is_saved = true }

pub data Unreadable { reason: LogLine }

pub fn Document.encode(self) -> Text {
  turns = @transcript.turns.map(turn => {
    SavedTurn { speaker: @transcript.speakers[turn.speaker], parts: parts_of(turn.items) }
  })

  saved = Saved {
    width: @width,
    listening_words: @listening_words.text,
    speakers: @transcript.speakers,
    turns,
  }

  json.pretty(json.encode(saved)) + "\n"
}

fn parts_of(items: [Item]) -> List<Part> {
  var parts = List<Part>()
  for run in items.chunks_by(item => item is :letter(_)) {
    // allow(slow-guard): one more pass over the words keeps a save from writing what wouldn't open
    if run[0] is :letter(_) { parts.push(:words(Words(turn.text_of(run)))) }
    for item in run {
      match item {
        :letter(_) => {}
        :pause(tenths) => parts.push(:pause(tenths))
        :point(Point { moment, ruling: some(ruling), .. }) =>
          parts.push(:begins_ruled(moment, ruling))
        :point(Point { moment, edge: :begins, .. }) => parts.push(:begins(moment))
        :point(Point { moment, edge: :ends, .. }) => parts.push(:ends(moment))
      }
    }
  }

  parts
}

fn items_of(part: Part) -> List<Item> {
  match part {
    :words(words) => words.char_list().map(char => Item.letter(char))
    :pause(tenths) => [:pause(tenths)]
    :begins(moment) => [:point(Point { moment, edge: :begins })]
    :ends(moment) => [:point(Point { moment, edge: :ends })]
    :begins_ruled(moment, ruling) => [:point(Point { moment, edge: :begins, ruling })]
  }
}

pub fn Document.decode(bytes: [u8]) -> Document {
  saved = json.decode_saved<Saved>(bytes) catch e { fail Unreadable { reason: "{e}" } }
  speakers = Map.of_pairs(List.filled_by(saved.speakers.size, at => (Text(saved.speakers[at]), at)))
  if Set.of(saved.speakers.map(name => unicode.name_key(name))).size < saved.speakers.size {
    fail Unreadable { reason: "two speakers have the same name" }
  }

  var turns = List<Frozen<Turn>>()
  for at, saved_turn in saved.turns {
    speaker = speakers.get(saved_turn.speaker)
      else fail Unreadable { reason: "the speaker of turn {at + 1} isn't listed" }
    turns.push(Frozen.of(Turn { speaker, items: saved_turn.parts.flat_map(items_of) }))
  }

  if find_unlike_link(turns) is some(at) {
    fail Unreadable { reason: "a [ is linked to a ] in turn {at + 1}" }
  }

  transcript = Transcript.of(saved.speakers, turns)
    else fail Unreadable { reason: "its links make a moment come before itself" }
  Document {
    transcript: with_pauses_marked(transcript),
    width: saved.width,
    listening_words: WordList.of(saved.listening_words),
  }
}

fn with_pauses_marked(take transcript: Transcript) -> Transcript {
  claim has_marked_pauses(result, old transcript)

  for turn in 0..transcript.turns.size {
    invariant is_marking_pauses(transcript, old transcript, turn)

    while transcript.mark_pause(turn) is not none {}
  }

  transcript
}
