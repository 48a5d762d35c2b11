// Builds transcripts for tests.
import random
import ./transcript { Name, Transcript }
import ./turn { Edge, Item, Place, Point, Tenths, Turn }

const speakers: List<Name> = ["A", "B", "C", "D"]

// Reads turns such as "A: so [1what]2 (5) then". The digit after a bracket is its moment, and the
// one in parentheses is a pause.
pub fn turns_of(lines: [Str]) -> List<Frozen<Turn>> {
  lines.map(line => Frozen.of(Turn { speaker: Size(line[0] - 'A'), items: items_of(line[3..]) }))
}

fn items_of(text: Str) -> List<Item> {
  var items = List<Item>(), opener: Char? = none
  for char in text.chars {
    digit = Int(char) - Int('0')
    match opener.take() {
      some('[') => items.push(:point(Point { moment: digit, edge: Edge.begins }))
      some(']') => items.push(:point(Point { moment: digit, edge: Edge.ends }))
      some(_) => items.push(:pause(Tenths(digit)))
      none if char is '[' | ']' | '(' => opener = char
      none => if char != ')' { items.push(:letter(char)) }
    }
  }

  items
}

pub fn try_transcript(lines: [Str]) -> Transcript? { Transcript.of(speakers, turns_of(lines)) }

pub fn transcript_of(lines: [Str]) -> Transcript {
  try_transcript(lines) else panic("the sample has a circle")
}

const vocabulary: List<Text> = [
  "a",
  "so",
  "well,",
  "really",
  "話す",
  "cafe\u{301}",
  "unbelievable",
  "m".repeat(45),
]

// A few turns with pauses and odd words, and with as many links as would go in at random places.
pub fn random_transcript(seed: u32) -> Transcript {
  var rng = random.new(seed), turns = List<Frozen<Turn>>()
  for _ in 0..=rng.below(6) {
    words = List.filled_by(rng.below(14), _ => {
      if rng.below(8) == 0 { "(5)" } else { vocabulary[rng.below(vocabulary.size)] }
    })

    turns.push(Frozen.of(Turn { speaker: rng.below(3), items: items_of(words.join(" ")) }))
  }

  var transcript = Transcript.of(speakers, turns) else panic("it has no links yet")
  for _ in 0..rng.below(30) {
    turn = rng.below(turns.size)
    place = Place { turn, index: rng.below(transcript.turns[turn].items.size + 1) }
    moment = rng.below(8)
    _ = transcript.add_point(place, Point { moment, edge: Edge.all[moment % 2] })
  }

  transcript
}
