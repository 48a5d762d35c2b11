// Builds transcripts for tests.
import ./transcript { Name, Transcript }
import ./turn { Edge, Item, Point, Tenths, Turn }

const speakers: List<Name> = ["A", "B", "C", "D"]

// Reads turns such as "A: so [1what]2 (5) then". The digit after a bracket is its moment, and the
// one in parentheses is a pause.
pub fn turns_of(lines: [Str]) -> List<Frozen<Turn>> {
  lines.map(line => Frozen.of(Turn { speaker: Size(line[0] - 'A'), items: items_of(line[3..]) }))
}

fn items_of(text: Str) -> List<Item> {
  var items = List<Item>(), opener: Char? = none
  for char in text.chars {
    digit = Int(char) - Int('0')
    match opener.take() {
      some('[') => items.push(:point(Point { moment: digit, edge: Edge.begins }))
      some(']') => items.push(:point(Point { moment: digit, edge: Edge.ends }))
      some(_) => items.push(:pause(Tenths(digit)))
      none if char is '[' | ']' | '(' => opener = char
      none => if char != ')' { items.push(:letter(char)) }
    }
  }

  items
}

pub fn try_transcript(lines: [Str]) -> Transcript? { Transcript.of(speakers, turns_of(lines)) }

pub fn transcript_of(lines: [Str]) -> Transcript {
  try_transcript(lines) else panic("the sample has a circle")
}
