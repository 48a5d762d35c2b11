// Builds transcripts and documents for tests.
import random
import ./document { Document }
import ./transcript { Name, Transcript }
import ./turn { Edge, Item, Place, Point, Ruling, Tenths, Turn }

const speakers: List<Name> = ["A", "B", "C", "D"]

// Reads turns such as "A: so [1what]2 (5) then". The digit after a bracket is its moment, and the
// one in parentheses is a pause.
pub fn turns_of(lines: [Str]) -> List<Frozen<Turn>> {
  lines.map(line => Frozen.of(Turn { speaker: Size(line[0] - 'A'), items: items_of(line[3..]) }))
}

fn items_of(text: Str) -> List<Item> {
  var items = List<Item>(), opener: Char? = none
  for char in text.chars {
    digit = Int(char) - Int('0')

    // A ( is a letter unless a digit follows it, and a ) is unless it follows a pause.
    if opener == '(' and not char.is_digit() {
      items.push(:letter('('))
      opener = none
    }

    match opener.take() {
      some('[') => items.push(:point(Point { moment: digit, edge: Edge.begins }))
      some(']') => items.push(:point(Point { moment: digit, edge: Edge.ends }))
      some(_) => items.push(:pause(Tenths(digit)))
      none if char is '[' | ']' | '(' => opener = char
      none => if char != ')' or items.last() is not some(:pause(_)) { items.push(:letter(char)) }
    }
  }

  if opener == '(' { items.push(:letter('(')) }

  items
}

pub fn try_transcript(lines: [Str]) -> Transcript? { Transcript.of(speakers, turns_of(lines)) }

pub fn transcript_of(lines: [Str]) -> Transcript {
  try_transcript(lines) else panic("the sample has a circle")
}

// A conversation of one turn.
pub fn saying(words: Str) -> Document { Document { transcript: transcript_of(["A: {words}"]) } }

const vocabulary: List<Text> = [
  "a",
  "so",
  "well,",
  "really",
  "don't",
  "ye::ah",
  "話す",
  "cafe\u{301}",
  "unbelievable",
  "m".repeat(45),
]

// A few turns with pauses and odd words, and with as many links as would go in at random places.
pub fn random_transcript(seed: u32) -> Transcript {
  var rng = random.new(seed), turns = List<Frozen<Turn>>()
  for _ in 0..=rng.below(6) {
    words = List.filled_by(rng.below(14), _ => {
      if rng.below(8) == 0 { "(5)" } else { vocabulary[rng.below(vocabulary.size)] }
    })

    turns.push(Frozen.of(Turn { speaker: rng.below(3), items: items_of(words.join(" ")) }))
  }

  var transcript = Transcript.of(speakers, turns) else panic("it has no links yet")
  for _ in 0..rng.below(30) {
    turn = rng.below(turns.size)
    place = Place { turn, index: rng.below(transcript.turns[turn].items.size + 1) }
    moment = rng.below(8)
    _ = transcript.add_point(place, Point { moment, edge: Edge.all[moment % 2] })
  }

  transcript
}

const odd_names: List<Name> = ["INT", "Zoe\u{308}", "山田", "Dr. [2]: 7", "The second interviewer"]

// A conversation that's made up as time passes, so every link goes in and many are shared by three
// or more. It has about a turn for each twelve steps.
pub fn random_conversation(seed: u32, steps: Int) -> Transcript {
  var rng = random.new(seed), names = copy odd_names
  rng.shuffle(edit names)
  names.truncate(2 + rng.below(4))

  var turns = List.filled_by(names.size, speaker => Turn { speaker })
  for step in 0..steps {
    speaker = rng.below(names.size)
    own = latest_turn(turns, speaker)
    match rng.below(12) {
      // The new turn may be listed above another speaker's that began before it.
      0 => turns.insert(max(own + 1, turns.size - rng.below(2)), Turn { speaker })
      1 => turns[own].items.push(:pause(Tenths([5, 123, 9999][rng.below(3)])))
      2 => turns[own].items.extend(items_of([" ", "- ", "7", " 👍🏽 "][rng.below(4)]))
      3..=5 => {
        point = Point { moment: step, edge: if rng.below(5) < 3 { :begins } else { :ends } }
        for other in 0..names.size {
          if other == speaker or rng.below(names.size) < 2 {
            turns[latest_turn(turns, other)].items.push(:point(point))
          }
        }
      }
      else => {
        word = vocabulary[rng.below(vocabulary.size)]
        turns[own].items.extend(items_of(if rng.below(4) == 0 { word } else { word + " " }))
      }
    }
  }

  Transcript.of(names, turns.map(turn => Frozen.of(turn))) else panic("it was made in order")
}

const noises: List<Text> = [
  "mm",
  "mm ",
  " hm",
  "Yeah",
  "ok",
  "o",
  "k",
  "no ",
  "7",
  "\u{301}",
  " ",
  "-",
  "(5)",
  "(",
  ")",
  "((",
  "))",
  "((ha ha))",
]

// A conversation of short remarks and many brackets, in which it's often a near thing who is
// listening.
pub fn random_remarks(seed: u32) -> Transcript {
  var rng = random.new(seed), turns = List.filled_by(2 + rng.below(2), speaker => Turn { speaker })
  count = turns.size
  for moment in 0..24 {
    edge = Edge.all[if rng.below(6) == 0 { 0 } else { moment % 2 }]
    for speaker in 0..count {
      // There's less between the overlaps than in them, so that many stand alone.
      for _ in 0..rng.below(if edge is :begins { 3 } else { 7 }) {
        if rng.below(if edge is :begins { 2 } else { 6 }) == 0 {
          turns.push(Turn { speaker })
        } else {
          turns[latest_turn(turns, speaker)].items.extend(items_of(noises[rng.below(noises.size)]))
        }
      }

      if rng.below(8) > 0 {
        turns[latest_turn(turns, speaker)].items.push(:point(Point { moment, edge }))
      }
    }
  }

  Transcript.of(speakers, turns.map(turn => Frozen.of(turn))) else panic("it was made in order")
}

// Rules on about a third of the brackets that begin overlaps.
pub fn with_random_rulings(take transcript: Transcript, seed: u32) -> Transcript {
  var rng = random.new(seed)
  for _, linked in transcript.brackets() {
    for bracket in linked {
      if bracket.point.edge is :begins {
        transcript.rule(bracket.place, Ruling.all.get(rng.below(6)))
      }
    }
  }

  transcript
}

pub fn without_ruling(item: Item) -> Item {
  if item is :point(point) { :point(Point { ..point, ruling: none }) } else { item }
}

fn latest_turn(turns: [Turn], speaker: Size) -> Size {
  turns.find_last_where(turn => turn.speaker == speaker) else panic("everyone starts with a turn")
}
