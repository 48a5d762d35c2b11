// The counts, worked out slowly from the rules in README.md and NOTES.md. This shares no code with
// the program's.
import unicode
import ./samples { without_ruling }
import ./transcript { Transcript }
import ./turn { Item, Point, Ruling, Turn }

// The numbers are the turns that hold the [.
pub data Counted {
  holder: Int,
  incoming: Int,
  is_joint: Bool,
  listener: Int?,
  yielder: Int?,
  is_estimate: Bool,
  is_ruled: Bool,
  // What's quoted for each of those two turns.
  quotes: Map<Int, Text>,
}

// Spells a stretch of a turn with an x for each letter or digit, and a dot for each pause.
fn sounds(items: [Item]) -> Text {
  var heard = ""
  for item in items {
    if item is :pause(_) { heard.add(".") }
    if item is :letter(char) and (unicode.is_letter(char) or unicode.is_digit(char)) {
      heard.add("x")
    }
  }

  heard
}

fn index_of(items: [Item], point: Point) -> Size {
  items.find(:point(point)) else panic("the turn has the point")
}

// Whether someone who has both points talks or pauses between them. `voices` has all of each
// speaker's items.
fn time_passes(voices: [List<Item>], first: Item, second: Item) -> Bool {
  first is :point(_) and second is :point(_) and voices.any(voice => {
    voice.find(first) is some(from)
      and voice.find(second) is some(to)
      and not sounds(voice[from..to]).is_empty()
  })
}

// 0 for starting a turn here, 1 for resuming after a pause, and 2 for being in mid-flow.
fn rank_before(voices: [List<Item>], items: [Item], point: Point) -> Int {
  before = items[..index_of(items, point)]
  if not sounds(before).has('x') { return 0 }
  for item in before.reversed() {
    if sounds([item]) == "x" { break }
    if item is :pause(_) or time_passes(voices, item, :point(point)) { return 1 }
  }

  2
}

// 0 for ending a turn here, 1 for pausing, and 2 for talking on.
fn rank_after(voices: [List<Item>], items: [Item], point: Point) -> Int {
  after = items[index_of(items, point)..]
  if not sounds(after).has('x') { return 0 }
  for item in after {
    if sounds([item]) == "x" { break }
    if item is :pause(_) or time_passes(voices, :point(point), item) { return 1 }
  }

  2
}

// The turn in which a speaker reaches a point.
fn turn_with(transcript: Transcript, speaker: Int, point: Point) -> Int {
  transcript.turns.find_where(turn => turn.speaker == speaker and turn.items.has(:point(point)))
    else panic("the speaker has the point")
}

// The links at which an overlap of two speakers begins or ends.
fn turning_points(transcript: Transcript, voices: [List<Item>], pair: [Int; 2]) -> List<Point> {
  var points = List<Point>(), is_open = false
  for item in voices[pair[0]] {
    :point(point) = item else continue
    if not voices[pair[1]].has(item) { continue }

    present = transcript.turns.filter(turn => turn.items.has(item))
    in_mid_flow = present.filter(turn => rank_before(voices, turn.items, point) == 2)
    is_someone_elses = pair.all(speaker => in_mid_flow.any(turn => turn.speaker == speaker))
      and present.size > 2
      and (is_open or in_mid_flow.size < present.size)
    if point.edge is :ends or not is_someone_elses { points.push(point) }
    is_open = point.edge is :begins
  }

  points
}

fn sounds_from(items: [Item], start: Point, stop: Point?) -> Text {
  sounds(items[index_of(items, start)..stop.map(point => index_of(items, point)) else items.size])
}

// What the speaker of a turn says in an overlap, with no brackets, and with a line break for
// each change of turn.
fn said_from(transcript: Transcript, at: Int, start: Point, stop: Point?) -> List<Item> {
  own = transcript.turns.filter(turn => turn.speaker == transcript.turns[at].speaker)
  items = if stop is none {
    copy transcript.turns[at].items
  } else {
    own.flat_map(turn => turn.items + [Item.letter('\n')])
  }

  said = items[index_of(items, start)..stop.map(point => index_of(items, point)) else items.size]
  said.filter(item => item is not :point(_))
}

fn quote_of(said: [Item]) -> Text {
  text = said.map(item => item.text()).join("")
  parts = text.words().list()
  parts.first_items(6).join(" ") + if parts.size > 6 { " ..." } else { "" }
}

fn without_comments(said: Str) -> Text {
  // A change of turn doesn't part two parentheses.
  var rest: Text = said
  while rest.contains("\n\n") { rest = rest.replace("\n\n", "\n") }
  rest = rest.replace("\n(", "(").replace("\n)", ")")

  (before, some(inside)) = rest.cut_text("((") else return rest
  (_, some(after)) = inside.cut_text("))") else return rest
  before + " " + without_comments(after)
}

fn is_mark(char: Char) -> Bool { unicode.category(char).label.starts_with("M") }

fn words_of(text: Str) -> List<Text> {
  unicode
    .split_where(text, char => sounds([:letter(char)]).is_empty() and not is_mark(char))
    .map(run => unicode.nfc(unicode.fold_full(unicode.split_prefix_where(run, is_mark).1)))
    .filter(word => not word.is_empty())
}

// The ruling on each turn's [ at each moment.
type Rulings = Map<(Int, Int), Ruling>

fn count_one(
  transcript: Transcript,
  rulings: Rulings,
  list: Str,
  voices: [List<Item>],
  pair: [Int; 2],
  start: Point,
  stop: Point?,
) -> Counted? {
  turns = transcript.turns[..]
  opening = pair.map(speaker => turn_with(transcript, speaker, start)).sorted()
  speakers = opening.map(at => turns[at].speaker)

  is_estimate = stop?.edge != :ends
  is_near = stop is some(next) and opening.all(at => turns[at].items.has(:point(next)))
  (talk, strength) = if stop is some(end) and not is_estimate {
    (
      speakers.map(speaker => sounds_from(voices[speaker], start, end)),
      speakers.map(
        speaker => rank_after(voices, turns[turn_with(transcript, speaker, end)].items, end)
      ),
    )
  } else {
    near = opening.map(at => sounds_from(turns[at].items, start, if is_near { stop } else { none }))
    (near, near.map(heard => Int(heard.cut('.').0.size)))
  }

  if not talk.all(heard => heard.has('x')) { return none }

  ranks = opening.map(at => rank_before(voices, turns[at].items, start))
  incoming = if ranks[0] < ranks[1] { 0 } else { 1 }
  weakest = if strength[0] < strength[1] { opening[0] } else { opening[1] }
  limit = if is_near or not is_estimate { stop } else { none }
  said = opening.map(at => said_from(transcript, at, start, limit))
  listeners = [incoming, 1 - incoming].filter(side => {
    if rulings.get((opening[side], start.moment)) is some(ruling) { return ruling == :listening }
    letters = said[side].map(item => if item is :pause(_) { " " } else { item.text() }).join("")
    ranks[side] < 2
      and (is_estimate or strength[side] < 2)
      and words_of(without_comments(letters)).all(word => words_of(list).has(word))
  })

  listener = listeners.first().map(side => opening[side])
  Counted {
    holder: opening[1 - incoming],
    incoming: opening[incoming],
    is_joint: ranks == [0, 0] and listener is none,
    listener,
    yielder: if strength[0] == strength[1] or listener is not none { none } else { weakest },
    is_estimate: is_estimate and listener is none,
    is_ruled: opening.any(at => rulings.has((at, start.moment))),
    quotes: Map.of([0, 1], side => (opening[side], quote_of(said[side]))),
  }
}

pub fn count_slowly(ruled: Transcript, list: Str) -> List<Counted> {
  var rulings = Rulings()
  for at, turn in ruled.turns {
    for item in turn.items {
      if item is :point(point) and point.ruling is some(ruling) {
        rulings[(at, point.moment)] = ruling
      }
    }
  }

  // Overlaps are found as if there were no rulings.
  turns = ruled.turns.map(turn => Frozen.of(Turn {
    speaker: turn.speaker,
    items: turn.items.map(without_ruling),
  }))

  transcript = Transcript.of(ruled.speakers, turns) else panic("it has the same links")
  voices = List.filled_by(transcript.speakers.size, speaker => {
    transcript.turns.filter(turn => turn.speaker == speaker).flat_map(turn => turn.items)
  })

  var counted = List<Counted>()
  for second in 0..voices.size {
    for first in 0..second {
      points = turning_points(transcript, voices, [first, second])
      for at, point in points {
        if point.edge is :begins
            and count_one(
              transcript,
              rulings,
              list,
              voices,
              [first, second],
              point,
              points.get(at + 1),
            ) is some(one) {
          counted.push(one)
        }
      }
    }
  }

  counted
}
