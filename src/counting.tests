// The counts, worked out slowly from the rules in NOTES.md. This shares no code with overlaps.stet.
import unicode
import ./transcript { Transcript }
import ./turn { Item, Point }

// The numbers are turns.
pub data Counted { holder: Int, incoming: Int, is_joint: Bool, yielder: Int?, is_estimate: Bool }

// Spells a stretch of a turn with an x for each letter or digit, and a dot for each pause.
fn sounds(items: [Item]) -> Text {
  var heard = ""
  for item in items {
    if item is :pause(_) { heard.add(".") }
    if item is :letter(char) and (unicode.is_letter(char) or unicode.is_digit(char)) {
      heard.add("x")
    }
  }

  heard
}

fn index_of(items: [Item], point: Point) -> Size {
  items.find(:point(point)) else panic("the turn has the point")
}

// Whether someone who has both points talks or pauses between them. `voices` has all of each
// speaker's items.
fn time_passes(voices: [List<Item>], first: Item, second: Item) -> Bool {
  first is :point(_) and second is :point(_) and voices.any(voice => {
    voice.find(first) is some(from)
      and voice.find(second) is some(to)
      and not sounds(voice[from..to]).is_empty()
  })
}

// 0 for starting a turn here, 1 for resuming after a pause, and 2 for being in mid-flow.
fn rank_before(voices: [List<Item>], items: [Item], point: Point) -> Int {
  before = items[..index_of(items, point)]
  if not sounds(before).has('x') { return 0 }
  for item in before.reversed() {
    if sounds([item]) == "x" { break }
    if item is :pause(_) or time_passes(voices, item, :point(point)) { return 1 }
  }

  2
}

// 0 for ending a turn here, 1 for pausing, and 2 for talking on.
fn rank_after(voices: [List<Item>], items: [Item], point: Point) -> Int {
  after = items[index_of(items, point)..]
  if not sounds(after).has('x') { return 0 }
  for item in after {
    if sounds([item]) == "x" { break }
    if item is :pause(_) or time_passes(voices, :point(point), item) { return 1 }
  }

  2
}

// The links at which an overlap of two turns begins or ends.
fn turning_points(voices: [List<Item>], turns: [List<Item>], pair: [Int; 2]) -> List<Point> {
  var points = List<Point>(), is_open = false
  for item in turns[pair[0]] {
    :point(point) = item else continue
    if not turns[pair[1]].has(item) { continue }

    present = turns.filter(items => items.has(item))
    is_someone_elses = pair.all(at => rank_before(voices, turns[at], point) == 2)
      and present.size > 2
      and (is_open or present.any(items => rank_before(voices, items, point) < 2))
    if point.edge is :ends or not is_someone_elses { points.push(point) }
    is_open = point.edge is :begins
  }

  points
}

fn count_one(
  voices: [List<Item>],
  turns: [List<Item>],
  pair: [Int; 2],
  start: Point,
  stop: Point?,
) -> Counted? {
  talk = pair.map(at => {
    items = turns[at][..]
    sounds(items[index_of(items, start)..stop.map(point => index_of(items, point)) else items.size])
  })

  if not talk.all(heard => heard.has('x')) { return none }

  is_estimate = stop?.edge != :ends
  strength = if stop is some(end) and not is_estimate {
    pair.map(at => rank_after(voices, turns[at], end))
  } else {
    talk.map(heard => Int(heard.cut('.').0.size))
  }

  ranks = pair.map(at => rank_before(voices, turns[at], start))
  incoming = if ranks[0] < ranks[1] { 0 } else { 1 }
  weakest = if strength[0] < strength[1] { pair[0] } else { pair[1] }
  Counted {
    holder: pair[1 - incoming],
    incoming: pair[incoming],
    is_joint: ranks == [0, 0],
    yielder: if strength[0] == strength[1] { none } else { weakest },
    is_estimate,
  }
}

pub fn count_slowly(transcript: Transcript) -> List<Counted> {
  turns = transcript.turns.map(turn => turn.items)
  voices = List.filled_by(transcript.speakers.size, speaker => {
    transcript.turns.filter(turn => turn.speaker == speaker).flat_map(turn => turn.items)
  })

  var counted = List<Counted>()
  for later in 0..turns.size {
    for earlier in 0..later {
      points = turning_points(voices, turns, [earlier, later])
      for at, point in points {
        if point.edge is :begins
            and count_one(voices, turns, [earlier, later], point, points.get(at + 1)) is some(one) {
          counted.push(one)
        }
      }
    }
  }

  counted
}
