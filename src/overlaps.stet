// Finds who came in on whom, and who stopped first. This reads the turns and never their layout, so
// the width can't affect it.
import ./chronology { is_listed_before, moment_at }
import ./talk { Heard, Talk, after_items, after_word, has_only_listed, heard_before, said_in }
import ./timeline { MomentId }
import ./transcript { Brackets, Transcript, has_bracket, has_brackets_until, is_split }
import ./turn { Bracket, Edge, Item, Place, Point, Ruling, Turn }
import ./word_list { WordList, is_in_word }

part verdicts, overlap_rules, overlap_proofs, overlap_splits, verdict_splits

// Two speakers' talk at once, from a linked [. `incoming` interrupts `holder`, unless they start
// together.
pub data Overlap {
  holder: Talk,
  incoming: Talk,
  starts_together: Bool,
  // Who fell silent first. Whether that counts as giving way is up to the Verdict.
  stopped_first: Side?,
  // It has no linked ], so `stopped_first` goes by how much each speaker says.
  is_open_ended: Bool,
}

pub type Side = holder | incoming

pub fn Overlap.talk(self, side: Side) -> Talk {
  match side {
    :holder => @holder
    :incoming => @incoming
  }
}

pub fn Overlap.turn_of(self, side: Side) -> Size { @talk(side).start.turn }

// The places where two speakers reach the same moment.
data Link { first: Place, second: Place }

// The links of each two speakers, in the order that they reach them. A search for a pair's next or
// last link would otherwise have to pass over everyone else's talk.
type Links = Map<(Size, Size), List<Link>>

// How firmly a speaker has the floor on one side of a point, from least to most.
type Hold = silent | pausing | talking

// Returns the overlaps in the order of their first brackets.
pub fn find(transcript: Transcript) -> List<Overlap> {
  spec turns = transcript.turns

  // It has every overlap that the rules give, once each, and says rightly who stopped first.
  claim has_just(result, turns, (_, _) => true)

  // Nobody interrupts themselves, and no link is counted twice for two speakers, in either order.
  claim every at, overlap in result {
    link = opening_of(overlap)
    are_linked(turns, link.first, link.second)
      and turns[link.first.turn].speaker != turns[link.second.turn].speaker
      and every other in result[..at] {
        opening_of(other) != link and flipped(opening_of(other)) != link
      }
  }

  brackets = transcript.brackets()
  proof brackets_have_every_link(transcript, brackets)
  links = links_by_pair(transcript, brackets)
  var overlaps = List<Overlap>()
  for moment, _ in brackets {
    invariant has_just(
      overlaps,
      turns,
      (holder, _) => moment_at(turns, holder) is some(own) and not _rest.has(own),
    )

    overlaps.append(overlaps_at(transcript, brackets, links, moment))
  }

  overlaps
}

fn links_by_pair(transcript: Transcript, brackets: Brackets) -> Links {
  spec turns = transcript.turns
  proved require has_every_link(turns, brackets)
  claim has_every_pair(turns, result)

  var links = Links()
  for at, turn in transcript.turns {
    for index, item in turn.items {
      invariant has_pairs_until(turns, links, at, index, [])

      first = Place { turn: at, index }
      prove moment_at(turns, first) == item.moment()
      linked = brackets[item.moment() else continue]
      for done, other in linked {
        invariant has_pairs_until(turns, links, at, index, linked[..done])

        if other.place == first { continue }
        link = Link { first, second: other.place }
        links.get_or_insert(speakers_of(transcript, link), []).push(link)
      }
    }
  }

  links
}

fn speakers_of(transcript: Transcript, link: Link) -> (Size, Size) {
  (transcript.turns[link.first.turn].speaker, transcript.turns[link.second.turn].speaker)
}

// Returns the same two speakers' links before this one, and those after it.
fn links_around(transcript: Transcript, links: Links, link: Link) -> ([Link], [Link]) {
  spec turns = transcript.turns
  spec speakers = speakers_at(turns, link)
  proved require has_every_pair(turns, links) and are_linked(turns, link.first, link.second)
  claim are_in_order(turns, result.0, speakers) and are_in_order(turns, result.1, speakers)
  claim every other: Link {
    result.0.has(other) == (joins(turns, other, speakers) and precedes(other, link))
      and result.1.has(other) == (joins(turns, other, speakers) and precedes(link, other))
  }

  shared = links[speakers_of(transcript, link)][..]
  at = shared.partition_point(other => {
    (other.first.turn, other.first.index) < (link.first.turn, link.first.index)
  })

  (shared[..at], shared[at + 1..])
}

fn point_of(transcript: Transcript, link: Link) -> Point { transcript.point_at(link.first) }

fn overlaps_at(
  transcript: Transcript,
  brackets: Brackets,
  links: Links,
  moment: MomentId,
) -> List<Overlap> {
  spec turns = transcript.turns
  proved require has_every_link(turns, brackets) and has_every_pair(turns, links)
  claim has_just(result, turns, (holder, _) => moment_at(turns, holder) == moment)

  linked = brackets[moment]
  var overlaps = List<Overlap>()
  for at, second in linked {
    invariant has_just(
      overlaps,
      turns,
      (holder, incoming) => is_pair_before(linked, holder, incoming, at, 0),
    )

    for done, first in linked[..at] {
      invariant has_just(
        overlaps,
        turns,
        (holder, incoming) => is_pair_before(linked, holder, incoming, at, done),
      )

      proof onsets_are_mutual(transcript, first.place, second.place)
      link = Link { first: first.place, second: second.place }
      if not is_onset(transcript, brackets, links, link) { continue }
      if overlap_from(transcript, brackets, links, first.place, second.place) is some(overlap) {
        overlaps.push(overlap)
      }
    }
  }

  overlaps
}

// Whether an overlap between these two begins here. It doesn't if both are in mid-flow, and their
// brackets only mark where someone else comes in.
fn is_onset(transcript: Transcript, brackets: Brackets, links: Links, link: Link) -> Bool {
  spec turns = transcript.turns
  proved require has_every_link(turns, brackets) and has_every_pair(turns, links)
  proved require are_linked(turns, link.first, link.second)
  claim result == is_onset_at(turns, link.first, link.second)

  point = point_of(transcript, link)
  if point.edge is :ends { return false }

  if not is_in_mid_flow(transcript, brackets, link.first)
      or not is_in_mid_flow(transcript, brackets, link.second) {
    return true
  }

  linked = brackets[point.moment]
  linked.all(bracket => is_in_mid_flow(transcript, brackets, bracket.place))
    and (linked.size == 2 or not are_overlapping(transcript, links, link))
}

fn is_in_mid_flow(transcript: Transcript, brackets: Brackets, place: Place) -> Bool {
  proved require has_every_link(transcript.turns, brackets)

  hold_before(transcript, brackets, place) is :talking
}

// Whether the last link between the same two speakers, before this one, is a [.
fn are_overlapping(transcript: Transcript, links: Links, link: Link) -> Bool {
  spec turns = transcript.turns
  proved require has_every_pair(turns, links) and are_linked(turns, link.first, link.second)
  claim result == follows_opening(turns, link)

  (earlier, _) = links_around(transcript, links, link)
  earlier.last() is some(last) and point_of(transcript, last).edge is :begins
}

// How one speaker reaches an overlap's [.
data Arrival { place: Place, hold: Hold }

// How they leave the overlap. Whoever has less `staying_power` stopped first.
data Departure { place: Place, staying_power: Int, talks_on: Bool }

data Ending { holder: Departure, incoming: Departure, is_open_ended: Bool }

// Returns none if either speaker says nothing in it. `first` is in the turn that's listed first.
fn overlap_from(
  transcript: Transcript,
  brackets: Brackets,
  links: Links,
  first: Place,
  second: Place,
) -> Overlap? {
  spec turns = transcript.turns
  proved require has_every_link(turns, brackets) and has_every_pair(turns, links)
  proved require are_linked(turns, first, second) and first.turn < second.turn
  spec is_in_order = comes_in(turns, first, second)
  claim (result is not none)
    == if is_in_order { both_talk(turns, first, second) } else { both_talk(turns, second, first) }
  claim if result is some(overlap) {
    is_judged_rightly(turns, overlap)
      and (overlap.holder.start, overlap.incoming.start)
        == if is_in_order { (first, second) } else { (second, first) }
  }

  (holder, incoming) = holder_and_incoming(
    Arrival { place: first, hold: hold_before(transcript, brackets, first) },
    Arrival { place: second, hold: hold_before(transcript, brackets, second) },
  )
  start = Link { first: holder.place, second: incoming.place }
  ending = try find_ending(transcript, brackets, links, start)
  Overlap {
    holder: talk_of(holder, ending.holder),
    incoming: talk_of(incoming, ending.incoming),
    starts_together: holder.hold is :silent and incoming.hold is :silent,
    stopped_first: ending.stopped_first(),
    is_open_ended: ending.is_open_ended,
  }
}

// Whoever has the weaker hold is coming in, and if they're level, whoever has the later turn.
fn holder_and_incoming(earlier: Arrival, later: Arrival) -> (Arrival, Arrival) {
  if Int(earlier.hold) < Int(later.hold) { (later, earlier) } else { (earlier, later) }
}

fn talk_of(arrival: Arrival, departure: Departure) -> Talk {
  stands_alone = arrival.hold is not :talking and not departure.talks_on
  Talk { start: arrival.place, end: departure.place, stands_alone }
}

fn Ending.stopped_first(self) -> Side? {
  (held, added) = (@holder.staying_power, @incoming.staying_power)
  if held < added { :holder } else if added < held { :incoming } else { none }
}

// `start` has the holder first. Returns none if either speaker says nothing before the ending.
fn find_ending(transcript: Transcript, brackets: Brackets, links: Links, start: Link) -> Ending? {
  spec turns = transcript.turns
  proved require has_every_link(turns, brackets) and has_every_pair(turns, links)
  proved require are_linked(turns, start.first, start.second)

  limit = find_limit(transcript, brackets, links, start)
  if limit is some(end) and point_of(transcript, end).edge is :ends {
    return Ending {
      holder: try linked_departure(transcript, brackets, start.first, end.first),
      incoming: try linked_departure(transcript, brackets, start.second, end.second),
      is_open_ended: false,
    }
  }

  (holder_end, incoming_end) = if limit is some(next) and is_near(start, next) {
    (next.first, next.second)
  } else {
    (end_of_turn(transcript, start.first), end_of_turn(transcript, start.second))
  }

  Ending {
    holder: try estimated_departure(transcript, start.first, holder_end),
    incoming: try estimated_departure(transcript, start.second, incoming_end),
    is_open_ended: true,
  }
}

// At a linked ], a speaker stays as firmly as they hold the floor after it.
fn linked_departure(
  transcript: Transcript,
  brackets: Brackets,
  start: Place,
  end: Place,
) -> Departure? {
  proved require has_every_link(transcript.turns, brackets)

  if not talks_between(transcript, start, end) { return none }
  hold = hold_after(transcript, brackets, end)
  Departure { place: end, staying_power: Int(hold), talks_on: hold is :talking }
}

// With no linked ], they stay for as many letters as they say before a pause. Nothing then shows
// that they talk on after the overlap.
fn estimated_departure(transcript: Transcript, start: Place, end: Place) -> Departure? {
  said = items_between(transcript, start, end)
  if not said.any(item => item.is_speech()) { return none }
  Departure { place: end, staying_power: letters_before_pause(said), talks_on: false }
}

// Where an overlap is linked as ending, or else where the same two speakers begin another.
fn find_limit(transcript: Transcript, brackets: Brackets, links: Links, start: Link) -> Link? {
  spec turns = transcript.turns
  proved require has_every_link(turns, brackets) and has_every_pair(turns, links)
  proved require are_linked(turns, start.first, start.second)
  claim is_next_stop(turns, start, result)

  (_, later) = links_around(transcript, links, start)
  for link in later {
    if point_of(transcript, link).edge is :ends or is_onset(transcript, brackets, links, link) {
      return link
    }
  }

  none
}

// An estimate keeps to the turns that hold the [, and stops short only if both have the next one.
fn is_near(start: Link, next: Link) -> Bool {
  next.first.turn == start.first.turn and next.second.turn == start.second.turn
}

fn end_of_turn(transcript: Transcript, place: Place) -> Place {
  Place { turn: place.turn, index: transcript.turns[place.turn].items.size }
}

// The items after one point, up to a later place in the same turn.
fn items_between(transcript: Transcript, from: Place, to: Place) -> [Item] {
  transcript.turns[from.turn].items[from.index + 1..to.index]
}

fn is_heard(item: Item) -> Bool { item.is_speech() or item is :pause(_) }

fn hold_before(transcript: Transcript, brackets: Brackets, place: Place) -> Hold {
  spec turns = transcript.turns
  proved require has_every_link(turns, brackets)
  claim result == entrance(turns, place)

  items = transcript.turns[place.turn].items[..place.index]
  last_talk = items.find_last_where(item => item.is_speech()) else return :silent
  for index in last_talk + 1..place.index {
    earlier = Place { turn: place.turn, index }
    if items[index] is :pause(_) or time_passes(transcript, brackets, earlier, place) {
      return :pausing
    }
  }

  :talking
}

fn hold_after(transcript: Transcript, brackets: Brackets, place: Place) -> Hold {
  spec turns = transcript.turns
  proved require has_every_link(turns, brackets)
  claim result == exit(turns, place)

  items = transcript.turns[place.turn].items[..]
  gap = items[place.index + 1..].find_where(item => item.is_speech()) else return :silent
  for index in place.index + 1..place.index + 1 + gap {
    later = Place { turn: place.turn, index }
    if items[index] is :pause(_) or time_passes(transcript, brackets, place, later) {
      return :pausing
    }
  }

  :talking
}

// Whether these are two points, and someone who's linked to both talks or pauses between them. That
// shows the silence in "[mm] [yeah]", which the typist has no need to note as a pause.
fn time_passes(transcript: Transcript, brackets: Brackets, first: Place, second: Place) -> Bool {
  spec turns = transcript.turns
  proved require has_every_link(turns, brackets)
  claim result == are_apart(turns, first, second)

  from = transcript.turns[first.turn].items[first.index].moment() else return false
  to = transcript.turns[second.turn].items[second.index].moment() else return false
  brackets[from].any(start => {
    brackets[to].any(end => is_heard_between(transcript, start.place, end.place))
  })
}

fn is_heard_between(transcript: Transcript, start: Place, end: Place) -> Bool {
  claim result == is_heard_within(transcript.turns, start, end)

  has_between(transcript, start, end, is_heard)
}

fn talks_between(transcript: Transcript, start: Place, end: Place) -> Bool {
  claim result == talks_within(transcript.turns, start, end)

  has_between(transcript, start, end, item => item.is_speech())
}

// Whether one speaker is at both of these places, and has a wanted item between them.
fn has_between(
  transcript: Transcript,
  start: Place,
  end: Place,
  is_wanted: fn(Item) -> Bool,
) -> Bool {
  speaker = transcript.turns[start.turn].speaker
  if transcript.turns[end.turn].speaker != speaker { return false }
  for at in start.turn..end.turn + 1 {
    turn = transcript.turns[at]
    from = if at == start.turn { start.index + 1 } else { 0 }
    to = if at == end.turn { end.index } else { turn.items.size }
    if turn.speaker == speaker and turn.items[from..to].any(is_wanted) { return true }
  }

  false
}

fn letters_before_pause(items: [Item]) -> Int {
  end = items.find_where(item => item is :pause(_)) else items.size
  items[..end].count(item => item.is_speech())
}
