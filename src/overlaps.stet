// Finds who came in on whom, and who gave way. This reads the turns and never their layout, so the
// width can't affect it.
import ./chronology { is_listed_before, moment_at, rises }
import ./timeline { MomentId }
import ./transcript { Brackets, Transcript, has_bracket, has_brackets_until, has_point }
import ./turn { Bracket, Edge, Item, Place, Point, Turn }

part overlap_rules, overlap_proofs

// Two turns that are spoken at once, from the linked [ at these places. `incoming` interrupts
// `holder`, unless they start together.
pub data Overlap {
  holder: Place,
  incoming: Place,
  starts_together: Bool,
  gave_way: Side?,
  // Its end isn't linked, so `gave_way` goes by how much each speaker says.
  is_estimate: Bool,
}

pub type Side = holder | incoming

pub fn Overlap.yielding_turn(self) -> Size? {
  match try @gave_way {
    :holder => @holder.turn
    :incoming => @incoming.turn
  }
}

// The places where two speakers reach the same moment.
data Link { first: Place, second: Place }

// How firmly a speaker has the floor on one side of a point, from least to most.
type Hold = silent | pausing | talking

// Returns the overlaps in the order of their first brackets.
pub fn find(transcript: Transcript) -> List<Overlap> {
  spec turns = transcript.turns

  // It has every overlap that the rules give, once each, and says rightly who gave way.
  claim has_just(result, turns, (_, _) => true)

  // Nobody interrupts themselves, and no link is counted twice for two speakers, in either order.
  claim every at, overlap in result {
    are_linked(turns, overlap.holder, overlap.incoming)
      and turns[overlap.holder.turn].speaker != turns[overlap.incoming.turn].speaker
      and every other in result[..at] {
        (other.holder, other.incoming) != (overlap.holder, overlap.incoming)
          and (other.incoming, other.holder) != (overlap.holder, overlap.incoming)
      }
  }

  brackets = transcript.brackets()
  proof brackets_have_every_link(transcript, brackets)
  var overlaps = List<Overlap>()
  for moment, _ in brackets {
    invariant has_just(
      overlaps,
      turns,
      (holder, _) => moment_at(turns, holder) is some(own) and not _rest.has(own),
    )

    overlaps.append(overlaps_at(transcript, brackets, moment))
  }

  overlaps
}

fn overlaps_at(transcript: Transcript, brackets: Brackets, moment: MomentId) -> List<Overlap> {
  spec turns = transcript.turns
  proved require has_every_link(turns, brackets)
  claim has_just(result, turns, (holder, _) => moment_at(turns, holder) == moment)

  linked = brackets[moment]
  var overlaps = List<Overlap>()
  for at, second in linked {
    invariant has_just(
      overlaps,
      turns,
      (holder, incoming) => is_pair_before(linked, holder, incoming, at, 0),
    )

    for done, first in linked[..at] {
      invariant has_just(
        overlaps,
        turns,
        (holder, incoming) => is_pair_before(linked, holder, incoming, at, done),
      )

      prove are_linked(turns, first.place, second.place)
      proof onsets_are_mutual(transcript, first.place, second.place)
      if not is_onset(transcript, brackets, first, second, linked) { continue }
      if overlap_from(transcript, brackets, first.place, second.place) is some(overlap) {
        overlaps.push(overlap)
      }
    }
  }

  overlaps
}

// Whether an overlap between these two begins here. It doesn't if both are in mid-flow, and their
// brackets only mark where someone else comes in.
fn is_onset(
  transcript: Transcript,
  brackets: Brackets,
  first: Bracket,
  second: Bracket,
  linked: [Bracket],
) -> Bool {
  proved require has_every_link(transcript.turns, brackets)
  proved require are_all_linked(transcript.turns, linked, first.point.moment)
  proved require linked.has(first) and linked.has(second) and first != second
  claim result == is_onset_at(transcript.turns, first.place, second.place)

  if first.point.edge is :ends or second.point.edge is :ends { return false }

  if not is_in_mid_flow(transcript, brackets, first)
      or not is_in_mid_flow(transcript, brackets, second) {
    return true
  }

  linked.all(bracket => is_in_mid_flow(transcript, brackets, bracket))
    and (linked.size == 2 or not are_overlapping(transcript, first.place, second.place))
}

fn is_in_mid_flow(transcript: Transcript, brackets: Brackets, bracket: Bracket) -> Bool {
  proved require has_every_link(transcript.turns, brackets)

  hold_before(transcript, brackets, bracket.place) is :talking
}

// Whether the last link between two turns, before these places in them, is a [.
fn are_overlapping(transcript: Transcript, first: Place, second: Place) -> Bool {
  proved require are_linked(transcript.turns, first, second)
  claim result == follows_opening(transcript.turns, Link { first, second })

  ours = transcript.turns[first.turn].items[..first.index]
  theirs = transcript.turns[second.turn].items[..second.index]
  ours.last_where(item => item is :point(_) and theirs.has(item))
    is some(:point(Point { edge: :begins, .. }))
}

// Returns none if either speaker says nothing in it. `first` is in the turn that's listed first.
fn overlap_from(
  transcript: Transcript,
  brackets: Brackets,
  first: Place,
  second: Place,
) -> Overlap? {
  spec turns = transcript.turns
  proved require has_every_link(turns, brackets)
    and are_linked(turns, first, second)
    and first.turn < second.turn
  spec is_in_order = comes_in(turns, first, second)
  claim (result is not none)
    == if is_in_order { both_talk(turns, first, second) } else { both_talk(turns, second, first) }
  claim if result is some(overlap) {
    is_judged_rightly(turns, overlap)
      and (overlap.holder, overlap.incoming)
        == if is_in_order { (first, second) } else { (second, first) }
  }

  // Whoever has the weaker hold is coming in, and if they're level, whoever began later.
  (first_hold, second_hold) =
    (hold_before(transcript, brackets, first), hold_before(transcript, brackets, second))
  (holder, incoming) = if Int(first_hold) < Int(second_hold) {
    (second, first)
  } else {
    (first, second)
  }

  limit = find_limit(transcript, brackets, holder, incoming)
  held = items_between(transcript, holder, limit?.holder)
  added = items_between(transcript, incoming, limit?.incoming)
  if not held.any(item => item.is_speech()) or not added.any(item => item.is_speech()) {
    return none
  }

  is_estimate = limit?.is_end != true
  gave_way = if limit is some(end) and end.is_end {
    weaker(
      Int(hold_after(transcript, brackets, end.holder)),
      Int(hold_after(transcript, brackets, end.incoming)),
    )
  } else {
    weaker(letters_before_pause(held), letters_before_pause(added))
  }

  starts_together = first_hold is :silent and second_hold is :silent
  Overlap { holder, incoming, starts_together, gave_way, is_estimate }
}

fn weaker(holder: Int, incoming: Int) -> Side? {
  if holder < incoming { :holder } else if incoming < holder { :incoming } else { none }
}

// Where an overlap is linked as ending, or else where the same two turns begin another.
data Limit { holder: Place, incoming: Place, is_end: Bool }

fn find_limit(
  transcript: Transcript,
  brackets: Brackets,
  holder: Place,
  incoming: Place,
) -> Limit? {
  spec turns = transcript.turns
  proved require has_every_link(turns, brackets) and are_linked(turns, holder, incoming)
  spec start = Link { first: holder, second: incoming }
  claim if result is some(limit) {
    is_next_stop(turns, start, Link { first: limit.holder, second: limit.incoming })
      and limit.is_end == (edge_at(turns, limit.incoming) == :ends)
  } else {
    is_next_stop(turns, start, none)
  }

  for item in items_between(transcript, incoming, none) {
    linked = brackets[item.moment() else continue]
    theirs = linked.first_where(bracket => bracket.place.turn == holder.turn) else continue
    ours = linked.first_where(bracket => bracket.place.turn == incoming.turn)
      else panic("a point has a bracket")
    is_end = theirs.point.edge is :ends and ours.point.edge is :ends
    if is_end or is_onset(transcript, brackets, theirs, ours, linked) {
      return Limit { holder: theirs.place, incoming: ours.place, is_end }
    }
  }

  none
}

// The items after one point, up to another or else to the turn's end.
fn items_between(transcript: Transcript, from: Place, to: Place?) -> [Item] {
  items = transcript.turns[from.turn].items[..]
  items[from.index + 1..(to?.index else items.size)]
}

fn is_heard(item: Item) -> Bool { item.is_speech() or item is :pause(_) }

fn hold_before(transcript: Transcript, brackets: Brackets, place: Place) -> Hold {
  spec turns = transcript.turns
  proved require has_every_link(turns, brackets)
  claim result == entrance(turns, place)

  items = transcript.turns[place.turn].items[..place.index]
  last_talk = items.find_last_where(item => item.is_speech()) else return :silent
  for index in last_talk + 1..place.index {
    earlier = Place { turn: place.turn, index }
    if items[index] is :pause(_) or time_passes(transcript, brackets, earlier, place) {
      return :pausing
    }
  }

  :talking
}

fn hold_after(transcript: Transcript, brackets: Brackets, place: Place) -> Hold {
  spec turns = transcript.turns
  proved require has_every_link(turns, brackets)
  claim result == exit(turns, place)

  items = transcript.turns[place.turn].items[..]
  gap = items[place.index + 1..].find_where(item => item.is_speech()) else return :silent
  for index in place.index + 1..place.index + 1 + gap {
    later = Place { turn: place.turn, index }
    if items[index] is :pause(_) or time_passes(transcript, brackets, place, later) {
      return :pausing
    }
  }

  :talking
}

// Whether these are two points, and someone who's linked to both talks or pauses between them. That
// shows the silence in "[mm] [yeah]", which the typist has no need to note as a pause.
fn time_passes(transcript: Transcript, brackets: Brackets, first: Place, second: Place) -> Bool {
  spec turns = transcript.turns
  proved require has_every_link(turns, brackets)
  claim result == are_apart(turns, first, second)

  from = transcript.turns[first.turn].items[first.index].moment() else return false
  to = transcript.turns[second.turn].items[second.index].moment() else return false
  brackets[from].any(start => {
    brackets[to].any(end => is_heard_between(transcript, start.place, end.place))
  })
}

fn is_heard_between(transcript: Transcript, start: Place, end: Place) -> Bool {
  claim result == is_heard_within(transcript.turns, start, end)

  speaker = transcript.turns[start.turn].speaker
  if transcript.turns[end.turn].speaker != speaker { return false }
  for at in start.turn..end.turn + 1 {
    turn = transcript.turns[at]
    from = if at == start.turn { start.index + 1 } else { 0 }
    to = if at == end.turn { end.index } else { turn.items.size }
    if turn.speaker == speaker and turn.items[from..to].any(is_heard) { return true }
  }

  false
}

fn letters_before_pause(items: [Item]) -> Int {
  end = items.find_where(item => item is :pause(_)) else items.size
  items[..end].count(item => item.is_speech())
}
