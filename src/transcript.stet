// Who said what, and which points are linked. No edit can leave a moment before itself.
import unicode
import ./chronology { can_be_ordered, is_in_order, is_listed_before, moment_at, order_survives }
import ./timeline { MomentId, Times }
import ./turn {
  Bracket, Edge, Item, Place, Point, Ruling, SpelledPause, Turn, find_spelled_pause,
  nothing_to_replace, one_replaced_first, with_pauses,
}

pub type Name = Text
  where is_name(it), "a name needs a visible character, and no control characters"

fn is_name(text: Str) -> Bool {
  unicode.display_width(unicode.trim(text)) > 0
    and not text.char_list().any(char => char.is_unsafe_to_print())
}

// One speaker's turns are listed in the order that they were spoken, but only links order those of
// different speakers. Each turn is Frozen so that a copy of the transcript shares it.
pub type Transcript {
  pub readonly speakers: List<Name>,
  pub readonly turns: List<Frozen<Turn>>,
  pub readonly times: Frozen<Times>,
}
  claim @turns.size > 0
  claim every turn in @turns { turn.speaker < @speakers.size }
  // No moment comes before itself, since each has a time and every speaker's times only go up.
  claim is_in_order(@turns, @times.value)
  claim every _, time in @times.value { time < @times.value.size }
  claim links_are_alike(@turns)

// Whether there's a point of this moment and edge, whatever its ruling.
pub spec fn has_point(turns: [Frozen<Turn>], point: Point) -> Bool {
  any turn in turns { has_point_in(turn.items, point) }
}

spec fn has_point_in(items: [Item], point: Point) -> Bool {
  any item in items {
    item is :point(own) and own.moment == point.moment and own.edge == point.edge
  }
}

// Whether a point can be added without linking a [ to a ].
pub spec fn suits(turns: [Frozen<Turn>], point: Point) -> Bool {
  every other: Point {
    if has_point(turns, other) and other.moment == point.moment { other.edge == point.edge }
  }
}

// Whether no [ is linked to a ].
pub spec fn links_are_alike(turns: [Frozen<Turn>]) -> Bool {
  every point: Point {
    if has_point(turns, point) { suits(turns, point) }
  }
}

// Returns a turn that has a bracket which is linked to one of the other kind.
pub fn find_unlike_link(turns: [Frozen<Turn>]) -> Size? {
  claim (result is none) == links_are_alike(turns)

  var edges = Map<MomentId, Edge>()
  for at, turn in turns {
    for index, item in turn.items {
      invariant every point: Point {
        (edges.get(point.moment) == point.edge)
          == (has_point(turns[..at], point) or has_point_in(turn.items[..index], point))
      }

      :point(point) = item else continue
      if edges.put(point.moment, point.edge) is some(edge) and edge != point.edge {
        prove has_point(turns, point) and has_point(turns, Point { moment: point.moment, edge })
        return at
      }
    }
  }

  none
}

// Nobody is shown talking over themselves.
pub proof fn links_join_different_speakers(transcript: Transcript, first: Place, second: Place) {
  require first != second and moment_at(transcript.turns, first) is not none
  require moment_at(transcript.turns, first) == moment_at(transcript.turns, second)
  claim transcript.turns[first.turn].speaker != transcript.turns[second.turn].speaker
}

// Two speakers never pass the same two moments in opposite orders.
pub proof fn links_never_cross(
  transcript: Transcript,
  ours: (Place, Place),
  theirs: (Place, Place),
) {
  spec turns = transcript.turns

  require moment_at(turns, ours.0) is not none
    and moment_at(turns, ours.0) == moment_at(turns, theirs.0)
  require moment_at(turns, ours.1) is not none
    and moment_at(turns, ours.1) == moment_at(turns, theirs.1)
  require turns[ours.0.turn].speaker == turns[ours.1.turn].speaker
  require turns[theirs.0.turn].speaker == turns[theirs.1.turn].speaker

  claim is_listed_before(ours.0, ours.1.turn, ours.1.index)
    == is_listed_before(theirs.0, theirs.1.turn, theirs.1.index)
}

// An interviewer and a respondent, who have yet to speak.
pub fn Transcript.new() -> Transcript {
  Transcript {
    speakers: ["INT", "RES"],
    turns: [Frozen.of(Turn { speaker: 0 })],
    times: Frozen.of(Times()),
  }
}

// Returns none if the links make a moment come before itself.
pub fn Transcript.of(take speakers: List<Name>, take turns: List<Frozen<Turn>>) -> Transcript? {
  require turns.size > 0 and turns.all(turn => turn.speaker < speakers.size)
  proved require links_are_alike(turns)
  claim (result is not none) == can_be_ordered(old turns)
  claim if result is some(made) { made.speakers == old speakers and made.turns == old turns }

  times = try chronology.find_times(turns)
  Transcript { speakers, turns, times: Frozen.of(times) }
}

// Makes these the transcript's turns, unless a moment would then come before itself.
fn Transcript.adopt(edit self, take turns: List<Frozen<Turn>>) -> Bool {
  proved require turns.size > 0 and every turn in turns { turn.speaker < @speakers.size }
  proved require links_are_alike(turns)
  claim result == can_be_ordered(old turns)
  claim if result {
    @turns == old turns and @speakers == old @speakers
  } else {
    identical(self, old self)
  }

  self = Transcript.of(copy @speakers, turns) else return false
  true
}

pub fn Transcript.speaker_of(self, turn: Size) -> Str { @speakers[@turns[turn].speaker] }

pub fn Transcript.find_speaker(self, name: Str) -> Size? {
  @speakers.find_where(known => unicode.name_key(known) == unicode.name_key(name))
}

// Returns the speaker who has this name, who is added if there's none.
pub fn Transcript.find_or_add_speaker(edit self, name: Name) -> Size {
  claim @turns == old @turns and result < @speakers.size
  claim if (old self).find_speaker(name) is some(known) {
    result == known and identical(self, old self)
  } else {
    result == old @speakers.size and @speakers == old @speakers + [name]
  }

  if @find_speaker(name) is some(speaker) { return speaker }
  @speakers.push(name)
  @speakers.size - 1
}

// No other speaker may have the name.
pub fn Transcript.rename(edit self, speaker: Size, name: Name) {
  proved require (@find_speaker(name) else speaker) == speaker
  claim @turns == old @turns and @speakers == (old @speakers).with_item_at(speaker, name)

  @speakers[speaker] = name
}

pub fn Transcript.has(self, place: Place) -> Bool {
  place.turn < @turns.size and place.index <= @turns[place.turn].items.size
}

pub fn Transcript.point_at(self, place: Place) -> Point {
  :point(point) = @turns[place.turn].items[place.index] else panic("the place is at a point")
  point
}

// Whether `after` is `before`, but for one turn that now has these items.
pub spec fn differs_only_in(
  after: [Frozen<Turn>],
  before: [Frozen<Turn>],
  turn: Size,
  items: [Item],
) -> Bool {
  after.size == before.size
    and after[turn].speaker == before[turn].speaker
    and after[turn].items == items
    and every other in 0..before.size { other == turn or after[other] == before[other] }
}

pub fn Transcript.insert(edit self, place: Place, added: [Item]) {
  require @has(place) and added.all(item => item is not :point(_))
  spec items = (old @turns)[place.turn].items
  claim @speakers == old @speakers
  claim differs_only_in(
    @turns,
    old @turns,
    place.turn,
    items[..place.index] + added + items[place.index..],
  )

  @turns[place.turn].edit_value(turn => {
    rest = turn.items.split_off(place.index)
    turn.items.extend(added)
    turn.items.append(rest)
  })

  spec count = Size(added.size)
  proof order_survives(old @turns, @turns, @times.value, now => {
    if now.turn == place.turn and now.index >= place.index + count {
      Place { ..now, index: now.index - count }
    } else {
      now
    }
  })
}

// Removes the item that follows `place`.
pub fn Transcript.remove(edit self, place: Place) {
  require place.turn < @turns.size and place.index < @turns[place.turn].items.size
  spec items = (old @turns)[place.turn].items
  claim @speakers == old @speakers
  claim differs_only_in(@turns, old @turns, place.turn, items.without(place.index))

  removed = @turns[place.turn].edit_value(turn => turn.items.remove(place.index))
  spec size = Size(@turns[place.turn].items.size)
  proof order_survives(old @turns, @turns, @times.value, now => {
    if now.turn == place.turn and place.index <= now.index < size {
      Place { ..now, index: now.index + 1 }
    } else {
      now
    }
  })

  // The old times would still do, but the layout shouldn't depend on links that are gone.
  if removed is :point(_) {
    @times = Frozen.of(chronology.find_times(@turns) else panic("fewer points can't make a circle"))
  }
}

// Sets or removes the ruling on the [ that follows `place`.
pub fn Transcript.rule(edit self, place: Place, ruling: Ruling?) {
  require place.turn < @turns.size and place.index < @turns[place.turn].items.size
  require @turns[place.turn].items[place.index].is_opening()
  spec items = (old @turns)[place.turn].items
  claim @speakers == old @speakers and identical(@times, old @times)
  claim items[place.index] is :point(was)
    and differs_only_in(
      @turns,
      old @turns,
      place.turn,
      items.with_item_at(place.index, :point(Point { ..was, ruling })),
    )

  point = @point_at(place)
  @turns[place.turn].edit_value(turn => turn.items[place.index] = :point(Point { ..point, ruling }))
}

// Makes a pause of the first letters in a turn that spell one, and returns where they were.
pub fn Transcript.mark_pause(edit self, turn: Size) -> SpelledPause? {
  require turn < @turns.size
  spec items = (old @turns)[turn].items
  claim @speakers == old @speakers and result == find_spelled_pause(items)
  claim if result is some(found) {
    differs_only_in(
      @turns,
      old @turns,
      turn,
      items[..found.from] + [Item.pause(found.tenths)] + items[found.to..],
    )
  } else {
    identical(self, old self)
  }

  // So calling it until it finds none makes just the pauses that the turn spelled.
  claim with_pauses(@turns[turn].items) == with_pauses(items)
  claim if result is none { with_pauses(items) == items }

  spelled = find_spelled_pause(@turns[turn].items) else {
    proof nothing_to_replace(items)
    return none
  }

  proof one_replaced_first(items, spelled.from, spelled.to, spelled.tenths)
  place = Place { turn, index: spelled.from }
  for index in spelled.from..spelled.to {
    invariant differs_only_in(@turns, old @turns, turn, items[..spelled.from] + items[index..])

    @remove(place)
  }

  @insert(place, [:pause(spelled.tenths)])
  spelled
}

// Whether the only change is that just the letters that spelled a pause are replaced, each by that
// pause.
pub spec fn has_marked_pauses(after: Transcript, before: Transcript) -> Bool {
  after.speakers == before.speakers
    and after.turns.size == before.turns.size
    and every at, turn in before.turns {
      after.turns[at].speaker == turn.speaker and after.turns[at].items == with_pauses(turn.items)
    }
}

// Whether that's so of the first `done` turns, and will be of the rest once their pauses are made.
pub spec fn is_marking_pauses(now: Transcript, before: Transcript, done: Int) -> Bool {
  now.speakers == before.speakers
    and now.turns.size == before.turns.size
    and every at, turn in now.turns {
      turn.speaker == before.turns[at].speaker
        and with_pauses(turn.items) == with_pauses(before.turns[at].items)
        and if at < done { turn.items == with_pauses(turn.items) }
    }
}

// Whether the only change is that a turn ends at `place`, and `speaker` has the rest as the next.
pub spec fn is_split(after: Transcript, before: Transcript, place: Place, speaker: Size) -> Bool {
  at = place.turn
  before.has(place)
    and after.speakers == before.speakers
    and after.turns.size == before.turns.size + 1
    and after.turns[..at] == before.turns[..at]
    and after.turns[at + 2..] == before.turns[at + 1..]
    and after.turns[at].items == before.turns[at].items[..place.index]
    and after.turns[at + 1].items == before.turns[at].items[place.index..]
    and after.turns[at].speaker == before.turns[at].speaker
    and after.turns[at + 1].speaker == speaker
}

// Ends a turn at `place`, and starts one for `speaker` with the items that followed. Words never
// change hands this way.
pub fn Transcript.split(edit self, place: Place, speaker: Size) {
  require @has(place) and speaker < @speakers.size
  require speaker == @turns[place.turn].speaker or place.index == @turns[place.turn].items.size
  spec before = old @turns
  claim is_split(self, old self, place, speaker)

  whole = @turns[place.turn]
  head = Turn { speaker: whole.speaker, items: whole.items[..place.index] }
  tail = Turn { speaker, items: whole.items[place.index..] }
  @turns[place.turn] = Frozen.of(head)
  @turns.insert(place.turn + 1, Frozen.of(tail))
  spec size = Size(before[place.turn].items.size)
  proof order_survives(before, @turns, @times.value, now => {
    if now.turn <= place.turn {
      now
    } else if now.turn == place.turn + 1 and place.index + now.index < size {
      Place { turn: place.turn, index: place.index + now.index }
    } else {
      Place { ..now, turn: now.turn - 1 }
    }
  })
}

// Whether a turn and the next can become one without any words changing hands.
pub fn Transcript.can_join(self, turn: Size) -> Bool {
  turn + 1 < @turns.size
    and (@turns[turn].speaker == @turns[turn + 1].speaker
      or @turns[turn].items.is_empty()
      or @turns[turn + 1].items.is_empty())
}

// Whether the only change is that a turn and the next are one, whose words all have their speaker.
pub spec fn is_joined(after: Transcript, before: Transcript, turn: Int) -> Bool {
  0 <= turn < before.turns.size - 1
    and after.speakers == before.speakers
    and after.turns.size == before.turns.size - 1
    and after.turns[..turn] == before.turns[..turn]
    and after.turns[turn + 1..] == before.turns[turn + 2..]
    and after.turns[turn].items == before.turns[turn].items + before.turns[turn + 1].items
    and every part in turn..=turn + 1 {
      before.turns[part].items.is_empty() or before.turns[part].speaker == after.turns[turn].speaker
    }
}

pub fn Transcript.join(edit self, turn: Size) {
  require @can_join(turn)
  spec before = old @turns
  claim is_joined(self, old self, turn)

  second = @turns.remove(turn + 1)
  first = @turns[turn]
  speaker = if first.items.is_empty() and not second.items.is_empty() {
    second.speaker
  } else {
    first.speaker
  }

  @turns[turn].edit_value(joined => {
    joined.speaker = speaker
    joined.items.extend(second.items)
  })

  spec seam = Size(before[turn].items.size)
  spec count = Size(before.size)

  proof order_survives(before, @turns, @times.value, now => {
    if now.turn == turn and now.index >= seam and turn < count {
      Place { turn: turn + 1, index: now.index - seam }
    } else if turn < now.turn < count {
      Place { ..now, turn: now.turn + 1 }
    } else {
      now
    }
  })
}

pub spec fn with_turn(
  turns: [Frozen<Turn>],
  turn: Size,
  speaker: Size,
  items: [Item],
) -> [Frozen<Turn>] {
  turns.with_item_at(turn, Frozen.of(Turn { speaker, items }))
}

// Returns false, and changes nothing, if a moment would then come before itself.
pub fn Transcript.set_speaker(edit self, turn: Size, speaker: Size) -> Bool {
  require turn < @turns.size and speaker < @speakers.size
  spec wanted = with_turn(old @turns, turn, speaker, (old @turns)[turn].items)
  claim @speakers == old @speakers and result == can_be_ordered(wanted)
  claim if result { @turns == wanted } else { identical(self, old self) }

  var turns = @turns
  turns[turn].edit_value(given => given.speaker = speaker)
  @adopt(turns)
}

// The turns as they'd be if those of `dropped` had been given to `kept` all along.
pub spec fn handed_over(turns: [Frozen<Turn>], kept: Size, dropped: Size) -> [Frozen<Turn>] {
  turns.map(turn => {
    Frozen.of(Turn {
      speaker: if turn.speaker == dropped { kept } else { turn.speaker },
      items: turn.items,
    })
  })
}

// Whether the only change is that `dropped` is off the list, and their turns have `kept`'s name.
pub spec fn is_merged(after: Transcript, before: Transcript, kept: Size, dropped: Size) -> Bool {
  after.speakers == before.speakers.without(dropped)
    and after.turns.size == before.turns.size
    and every at, turn in before.turns {
      owner = if turn.speaker == dropped { kept } else { turn.speaker }
      after.turns[at].items == turn.items
        and after.speakers[after.turns[at].speaker] == before.speakers[owner]
    }
}

// Gives all the turns of `dropped` to `kept`, and takes `dropped` off the list of speakers. Returns
// false, and changes nothing, if a moment would then come before itself.
pub fn Transcript.merge_speakers(edit self, kept: Size, dropped: Size) -> Bool {
  require kept < @speakers.size and dropped < @speakers.size and kept != dropped
  claim result == can_be_ordered(handed_over(old @turns, kept, dropped))
  claim if result { is_merged(self, old self, kept, dropped) } else { identical(self, old self) }

  // Nobody else gains or loses a turn, and no one person's turns are left with two speakers.
  claim every at, turn in old @turns {
    every other_at, other in old @turns {
      if turn.speaker == other.speaker or (turn.speaker != kept and turn.speaker != dropped) {
        (@turns[at].speaker == @turns[other_at].speaker) == (turn.speaker == other.speaker)
      }
    }
  }

  var speakers = @speakers
  _ = speakers.remove(dropped)
  turns = @turns.map(turn => {
    speaker = speaker_after_merge(turn.speaker, kept, dropped)

    // Turns that don't change stay shared with earlier copies of the transcript.
    if speaker == turn.speaker { turn } else { Frozen.of(Turn { speaker, items: turn.items }) }
  })

  self = Transcript.of(speakers, turns) else return false
  true
}

// Those who were listed after `dropped` each move up a place.
fn speaker_after_merge(speaker: Size, kept: Size, dropped: Size) -> Size {
  owner = if speaker == dropped { kept } else { speaker }
  if owner > dropped { owner - 1 } else { owner }
}

pub type Brackets = Map<MomentId, List<Bracket>>

pub spec fn has_bracket(turns: [Frozen<Turn>], bracket: Bracket) -> Bool {
  place = bracket.place
  place.turn < turns.size and turns[place.turn].items.get(place.index) == :point(bracket.point)
}

// Whether `brackets` has just those that are listed before one item, in order, under their moments.
pub spec fn has_brackets_until(
  brackets: Brackets,
  turns: [Frozen<Turn>],
  turn: Int,
  index: Int,
) -> Bool {
  (every moment, linked in brackets {
    every at, bracket in linked {
      bracket.point.moment == moment
        and has_bracket(turns, bracket)
        and is_listed_before(bracket.place, turn, index)
        and every earlier in 0..at {
          is_listed_before(linked[earlier].place, bracket.place.turn, bracket.place.index)
        }
    }
  })
    and every bracket: Bracket {
      if has_bracket(turns, bracket) and is_listed_before(bracket.place, turn, index) {
        brackets.get(bracket.point.moment) is some(linked) and linked.has(bracket)
      }
    }
}

// Returns the brackets of each moment. Both are in the order that they're listed.
pub fn Transcript.brackets(self) -> Brackets {
  claim has_brackets_until(result, @turns, @turns.size, 0)

  var brackets = Brackets()
  for at, turn in @turns {
    for index, item in turn.items {
      invariant has_brackets_until(brackets, @turns, at, index)

      if item is :point(point) {
        brackets.get_or_insert(point.moment, [])
          .push(Bracket { place: Place { turn: at, index }, point })
      }
    }
  }

  brackets
}

pub spec fn is_unlinked(turns: [Frozen<Turn>], bracket: Bracket) -> Bool {
  has_bracket(turns, bracket) and every other: Bracket {
    if has_bracket(turns, other) and other.point.moment == bracket.point.moment { other == bracket }
  }
}

// Returns the brackets that aren't linked to any other, in the order that they're listed.
pub fn Transcript.unlinked(self) -> List<Bracket> {
  claim every bracket in result { is_unlinked(@turns, bracket) }

  @brackets().filter_map((_, shared) => if shared is [only] { only } else { none })
}

// Returns a moment that no point has.
pub fn Transcript.unused_moment(self) -> MomentId {
  claim not @times.has(result)
  claim every point: Point {
    if has_point(@turns, point) { point.moment != result }
  }

  proof chronology.every_turn_rises(@turns, @times.value)
  var moment = @times.size
  while @times.has(moment) { moment += 1 }
  moment
}

// Adds a point, which is linked to any others that have its moment. Returns false, and changes
// nothing, if a moment would then come before itself.
pub fn Transcript.add_point(edit self, place: Place, point: Point) -> Bool {
  require @has(place)
  proved require suits(@turns, point)
  spec before = (old @turns)[place.turn]
  spec items = before.items[..place.index] + [Item.point(point)] + before.items[place.index..]
  spec wanted = with_turn(old @turns, place.turn, before.speaker, items)
  claim @speakers == old @speakers and result == can_be_ordered(wanted)
  claim if result { @turns == wanted } else { identical(self, old self) }

  var turns = @turns
  turns[place.turn].edit_value(turn => turn.items.insert(place.index, :point(point)))
  @adopt(turns)
}

fn relabeled(item: Item, kept: MomentId, dropped: MomentId) -> Item {
  if item is :point(point) and point.moment == dropped {
    :point(Point { ..point, moment: kept })
  } else {
    item
  }
}

// Returns the turns with the points of one moment moved to another.
fn with_moments_linked(
  turns: [Frozen<Turn>],
  kept: MomentId,
  dropped: MomentId,
) -> List<Frozen<Turn>> {
  claim result.size == turns.size
  claim every at, turn in result {
    turn.speaker == turns[at].speaker
      and turn.items.size == turns[at].items.size
      and every index, item in turns[at].items {
        if item is :point(point) and point.moment == dropped {
          turn.items[index]
            == :point(Point { moment: kept, edge: point.edge, ruling: point.ruling })
        } else {
          turn.items[index] == item
        }
      }
  }

  turns.map(turn => {
    // Turns that don't change stay shared with earlier copies of the transcript.
    if not turn.items.any(item => item.moment() == dropped) { return turn }
    Frozen.of(Turn {
      speaker: turn.speaker,
      items: turn.items.map(item => relabeled(item, kept, dropped)),
    })
  })
}

// Links the points of two moments. Returns false, and changes nothing, if a moment would then come
// before itself.
pub fn Transcript.link(edit self, kept: MomentId, dropped: MomentId) -> Bool {
  proved require every edge: Edge {
    if has_point(@turns, Point { moment: dropped, edge }) {
      suits(@turns, Point { moment: kept, edge })
    }
  }

  spec wanted = with_moments_linked(old @turns, kept, dropped)
  claim @speakers == old @speakers and result == can_be_ordered(wanted)
  claim if result { @turns == wanted } else { identical(self, old self) }

  @adopt(with_moments_linked(@turns, kept, dropped))
}
