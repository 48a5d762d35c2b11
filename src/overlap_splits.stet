// Proves that splitting a turn between two words doesn't change how an overlap with a linked ] is
// counted, by showing that each rule of overlap_rules.stet gives the same answer afterwards.
part of overlaps

// The split loses no such overlap, adds none, and changes only their places.
pub proof fn splitting_keeps_counts(before: Transcript, after: Transcript, cut: Place) {
  require is_split_between_words(before, after, cut)
  claim if find(before) returns whole {
    if find(after) returns split {
      (every overlap in whole {
        overlap.is_open_ended or split.has(moved_overlap(cut, overlap))
      })
        and every now in split {
          now.is_open_ended
            or (whole.has(overlap_origin(cut, now))
              and moved_overlap(cut, overlap_origin(cut, now)) == now)
        }
    }
  }

  prove every overlap: Overlap {
    if has_linked_end(before.turns, overlap) {
      has_linked_end(after.turns, moved_overlap(cut, overlap))
    }
  } by {
    // This is the heart of it, and the next step uses it the other way round.
    split_keeps_overlap(before, after, cut, overlap)
  }

  prove every now: Overlap {
    if has_linked_end(after.turns, now) {
      has_linked_end(before.turns, overlap_origin(cut, now))
        and moved_overlap(cut, overlap_origin(cut, now)) == now
    }
  } by {
    split_keeps_overlap(before, after, cut, overlap_origin(cut, now))
  }

  finds_linked_ends(before)
  finds_linked_ends(after)
}

// Whether one turn became two, between two words that have no bracket or pause between them.
spec fn is_split_between_words(before: Transcript, after: Transcript, cut: Place) -> Bool {
  items = items_at(before.turns, cut)
  is_split(after, before, cut, speaker_at(before.turns, cut)) and any left in 0..cut.index {
    any right in cut.index..items.size {
      items[left].is_speech()
        and items[right].is_speech()
        and every between in left..right { items[between] is :letter(_) }
    }
  }
}

// Where an item is after a split at `cut`.
spec fn moved(cut: Place, place: Place) -> Place {
  if is_listed_before(place, cut.turn, cut.index) { return place }
  index = if place.turn == cut.turn { place.index - cut.index } else { place.index }
  Place { turn: Size.of(place.turn + 1) else place.turn, index }
}

// Where it was before.
spec fn origin(cut: Place, place: Place) -> Place {
  if place.turn <= cut.turn { return place }
  index = if place.turn == cut.turn + 1 { place.index + cut.index } else { place.index }
  Place { turn: place.turn - 1, index: Size.of(index) else place.index }
}

spec fn moved_link(cut: Place, link: Link) -> Link {
  Link { first: moved(cut, link.first), second: moved(cut, link.second) }
}

spec fn link_origin(cut: Place, link: Link) -> Link {
  Link { first: origin(cut, link.first), second: origin(cut, link.second) }
}

spec fn moved_talk(cut: Place, talk: Talk) -> Talk {
  Talk { ..talk, start: moved(cut, talk.start), end: moved(cut, talk.end) }
}

spec fn talk_origin(cut: Place, talk: Talk) -> Talk {
  Talk { ..talk, start: origin(cut, talk.start), end: origin(cut, talk.end) }
}

spec fn moved_overlap(cut: Place, overlap: Overlap) -> Overlap {
  Overlap {
    ..overlap,
    holder: moved_talk(cut, overlap.holder),
    incoming: moved_talk(cut, overlap.incoming),
  }
}

spec fn overlap_origin(cut: Place, overlap: Overlap) -> Overlap {
  Overlap {
    ..overlap,
    holder: talk_origin(cut, overlap.holder),
    incoming: talk_origin(cut, overlap.incoming),
  }
}

spec fn item_at(turns: [Frozen<Turn>], place: Place) -> Item? {
  items_at(turns, place).get(place.index)
}

spec fn is_point(turns: [Frozen<Turn>], place: Place) -> Bool {
  moment_at(turns, place) is not none
}

proof fn split_moves_items(before: Transcript, after: Transcript, cut: Place) {
  require is_split_between_words(before, after, cut)
  claim every place: Place {
    if item_at(before.turns, place) is not none {
      item_at(after.turns, moved(cut, place)) == item_at(before.turns, place)
        and speaker_at(after.turns, moved(cut, place)) == speaker_at(before.turns, place)
        and origin(cut, moved(cut, place)) == place
    }
  }

  claim every place: Place {
    if item_at(after.turns, place) is not none {
      item_at(before.turns, origin(cut, place)) == item_at(after.turns, place)
        and moved(cut, origin(cut, place)) == place
    }
  }
}

proof fn split_moves_points(before: Transcript, after: Transcript, cut: Place) {
  require is_split_between_words(before, after, cut)
  claim every place: Place {
    if is_point(before.turns, place) {
      moment_at(after.turns, moved(cut, place)) == moment_at(before.turns, place)
        and edge_at(after.turns, moved(cut, place)) == edge_at(before.turns, place)
        and speaker_at(after.turns, moved(cut, place)) == speaker_at(before.turns, place)
        and origin(cut, moved(cut, place)) == place
    }
  }

  claim every place: Place {
    if is_point(after.turns, place) {
      moment_at(before.turns, origin(cut, place)) == moment_at(after.turns, place)
        and moved(cut, origin(cut, place)) == place
    }
  }
}

proof fn split_keeps_talk(
  before: Transcript,
  after: Transcript,
  cut: Place,
  start: Place,
  end: Place,
) {
  require is_split_between_words(before, after, cut)
  require is_point(before.turns, start) and is_point(before.turns, end)
  claim talks_within(after.turns, moved(cut, start), moved(cut, end))
    == talks_within(before.turns, start, end)
  claim is_heard_within(after.turns, moved(cut, start), moved(cut, end))
    == is_heard_within(before.turns, start, end)
}

proof fn split_keeps_silences(
  before: Transcript,
  after: Transcript,
  cut: Place,
  first: Place,
  second: Place,
) {
  require is_split_between_words(before, after, cut)
  require item_at(before.turns, first) is not none and item_at(before.turns, second) is not none
  claim are_apart(after.turns, moved(cut, first), moved(cut, second))
    == are_apart(before.turns, first, second)

  split_moves_items(before, after, cut)
  split_moves_points(before, after, cut)
  prove every start: Place {
    every end: Place {
      if is_point(before.turns, start) and is_point(before.turns, end) {
        is_heard_within(after.turns, moved(cut, start), moved(cut, end))
          == is_heard_within(before.turns, start, end)
      }
    }
  } by {
    split_keeps_talk(before, after, cut, start, end)
  }
}

proof fn split_keeps_holds(before: Transcript, after: Transcript, cut: Place, place: Place) {
  require is_split_between_words(before, after, cut) and is_point(before.turns, place)
  claim entrance(after.turns, moved(cut, place)) == entrance(before.turns, place)
  claim exit(after.turns, moved(cut, place)) == exit(before.turns, place)

  prove every index in 0..items_at(before.turns, place).size {
    other = Place { turn: place.turn, index }
    are_apart(after.turns, moved(cut, other), moved(cut, place))
        == are_apart(before.turns, other, place)
      and are_apart(after.turns, moved(cut, place), moved(cut, other))
        == are_apart(before.turns, place, other)
  } by {
    split_keeps_silences(before, after, cut, Place { turn: place.turn, index }, place)
    split_keeps_silences(before, after, cut, place, Place { turn: place.turn, index })
  }
}

proof fn split_keeps_opening(before: Transcript, after: Transcript, cut: Place, link: Link) {
  require is_split_between_words(before, after, cut)
    and are_linked(before.turns, link.first, link.second)
  claim follows_opening(after.turns, moved_link(cut, link)) == follows_opening(before.turns, link)

  split_moves_links(before, after, cut)
}

proof fn split_moves_links(before: Transcript, after: Transcript, cut: Place) {
  require is_split_between_words(before, after, cut)
  claim every link: Link {
    if are_linked(before.turns, link.first, link.second) {
      now = moved_link(cut, link)
      joins(after.turns, now, speakers_at(before.turns, link))
        and edge_at(after.turns, now.first) == edge_at(before.turns, link.first)
        and link_origin(cut, now) == link
    }
  }

  claim every now: Link {
    if are_linked(after.turns, now.first, now.second) {
      link = link_origin(cut, now)
      joins(before.turns, link, speakers_at(after.turns, now)) and moved_link(cut, link) == now
    }
  }
}

proof fn split_keeps_onset(before: Transcript, after: Transcript, cut: Place, link: Link) {
  require is_split_between_words(before, after, cut)
    and are_linked(before.turns, link.first, link.second)
  claim is_onset_at(after.turns, moved(cut, link.first), moved(cut, link.second))
    == is_onset_at(before.turns, link.first, link.second)

  split_moves_points(before, after, cut)
  split_keeps_opening(before, after, cut, link)
  prove every place: Place {
    if is_point(before.turns, place) {
      entrance(after.turns, moved(cut, place)) == entrance(before.turns, place)
    }
  } by {
    split_keeps_holds(before, after, cut, place)
  }
}

proof fn split_keeps_stop(
  before: Transcript,
  after: Transcript,
  cut: Place,
  start: Link,
  end: Link,
) {
  require is_split_between_words(before, after, cut)
  require are_linked(before.turns, start.first, start.second)
    and are_linked(before.turns, end.first, end.second)
  claim is_next_stop(after.turns, moved_link(cut, start), moved_link(cut, end))
    == is_next_stop(before.turns, start, end)

  split_moves_links(before, after, cut)
  prove every link: Link {
    if are_linked(before.turns, link.first, link.second) {
      is_stop(after.turns, moved_link(cut, start), moved_link(cut, link))
        == is_stop(before.turns, start, link)
    }
  } by {
    split_keeps_onset(before, after, cut, link)
  }
}

// Whether the rules give this overlap, with this linked ].
spec fn ends_at(turns: [Frozen<Turn>], overlap: Overlap, end: Link) -> Bool {
  (holder, incoming) = (overlap.holder.start, overlap.incoming.start)
  start = Link { first: holder, second: incoming }
  is_onset_at(turns, holder, incoming)
    and comes_in(turns, holder, incoming)
    and overlap.starts_together
      == (entrance(turns, holder) == :silent and entrance(turns, incoming) == :silent)
    and is_next_stop(turns, start, end)
    and edge_at(turns, end.first) == :ends
    and both_talk_until(turns, start, end)
    and ends_rightly(turns, overlap, end)
}

spec fn has_linked_end(turns: [Frozen<Turn>], overlap: Overlap) -> Bool {
  opaque

  any end: Link { ends_at(turns, overlap, end) }
}

proof fn finds_linked_ends(transcript: Transcript) {
  claim if find(transcript) returns found {
    every overlap: Overlap {
      (found.has(overlap) and not overlap.is_open_ended)
        == has_linked_end(transcript.turns, overlap)
    }
  }

  prove every overlap: Overlap {
    if find(transcript) returns found {
      (found.has(overlap) and not overlap.is_open_ended)
        == has_linked_end(transcript.turns, overlap)
    }
  } by {
    finds_linked_end(transcript, overlap)
  }
}

proof fn finds_linked_end(transcript: Transcript, overlap: Overlap) {
  spec turns = transcript.turns
  spec start = opening_of(overlap)
  claim if find(transcript) returns found {
    (found.has(overlap) and not overlap.is_open_ended) == has_linked_end(turns, overlap)
  }

  prove every next: Link? {
    if is_next_stop(turns, start, next)
        and is_overlap(turns, start.first, start.second)
        and is_judged_rightly(turns, overlap)
        and not overlap.is_open_ended {
      next is some(end) and ends_at(turns, overlap, end)
    }
  }

  // The rules leave no choice in the rest of an overlap, once its [ is known.
  prove every other: Overlap {
    if other.holder.start == start.first
        and other.incoming.start == start.second
        and is_judged_rightly(turns, other)
        and is_judged_rightly(turns, overlap) {
      other == overlap
    }
  }
}

proof fn split_keeps_end(
  before: Transcript,
  after: Transcript,
  cut: Place,
  overlap: Overlap,
  end: Link,
) {
  require is_split_between_words(before, after, cut)
  require are_linked(before.turns, overlap.holder.start, overlap.incoming.start)
    and are_linked(before.turns, end.first, end.second)
  claim ends_at(after.turns, moved_overlap(cut, overlap), moved_link(cut, end))
    == ends_at(before.turns, overlap, end)

  spec start = opening_of(overlap)
  split_moves_points(before, after, cut)
  split_keeps_onset(before, after, cut, start)
  split_keeps_stop(before, after, cut, start, end)
  split_keeps_holds(before, after, cut, start.first)
  split_keeps_holds(before, after, cut, start.second)
  split_keeps_holds(before, after, cut, end.first)
  split_keeps_holds(before, after, cut, end.second)
  split_keeps_talk(before, after, cut, start.first, end.first)
  split_keeps_talk(before, after, cut, start.second, end.second)
}

proof fn split_keeps_overlap(before: Transcript, after: Transcript, cut: Place, overlap: Overlap) {
  require is_split_between_words(before, after, cut)
  require are_linked(before.turns, overlap.holder.start, overlap.incoming.start)
  claim has_linked_end(after.turns, moved_overlap(cut, overlap))
    == has_linked_end(before.turns, overlap)

  split_moves_links(before, after, cut)
  prove every end: Link {
    if are_linked(before.turns, end.first, end.second) {
      ends_at(after.turns, moved_overlap(cut, overlap), moved_link(cut, end))
        == ends_at(before.turns, overlap, end)
    }
  } by {
    split_keeps_end(before, after, cut, overlap, end)
  }
}
