// What the proofs of overlaps.stet need along the way. The rules are in overlap_rules.stet.
part of overlaps

// Whether `linked` has each of a moment's brackets, in the order of their turns.
spec fn are_all_linked(turns: [Frozen<Turn>], linked: [Bracket], moment: Int) -> Bool {
  (every at, bracket in linked {
    has_bracket(turns, bracket) and bracket.point.moment == moment and every earlier in 0..at {
      linked[earlier].place.turn < bracket.place.turn
        and linked[earlier].point.edge == bracket.point.edge
    }
  })
    and every place: Place {
      if moment_at(turns, place) is some(own) and own == moment {
        any bracket in linked { bracket.place == place }
      }
    }
}

spec fn has_every_link(turns: [Frozen<Turn>], brackets: Brackets) -> Bool {
  (every moment, linked in brackets { are_all_linked(turns, linked, moment) })
    and every place: Place {
      if moment_at(turns, place) is some(moment) { brackets.has(moment) }
    }
}

proof fn brackets_have_every_link(transcript: Transcript, brackets: Brackets) {
  spec turns = transcript.turns

  require has_brackets_until(brackets, turns, turns.size, 0)

  claim has_every_link(turns, brackets)

  prove every place: Place {
    if items_at(turns, place).get(place.index) is some(:point(point)) {
      has_bracket(turns, Bracket { place, point })
    }
  }
}

// Whether `shared` has only links between these speakers, in the order that they reach them.
spec fn are_in_order(turns: [Frozen<Turn>], shared: [Link], speakers: (Size, Size)) -> Bool {
  every at, link in shared {
    joins(turns, link, speakers) and every earlier in 0..at { precedes(shared[earlier], link) }
  }
}

spec fn has_every_pair(turns: [Frozen<Turn>], links: Links) -> Bool {
  (every speakers, shared in links { are_in_order(turns, shared, speakers) }) and every link: Link {
    if are_linked(turns, link.first, link.second) {
      links.get(speakers_at(turns, link)) is some(shared) and shared.has(link)
    }
  }
}

// Whether a link's first place is before one item, or is at it and the second is one of `done`.
spec fn is_listed(link: Link, turn: Int, index: Int, done: [Bracket]) -> Bool {
  is_listed_before(link.first, turn, index)
    or (link.first.turn == turn
      and link.first.index == index
      and any bracket in done { bracket.place == link.second })
}

spec fn has_pairs_until(
  turns: [Frozen<Turn>],
  links: Links,
  turn: Int,
  index: Int,
  done: [Bracket],
) -> Bool {
  (every speakers, shared in links {
    are_in_order(turns, shared, speakers)
      and every link in shared { is_listed(link, turn, index, done) }
  })
    and every link: Link {
      if are_linked(turns, link.first, link.second) and is_listed(link, turn, index, done) {
        links.get(speakers_at(turns, link)) is some(shared) and shared.has(link)
      }
    }
}

// Whether two places are those of a pair of brackets that's tried before `linked[second]` is tried
// with `linked[first]`.
spec fn is_pair_before(
  linked: [Bracket],
  holder: Place,
  incoming: Place,
  second: Int,
  first: Int,
) -> Bool {
  any later in 0..linked.size {
    any earlier in 0..later {
      (later < second or (later == second and earlier < first))
        and ((linked[earlier].place == holder and linked[later].place == incoming)
          or (linked[earlier].place == incoming and linked[later].place == holder))
    }
  }
}

// It makes no difference which of two speakers is named first.
proof fn onsets_are_mutual(transcript: Transcript, first: Place, second: Place) {
  spec turns = transcript.turns

  require are_linked(turns, first, second)

  claim is_onset_at(turns, first, second) == is_onset_at(turns, second, first)

  openings_are_mutual(transcript, first, second)
}

proof fn openings_are_mutual(transcript: Transcript, first: Place, second: Place) {
  spec turns = transcript.turns

  require are_linked(turns, first, second)

  claim if follows_opening(turns, Link { first, second }) {
    follows_opening(turns, Link { first: second, second: first })
  }

  spec link = Link { first, second }
  spec speakers = speakers_at(turns, link)
  prove every last: Link {
    if is_last_link(turns, last, link) {
      is_last_link(turns, flipped(last), flipped(link))
        and edge_at(turns, flipped(last).first) == edge_at(turns, last.first)
    }
  } by {
    prove every other: Link {
      if joins(turns, other, speakers_at(turns, flipped(link))) {
        joins(turns, flipped(other), speakers)
          and precedes(flipped(last), other) == precedes(last, flipped(other))
          and precedes(other, flipped(link)) == precedes(flipped(other), link)
      }
    }
  }
}

spec fn flipped(link: Link) -> Link { Link { first: link.second, second: link.first } }
