// The rules of counting, for the claims of overlaps.stet. They follow README.md and NOTES.md. Keep
// them apart from the code that they judge, with which they share only Item's methods and the order
// of Hold.
part of overlaps

spec fn are_linked(turns: [Frozen<Turn>], first: Place, second: Place) -> Bool {
  first != second
    and moment_at(turns, first) is not none
    and moment_at(turns, first) == moment_at(turns, second)
}

spec fn speaker_at(turns: [Frozen<Turn>], place: Place) -> Size {
  if place.turn < turns.size { turns[place.turn].speaker } else { 0 }
}

spec fn speakers_at(turns: [Frozen<Turn>], link: Link) -> (Size, Size) {
  (speaker_at(turns, link.first), speaker_at(turns, link.second))
}

// Whether this is a link between these two speakers, in whichever of their turns.
spec fn joins(turns: [Frozen<Turn>], link: Link, speakers: (Size, Size)) -> Bool {
  are_linked(turns, link.first, link.second) and speakers_at(turns, link) == speakers
}

// Of two links between the same speakers, whether they reach this one first.
spec fn precedes(link: Link, other: Link) -> Bool {
  is_listed_before(link.first, other.first.turn, other.first.index)
}

spec fn items_at(turns: [Frozen<Turn>], place: Place) -> [Item] {
  if place.turn < turns.size { turns[place.turn].items } else { [] }
}

spec fn edge_at(turns: [Frozen<Turn>], place: Place) -> Edge? {
  if items_at(turns, place).get(place.index) is some(:point(point)) { point.edge } else { none }
}

spec fn has_talk(items: [Item], from: Int, to: Int) -> Bool {
  any index, item in items { from <= index < to and item.is_speech() }
}

// Whether one speaker is at both of these places, and has a wanted item between them.
spec fn has_within(
  turns: [Frozen<Turn>],
  start: Place,
  end: Place,
  is_wanted: fn(Item) -> Bool,
) -> Bool {
  start.turn <= end.turn < turns.size
    and turns[start.turn].speaker == turns[end.turn].speaker
    and any at in start.turn..=end.turn {
      turns[at].speaker == turns[start.turn].speaker and any index, item in turns[at].items {
        is_wanted(item)
          and (at > start.turn or index > start.index)
          and (at < end.turn or index < end.index)
      }
    }
}

spec fn talks_within(turns: [Frozen<Turn>], start: Place, end: Place) -> Bool {
  has_within(turns, start, end, item => item.is_speech())
}

spec fn is_heard_within(turns: [Frozen<Turn>], start: Place, end: Place) -> Bool {
  has_within(turns, start, end, item => item.is_speech() or item is :pause(_))
}

// Whether the links show that time passes between two points.
spec fn are_apart(turns: [Frozen<Turn>], first: Place, second: Place) -> Bool {
  opaque

  moment_at(turns, first) is not none
    and moment_at(turns, second) is not none
    and any start: Place {
      any end: Place {
        moment_at(turns, start) == moment_at(turns, first)
          and moment_at(turns, end) == moment_at(turns, second)
          and is_heard_within(turns, start, end)
      }
    }
}

// Whether a speaker starts their turn at this place, resumes after a pause, or is in mid-flow.
spec fn entrance(turns: [Frozen<Turn>], place: Place) -> Hold {
  items = items_at(turns, place)
  if not has_talk(items, 0, place.index) { return :silent }

  resumes = any index, item in items {
    index < place.index
      and (item is :pause(_) or are_apart(turns, Place { turn: place.turn, index }, place))
      and not has_talk(items, index, place.index)
  }

  if resumes { :pausing } else { :talking }
}

// Whether a speaker ends their turn at this place, pauses, or talks on.
spec fn exit(turns: [Frozen<Turn>], place: Place) -> Hold {
  items = items_at(turns, place)
  if not has_talk(items, place.index + 1, items.size) { return :silent }

  pauses = any index, item in items {
    index > place.index
      and (item is :pause(_) or are_apart(turns, place, Place { turn: place.turn, index }))
      and not has_talk(items, place.index + 1, index)
  }

  if pauses { :pausing } else { :talking }
}

// Whether `last` is the last link between the same two speakers before `link`.
spec fn is_last_link(turns: [Frozen<Turn>], last: Link, link: Link) -> Bool {
  speakers = speakers_at(turns, link)
  joins(turns, last, speakers) and precedes(last, link) and every other: Link {
    not (joins(turns, other, speakers) and precedes(last, other) and precedes(other, link))
  }
}

spec fn follows_opening(turns: [Frozen<Turn>], link: Link) -> Bool {
  any last: Link {
    is_last_link(turns, last, link) and edge_at(turns, last.first) == :begins
  }
}

// Whether two places are linked by a [ that doesn't just mark where someone else comes in.
spec fn is_onset_at(turns: [Frozen<Turn>], first: Place, second: Place) -> Bool {
  is_for_someone_else = entrance(turns, first) == :talking
    and entrance(turns, second) == :talking
    and any third: Place {
      are_linked(turns, first, third)
        and third != second
        and (entrance(turns, third) != :talking or follows_opening(turns, Link { first, second }))
    }

  are_linked(turns, first, second) and edge_at(turns, first) == :begins and not is_for_someone_else
}

// Whether `stop` is a later link between the same two speakers, and is a ] or begins another
// overlap.
spec fn is_stop(turns: [Frozen<Turn>], start: Link, stop: Link) -> Bool {
  joins(turns, stop, speakers_at(turns, start))
    and precedes(start, stop)
    and (edge_at(turns, stop.first) == :ends or is_onset_at(turns, stop.first, stop.second))
}

// Whether `next` is the first such link, or is none because there isn't one.
spec fn is_next_stop(turns: [Frozen<Turn>], start: Link, next: Link?) -> Bool {
  (if next is some(stop) { is_stop(turns, start, stop) }) and every other: Link {
    if is_stop(turns, start, other) {
      next is some(stop) and (stop == other or precedes(stop, other))
    }
  }
}

// What a speaker says after `start`, up to `stop` or else to the turn's end.
spec fn stretch(turns: [Frozen<Turn>], start: Place, stop: Place?) -> [Item] {
  items = items_at(turns, start)
  end = min(stop?.index else items.size, items.size)
  if start.index < end { items[start.index + 1..end] } else { [] }
}

// What each speaker says in an overlap that has no linked ], within the turns that hold its [.
spec fn stretches(turns: [Frozen<Turn>], start: Link, next: Link?) -> ([Item], [Item]) {
  if next is some(stop)
      and stop.first.turn == start.first.turn
      and stop.second.turn == start.second.turn {
    (stretch(turns, start.first, stop.first), stretch(turns, start.second, stop.second))
  } else {
    (stretch(turns, start.first, none), stretch(turns, start.second, none))
  }
}

// Whether the speaker at `incoming` has the weaker hold, or else the later turn.
spec fn comes_in(turns: [Frozen<Turn>], holder: Place, incoming: Place) -> Bool {
  Int(entrance(turns, incoming)) < Int(entrance(turns, holder))
    or (entrance(turns, incoming) == entrance(turns, holder) and incoming.turn > holder.turn)
}

// Whether both speakers talk after a link between these places, and before it stops.
spec fn both_talk(turns: [Frozen<Turn>], holder: Place, incoming: Place) -> Bool {
  opaque

  start = Link { first: holder, second: incoming }
  any next: Link? {
    is_next_stop(turns, start, next) and both_talk_until(turns, start, next)
  }
}

spec fn both_talk_until(turns: [Frozen<Turn>], start: Link, next: Link?) -> Bool {
  if next is some(end) and edge_at(turns, end.first) == :ends {
    return talks_within(turns, start.first, end.first)
      and talks_within(turns, start.second, end.second)
  }

  (held, added) = stretches(turns, start, next)
  has_talk(held, 0, held.size) and has_talk(added, 0, added.size)
}

// Whether the speaker at `incoming` comes in on the one at `holder`.
spec fn is_overlap(turns: [Frozen<Turn>], holder: Place, incoming: Place) -> Bool {
  is_onset_at(turns, holder, incoming)
    and comes_in(turns, holder, incoming)
    and both_talk(turns, holder, incoming)
}

// How many letters come before the first pause.
spec fn first_breath(items: [Item]) -> Int {
  items[..items.find_where(item => item is :pause(_)) else items.size].count(
    item => item.is_speech()
  )
}

// The link at an overlap's [, with the holder first.
spec fn opening_of(overlap: Overlap) -> Link {
  Link { first: overlap.holder.start, second: overlap.incoming.start }
}

// Whether an overlap says rightly how it began, and who stopped first.
spec fn is_judged_rightly(turns: [Frozen<Turn>], overlap: Overlap) -> Bool {
  opaque

  start = opening_of(overlap)
  overlap.starts_together
      == (entrance(turns, start.first) == :silent and entrance(turns, start.second) == :silent)
    and any next: Link? {
      is_next_stop(turns, start, next) and ends_rightly(turns, overlap, next)
    }
}

spec fn ends_rightly(turns: [Frozen<Turn>], overlap: Overlap, next: Link?) -> Bool {
  (held, added) = stretches(turns, opening_of(overlap), next)
  (is_open_ended, lead) = if next is some(end) and edge_at(turns, end.first) == :ends {
    (false, Int(exit(turns, end.first)) - Int(exit(turns, end.second)))
  } else {
    (true, first_breath(held) - first_breath(added))
  }

  overlap.is_open_ended == is_open_ended
    and has_right_ends(turns, overlap, next)
    and match overlap.stopped_first {
      some(:holder) => lead < 0
      some(:incoming) => lead > 0
      none => lead == 0
    }
}

// Whether an overlap says rightly where each speaker's talk in it ends, and who stands alone.
spec fn has_right_ends(turns: [Frozen<Turn>], overlap: Overlap, next: Link?) -> Bool {
  (holder, incoming) = (overlap.holder.start, overlap.incoming.start)
  (holder_end, incoming_end) = (overlap.holder.end, overlap.incoming.end)
  ends_there = if next is some(stop)
      and (not overlap.is_open_ended
        or (stop.first.turn == holder.turn and stop.second.turn == incoming.turn)) {
    holder_end == stop.first and incoming_end == stop.second
  } else {
    is_turns_end(turns, holder, holder_end) and is_turns_end(turns, incoming, incoming_end)
  }

  ends_there
    and overlap.holder.stands_alone
      == (entrance(turns, holder) != :talking
        and (overlap.is_open_ended or exit(turns, holder_end) != :talking))
    and overlap.incoming.stands_alone
      == (entrance(turns, incoming) != :talking
        and (overlap.is_open_ended or exit(turns, incoming_end) != :talking))
}

spec fn is_turns_end(turns: [Frozen<Turn>], start: Place, end: Place) -> Bool {
  end.turn == start.turn and end.index == items_at(turns, start).size
}

// Whether the list has, once each, just the overlaps whose holder and incoming speaker are wanted.
spec fn has_just(
  overlaps: [Overlap],
  turns: [Frozen<Turn>],
  is_wanted: fn(Place, Place) -> Bool,
) -> Bool {
  (every at, overlap in overlaps {
    is_overlap(turns, overlap.holder.start, overlap.incoming.start)
      and is_wanted(overlap.holder.start, overlap.incoming.start)
      and is_judged_rightly(turns, overlap)
      and every earlier in 0..at { opening_of(overlaps[earlier]) != opening_of(overlap) }
  })
    and every holder: Place {
      every incoming: Place {
        if is_overlap(turns, holder, incoming) and is_wanted(holder, incoming) {
          any overlap in overlaps {
            overlap.holder.start == holder and overlap.incoming.start == incoming
          }
        }
      }
    }
}

spec fn ruling_at(turns: [Frozen<Turn>], place: Place) -> Ruling? {
  if items_at(turns, place).get(place.index) is some(:point(point)) { point.ruling } else { none }
}

// A listener stands alone and says only listed words, unless a ruling says otherwise.
spec fn listens(turns: [Frozen<Turn>], words: WordList, talk: Talk) -> Bool {
  match ruling_at(turns, talk.start) {
    some(:listening) => true
    some(:not_listening) => false
    none => talk.stands_alone and has_only_listed(turns, talk, words)
  }
}

spec fn right_kind(turns: [Frozen<Turn>], words: WordList, overlap: Overlap) -> Kind {
  match (listens(turns, words, overlap.holder), listens(turns, words, overlap.incoming)) {
    (false, false) => if overlap.starts_together { :joint_start } else { :interruption }
    (true, false) => :listening(:holder)
    (_, true) => :listening(:incoming)
  }
}
