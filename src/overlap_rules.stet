// The rules of counting, for the claims of overlaps.stet. They follow NOTES.md. Keep them apart
// from the code that they judge, with which they share only Item's methods and the order of Hold.
part of overlaps

spec fn are_linked(turns: [Frozen<Turn>], first: Place, second: Place) -> Bool {
  first != second
    and moment_at(turns, first) is not none
    and moment_at(turns, first) == moment_at(turns, second)
}

spec fn items_at(turns: [Frozen<Turn>], place: Place) -> [Item] {
  if place.turn < turns.size { turns[place.turn].items } else { [] }
}

spec fn edge_at(turns: [Frozen<Turn>], place: Place) -> Edge? {
  if items_at(turns, place).get(place.index) is some(:point(point)) { point.edge } else { none }
}

spec fn has_talk(items: [Item], from: Int, to: Int) -> Bool {
  any index, item in items { from <= index < to and item.is_speech() }
}

// Whether one speaker is at both of these places, and talks or pauses between them.
spec fn is_heard_within(turns: [Frozen<Turn>], start: Place, end: Place) -> Bool {
  start.turn <= end.turn < turns.size
    and turns[start.turn].speaker == turns[end.turn].speaker
    and any at in start.turn..=end.turn {
      turns[at].speaker == turns[start.turn].speaker and any index, item in turns[at].items {
        (item.is_speech() or item is :pause(_))
          and (at > start.turn or index > start.index)
          and (at < end.turn or index < end.index)
      }
    }
}

// Whether the links show that time passes between two points.
spec fn are_apart(turns: [Frozen<Turn>], first: Place, second: Place) -> Bool {
  opaque

  moment_at(turns, first) is not none
    and moment_at(turns, second) is not none
    and any start: Place {
      any end: Place {
        moment_at(turns, start) == moment_at(turns, first)
          and moment_at(turns, end) == moment_at(turns, second)
          and is_heard_within(turns, start, end)
      }
    }
}

// Whether a speaker starts their turn at this place, resumes after a pause, or is in mid-flow.
spec fn entrance(turns: [Frozen<Turn>], place: Place) -> Hold {
  items = items_at(turns, place)
  if not has_talk(items, 0, place.index) { return :silent }

  resumes = any index, item in items {
    index < place.index
      and (item is :pause(_) or are_apart(turns, Place { turn: place.turn, index }, place))
      and not has_talk(items, index, place.index)
  }

  if resumes { :pausing } else { :talking }
}

// Whether a speaker ends their turn at this place, pauses, or talks on.
spec fn exit(turns: [Frozen<Turn>], place: Place) -> Hold {
  items = items_at(turns, place)
  if not has_talk(items, place.index + 1, items.size) { return :silent }

  pauses = any index, item in items {
    index > place.index
      and (item is :pause(_) or are_apart(turns, place, Place { turn: place.turn, index }))
      and not has_talk(items, place.index + 1, index)
  }

  if pauses { :pausing } else { :talking }
}

// Whether the last link between two turns, before these places, is a [.
spec fn follows_opening(turns: [Frozen<Turn>], first: Place, second: Place) -> Bool {
  ours = items_at(turns, first)
  any index in 0..min(first.index, ours.size) {
    ours[index] is :point(Point { edge: :begins, .. })
      and is_shared(turns, ours[index], second)
      and every later in index + 1..min(first.index, ours.size) {
        not is_shared(turns, ours[later], second)
      }
  }
}

// Whether an item is a point that another turn has before this place.
spec fn is_shared(turns: [Frozen<Turn>], item: Item, place: Place) -> Bool {
  item is :point(_)
    and any index, other in items_at(turns, place) { index < place.index and other == item }
}

// Whether two places are linked by a [ that doesn't just mark where someone else comes in.
spec fn is_onset_at(turns: [Frozen<Turn>], first: Place, second: Place) -> Bool {
  is_for_someone_else = entrance(turns, first) == :talking
    and entrance(turns, second) == :talking
    and any third: Place {
      are_linked(turns, first, third)
        and third != second
        and (entrance(turns, third) != :talking or follows_opening(turns, first, second))
    }

  are_linked(turns, first, second) and edge_at(turns, first) == :begins and not is_for_someone_else
}

// The place in the turn of `other` that's linked to `place`.
spec fn partner(turns: [Frozen<Turn>], place: Place, other: Place) -> Place? {
  moment = try moment_at(turns, place)
  Place {
    turn: other.turn,
    index: try items_at(turns, other).find_where(item => item.moment() == moment),
  }
}

// Whether the turn of `holder` is linked to this place, by a ] or by the start of another overlap.
spec fn is_stop(turns: [Frozen<Turn>], holder: Place, place: Place) -> Bool {
  partner(turns, place, holder) is some(theirs)
    and (edge_at(turns, place) == :ends or is_onset_at(turns, theirs, place))
}

// The first such place that follows `place` in its turn.
spec fn next_stop(turns: [Frozen<Turn>], holder: Place, place: Place) -> Place? {
  decreases items_at(turns, place).size - place.index

  if place.index + 1 >= items_at(turns, place).size { return none }
  next = Place { turn: place.turn, index: try Size.of(place.index + 1) }
  if is_stop(turns, holder, next) { next } else { next_stop(turns, holder, next) }
}

// What a speaker says after `start`, up to `stop` or else to the turn's end.
spec fn stretch(turns: [Frozen<Turn>], start: Place, stop: Place?) -> [Item] {
  items = items_at(turns, start)
  end = min(stop?.index else items.size, items.size)
  if start.index < end { items[start.index + 1..end] } else { [] }
}

// What the holder and the incoming speaker say in their overlap.
spec fn stretches(turns: [Frozen<Turn>], holder: Place, incoming: Place) -> ([Item], [Item]) {
  stop = next_stop(turns, holder, incoming)
  theirs = if stop is some(place) { partner(turns, place, holder) } else { none }
  (stretch(turns, holder, theirs), stretch(turns, incoming, stop))
}

// Whether the speaker at `incoming` has the weaker hold, or else the later turn.
spec fn comes_in(turns: [Frozen<Turn>], holder: Place, incoming: Place) -> Bool {
  Int(entrance(turns, incoming)) < Int(entrance(turns, holder))
    or (entrance(turns, incoming) == entrance(turns, holder) and incoming.turn > holder.turn)
}

// Whether both speakers talk after a link between these places, and before it stops.
spec fn both_talk(turns: [Frozen<Turn>], holder: Place, incoming: Place) -> Bool {
  opaque

  (held, added) = stretches(turns, holder, incoming)
  has_talk(held, 0, held.size) and has_talk(added, 0, added.size)
}

// Whether the speaker at `incoming` comes in on the one at `holder`.
spec fn is_overlap(turns: [Frozen<Turn>], holder: Place, incoming: Place) -> Bool {
  is_onset_at(turns, holder, incoming)
    and comes_in(turns, holder, incoming)
    and both_talk(turns, holder, incoming)
}

// How many letters come before the first pause.
spec fn first_breath(items: [Item]) -> Int {
  items[..items.find_where(item => item is :pause(_)) else items.size].count(
    item => item.is_speech()
  )
}

// Whether an overlap says rightly how it began, and who gave way.
spec fn is_judged_rightly(turns: [Frozen<Turn>], overlap: Overlap) -> Bool {
  opaque

  (holder, incoming) = (overlap.holder, overlap.incoming)
  (held, added) = stretches(turns, holder, incoming)
  (is_estimate, lead) = if next_stop(turns, holder, incoming) is some(end)
      and edge_at(turns, end) == :ends
      and partner(turns, end, holder) is some(theirs) {
    (false, Int(exit(turns, theirs)) - Int(exit(turns, end)))
  } else {
    (true, first_breath(held) - first_breath(added))
  }

  overlap.starts_together
      == (entrance(turns, holder) == :silent and entrance(turns, incoming) == :silent)
    and overlap.is_estimate == is_estimate
    and match overlap.gave_way {
      some(:holder) => lead < 0
      some(:incoming) => lead > 0
      none => lead == 0
    }
}

// Whether the list has, once each, just the overlaps whose holder and incoming speaker are wanted.
spec fn has_just(
  overlaps: [Overlap],
  turns: [Frozen<Turn>],
  is_wanted: fn(Place, Place) -> Bool,
) -> Bool {
  (every at, overlap in overlaps {
    is_overlap(turns, overlap.holder, overlap.incoming)
      and is_wanted(overlap.holder, overlap.incoming)
      and is_judged_rightly(turns, overlap)
      and every earlier in 0..at {
        overlaps[earlier].holder != overlap.holder or overlaps[earlier].incoming != overlap.incoming
      }
  })
    and every holder: Place {
      every incoming: Place {
        if is_overlap(turns, holder, incoming) and is_wanted(holder, incoming) {
          any overlap in overlaps { overlap.holder == holder and overlap.incoming == incoming }
        }
      }
    }
}
