// What the turns say about time: a speaker reaches their points one after another, in the order of
// their turns, and linked points are reached together. Nothing else orders two speakers.
import ./timeline { MomentId, Precedence, Times, is_earlier, respects }
import ./turn { Place, Turn }

pub spec fn moment_at(turns: [Frozen<Turn>], place: Place) -> MomentId? {
  if place.turn < turns.size and place.index < turns[place.turn].items.size {
    turns[place.turn].items[place.index].moment()
  } else {
    none
  }
}

pub spec fn is_listed_before(first: Place, turn: Int, index: Int) -> Bool {
  first.turn < turn or (first.turn == turn and first.index < index)
}

// Whether every point has a time, which is later than that of each point that its speaker has
// passed.
pub spec fn is_in_order(turns: [Frozen<Turn>], times: Times) -> Bool {
  is_in_order_until(turns, times, turns.size, 0)
}

// The same, for the points that are listed before one item.
pub spec fn is_in_order_until(turns: [Frozen<Turn>], times: Times, turn: Int, index: Int) -> Bool {
  every second: Place {
    if is_listed_before(second, turn, index) and moment_at(turns, second) is some(later) {
      times.has(later) and every first: Place {
        if is_listed_before(first, second.turn, second.index)
            and moment_at(turns, first) is some(earlier)
            and turns[first.turn].speaker == turns[second.turn].speaker {
          is_earlier(times, earlier, later)
        }
      }
    }
  }
}

// Whether the conversation could have happened, which is to say that no moment comes before itself.
pub spec fn can_be_ordered(turns: [Frozen<Turn>]) -> Bool {
  any times: Times { is_in_order(turns, times) }
}

// What `is_in_order` means for one turn.
pub spec fn rises(turn: Turn, times: Times) -> Bool {
  every second, item in turn.items {
    if item.moment() is some(later) {
      times.has(later) and every first in 0..second {
        if turn.items[first].moment() is some(earlier) { is_earlier(times, earlier, later) }
      }
    }
  }
}

pub proof fn every_turn_rises(turns: [Frozen<Turn>], times: Times) {
  require is_in_order(turns, times) and turns.size <= Size.largest()
  claim every turn in turns { rises(turn.value, times) }

  prove every at, turn in turns { rises(turn.value, times) } by {
    prove every index, item in turn.items {
      moment_at(turns, Place { turn: at, index }) == item.moment()
    }
  }
}

// An edit keeps the order if it only moves points along. `origin` says where each of them was.
pub proof fn order_survives(
  before: [Frozen<Turn>],
  after: [Frozen<Turn>],
  times: Times,
  origin: fn(Place) -> Place,
) {
  require is_in_order(before, times)
  require every place: Place {
    if moment_at(after, place) is not none {
      moment_at(before, origin(place)) == moment_at(after, place)
        and before[origin(place).turn].speaker == after[place.turn].speaker
    }
  }

  require every first: Place {
    every second: Place {
      if moment_at(after, first) is not none
          and moment_at(after, second) is not none
          and is_listed_before(first, second.turn, second.index) {
        is_listed_before(origin(first), origin(second).turn, origin(second).index)
      }
    }
  }

  claim is_in_order(after, times)
}

pub fn find_times(turns: [Frozen<Turn>]) -> Times? {
  claim (result is not none) == can_be_ordered(turns)
  claim if result is some(times) {
    is_in_order(turns, times) and every _, time in times { time < times.size }
  }

  timeline.put_in_order(precedence_in(turns))
}

// Whether `latest` has the place of each speaker's last point before one item.
spec fn has_latest(latest: Map<Size, Place>, turns: [Frozen<Turn>], turn: Int, index: Int) -> Bool {
  (every speaker, place in latest {
    is_listed_before(place, turn, index)
      and moment_at(turns, place) is not none
      and turns[place.turn].speaker == speaker
  })
    and every place: Place {
      if is_listed_before(place, turn, index) and moment_at(turns, place) is not none {
        latest.get(turns[place.turn].speaker) is some(last)
          and not is_listed_before(last, place.turn, place.index)
      }
    }
}

// Each point only has to be put after its speaker's last, since that one is after the rest.
fn precedence_in(turns: [Frozen<Turn>]) -> Precedence {
  claim every times: Times { respects(times, result) == is_in_order(turns, times) }

  var precedence = Precedence(), latest = Map<Size, Place>()
  for at, turn in turns {
    for index, item in turn.items {
      invariant has_latest(latest, turns, at, index)
      invariant every times: Times {
        respects(times, precedence) == is_in_order_until(turns, times, at, index)
      }

      moment = item.moment() else continue
      previous = if latest.get(turn.speaker) is some(last) {
        turns[last.turn].items[last.index].moment()
      } else {
        none
      }

      note(edit precedence, moment, previous)
      latest[turn.speaker] = Place { turn: at, index }
    }
  }

  precedence
}

fn note(edit precedence: Precedence, moment: MomentId, previous: MomentId?) {
  claim every times: Times {
    respects(times, precedence)
      == (respects(times, old precedence)
        and times.has(moment)
        and if previous is some(other) { is_earlier(times, other, moment) })
  }

  edit earlier = precedence.get_or_insert(moment, [])
  if previous is some(other) { earlier.push(other) }
}
