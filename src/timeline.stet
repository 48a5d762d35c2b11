// Puts moments in an order of time, or finds that one of them would have to come before itself.

// Names a moment of the conversation. The number says nothing about when that is.
pub type MomentId = Int

// For each moment, those that are known to come just before it.
pub type Precedence = Map<MomentId, List<MomentId>>

// Each moment's position in an order of time.
pub type Times = Map<MomentId, Size>

pub spec fn is_earlier(times: Times, first: MomentId, second: MomentId) -> Bool {
  times.has(first) and times.has(second) and times[first] < times[second]
}

// Whether every moment has a time, which is later than those of the moments that come before it.
pub spec fn respects(times: Times, precedence: Precedence) -> Bool {
  every moment, earlier in precedence {
    times.has(moment) and every other in earlier { is_earlier(times, other, moment) }
  }
}

// Numbers the moments from 0, in the order of `precedence`'s keys as far as that's possible.
pub fn put_in_order(precedence: Precedence) -> Times? {
  claim if result is some(times) {
    respects(times, precedence) and every _, time in times { time < times.size }
  }

  claim if result is none {
    every times: Times { not respects(times, precedence) }
  }

  var times = Times()
  for moment, _ in precedence {
    invariant every other, _ in precedence { _rest.has(other) or times.has(other) }

    if not times.has(moment) and not give_time(edit times, moment, precedence) { return none }
  }

  times
}

// Whether the moments that have a time so far are in a possible order.
spec fn is_sound(times: Times, precedence: Precedence) -> Bool {
  every moment, time in times {
    time < times.size
      and if precedence.get(moment) is some(earlier) {
        every other in earlier { is_earlier(times, other, moment) }
      }
  }
}

// Gives times to all that comes before `target`, and then to it. Returns false on meeting a circle.
// This keeps its own stack, since a chain of moments can be as long as the conversation.
fn give_time(edit times: Times, target: MomentId, precedence: Precedence) -> Bool {
  proved require is_sound(times, precedence) and not times.has(target)
  claim is_sound(times, precedence)
  claim every moment, _ in old times { times.has(moment) }
  claim if result {
    times.has(target)
  } else {
    every others: Times { not respects(others, precedence) }
  }

  // Each moment on the path is waiting for the next, which comes before it.
  var path: List<MomentId> = [target], entered = Set.of([target])
  while path.last() is some(moment) {
    invariant is_sound(times, precedence)
    invariant every known, _ in old times { times.has(known) }
    invariant times.has(target) or path.first() == target
    invariant every waiting in path { entered.has(waiting) and not times.has(waiting) }
    invariant every waiting in entered { times.has(waiting) or path.has(waiting) }
    invariant every i in 0..path.size {
      every j in 0..i { path[j] != path[i] }
    }

    invariant every others: Times {
      if respects(others, precedence) {
        every i in 0..path.size {
          every j in 0..i { is_earlier(others, path[i], path[j]) }
        }
      }
    }

    if first_without_time(moment, precedence, times) is some(earlier) {
      if entered.has(earlier) { return false }
      entered.add(earlier)
      path.push(earlier)
    } else {
      times[moment] = times.size
      _ = path.pop()
    }
  }

  true
}

// Returns a moment that comes just before this one, and has no time yet.
fn first_without_time(moment: MomentId, precedence: Precedence, times: Times) -> MomentId? {
  earlier = try precedence.get(moment)
  earlier.first_where(other => not times.has(other))
}
