// Decides where every item of every turn goes.
//
// The moments are taken in order of time. For each, the turns that share it are set as far as their
// points, and all of those points go in the first spot that every one of the turns can reach.
import ./chronology { every_turn_rises, moment_at, rises }
import ./padding { Padding }
import ./strand { Spot, Strand, TextWidth, has_same_points, line_after, too_many_lines }
import ./timeline { Times }
import ./transcript { Transcript }
import ./turn { Item, Place, Turn }

part layout_order

// Returns a strand for each turn.
pub fn lay_out(transcript: Transcript, width: TextWidth) -> List<Strand> {
  // Every item of every turn has a spot, and by Strand's claims none covers another.
  claim result.size == transcript.turns.size
  claim every at, strand in result {
    strand.turn == transcript.turns[at] and strand.width == width and strand.is_finished()
  }

  // Linked points are on the same line, in the same column.
  claim every first: Place {
    every second: Place {
      if moment_at(transcript.turns, first) is some(moment)
          and moment_at(transcript.turns, second) == moment {
        result[first.turn].spots[first.index] == result[second.turn].spots[second.index]
      }
    }
  }

  // All of a speaker's turn comes before any of their later ones.
  claim every later, strand in result {
    every earlier in 0..later {
      if transcript.turns[earlier].speaker == transcript.turns[later].speaker {
        every spot in result[earlier].spots {
          every other in strand.spots { spot <= other }
        }
      }
    }
  }

  claim never panics except [too_many_lines]
  claim terminates

  var setter = Setter.new(transcript, width)
  setter.catch_up()
  for time, turns in turns_by_time(transcript) {
    invariant setter.transcript == transcript
      and setter.width == width
      and setter.anchors.size == time
    invariant setter.is_caught_up()

    setter.meet(turns)
    setter.catch_up()
  }

  setter.strands
}

spec fn has_point_at(items: [Item], times: Times, time: Int) -> Bool {
  any item in items {
    item.moment() is some(moment) and times.get(moment) is some(own) and own == time
  }
}

spec fn has_no_repeats(turns: [Size]) -> Bool {
  every i in 0..turns.size {
    every j in 0..i { turns[j] != turns[i] }
  }
}

// Whether `turns` lists, once each, just the turns before `end` that have a point at this time.
spec fn are_turns_at(turns: [Size], transcript: Transcript, time: Int, end: Int) -> Bool {
  has_no_repeats(turns)
    and (every at in turns { at < end })
    and every at, turn in transcript.turns {
      if at < end {
        turns.has(at) == has_point_at(turn.items, transcript.times.value, time)
      }
    }
}

fn turns_by_time(transcript: Transcript) -> List<List<Size>> {
  claim result.size == transcript.times.size
  claim every time, turns in result { are_turns_at(turns, transcript, time, transcript.turns.size) }

  var by_time = List.filled(transcript.times.size, List<Size>())
  for at, turn in transcript.turns {
    invariant every time, turns in by_time { are_turns_at(turns, transcript, time, at) }

    proof every_turn_rises(transcript.turns, transcript.times.value)
    spec before = by_time
    for index, item in turn.items {
      invariant by_time.size == before.size and every time, turns in by_time {
        turns
          == if has_point_at(turn.items[..index], transcript.times.value, time) {
            before[time] + [at]
          } else {
            before[time]
          }
      }

      if item.moment() is some(moment) { by_time[transcript.times[moment]].push(at) }
    }
  }

  by_time
}

// Whether a strand has set just the points whose moments have anchors, each at its anchor.
spec fn is_anchored(strand: Strand, times: Times, anchors: [Spot]) -> Bool {
  every index, item in strand.turn.items {
    if item.moment() is some(moment) {
      times.has(moment)
        and if times[moment] < anchors.size {
          index < strand.next() and strand.spots[index] == anchors[times[moment]]
        } else {
          index >= strand.next()
        }
    }
  }
}

// A layout that's under way. A passage is a run of turns that no link leads out of, and it shares
// no line with another.
type Setter {
  transcript: Transcript,
  width: TextWidth,
  strands: List<Strand>,
  // The spot of each moment that's been met, by its time.
  anchors: List<Spot> = [],
  // For each turn, the one before it by the same speaker.
  own_previous: List<Size?>,
  has_begun: List<Bool>,
  // The turns before this one are finished.
  current: Size = 0,
  // No turn from this one on has begun.
  frontier: Size = 0,
  passage_line: Size = 0,
  // The first line that's clear of the turns before `current`.
  free_line: Size = 0,
}
  claim @strands.size == @transcript.turns.size
  claim @own_previous.size == @strands.size
  claim lists_own_previous(@own_previous, @transcript.turns)
  claim are_in_sequence(@strands, @has_begun)
  claim every at in 0..@current { at < @strands.size and @has_begun[at] }
  claim every at, strand in @strands {
    strand.turn == @transcript.turns[at]
      and strand.width == @width
      and rises(strand.turn.value, @transcript.times.value)
      and is_anchored(strand, @transcript.times.value, @anchors)
      and (at >= @current or strand.is_finished())
  }

fn Setter.new(transcript: Transcript, width: TextWidth) -> Setter {
  proof every_turn_rises(transcript.turns, transcript.times.value)
  var own_previous = List<Size?>(), latest = Map<Size, Size>()
  for at, turn in transcript.turns {
    invariant own_previous.size == at and lists_own_previous(own_previous, transcript.turns)
    invariant every speaker, last in latest {
      last < at and transcript.turns[last].speaker == speaker
    }

    invariant every earlier in 0..at {
      latest.get(transcript.turns[earlier].speaker) is some(last) and earlier <= last
    }

    own_previous.push(latest.get(turn.speaker))
    latest[turn.speaker] = at
  }

  strands = transcript.turns.map(turn => Strand.new(turn, width))
  Setter { transcript, width, strands, own_previous, has_begun: List.filled(strands.size, false) }
}

spec fn Setter.is_caught_up(self) -> Bool {
  @current >= @strands.size or @strands[@current].is_at_point()
}

spec fn has_same_anchors(after: Setter, before: Setter) -> Bool {
  identical(after.transcript, before.transcript)
    and after.width == before.width
    and after.anchors == before.anchors
}

// Sets turns in their listed order, until one has to wait at a point.
fn Setter.catch_up(edit self) {
  claim has_same_anchors(self, old self) and @is_caught_up()

  while @current < @strands.size {
    turn = @current
    if turn >= @frontier { @passage_line = @free_line }
    @begin(turn)
    @strands[turn].flow()
    if not @strands[turn].is_finished() { return }
    @free_line = max(@free_line, line_after(@strands[turn].pen().line))
    @current += 1
  }
}

// Finds where a turn starts, unless it has begun. It follows its speaker's earlier turns, and
// starts no higher than the turn that's listed above it.
fn Setter.begin(edit self, turn: Size) {
  proved require @can_begin(turn)
  claim @has_begun[turn] and every at, has_begun in old @has_begun {
    if has_begun { @has_begun[at] }
  }

  claim has_same_anchors(self, old self) and @current == old @current

  var waiting = List<Size>(), earlier: Size? = turn
  while earlier is some(at) and not @has_begun[at] {
    decreases if earlier is some(next) { next + 1 } else { 0 }

    // This goes back through the speaker's turns that haven't begun, and the next loop begins them.
    invariant is_chain(waiting, turn, @own_previous, @has_begun)
    invariant earlier == if waiting.last() is some(last) { @own_previous[last] } else { turn }

    waiting.push(at)
    earlier = @own_previous[at]
  }

  while waiting.pop() is some(at) {
    invariant is_chain(waiting, turn, @own_previous, @has_begun)
    invariant every other in waiting { @can_begin(other) }
    invariant if waiting.last() is some(last) {
      if @own_previous[last] is some(previous) { @has_begun[previous] }
    } else {
      @has_begun[turn]
    }

    invariant are_in_sequence(@strands, @has_begun)

    line_above = if at > 0 { @strands[at - 1].spots[0].line } else { 0 }
    var start = Spot { line: max(@passage_line, line_above), column: 0 }
    if @own_previous[at] is some(previous) { start = max(start, @strands[previous].pen()) }
    @strands[at].skip_to(start)
    @strands[at].flow()
    @has_begun[at] = true
    @frontier = max(@frontier, at + 1)
  }
}

// Sets the points of the next moment, which these turns share.
fn Setter.meet(edit self, turns: [Size]) {
  proved require are_turns_at(turns, @transcript, @anchors.size, @strands.size)
  claim identical(@transcript, old @transcript)
    and @width == old @width
    and @anchors.size == old @anchors.size + 1

  prove every turn in turns { @can_begin(turn) } by { earlier_points_are_met(self, turn) }
  for done, turn in turns {
    invariant every other in turns[..done] { @has_begun[other] }

    @begin(turn)
  }

  for done, turn in turns {
    invariant every other in turns[..done] { @strands[other].is_at_point() }
    invariant are_in_sequence(@strands, @has_begun)

    @strands[turn].flow()
  }

  anchor = anchor_for(@strands, turns, @width)
  spec before = self
  for done, turn in turns {
    invariant every at, strand in @strands {
      if turns[..done].has(at) {
        strand.turn == before.strands[at].turn
          and strand.width == @width
          and strand.next() >= before.strands[at].next()
          and strand.spots[0] >= before.strands[at].spots[0]
          and (strand.is_finished() or strand.is_at_point())
          and is_anchored(strand, @transcript.times.value, @anchors + [anchor])
      } else {
        strand == before.strands[at]
      }
    }

    @strands[turn].pin(anchor)
    proof pin_anchors(
      before.strands[turn],
      @strands[turn],
      @transcript.times.value,
      @anchors,
      anchor,
    )
    @strands[turn].flow()
  }

  @anchors.push(anchor)
}

// A turn that has a point at the next time is waiting at that very point.
proof fn pin_anchors(before: Strand, after: Strand, times: Times, anchors: [Spot], anchor: Spot) {
  require before.is_at_point()
    and rises(before.turn.value, times)
    and is_anchored(before, times, anchors)
  require has_point_at(before.turn.items, times, anchors.size)
  require has_same_points(after, before, before.next())
    and after.next() == before.next() + 1
    and after.spots[before.next()] == anchor
  claim is_anchored(after, times, anchors + [anchor])
}

// Returns the first spot that all of these turns can reach, with as much room as can be had.
fn anchor_for(strands: [Strand], turns: [Size], width: TextWidth) -> Spot {
  proved require every turn in turns { turn < strands.size and strands[turn].is_at_point() }
  claim result.column < width and every turn in turns { strands[turn].pen() <= result }

  var earliest = Spot { line: 0, column: 0 }
  for turn in turns { earliest = max(earliest, strands[turn].pen()) }

  room = room_for(strands, turns, width)
  if earliest.column + room.after <= width {
    Spot { line: earliest.line, column: max(earliest.column, room.before) }
  } else {
    Spot { line: line_after(earliest.line), column: room.before }
  }
}

// The columns that linked points need on their line. `after` includes their own.
data Room { before: Size, after: Size }

// Returns the room for the best padding that one line can give all of these turns.
fn room_for(strands: [Strand], turns: [Size], width: TextWidth) -> Room {
  proved require every turn in turns { turn < strands.size and strands[turn].is_at_point() }
  claim result.after >= 1 and result.before + result.after <= width

  var after: Size = 1
  for turn in turns { after = max(after, strands[turn].room_after()) }

  for padding in Padding.all {
    var before: Size = 0
    for turn in turns { before = max(before, strands[turn].room_before(padding)) }
    if before + after <= width { return Room { before, after } }
  }

  // Some word has to be broken, so only the points themselves have to fit.
  Room { before: 0, after: 1 }
}
