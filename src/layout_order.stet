// Why a speaker's turns are laid out in the order that they're listed. This file has only proofs.
part of layout

spec fn lists_own_previous(own_previous: [Size?], turns: [Frozen<Turn>]) -> Bool {
  own_previous.size <= turns.size and every at, previous in own_previous {
    (if previous is some(turn) { turn < at and turns[turn].speaker == turns[at].speaker })
      and every earlier in 0..at {
        if turns[earlier].speaker == turns[at].speaker {
          previous is some(turn) and earlier <= turn
        }
      }
  }
}

// Whether each turn that has begun is set as far as it can go, after all of its speaker's earlier
// ones, and nothing is set of the others.
spec fn are_in_sequence(strands: [Strand], has_begun: [Bool]) -> Bool {
  has_begun.size == strands.size and every at, strand in strands {
    if has_begun[at] {
      (strand.is_finished() or strand.is_at_point()) and every earlier in 0..at {
        if strands[earlier].turn.speaker == strand.turn.speaker {
          has_begun[earlier]
            and strands[earlier].is_finished()
            and strands[earlier].pen() <= strand.spots[0]
        }
      }
    } else {
      strand.next() == 0
    }
  }
}

// Whether the speaker of this turn has no point left to meet in their earlier turns.
spec fn Setter.can_begin(self, turn: Size) -> Bool {
  turn < @strands.size and every earlier in 0..turn {
    if @transcript.turns[earlier].speaker == @transcript.turns[turn].speaker {
      every item in @transcript.turns[earlier].items {
        if item.moment() is some(moment) {
          @transcript.times.get(moment) is some(time) and time < @anchors.size
        }
      }
    }
  }
}

// Whether `waiting` goes back from `turn` through its speaker's turns, none of which has begun.
spec fn is_chain(waiting: [Size], turn: Size, own_previous: [Size?], has_begun: [Bool]) -> Bool {
  every step, at in waiting {
    at < has_begun.size
      and at < own_previous.size
      and not has_begun[at]
      and (if step == 0 { at == turn } else { own_previous[waiting[step - 1]] == at })
      and every earlier in 0..step { waiting[earlier] > at }
  }
}

// A turn that has a point at the next time comes after all the points of its speaker's earlier
// ones.
proof fn earlier_points_are_met(setter: Setter, turn: Size) {
  spec turns = setter.transcript.turns

  require turn < turns.size
    and has_point_at(turns[turn].items, setter.transcript.times.value, setter.anchors.size)

  claim setter.can_begin(turn)

  prove every at, each_turn in turns {
    every index, item in each_turn.items {
      moment_at(turns, Place { turn: at, index }) == item.moment()
    }
  }
}
