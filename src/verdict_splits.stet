// Proves that splitting a turn between two words doesn't change who is listening in an overlap with
// a linked ]. This builds on overlap_splits.stet, which shows that the same overlaps are found.
part of overlaps

// Each such overlap is of the same kind afterwards, and none is lost or added.
pub proof fn splitting_keeps_verdicts(
  before: Transcript,
  after: Transcript,
  cut: Place,
  words: WordList,
) {
  require is_split_between_words(before, after, cut)
    and is_beside_gap(items_at(before.turns, cut), cut.index)
  claim if judge(before, words) returns whole {
    if judge(after, words) returns split {
      (every verdict in whole {
        verdict.overlap.is_open_ended
          or split.has(Verdict { overlap: moved_overlap(cut, verdict.overlap), kind: verdict.kind })
      })
        and every now in split {
          now.overlap.is_open_ended
            or whole.has(Verdict { overlap: overlap_origin(cut, now.overlap), kind: now.kind })
        }
    }
  }

  splitting_keeps_counts(before, after, cut)
  finds_linked_ends(before)
  prove every overlap: Overlap {
    if has_linked_end(before.turns, overlap) {
      right_kind(after.turns, words, moved_overlap(cut, overlap))
        == right_kind(before.turns, words, overlap)
    }
  } by {
    split_keeps_kind(before, after, cut, words, overlap)
  }
}

// Whether there's a space or punctuation on either side of this index, so that it's inside no word.
spec fn is_beside_gap(items: [Item], index: Int) -> Bool {
  is_gap(items.get(index - 1)) or is_gap(items.get(index))
}

spec fn is_gap(item: Item?) -> Bool { item is some(:letter(char)) and not is_in_word(char, true) }

proof fn split_keeps_kind(
  before: Transcript,
  after: Transcript,
  cut: Place,
  words: WordList,
  overlap: Overlap,
) {
  require is_split_between_words(before, after, cut)
    and is_beside_gap(items_at(before.turns, cut), cut.index)
  require has_linked_end(before.turns, overlap)
  claim right_kind(after.turns, words, moved_overlap(cut, overlap))
    == right_kind(before.turns, words, overlap)

  split_moves_items(before, after, cut)
  split_keeps_words(before, after, cut, words, overlap.holder, overlap.holder.end.turn + 1)
  split_keeps_words(before, after, cut, words, overlap.incoming, overlap.incoming.end.turn + 1)
}

proof fn split_keeps_words(
  before: Transcript,
  after: Transcript,
  cut: Place,
  words: WordList,
  talk: Talk,
  at: Int,
) {
  require is_split_between_words(before, after, cut)
    and is_beside_gap(items_at(before.turns, cut), cut.index)
  require is_point(before.turns, talk.start) and is_point(before.turns, talk.end)
  require is_listed_before(talk.start, talk.end.turn, talk.end.index)
  claim heard_before(
    after.turns,
    moved_talk(cut, talk),
    words,
    if at > cut.turn { at + 1 } else { at },
  ) == heard_before(before.turns, talk, words, at)
  decreases at

  if at <= 0 { return }
  split_keeps_words(before, after, cut, words, talk, at - 1)
  now = moved_talk(cut, talk)
  said = said_in(before.turns, talk, at - 1)
  if at - 1 == cut.turn {
    (head, tail) = (said_in(after.turns, now, at - 1), said_in(after.turns, now, at))
    prove said == head + tail
    prove head.size == 0 or tail.size == 0 or is_gap(head.last()) or is_gap(tail.first())
    break_at_gap(heard_before(before.turns, talk, words, at - 1), head, tail, words)
  } else {
    prove said == said_in(after.turns, now, if at > cut.turn { at } else { at - 1 })
  }
}

// A change of turn makes no difference where a word has ended anyway.
proof fn break_at_gap(heard: Heard, head: [Item], tail: [Item], words: WordList) {
  require heard.word == []
  require head.size == 0 or tail.size == 0 or is_gap(head.last()) or is_gap(tail.first())

  spec broken = after_items(after_word(after_items(heard, head, words), words), tail, words)
  claim if tail.size == 0 {
    broken == after_word(after_items(heard, head, words), words)
  } else {
    broken == after_items(heard, head + tail, words)
  }

  decreases tail.size

  if tail.size > 0 { break_at_gap(heard, head, tail[..tail.size - 1], words) }
}
