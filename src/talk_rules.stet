// The rule on a listener's words, as claims use it. Keep it apart from the code that it judges,
// with which it shares only `is_in_word` and the search of the list.
part of talk

// What's been heard so far. `others` says of each word that's not on the list, and not in a comment
// that has ended, whether a comment had begun.
pub spec data Heard { word: [Char], last: Char, is_in_comment: Bool, others: [Bool] }

spec fn is_on_list(word: [Char], words: WordList) -> Bool {
  opaque

  word.size <= 1 << 48 and if words.has(word) returns is_found { is_found }
}

pub spec fn after_word(heard: Heard, words: WordList) -> Heard {
  is_other = heard.word.size > 0 and not is_on_list(heard.word, words)
  Heard {
    ..heard,
    word: [],
    others: heard.others + if is_other { [heard.is_in_comment] } else { [] },
  }
}

spec fn after_item(heard: Heard, item: Item, words: WordList) -> Heard {
  if item is :point(_) { return heard }
  char = if item is :letter(letter) { letter } else { ' ' }
  now = if is_in_word(char, heard.word.size > 0) {
    Heard { ..heard, word: heard.word + [char] }
  } else {
    after_word(heard, words)
  }

  if heard.last == ')' and char == ')' {
    Heard {
      ..now,
      last: char,
      is_in_comment: false,
      others: now.others.filter(is_inside => not is_inside),
    }
  } else {
    Heard {
      ..now,
      last: char,
      is_in_comment: now.is_in_comment or (heard.last == '(' and char == '('),
    }
  }
}

pub spec fn after_items(heard: Heard, items: [Item], words: WordList) -> Heard {
  last = items.last() else return heard
  after_item(after_items(heard, items[..items.size - 1], words), last, words)
}

// The part of someone's talk that's in one turn.
pub spec fn said_in(turns: [Frozen<Turn>], talk: Talk, at: Int) -> [Item] {
  if not (talk.start.turn <= at < turns.size and at <= talk.end.turn)
      or turns[at].speaker != turns[talk.start.turn].speaker {
    return []
  }

  from = if at == talk.start.turn { talk.start.index + 1 } else { 0 }
  to = if at == talk.end.turn { talk.end.index } else { turns[at].items.size }
  if from <= to <= turns[at].items.size { turns[at].items[from..to] } else { [] }
}

// What's been heard of it in the turns before `at`.
pub spec fn heard_before(turns: [Frozen<Turn>], talk: Talk, words: WordList, at: Int) -> Heard {
  claim result.word == []

  if at <= 0 or at <= talk.start.turn {
    return Heard { word: [], last: ' ', is_in_comment: false, others: [] }
  }

  earlier = heard_before(turns, talk, words, at - 1)
  after_word(after_items(earlier, said_in(turns, talk, at - 1), words), words)
}

// Whether, apart from comments, every word of the talk is on the list.
pub spec fn has_only_listed(turns: [Frozen<Turn>], talk: Talk, words: WordList) -> Bool {
  heard_before(turns, talk, words, talk.end.turn + 1).others.size == 0
}

spec fn agrees(reading: Reading, heard: Heard) -> Bool {
  reading.word == heard.word
    and reading.last == heard.last
    and reading.is_in_comment == heard.is_in_comment
    and reading.has_other_word == heard.others.has(false)
    and reading.comment_has_other_word == heard.others.has(true)
}

// Nothing that follows takes back another word that's outside a comment, so the code may stop
// there.
proof fn other_word_outlasts_items(heard: Heard, items: [Item], words: WordList, done: Int) {
  require 0 <= done <= items.size and after_items(heard, items[..done], words).others.has(false)
  claim after_items(heard, items, words).others.has(false)
  decreases items.size

  if done < items.size {
    other_word_outlasts_items(heard, items[..items.size - 1], words, done)
  }
}

proof fn other_word_outlasts_turns(
  turns: [Frozen<Turn>],
  talk: Talk,
  words: WordList,
  done: Int,
  at: Int,
) {
  require done <= at and heard_before(turns, talk, words, done).others.has(false)
  claim heard_before(turns, talk, words, at).others.has(false)
  decreases at - done

  if done == at { return }
  other_word_outlasts_turns(turns, talk, words, done, at - 1)
  other_word_outlasts_items(
    heard_before(turns, talk, words, at - 1),
    said_in(turns, talk, at - 1),
    words,
    0,
  )
}
