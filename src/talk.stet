// What one speaker says in an overlap.
import ./transcript { Transcript }
import ./turn { Item, Place, Turn }
import ./word_list { WordList, is_in_word }

part talk_rules

// All that a speaker says after the [ at `start` and before `end`, which may be in a later turn.
pub data Talk {
  start: Place,
  // The linked ], or else as far as an estimate looks.
  end: Place,
  // Whether the speaker starts or resumes at the [, and stops or pauses at the ] if that's linked.
  stands_alone: Bool,
}

const max_quoted_words = 6

// The part of it that's in one turn, which is nothing if that's someone else's.
fn Talk.items_in(self, transcript: Transcript, at: Size) -> [Item] {
  claim if @start.turn <= at <= @end.turn { result == said_in(transcript.turns, self, at) }

  turn = transcript.turns[at]
  if turn.speaker != transcript.turns[@start.turn].speaker { return [] }
  from = if at == @start.turn { @start.index + 1 } else { 0 }
  to = if at == @end.turn { @end.index } else { turn.items.size }
  transcript.turns[at].items[from..to]
}

// How it begins, with its pauses and without its brackets.
pub fn Talk.quote(self, transcript: Transcript) -> Text {
  var quote = "", words = 0
  for at in @start.turn..=@end.turn {
    // A change of turn is like a space.
    var follows_space = true
    for item in @items_in(transcript, at) {
      if item is :point(_) { continue }
      if follows_space and not item.is_space() {
        if words == max_quoted_words { return quote + " ..." }
        if words > 0 { quote.push(' ') }
        words += 1
      }

      follows_space = item.is_space()
      if not follows_space { quote.add(item.text()) }
    }
  }

  quote
}

// Whether every word of it is on the list, apart from comments such as ((laughs)).
pub fn Talk.has_only(self, words: WordList, transcript: Transcript) -> Bool {
  spec turns = transcript.turns
  claim result == has_only_listed(turns, self, words)

  var reading = Reading {}
  for at in @start.turn..@end.turn + 1 {
    invariant agrees(reading, heard_before(turns, self, words, at))

    spec earlier = heard_before(turns, self, words, at)
    items = @items_in(transcript, at)
    for done, item in items {
      invariant agrees(reading, after_items(earlier, items[..done], words))

      if reading.has_other_word {
        proof other_word_outlasts_items(earlier, items, words, done)
        proof other_word_outlasts_turns(turns, self, words, at + 1, @end.turn + 1)
        return false
      }

      reading.read(item, words)
    }

    reading.end_word(words)
  }

  not reading.has_other_word and not reading.comment_has_other_word
}

// What's known partway through someone's talk. An other word is one that isn't on the list.
data Reading {
  word: List<Char> = [],
  // A change of turn leaves this alone, so that a split can't part the (( or )) of a comment.
  last: Char = ' ',
  has_other_word: Bool = false,
  is_in_comment: Bool = false,
  // This counts if no )) follows, since it then wasn't a comment.
  comment_has_other_word: Bool = false,
}

fn Reading.read(edit self, item: Item, words: WordList) {
  char = match item {
    :letter(letter) => letter
    :pause(_) => ' '
    :point(_) => return
  }

  if is_in_word(char, not @word.is_empty()) { @word.push(char) } else { @end_word(words) }

  if @last == '(' and char == '(' { @is_in_comment = true }
  if @last == ')' and char == ')' { (@is_in_comment, @comment_has_other_word) = (false, false) }
  @last = char
}

fn Reading.end_word(edit self, words: WordList) {
  if not @word.is_empty() and not words.has(@word) {
    if @is_in_comment { @comment_has_other_word = true } else { @has_other_word = true }
  }

  @word.clear()
}
