// What one speaker says in an overlap.
import ./transcript { Transcript }
import ./turn { Item, Place }

// All that a speaker says after the [ at `start` and before `end`, which may be in a later turn.
pub data Talk { start: Place, end: Place }

const max_quoted_words = 6

// The part of it that's in one turn, which is nothing if that's someone else's.
fn Talk.items_in(self, transcript: Transcript, at: Size) -> [Item] {
  turn = transcript.turns[at]
  if turn.speaker != transcript.turns[@start.turn].speaker { return [] }
  from = if at == @start.turn { @start.index + 1 } else { 0 }
  to = if at == @end.turn { @end.index } else { turn.items.size }
  transcript.turns[at].items[from..to]
}

// How it begins, with its pauses and without its brackets.
pub fn Talk.quote(self, transcript: Transcript) -> Text {
  var quote = "", words = 0
  for at in @start.turn..=@end.turn {
    var is_in_word = false
    for item in @items_in(transcript, at) {
      if item is :point(_) { continue }
      if not is_in_word and not item.is_space() {
        if words == max_quoted_words { return quote + " ..." }
        if words > 0 { quote.push(' ') }
        words += 1
      }

      is_in_word = not item.is_space()
      if is_in_word { quote.add(item.text()) }
    }
  }

  quote
}
