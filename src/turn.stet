// What a turn is made of. It knows nothing about rows, so it has no room for padding.
import unicode
import ./timeline { MomentId }

// The length of a pause. The longest, "(999.9)", fits on the narrowest line.
pub const max_tenths = 9999
pub type Tenths = Int where 1 <= it <= max_tenths

pub table Edge | bracket: Str {
  begins       | "["
  ends         | "]"
}

// What the trainer says of a speaker, in the overlaps that begin at one of their brackets.
pub type Ruling = listening | not_listening

// A point where an overlap begins or ends. Points that have the same moment are linked, but each
// has its own ruling.
pub data Point { moment: MomentId, edge: Edge, ruling: Ruling? = none }
  where edge is :begins or ruling is none

// One thing in a turn. Spaces and punctuation are letters too.
pub type Item = letter(Char) | pause(Tenths) | point(Point)

pub fn Item.text(self) -> Text {
  match self {
    :letter(char) => "{char}"
    :pause(tenths) => "({tenths / 10}.{tenths % 10})"
    :point(point) => point.edge.bracket
  }
}

// How many columns the item takes. An accent that joins the letter before it takes none.
pub fn Item.width(self) -> Size {
  match self {
    // This one turns a narrow symbol into a wide emoji, so it keeps a column for that.
    :letter('\u{fe0f}') => 1
    :letter(char) => unicode.char_width(char)
    :pause(tenths) => if tenths < 100 { 5 } else if tenths < 1000 { 6 } else { 7 }
    :point(_) => 1
  }
}

test "a pause is as wide as its text" {
  for tenths in 1..=max_tenths {
    expect Item.pause(tenths).width() == Item.pause(tenths).text().size
  }
}

pub fn Item.moment(self) -> MomentId? {
  if self is :point(point) { point.moment } else { none }
}

pub fn Item.is_opening(self) -> Bool { self is :point(point) and point.edge is :begins }

// Whether the item is something that was said, and not spacing, punctuation or a mark.
pub fn Item.is_speech(self) -> Bool {
  self is :letter(char) and (unicode.is_letter(char) or unicode.is_digit(char))
}

// Whether the item joins the letter before it.
pub fn Item.is_accent(self) -> Bool { self is :letter(char) and unicode.char_width(char) == 0 }

// Whether the item can make one picture out of two emoji, which is narrower than their widths.
pub fn Item.joins_emoji(self) -> Bool { self is :letter('\u{200d}' | '\u{1f3fb}'..='\u{1f3ff}') }

pub fn Item.is_space(self) -> Bool { self is :letter(' ') }

// `speaker` is an index into the transcript's speakers.
pub data Turn { speaker: Size, items: List<Item> = [] }

pub fn text_of(items: [Item]) -> Text {
  claim if every item in items { item is :letter('0'..='9' | '.') } {
    result == items.map(item => byte_of(item))
  }

  items.map(item => item.text()).join("")
}

// The letters from `from` up to `to`, which spell a pause as "(0.5)" does.
pub data SpelledPause { from: Size, to: Size, tenths: Tenths }

pub fn find_spelled_pause(items: [Item]) -> SpelledPause? {
  claim if result is some(spelled) {
    spelled.from < spelled.to <= items.size
      and tenths_spelled_by(items[spelled.from..spelled.to]) == spelled.tenths
  } else {
    spells_no_pause(items)
  }

  for index, item in items {
    if item is :letter(')') and unclosed_pause(items[..index]) is some((from, tenths)) {
      return SpelledPause { from, to: index + 1, tenths }
    }
  }

  none
}

// If the items end in something like "(0.5", returns where that starts and the pause that it
// spells.
fn unclosed_pause(items: [Item]) -> (Size, Tenths)? {
  claim if result is some((from, tenths)) {
    from < items.size and tenths_spelled_by(items[from..] + [Item.letter(')')]) == tenths
  } else {
    every from in 0..items.size {
      tenths_spelled_by(items[from..] + [Item.letter(')')]) is none
    }
  }

  start = try items.find_last_where(item => item is not :letter('0'..='9' | '.'))
  if items[start] is not :letter('(') { return none }

  typed = text_of(items[start + 1..])
  (seconds, some(tenth)) = typed.cut('.') else return none
  if tenth.size != 1 { return none }
  (start, try Tenths.of(try (seconds + tenth).to_int()))
}

spec fn byte_of(item: Item) -> u8 {
  if item is :letter(char) and Int(char) < 128 { u8(Int(char)) } else { 0 }
}

// The pause that these letters spell: a (, any digits, a dot, one digit and a ).
pub spec fn tenths_spelled_by(letters: [Item]) -> Tenths? {
  dot = letters.size - 3
  if dot < 1
      or letters[0] != :letter('(')
      or letters[dot] != :letter('.')
      or letters[dot + 2] != :letter(')') {
    return none
  }

  digits = letters[1..dot] + [letters[dot + 1]]
  if not every digit in digits { digit is :letter('0'..='9') } { return none }
  tenths = try parsed_int(digits.map(item => byte_of(item)))
  if 1 <= tenths <= max_tenths { Tenths(tenths) } else { none }
}

pub spec fn spells_no_pause(items: [Item]) -> Bool {
  every to in 0..=items.size {
    every from in 0..to { tenths_spelled_by(items[from..to]) is none }
  }
}

// The items, with each run of letters that spells a pause replaced by that pause.
pub spec fn with_pauses(items: [Item]) -> [Item] {
  first = items.first() else return []
  if items.find_where(item => item is :letter(')')) is some(close)
      and tenths_spelled_by(items[..close + 1]) is some(tenths) {
    [Item.pause(tenths)] + with_pauses(items[close + 1..])
  } else {
    [first] + with_pauses(items[1..])
  }
}

pub proof fn nothing_to_replace(items: [Item]) {
  require spells_no_pause(items)
  claim with_pauses(items) == items

  if items.size > 0 { nothing_to_replace(items[1..]) }
}

// It makes no difference if one of the pauses has been made already.
pub proof fn one_replaced_first(items: [Item], from: Int, to: Int, tenths: Tenths) {
  require 0 <= from < to <= items.size and tenths_spelled_by(items[from..to]) == tenths
  claim with_pauses(items[..from] + [Item.pause(tenths)] + items[to..]) == with_pauses(items)
  decreases items.size

  if from == 0 { return }
  if items.find_where(item => item is :letter(')')) is some(close)
      and tenths_spelled_by(items[..close + 1]) is not none {
    one_replaced_first(items[close + 1..], from - close - 1, to - close - 1, tenths)
  } else {
    one_replaced_first(items[1..], from - 1, to - 1, tenths)
  }
}

// The place just before an item of a turn, or at the turn's end.
pub data Place { turn: Size, index: Size }

pub Place is Ordered

// A point, and the place just before it.
pub data Bracket { place: Place, point: Point }
