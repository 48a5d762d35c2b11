// What was said. A transcript knows nothing about columns or rows, so it has no room for padding.
import unicode

// The length of a pause. The longest, "(999.9)", fits on the narrowest line.
pub const max_tenths = 9999
pub type Tenths = Int where 1 <= it <= max_tenths

// One thing in a turn. Spaces and punctuation are letters too.
pub type Item = letter(Char) | pause(Tenths)

pub fn Item.text(self) -> Text {
  match self {
    :letter(char) => "{char}"
    :pause(tenths) => "({tenths / 10}.{tenths % 10})"
  }
}

// How many columns the item takes. An accent that joins the letter before it takes none.
pub fn Item.width(self) -> Size {
  match self {
    :letter(char) => unicode.char_width(char)
    :pause(tenths) => if tenths < 100 { 5 } else if tenths < 1000 { 6 } else { 7 }
  }
}

test "a pause is as wide as its text" {
  for tenths in 1..=max_tenths {
    expect Item.pause(tenths).width() == Item.pause(tenths).text().size
  }
}

pub fn Item.is_space(self) -> Bool { self is :letter(' ') }

pub data Turn { items: List<Item> = [] }

pub fn Turn.text(self) -> Text { @items.map(item => item.text()).join("") }

// The place just before an item of a turn, or at the turn's end.
pub data Place { turn: Size, index: Size }

// Each turn is Frozen so that a copy of the transcript shares it.
pub type Transcript { pub readonly turns: List<Frozen<Turn>> }
  claim @turns.size > 0

pub fn Transcript.new() -> Transcript { Transcript { turns: [Frozen.of(Turn {})] } }

pub fn Transcript.has(self, place: Place) -> Bool {
  place.turn < @turns.size and place.index <= @turns[place.turn].items.size
}

// Whether `after` is `before`, but for one turn that now has these items.
spec fn differs_only_in(
  after: [Frozen<Turn>],
  before: [Frozen<Turn>],
  turn: Size,
  items: [Item],
) -> Bool {
  after.size == before.size
    and after[turn].items == items
    and every other in 0..before.size { other == turn or after[other] == before[other] }
}

pub fn Transcript.insert(edit self, place: Place, item: Item) {
  require @has(place)
  spec items = (old @turns)[place.turn].items
  claim differs_only_in(
    @turns,
    old @turns,
    place.turn,
    items[..place.index] + [item] + items[place.index..],
  )

  @turns[place.turn].edit_value(turn => turn.items.insert(place.index, item))
}

// Removes the item that follows `place`.
pub fn Transcript.remove(edit self, place: Place) {
  require place.turn < @turns.size and place.index < @turns[place.turn].items.size
  spec items = (old @turns)[place.turn].items
  claim differs_only_in(@turns, old @turns, place.turn, items.without(place.index))

  @turns[place.turn].edit_value(turn => { _ = turn.items.remove(place.index) })
}
