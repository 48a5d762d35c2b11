// What was said. A transcript knows nothing about columns or rows, so it has no room for padding.
import unicode

// The length of a pause. The longest, "(999.9)", fits on the narrowest line.
pub const max_tenths = 9999
pub type Tenths = Int where 1 <= it <= max_tenths

// One thing in a turn. Spaces and punctuation are letters too.
pub type Item = letter(Char) | pause(Tenths)

pub fn Item.text(self) -> Text {
  match self {
    :letter(char) => "{char}"
    :pause(tenths) => "({tenths / 10}.{tenths % 10})"
  }
}

// How many columns the item takes. An accent that joins the letter before it takes none.
pub fn Item.width(self) -> Size {
  match self {
    :letter(char) => unicode.char_width(char)
    :pause(tenths) => if tenths < 100 { 5 } else if tenths < 1000 { 6 } else { 7 }
  }
}

test "a pause is as wide as its text" {
  for tenths in 1..=max_tenths {
    expect Item.pause(tenths).width() == Item.pause(tenths).text().size
  }
}

pub fn Item.is_space(self) -> Bool { self is :letter(' ') }

pub type Name = Text
  where is_name(it), "a name needs a visible character, and no control characters"

fn is_name(text: Str) -> Bool {
  unicode.display_width(unicode.trim(text)) > 0
    and not text.char_list().any(char => char.is_unsafe_to_print())
}

// `speaker` is an index into the transcript's speakers.
pub data Turn { speaker: Size, items: List<Item> = [] }

pub fn Turn.text(self) -> Text { @items.map(item => item.text()).join("") }

// The place just before an item of a turn, or at the turn's end.
pub data Place { turn: Size, index: Size }

// The turns are listed in the order that they begin. Each is Frozen so that a copy of the
// transcript shares it.
pub type Transcript { pub readonly speakers: List<Name>, pub readonly turns: List<Frozen<Turn>> }
  claim @turns.size > 0
  claim every turn in @turns { turn.speaker < @speakers.size }

// An interviewer and a respondent, who have yet to speak.
pub fn Transcript.new() -> Transcript {
  Transcript { speakers: ["INT", "RES"], turns: [Frozen.of(Turn { speaker: 0 })] }
}

pub fn Transcript.speaker_of(self, turn: Size) -> Str { @speakers[@turns[turn].speaker] }

pub fn Transcript.find_speaker(self, name: Str) -> Size? {
  @speakers.find_where(known => unicode.name_key(known) == unicode.name_key(name))
}

// Returns the speaker who has this name, who is added if there's none.
pub fn Transcript.find_or_add_speaker(edit self, name: Name) -> Size {
  claim @turns == old @turns and result < @speakers.size

  if @find_speaker(name) is some(speaker) { return speaker }
  @speakers.push(name)
  @speakers.size - 1
}

// Returns false if another speaker has the name.
pub fn Transcript.rename(edit self, speaker: Size, name: Name) -> Bool {
  claim @turns == old @turns

  if @find_speaker(name) is some(other) and other != speaker { return false }
  @speakers[speaker] = name
  true
}

pub fn Transcript.has(self, place: Place) -> Bool {
  place.turn < @turns.size and place.index <= @turns[place.turn].items.size
}

// Whether `after` is `before`, but for one turn that now has these items.
spec fn differs_only_in(
  after: [Frozen<Turn>],
  before: [Frozen<Turn>],
  turn: Size,
  items: [Item],
) -> Bool {
  after.size == before.size
    and after[turn].speaker == before[turn].speaker
    and after[turn].items == items
    and every other in 0..before.size { other == turn or after[other] == before[other] }
}

pub fn Transcript.insert(edit self, place: Place, item: Item) {
  require @has(place)
  spec items = (old @turns)[place.turn].items
  claim differs_only_in(
    @turns,
    old @turns,
    place.turn,
    items[..place.index] + [item] + items[place.index..],
  )

  @turns[place.turn].edit_value(turn => turn.items.insert(place.index, item))
}

// Removes the item that follows `place`.
pub fn Transcript.remove(edit self, place: Place) {
  require place.turn < @turns.size and place.index < @turns[place.turn].items.size
  spec items = (old @turns)[place.turn].items
  claim differs_only_in(@turns, old @turns, place.turn, items.without(place.index))

  @turns[place.turn].edit_value(turn => { _ = turn.items.remove(place.index) })
}

// Ends a turn at `place`, and starts one for `speaker` with the items that followed. Words never
// change hands this way.
pub fn Transcript.split(edit self, place: Place, speaker: Size) {
  require @has(place) and speaker < @speakers.size
  require speaker == @turns[place.turn].speaker or place.index == @turns[place.turn].items.size
  spec before = old @turns
  claim @turns.size == before.size + 1
  claim @turns[..place.turn] == before[..place.turn]
    and @turns[place.turn + 2..] == before[place.turn + 1..]
  claim @turns[place.turn].items + @turns[place.turn + 1].items == before[place.turn].items
  claim @turns[place.turn].speaker == before[place.turn].speaker
    and @turns[place.turn + 1].speaker == speaker

  whole = @turns[place.turn]
  head = Turn { speaker: whole.speaker, items: whole.items[..place.index] }
  tail = Turn { speaker, items: whole.items[place.index..] }
  @turns[place.turn] = Frozen.of(head)
  @turns.insert(place.turn + 1, Frozen.of(tail))
}

// Whether a turn and the next can become one without any words changing hands.
pub fn Transcript.can_join(self, turn: Size) -> Bool {
  turn + 1 < @turns.size
    and (@turns[turn].speaker == @turns[turn + 1].speaker
      or @turns[turn].items.is_empty()
      or @turns[turn + 1].items.is_empty())
}

pub fn Transcript.join(edit self, turn: Size) {
  require @can_join(turn)
  spec before = old @turns
  claim @turns.size == before.size - 1
  claim @turns[..turn] == before[..turn] and @turns[turn + 1..] == before[turn + 2..]
  claim @turns[turn].items == before[turn].items + before[turn + 1].items
  claim every part in turn..=turn + 1 {
    before[part].items.is_empty() or before[part].speaker == @turns[turn].speaker
  }

  second = @turns.remove(turn + 1)
  first = @turns[turn]
  speaker = if first.items.is_empty() and not second.items.is_empty() {
    second.speaker
  } else {
    first.speaker
  }

  @turns[turn].edit_value(joined => {
    joined.speaker = speaker
    joined.items.extend(second.items)
  })
}

pub fn Transcript.set_speaker(edit self, turn: Size, speaker: Size) {
  require turn < @turns.size and speaker < @speakers.size
  claim @turns
    == (old @turns).with_item_at(turn, Frozen.of(Turn { speaker, items: (old @turns)[turn].items }))

  @turns[turn].edit_value(given => given.speaker = speaker)
}
