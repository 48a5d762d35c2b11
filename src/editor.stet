// A transcript with a cursor in it, and the edits that the typist can make there.
import ./transcript { Item, Place, Tenths, Transcript }

pub type Editor { pub readonly transcript: Transcript, pub readonly cursor: Place }

// An edit that fails with one of these has changed nothing.
pub table Refusal | message: Str {
  unprintable     | "Control characters can't be part of a transcript."
}

// The cursor starts at the end, where the typist left off.
pub fn Editor.new(take transcript: Transcript) -> Editor {
  var editor = Editor { transcript, cursor: Place { turn: 0, index: 0 } }
  editor.cursor = editor.end_of(editor.transcript.turns.size - 1)
  editor
}

// The items of the turn that the cursor is in.
fn Editor.items(self) -> [Item] { @transcript.turns[@cursor.turn].items }

pub fn Editor.end_of(self, turn: Size) -> Place {
  Place { turn, index: @transcript.turns[turn].items.size }
}

pub fn Editor.move_to(edit self, place: Place) {
  require @transcript.has(place)

  @cursor = place
}

// The cursor doesn't stop between a letter and its accents.
fn Editor.is_inside_letter(self) -> Bool {
  @cursor.index > 0 and @items().get(@cursor.index) is some(item) and item.width() == 0
}

pub fn Editor.move_left(edit self) {
  if @cursor.index == 0 { return }
  @cursor.index -= 1
  while @is_inside_letter() { @cursor.index -= 1 }
}

pub fn Editor.move_right(edit self) {
  if @cursor.index == @items().size { return }
  @cursor.index += 1
  while @is_inside_letter() { @cursor.index += 1 }
}

fn Editor.insert(edit self, item: Item) {
  @transcript.insert(@cursor, item)
  @cursor.index += 1
}

// Typing a pause as it's written, such as (0.5), makes a pause and not five letters.
pub fn Editor.type_char(edit self, char: Char) {
  if char.is_unsafe_to_print() { fail Refusal.unprintable }
  if char == ')' and unclosed_pause(@items()[..@cursor.index]) is some((start, tenths)) {
    while @cursor.index > start { @delete_before() }
    return @insert(:pause(tenths))
  }

  @insert(:letter(char))
}

// If the items end in something like "(0.5", returns where that starts and the pause that it
// spells.
fn unclosed_pause(items: [Item]) -> (Size, Tenths)? {
  start = try items.find_last_where(item => item is not :letter('0'..='9' | '.'))
  if items[start] is not :letter('(') { return none }

  typed = items[start + 1..].map(item => item.text()).join("")
  (seconds, some(tenth)) = typed.cut('.') else return none
  if tenth.size != 1 { return none }
  (start, try Tenths.of(try (seconds + tenth).to_int()))
}

// Adds a pause, with spaces to set it off from the words on either side.
pub fn Editor.add_pause(edit self, tenths: Tenths) {
  if @cursor.index > 0 and not @items()[@cursor.index - 1].is_space() { @insert(:letter(' ')) }
  @insert(:pause(tenths))
  if @items().get(@cursor.index) == :letter(' ') { @move_right() } else { @insert(:letter(' ')) }
}

pub fn Editor.delete_before(edit self) {
  if @cursor.index == 0 { return }
  @move_left()
  @delete_after()
}

// A letter's accents go with it.
pub fn Editor.delete_after(edit self) {
  if @cursor.index == @items().size { return }
  @transcript.remove(@cursor)
  while @items().get(@cursor.index) is some(item) and item.width() == 0 {
    @transcript.remove(@cursor)
  }
}
