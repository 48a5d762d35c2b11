// A transcript with a cursor in it, and the edits that the typist can make there.
import ./transcript { Item, Place, Transcript }

pub type Editor { pub readonly transcript: Transcript, pub readonly cursor: Place }

// An edit that fails with one of these has changed nothing.
pub table Refusal | message: Str {
  unprintable     | "Control characters can't be part of a transcript."
}

// The cursor starts at the end, where the typist left off.
pub fn Editor.new(take transcript: Transcript) -> Editor {
  var editor = Editor { transcript, cursor: Place { turn: 0, index: 0 } }
  editor.cursor = editor.end_of(editor.transcript.turns.size - 1)
  editor
}

// The items of the turn that the cursor is in.
fn Editor.items(self) -> [Item] { @transcript.turns[@cursor.turn].items }

pub fn Editor.end_of(self, turn: Size) -> Place {
  Place { turn, index: @transcript.turns[turn].items.size }
}

pub fn Editor.move_to(edit self, place: Place) {
  require @transcript.has(place)

  @cursor = place
}

// The cursor doesn't stop between a letter and its accents.
fn Editor.is_inside_letter(self) -> Bool {
  @cursor.index > 0 and @items().get(@cursor.index) is some(item) and item.width() == 0
}

pub fn Editor.move_left(edit self) {
  if @cursor.index == 0 { return }
  @cursor.index -= 1
  while @is_inside_letter() { @cursor.index -= 1 }
}

pub fn Editor.move_right(edit self) {
  if @cursor.index == @items().size { return }
  @cursor.index += 1
  while @is_inside_letter() { @cursor.index += 1 }
}

pub fn Editor.type_char(edit self, char: Char) {
  if char.is_unsafe_to_print() { fail Refusal.unprintable }
  @transcript.insert(@cursor, :letter(char))
  @cursor.index += 1
}

pub fn Editor.delete_before(edit self) {
  if @cursor.index == 0 { return }
  @move_left()
  @delete_after()
}

// A letter's accents go with it.
pub fn Editor.delete_after(edit self) {
  if @cursor.index == @items().size { return }
  @transcript.remove(@cursor)
  while @items().get(@cursor.index) is some(item) and item.width() == 0 {
    @transcript.remove(@cursor)
  }
}
