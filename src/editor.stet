// A transcript with a cursor in it, and the edits that the typist can make there.
import ./transcript { Name, Transcript }
import ./turn { Item, Place, Tenths }

pub type Editor { pub readonly transcript: Transcript, pub readonly cursor: Place }

// An edit that fails with one of these has changed nothing.
pub table Refusal | message: Str {
  unprintable     | "Control characters can't be part of a transcript."
  two_speakers    | "Only one speaker's turns can be joined. Tab changes the speaker."
  bad_name        | "A name needs a visible character, and no control characters."
  bad_pause       | "A pause is 1 to 9999 tenths of a second."
  circular        | "Refused: that would make a moment come before itself."
  name_taken      | "Another speaker has that name."
}

// The cursor starts at the end, where the typist left off.
pub fn Editor.new(take transcript: Transcript) -> Editor {
  var editor = Editor { transcript, cursor: Place { turn: 0, index: 0 } }
  editor.cursor = editor.end_of(editor.transcript.turns.size - 1)
  editor
}

// The items of the turn that the cursor is in.
fn Editor.items(self) -> [Item] { @transcript.turns[@cursor.turn].items }

fn Editor.speaker(self) -> Size { @transcript.turns[@cursor.turn].speaker }

pub fn Editor.end_of(self, turn: Size) -> Place {
  Place { turn, index: @transcript.turns[turn].items.size }
}

pub fn Editor.move_to(edit self, place: Place) {
  require @transcript.has(place)

  @cursor = place
}

// The cursor doesn't stop between a letter and its accents.
fn Editor.is_inside_letter(self) -> Bool {
  @cursor.index > 0 and @items().get(@cursor.index) is some(item) and item.is_accent()
}

pub fn Editor.move_left(edit self) {
  if @cursor.index == 0 {
    if @cursor.turn > 0 { @cursor = @end_of(@cursor.turn - 1) }
    return
  }

  @cursor.index -= 1
  while @is_inside_letter() { @cursor.index -= 1 }
}

pub fn Editor.move_right(edit self) {
  if @cursor.index == @items().size {
    if @cursor.turn + 1 < @transcript.turns.size {
      @cursor = Place { turn: @cursor.turn + 1, index: 0 }
    }

    return
  }

  @cursor.index += 1
  while @is_inside_letter() { @cursor.index += 1 }
}

fn Editor.insert(edit self, item: Item) {
  @transcript.insert(@cursor, item)
  @cursor.index += 1
}

// Typing a pause as it's written, such as (0.5), makes a pause and not five letters.
pub fn Editor.type_char(edit self, char: Char) {
  if char.is_unsafe_to_print() { fail Refusal.unprintable }
  if char == ')' and unclosed_pause(@items()[..@cursor.index]) is some((start, tenths)) {
    while @cursor.index > start {
      @cursor.index -= 1
      @transcript.remove(@cursor)
    }

    return @insert(:pause(tenths))
  }

  @insert(:letter(char))
}

// If the items end in something like "(0.5", returns where that starts and the pause that it
// spells.
fn unclosed_pause(items: [Item]) -> (Size, Tenths)? {
  start = try items.find_last_where(item => item is not :letter('0'..='9' | '.'))
  if items[start] is not :letter('(') { return none }

  typed = items[start + 1..].map(item => item.text()).join("")
  (seconds, some(tenth)) = typed.cut('.') else return none
  if tenth.size != 1 { return none }
  (start, try Tenths.of(try (seconds + tenth).to_int()))
}

// Adds a pause, with spaces to set it off from the words on either side.
pub fn Editor.add_pause(edit self, tenths: Tenths) {
  if @cursor.index > 0 and not @items()[@cursor.index - 1].is_space() { @insert(:letter(' ')) }
  @insert(:pause(tenths))
  if @items().get(@cursor.index) == :letter(' ') { @move_right() } else { @insert(:letter(' ')) }
}

pub fn Editor.delete_before(edit self) {
  if @cursor.index == 0 {
    if @cursor.turn > 0 { @join_with_next(@cursor.turn - 1) }
    return
  }

  @move_left()
  @delete_after()
}

// A letter's accents go with it.
pub fn Editor.delete_after(edit self) {
  if @cursor.index == @items().size {
    if @cursor.turn + 1 < @transcript.turns.size { @join_with_next(@cursor.turn) }
    return
  }

  @transcript.remove(@cursor)
  while @items().get(@cursor.index) is some(item) and item.is_accent() {
    @transcript.remove(@cursor)
  }
}

fn Editor.join_with_next(edit self, turn: Size) {
  if not @transcript.can_join(turn) { fail Refusal.two_speakers }
  @cursor = @end_of(turn)
  @transcript.join(turn)
}

// At the end of a turn, this starts someone else's. Elsewhere it splits the turn in two.
pub fn Editor.start_turn(edit self) {
  speaker = if @cursor.index == @items().size { @likely_next_speaker() } else { @speaker() }
  @transcript.split(@cursor, speaker)
  @cursor = Place { turn: @cursor.turn + 1, index: 0 }
}

// People usually answer whoever spoke before them.
fn Editor.likely_next_speaker(self) -> Size {
  earlier = @transcript.turns[..@cursor.turn].last_where(turn => turn.speaker != @speaker())
  earlier?.speaker else @speaker_after(1)
}

fn Editor.speaker_after(self, steps: Int) -> Size {
  (@speaker() + steps).floor_mod(@transcript.speakers.size)
}

// Gives the turn to the next speaker in the list, or with a `direction` of -1 to the one before.
pub fn Editor.cycle_speaker(edit self, direction: Int) {
  // Skip anyone who couldn't have spoken this turn, so that the rest can still be reached.
  for steps in 1..@transcript.speakers.size {
    if @transcript.set_speaker(@cursor.turn, @speaker_after(steps * direction)) { return }
  }

  fail Refusal.circular
}

// Gives the turn to the speaker of this name, who may be new.
pub fn Editor.choose_speaker(edit self, name: Name) {
  speaker = @transcript.find_or_add_speaker(name)
  if not @transcript.set_speaker(@cursor.turn, speaker) { fail Refusal.circular }
}

// Renames the turn's speaker, in all of their turns.
pub fn Editor.rename_speaker(edit self, name: Name) {
  if not @transcript.rename(@speaker(), name) { fail Refusal.name_taken }
}
