// A transcript with a cursor in it, and the edits that the typist can make there. Undo covers all
// that's here.
import ./chronology { can_be_ordered }
import ./transcript {
  Name, Transcript, differs_only_in, handed_over, has_marked_pauses, has_point, is_joined,
  is_marking_pauses, is_merged, is_split, is_unlinked, with_turn,
}
import ./turn { Bracket, Edge, Item, Place, Point, Ruling, Tenths, find_spelled_pause }
import ./word_list { WordList }

pub type Editor {
  pub readonly transcript: Transcript,
  pub readonly listening_words: Frozen<WordList>,
  pub readonly cursor: Place,
  // A point that the typist has picked, for the next bracket of its kind to be linked to.
  pub readonly picked: Point? = none,
}
  claim @transcript.has(@cursor)
  claim if @picked is some(point) { has_point(@transcript.turns, point) }

// An edit that fails with one of these has changed nothing.
pub table Refusal | message: Str {
  unprintable     | "Control characters can't be part of a transcript."
  two_speakers    | "Only one speaker's turns can be joined. Tab changes the speaker."
  one_speaker     | "There's only one speaker. Ctrl-N adds another."
  bad_name        | "A name needs a visible character, and no control characters."
  bad_pause       | "A pause is 1 to 9999 tenths of a second."
  circular        | "No: a moment would come before itself."
  bad_width       | "The width is 40 to 1000 columns."
  no_bracket      | "There's no [ to rule on here."
}

// The cursor starts at the end, where the typist left off.
pub fn Editor.new(take transcript: Transcript, take listening_words: WordList) -> Editor {
  last = transcript.turns.size - 1
  cursor = Place { turn: last, index: transcript.turns[last].items.size }
  Editor { transcript, listening_words: Frozen.of(listening_words), cursor }
}

// The items of the turn that the cursor is in.
fn Editor.items(self) -> [Item] { @transcript.turns[@cursor.turn].items }

fn Editor.speaker(self) -> Size { @transcript.turns[@cursor.turn].speaker }

pub fn Editor.end_of(self, turn: Size) -> Place {
  Place { turn, index: @transcript.turns[turn].items.size }
}

pub fn Editor.move_to(edit self, place: Place) {
  require @transcript.has(place)

  @cursor = place
}

// Left and Right don't stop between a letter and its accents.
fn Editor.is_inside_letter(self) -> Bool {
  @cursor.index > 0 and @items().get(@cursor.index) is some(item) and item.is_accent()
}

pub fn Editor.move_left(edit self) {
  if @cursor.index == 0 {
    if @cursor.turn > 0 { @cursor = @end_of(@cursor.turn - 1) }
    return
  }

  @cursor.index -= 1
  while @is_inside_letter() { @cursor.index -= 1 }
}

pub fn Editor.move_right(edit self) {
  if @cursor.index == @items().size {
    if @cursor.turn + 1 < @transcript.turns.size {
      @cursor = Place { turn: @cursor.turn + 1, index: 0 }
    }

    return
  }

  @cursor.index += 1
  while @is_inside_letter() { @cursor.index += 1 }
}

// Whether the only change to the transcript is that `added` has replaced these items of the turn
// that the cursor was in.
spec fn has_replaced(after: Editor, before: Editor, from: Int, to: Int, added: [Item]) -> Bool {
  items = before.items()
  0 <= from <= to <= items.size
    and after.transcript.speakers == before.transcript.speakers
    and differs_only_in(
      after.transcript.turns,
      before.transcript.turns,
      before.cursor.turn,
      items[..from] + added + items[to..],
    )
}

// Whether the only change is that the item at `index` is gone, with some accents that followed it.
spec fn has_removed_one(after: Editor, before: Editor, index: Int) -> Bool {
  end = index + before.items().size - after.items().size
  index < end
    and has_replaced(after, before, index, end, [])
    and every at in index + 1..end { before.items()[at].is_accent() }
}

fn Editor.insert(edit self, items: [Item]) {
  // allow(slow-guard): it only goes through the new items, which have to be copied anyway
  @transcript.insert(@cursor, items)
  @cursor.index += items.size
}

pub fn Editor.type_char(edit self, char: Char) {
  spec index = (old @cursor).index
  claim if fails { identical(self, old self) }
  claim if char is not '[' | ']' and not char.is_unsafe_to_print() {
    succeeds and has_replaced(self, old self, index, index, [:letter(char)])
  }

  if char.is_unsafe_to_print() { fail Refusal.unprintable }
  if char == '[' { return @type_bracket(:begins) }
  if char == ']' { return @type_bracket(:ends) }
  @insert([:letter(char)])
}

// Types each character, or none of them if one is refused.
pub fn Editor.paste(edit self, text: Str) {
  claim if fails { identical(self, old self) }

  var draft = copy self
  chars = text.replace("\r\n", "\n").replace("\t", " ").char_list()
  for run in chars.chunks_by(is_plain) {
    // Each edit copies its turn, so a long run goes in at once.
    if is_plain(run[0]) {
      draft.insert(run.map(char => Item.letter(char)))
      continue
    }

    for char in run {
      if char is '\r' | '\n' { draft.start_turn() } else { draft.type_char(char) }
    }
  }

  self = draft
}

// Whether typing this character never does more than add it.
fn is_plain(char: Char) -> Bool { char is not '[' | ']' and not char.is_unsafe_to_print() }

// Makes a pause of all letters that spell one, such as (0.5). Any edit may have brought them
// together, and they'd count as talk.
pub fn Editor.mark_pauses(edit self) {
  claim every turn in @transcript.turns { find_spelled_pause(turn.items) is none }
  claim has_marked_pauses(@transcript, old @transcript)

  for turn in 0..@transcript.turns.size {
    invariant is_marking_pauses(@transcript, old @transcript, turn)
    invariant every done in 0..turn { find_spelled_pause(@transcript.turns[done].items) is none }

    while @transcript.mark_pause(turn) is some(spelled) {
      if @cursor.turn == turn and @cursor.index > spelled.from {
        @cursor.index = spelled.from + 1 + max(@cursor.index - spelled.to, 0)
      }
    }
  }
}

// Adds a pause, with spaces to set it off from the words on either side.
pub fn Editor.add_pause(edit self, tenths: Tenths) {
  if @cursor.index > 0 and not @items()[@cursor.index - 1].is_space() { @insert([:letter(' ')]) }
  @insert([:pause(tenths)])
  if @items().get(@cursor.index) == :letter(' ') { @move_right() } else { @insert([:letter(' ')]) }
}

pub fn Editor.delete_before(edit self) {
  spec items = (old self).items()
  spec index = (old @cursor).index
  claim if fails { identical(self, old self) }
  claim if index == 0 {
    identical(self, old self) or is_joined(@transcript, old @transcript, (old @cursor).turn - 1)
  } else {
    succeeds
      and @cursor.index < index
      and has_removed_one(self, old self, @cursor.index)
      and @items().size - @cursor.index <= items.size - index
  }

  if @cursor.index == 0 {
    if @cursor.turn > 0 { @join_with_next(@cursor.turn - 1) }
    return
  }

  @move_left()
  @delete_after()
}

// A letter's accents go with it.
pub fn Editor.delete_after(edit self) {
  spec items = (old self).items()
  spec index = (old @cursor).index
  claim if fails { identical(self, old self) }
  claim if index == items.size {
    identical(self, old self) or is_joined(@transcript, old @transcript, (old @cursor).turn)
  } else {
    succeeds
      and @cursor == old @cursor
      and has_removed_one(self, old self, index)
      and not (@items().get(index) is some(item) and item.is_accent())
  }

  if @cursor.index == @items().size {
    if @cursor.turn + 1 < @transcript.turns.size { @join_with_next(@cursor.turn) }
    return
  }

  if @items()[@cursor.index] is :point(_) { @picked = none }
  @transcript.remove(@cursor)
  while @items().get(@cursor.index) is some(item) and item.is_accent() {
    invariant @cursor == old @cursor and has_removed_one(self, old self, index)

    @transcript.remove(@cursor)
  }
}

fn Editor.join_with_next(edit self, turn: Size) {
  claim if fails { identical(self, old self) }

  if not @transcript.can_join(turn) { fail Refusal.two_speakers }
  @cursor = @end_of(turn)
  @transcript.join(turn)
}

// At the end of a turn, this starts someone else's. Elsewhere it splits the turn in two.
pub fn Editor.start_turn(edit self) {
  spec cut = old @cursor
  claim @cursor == Place { turn: cut.turn + 1, index: 0 }
  claim is_split(@transcript, old @transcript, cut, @speaker())
  claim @items().is_empty() or @speaker() == (old self).speaker()

  speaker = if @cursor.index == @items().size { @likely_next_speaker() } else { @speaker() }
  @transcript.split(@cursor, speaker)
  @cursor = Place { turn: @cursor.turn + 1, index: 0 }
}

// People usually answer whoever spoke before them.
fn Editor.likely_next_speaker(self) -> Size {
  earlier = @transcript.turns[..@cursor.turn].last_where(turn => turn.speaker != @speaker())
  earlier?.speaker else @speaker_after(1)
}

fn Editor.speaker_after(self, steps: Int) -> Size {
  (@speaker() + steps).floor_mod(@transcript.speakers.size)
}

// Whether the turns differ at most in who speaks the one that the cursor is in.
spec fn has_only_reassigned(after: Editor, before: Editor) -> Bool {
  after.cursor == before.cursor
    and after.transcript.turns
      == with_turn(before.transcript.turns, before.cursor.turn, after.speaker(), before.items())
}

// Gives the turn to the next speaker in the list, or with a `direction` of -1 to the one before.
pub fn Editor.cycle_speaker(edit self, direction: Int) {
  claim if fails { identical(self, old self) } else { has_only_reassigned(self, old self) }
  claim @transcript.speakers == (old @transcript).speakers

  if @transcript.speakers.size == 1 { fail Refusal.one_speaker }

  // Skip anyone who couldn't have spoken this turn, so that the rest can still be reached.
  for steps in 1..@transcript.speakers.size {
    if @transcript.set_speaker(@cursor.turn, @speaker_after(steps * direction)) { return }
  }

  fail Refusal.circular
}

// Gives the turn to the speaker of this name, who may be new.
pub fn Editor.choose_speaker(edit self, name: Name) {
  claim if fails { identical(self, old self) }
  claim if succeeds { has_only_reassigned(self, old self) }
  claim if (old @transcript).find_speaker(name) is some(known) {
    @transcript.speakers == (old @transcript).speakers and (fails or @speaker() == known)
  } else {
    succeeds
      and @transcript.speakers == (old @transcript).speakers + [name]
      and @speaker() == (old @transcript).speakers.size
  }

  speaker = @transcript.find_or_add_speaker(name)
  if not @transcript.set_speaker(@cursor.turn, speaker) { fail Refusal.circular }
}

// Who was merged into whom, and how many turns changed hands.
pub data Merge { dropped: Name, kept: Name, turn_count: Size }

// Renames the turn's speaker, in all of their turns. If another speaker has the name, this merges
// the two, and returns what it did.
pub fn Editor.rename_speaker(edit self, name: Name) -> Merge? {
  spec before = old @transcript
  spec own = (old self).speaker()
  spec named = before.find_speaker(name) else own
  claim fails == (named != own and not can_be_ordered(handed_over(before.turns, named, own)))
  claim if fails { identical(self, old self) }
  claim identical(self, Editor { ..old self, transcript: @transcript })
  claim if named == own {
    succeeds
      and result is none
      and @transcript.turns == before.turns
      and @transcript.speakers == before.speakers.with_item_at(own, name)
  }

  claim if succeeds and named != own {
    is_merged(@transcript, before, named, own)
      and result is some(merge)
      and merge.dropped == before.speakers[own]
      and merge.kept == before.speakers[named]
      and merge.turn_count == before.turns.count(turn => turn.speaker == own)
  }

  if @transcript.find_speaker(name) is some(other) and other != @speaker() {
    return @merge_into(other)
  }

  @transcript.rename(@speaker(), name)
  none
}

fn Editor.merge_into(edit self, kept: Size) -> Merge {
  dropped = @speaker()
  merge = Merge {
    dropped: @transcript.speakers[dropped],
    kept: @transcript.speakers[kept],
    turn_count: @transcript.turns.count(turn => turn.speaker == dropped),
  }

  if not @transcript.merge_speakers(kept, dropped) { fail Refusal.circular }
  merge
}

pub fn Editor.set_listening_words(edit self, typed: Str) {
  claim identical(@transcript, old @transcript)

  @listening_words = Frozen.of(WordList.of(typed))
}

// Whether the transcripts differ at most in which moments their brackets have.
spec fn has_only_relinked(after: Transcript, before: Transcript) -> Bool {
  after.speakers == before.speakers
    and after.turns.size == before.turns.size
    and every at, turn in before.turns {
      now = after.turns[at]
      now.speaker == turn.speaker
        and now.items.size == turn.items.size
        and every index, item in turn.items {
          now.items[index] == item
            or (item is :point(was)
              and now.items[index] is :point(point)
              and point.edge == was.edge
              and point.ruling == was.ruling)
        }
    }
}

// Adds a point, linked to its partner if it has one. Beside a bracket of the same kind, this adds
// nothing, and links that one instead, or picks it if there's no partner yet.
fn Editor.type_bracket(edit self, edge: Edge) {
  spec index = (old @cursor).index
  claim if fails { identical(self, old self) }
  claim if succeeds {
    has_only_relinked(@transcript, old @transcript)
      or (@items().get(index) is some(:point(point))
        and point.edge == edge
        and point.ruling is none
        and has_replaced(self, old self, index, index, [:point(point)]))
  }

  partner = @partner(edge)
  if @point_beside_cursor(edge) is some(here) {
    other = partner else return @pick(here)
    if not @transcript.link(other.moment, here.moment) { fail Refusal.circular }
  } else {
    point = Point { moment: partner?.moment else @transcript.unused_moment(), edge }
    if not @transcript.add_point(@cursor, point) { fail Refusal.circular }
    @cursor.index += 1
  }

  if partner is not none { @picked = none }
}

fn Editor.pick(edit self, point: Point) {
  proved require has_point(@transcript.turns, point)

  @picked = point
}

fn Editor.point_beside_cursor(self, edge: Edge) -> Point? {
  for index in [@cursor.index - 1, @cursor.index] {
    if @items().get(index) is some(:point(point)) and point.edge == edge { return point }
  }

  none
}

// Returns the point that a bracket typed now would be linked to. Unless one was picked, that's the
// first of its kind that's waiting in the nearest turn of another speaker.
fn Editor.partner(self, edge: Edge) -> Point? {
  claim if result is some(point) { point.edge == edge and has_point(@transcript.turns, point) }

  if @picked is some(point) and point.edge == edge { return point }

  waiting = @transcript.unlinked().filter(bracket => {
    bracket.point.edge == edge and @transcript.turns[bracket.place.turn].speaker != @speaker()
  })

  @first_in_nearest_turn(waiting)?.point
}

// Of brackets in their listed order, returns the first in the turn that's nearest to the cursor.
fn Editor.first_in_nearest_turn(self, brackets: [Bracket]) -> Bracket? {
  brackets.min_by(bracket => (bracket.place.turn - @cursor.turn).abs())
}

// Of brackets in their listed order, returns the one that's nearest to the cursor: first by turns,
// and then by the items in between. In a tie, that's the earlier one.
pub fn Editor.nearest_bracket(self, brackets: [Bracket]) -> Bracket? {
  first = try @first_in_nearest_turn(brackets)
  in_turn = brackets.filter(bracket => bracket.place.turn == first.place.turn)
  before = in_turn.last_where(bracket => bracket.place < @cursor) else return first
  after = in_turn.first_where(bracket => bracket.place >= @cursor) else return before

  behind = @items()[before.place.index + 1..@cursor.index].count(item => not item.is_accent())
  ahead = @items()[@cursor.index..after.place.index].count(item => not item.is_accent())
  if behind <= ahead { before } else { after }
}

// Lets go of the picked point, or else removes the nearest bracket that's waiting for a link.
pub fn Editor.cancel_waiting_bracket(edit self) {
  spec before = (old @transcript).turns

  // It removes no more than one bracket, and never one that's linked.
  claim @transcript.speakers == (old @transcript).speakers
  claim @transcript.turns == before or any bracket: Bracket {
    place = bracket.place
    is_unlinked(before, bracket)
      and differs_only_in(
        @transcript.turns,
        before,
        place.turn,
        before[place.turn].items.without(place.index),
      )
  }

  if @picked.take() is not none { return }

  place = @nearest_bracket(@transcript.unlinked())?.place else return
  @transcript.remove(place)
  if place.turn == @cursor.turn and place.index < @cursor.index { @cursor.index -= 1 }
}

table next_ruling(ruling: Ruling?) -> Ruling? {
  none                 => :listening
  some(:listening)     => :not_listening
  some(:not_listening) => none
}

// Moves on the ruling of the [ just after the cursor, or else of the last one before it in this
// turn. Returns that bracket's place.
pub fn Editor.cycle_ruling(edit self) -> Place {
  spec items = (old self).items()
  spec cursor = old @cursor
  claim fails == every index, item in items { index > cursor.index or not item.is_opening() }
  claim if fails { identical(self, old self) }

  // It changes just that bracket's ruling, and so no word or link.
  claim if succeeds {
    at = result.index
    result.turn == cursor.turn
      and at <= cursor.index
      and (every index, item in items { not (at < index <= cursor.index and item.is_opening()) })
      and items.get(at) is some(:point(was))
      and was.edge is :begins
      and has_replaced(self, old self, at, at + 1, [
        :point(Point { ..was, ruling: next_ruling(was.ruling) }),
      ])
      and @cursor == cursor
  }

  place = @bracket_to_rule() else fail Refusal.no_bracket
  @transcript.rule(place, next_ruling(@transcript.point_at(place).ruling))
  place
}

fn Editor.bracket_to_rule(self) -> Place? {
  index = try @items().first_items(@cursor.index + 1).find_last_where(item => item.is_opening())
  Place { turn: @cursor.turn, index }
}
