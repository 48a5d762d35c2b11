// One turn as it's being set into lines. A strand holds a position for each item and no text, so
// whatever gaps it leaves can't get into the words.
import ./turn { Item, Point, Turn }
import ./word_list { is_in_word }

// The columns that are left for words, beside the speakers' names.
pub type TextWidth = Int where 8 <= it <= 1000

// A line is a stretch of the conversation. Each turn that has words on it gets a row of its own.
pub data Spot { line: Size, column: Size }

pub Spot is Ordered

pub fn line_after(line: Size) -> Size { Size.of(line + 1) else too_many_lines() }

// It would take 2^56 lines to get here.
pub fn too_many_lines() -> never { panic("the layout has too many lines") }

// Whether an item at `spot` is inside the right margin, and is over by `next`.
pub spec fn fits(item: Item, spot: Spot, next: Spot, width: Int) -> Bool {
  end = spot.column + item.width()
  end <= width and (spot.line < next.line or (spot.line == next.line and end <= next.column))
}

// `spots` has the spot of each item that's been set, and then that of the pen, where the next one
// can go at the earliest.
pub type Strand {
  pub readonly turn: Frozen<Turn>,
  pub readonly width: TextWidth,
  pub readonly spots: List<Spot>,
}
  claim 1 <= @spots.size <= @turn.items.size + 1
  // Every item is inside the margin, and ends before the next one begins.
  claim every index in 0..@spots.size - 1 {
    fits(@turn.items[index], @spots[index], @spots[index + 1], @width)
  }
  claim every spot in @spots { @spots[0] <= spot and spot <= @spots[@spots.size - 1] }

// Whether two strands of a turn have set the same points, in the same spots, before item `end`.
pub spec fn has_same_points(after: Strand, before: Strand, end: Int) -> Bool {
  after.turn == before.turn
    and after.width == before.width
    and after.spots.size >= before.spots.size
    and after.spots[0] >= before.spots[0]
    and every index, item in before.turn.items {
      if index < end and item is :point(_) {
        if index < before.next() {
          after.spots[index] == before.spots[index]
        } else {
          index >= after.next()
        }
      }
    }
}

pub spec fn keeps_points(after: Strand, before: Strand) -> Bool {
  has_same_points(after, before, before.turn.items.size)
}

pub fn Strand.new(turn: Frozen<Turn>, width: TextWidth) -> Strand {
  Strand { turn, width, spots: [Spot { line: 0, column: 0 }] }
}

// The index of the next item to be set.
pub fn Strand.next(self) -> Size { @spots.size - 1 }

pub fn Strand.pen(self) -> Spot { @spots[@spots.size - 1] }

pub fn Strand.is_finished(self) -> Bool { @next() == @turn.items.size }

pub fn Strand.is_at_point(self) -> Bool { @turn.items.get(@next()) is some(:point(_)) }

// Moves the pen forward to `spot`, unless it's already past it.
pub fn Strand.skip_to(edit self, spot: Spot) {
  claim keeps_points(self, old self) and @next() == (old self).next()
  claim @pen() == if (old self).pen() < spot { spot } else { (old self).pen() }

  if @pen() < spot { @spots[@spots.size - 1] = spot }
}

// The columns from this item to the end of its word, and one for the space or the cursor after it.
fn rest_of_word(items: [Item], index: Size) -> Int {
  var columns = 1
  for item in items[index..] {
    if item.is_space() { break }
    columns += item.width()
  }

  columns
}

// How much room the next item needs on its line. A word is kept whole if any line could hold it.
fn Strand.room_needed(self) -> Int {
  require not @is_finished()
  claim @turn.items[@next()].width() <= result <= @width

  items = @turn.items[..]
  own = items[@next()].width()
  starts_word = @next() == 0 or items[@next() - 1].is_space()
  if not starts_word { return own }

  word = rest_of_word(items, @next())
  if word <= @width { max(word, own) } else { own }
}

// Sets the next item at the pen.
fn Strand.set_next(edit self) {
  proved require not @is_finished() and @pen().column + @turn.items[@next()].width() <= @width

  pen = @pen()
  @spots.push(Spot { ..pen, column: pen.column + @turn.items[@next()].width() })
}

// Sets items up to the next point or the turn's end, wrapping between words.
pub fn Strand.flow(edit self) {
  claim never panics except [too_many_lines]
  claim terminates
  claim if (old self).is_finished() { self == old self }
  claim keeps_points(self, old self) and (@is_finished() or @is_at_point())

  while not @is_finished() and not @is_at_point() {
    if @pen().column + @room_needed() > @width {
      @skip_to(Spot { line: line_after(@pen().line), column: 0 })
    }

    @set_next()
  }
}

// The columns that a strand would like to have on the line of its next point.
pub data Room {
  // For the start of the point's word.
  word_before: Size = 0,
  // What will do instead if the linked words don't fit. It's 0 for a word such as don]'t.
  fallback_before: Size = 0,
  // For all that the turn says before its first point, or else the same as `word_before`.
  lead_in: Size = 0,
  // For the point and the rest of its word.
  after: Size = 1,
}

pub fn Strand.room_wanted(self) -> Room {
  proved require @is_at_point()

  items = @turn.items[..]
  Room {
    word_before: @columns_since(@word_start()),
    fallback_before: @columns_since(@fallback_start()),
    lead_in: @columns_since(@lead_in_start()),
    after: rest_of_word(items, @next()),
  }
}

fn Strand.columns_since(self, start: Size) -> Size {
  proved require start <= @next()

  @turn.items[start..@next()].sum(item => item.width())
}

spec fn Strand.has_no_point_since(self, start: Int) -> Bool {
  0 <= start <= @next() and every index in start..@next() { @turn.items[index] is not :point(_) }
}

// Where the word that the next point cuts into starts. Padding goes there, so that it doesn't split
// the word.
fn Strand.word_start(self) -> Size {
  proved require @is_at_point()
  claim @has_no_point_since(result)

  if @one_point_word_start() is some(start)
      and @columns_since(start) + rest_of_word(@turn.items, @next()) <= @width {
    return start
  }

  @fallback_start()
}

// Where to pad if the next point is the only one in its word, and some of the word's letters follow
// it. A space or a pause ends a word.
fn Strand.one_point_word_start(self) -> Size? {
  proved require @is_at_point()
  claim if result is some(start) { @has_no_point_since(start) }

  (before, after) = (@turn.items[..@next()], @turn.items[@next() + 1..])
  end = after.find_where(item => item.is_space() or item is not :letter(_)) else after.size
  if after.get(end) is some(:point(_)) or not continues_word(after[..end]) { return none }

  stop = before.find_last_where(item => item.is_space() or item is :point(_)) else return 0
  if before[stop].is_space() { return stop + 1 }
  pause = try before[stop..].find_last_where(item => item is :pause(_))
  stop + pause + 1
}

// Whether there's a letter or a digit here, or an accent or vowel sign for the letter before.
fn continues_word(items: [Item]) -> Bool {
  items.any(item => item.is_speech())
    or (items.first() is some(:letter(char)) and is_in_word(char, true))
}

// For any other word, or if there's no room, a ] cuts in only if a letter or digit comes straight
// after it. A word's second point always has its padding just before it.
fn Strand.fallback_start(self) -> Size {
  proved require @is_at_point()
  claim @has_no_point_since(result)

  items = @turn.items[..]
  is_inside_word = items.get(@next() + 1) is some(following) and following.is_speech()
  if items[@next()] is :point(Point { edge: :ends, .. }) and not is_inside_word { return @next() }

  stop =
    items[..@next()].find_last_where(item => item.is_space() or item is :point(_)) else return 0
  if items[stop].is_space() { stop + 1 } else { @next() }
}

// Whatever a turn says before its first point is best kept beside it, as in "well [no".
fn Strand.lead_in_start(self) -> Size {
  proved require @is_at_point()
  claim @has_no_point_since(result)

  has_earlier_point = @turn.items[..@next()].find_last_where(item => item is :point(_)) is not none
  if has_earlier_point { @word_start() } else { 0 }
}

// Sets the next item, which is a point, at `anchor`. The words that lead up to it move along with
// it if there's room.
pub fn Strand.pin(edit self, anchor: Spot) {
  proved require @is_at_point() and @pen() <= anchor and anchor.column < @width
  spec point = (old self).next()
  claim has_same_points(self, old self, point) and @next() == point + 1 and @spots[point] == anchor

  @skip_to(anchor)
  if @columns_since(@lead_in_start()) <= anchor.column {
    @close_up(@lead_in_start())
  } else if @columns_since(@word_start()) <= anchor.column {
    @close_up(@word_start())
  }

  @set_next()
}

// Moves the items from `start` on to the right, so that they end at the pen.
fn Strand.close_up(edit self, start: Size) {
  proved require @has_no_point_since(start) and @columns_since(start) <= @pen().column <= @width
  claim never panics
  claim keeps_points(self, old self) and @next() == (old self).next() and @pen() == (old self).pen()

  for index in reverse start..@next() {
    invariant @turn.items[start..index].sum(item => item.width()) <= @spots[index].column

    item = @turn.items[index]
    if item is :point(_) { panic("a lead-in has no points") }
    following = @spots[index + 1]
    @spots[index] = Spot { line: following.line, column: following.column - item.width() }
  }
}
