// One turn as it's being set into lines. A strand holds a position for each item and no text, so
// whatever gaps it leaves can't get into the words.
import ./turn { Item, Turn }

// The columns that are left for words, beside the speakers' names.
pub type TextWidth = Int where 8 <= it <= 1000

// A line is a stretch of the conversation. Each turn that has words on it gets a row of its own.
pub data Spot { line: Size, column: Size }

pub Spot is Ordered

// Whether an item at `spot` is inside the right margin, and is over by `next`.
pub spec fn fits(item: Item, spot: Spot, next: Spot, width: Int) -> Bool {
  end = spot.column + item.width()
  end <= width and (spot.line < next.line or (spot.line == next.line and end <= next.column))
}

// `spots` has the spot of each item that's been set, and then that of the pen, where the next one
// can go at the earliest.
pub type Strand {
  pub readonly turn: Frozen<Turn>,
  pub readonly width: TextWidth,
  pub readonly spots: List<Spot>,
}
  claim 1 <= @spots.size <= @turn.items.size + 1
  // Every item is inside the margin, and ends before the next one begins.
  claim every index in 0..@spots.size - 1 {
    fits(@turn.items[index], @spots[index], @spots[index + 1], @width)
  }

pub fn Strand.new(turn: Frozen<Turn>, width: TextWidth) -> Strand {
  Strand { turn, width, spots: [Spot { line: 0, column: 0 }] }
}

// The index of the next item to be set.
pub fn Strand.next(self) -> Size { @spots.size - 1 }

pub fn Strand.pen(self) -> Spot { @spots[@spots.size - 1] }

pub fn Strand.is_finished(self) -> Bool { @next() == @turn.items.size }

// Moves the pen forward to `spot`, unless it's already past it.
pub fn Strand.skip_to(edit self, spot: Spot) {
  if @pen() < spot { @spots[@spots.size - 1] = spot }
}

// The columns from this item to the end of its word, and one for the space or the cursor after it.
fn rest_of_word(items: [Item], index: Size) -> Int {
  var columns = 1
  for item in items[index..] {
    if item.is_space() { break }
    columns += item.width()
  }

  columns
}

// How much room the next item needs on its line. A word is kept whole if any line could hold it.
fn Strand.room_needed(self) -> Int {
  require not @is_finished()
  claim @turn.items[@next()].width() <= result <= @width

  items = @turn.items[..]
  own = items[@next()].width()
  starts_word = @next() == 0 or items[@next() - 1].is_space()
  if not starts_word { return own }

  word = rest_of_word(items, @next())
  if word <= @width { max(word, own) } else { own }
}

// Sets the next item at the pen.
fn Strand.set_next(edit self) {
  proved require not @is_finished() and @pen().column + @turn.items[@next()].width() <= @width

  pen = @pen()
  @spots.push(Spot { ..pen, column: pen.column + @turn.items[@next()].width() })
}

// Sets the rest of the turn, wrapping between words.
pub fn Strand.flow(edit self) {
  claim @turn == old @turn and @width == old @width and @is_finished()

  while not @is_finished() {
    if @pen().column + @room_needed() > @width {
      @skip_to(Spot { line: @pen().line + 1, column: 0 })
    }

    @set_next()
  }
}
