// One turn as it's being set into lines. A strand holds a position for each item and no text, so
// whatever gaps it leaves can't get into the words.
import ./padding { Padding, columns_of, has_no_point, rest_of_stretch }
import ./turn { Item, Turn }

// The columns that are left for words, beside the speakers' names.
pub type TextWidth = Int where 8 <= it <= 1000

// A line is a stretch of the conversation. Each turn that has words on it gets a row of its own.
pub data Spot { line: Size, column: Size }

pub Spot is Ordered

pub fn line_after(line: Size) -> Size { Size.of(line + 1) else too_many_lines() }

// It would take 2^56 lines to get here.
pub fn too_many_lines() -> never { panic("the layout has too many lines") }

// Whether an item at `spot` is inside the right margin, and is over by `next`.
pub spec fn fits(item: Item, spot: Spot, next: Spot, width: Int) -> Bool {
  end = spot.column + item.width()
  end <= width and (spot.line < next.line or (spot.line == next.line and end <= next.column))
}

// `spots` has the spot of each item that's been set, and then that of the pen, where the next one
// can go at the earliest.
pub type Strand {
  pub readonly turn: Frozen<Turn>,
  pub readonly width: TextWidth,
  pub readonly spots: List<Spot>,
}
  claim 1 <= @spots.size <= @turn.items.size + 1
  // Every item is inside the margin, and ends before the next one begins.
  claim every index in 0..@spots.size - 1 {
    fits(@turn.items[index], @spots[index], @spots[index + 1], @width)
  }
  claim every spot in @spots { @spots[0] <= spot and spot <= @spots[@spots.size - 1] }

// Whether two strands of a turn have set the same points, in the same spots, before item `end`.
pub spec fn has_same_points(after: Strand, before: Strand, end: Int) -> Bool {
  after.turn == before.turn
    and after.width == before.width
    and after.spots.size >= before.spots.size
    and after.spots[0] >= before.spots[0]
    and every index, item in before.turn.items {
      if index < end and item is :point(_) {
        if index < before.next() {
          after.spots[index] == before.spots[index]
        } else {
          index >= after.next()
        }
      }
    }
}

pub spec fn keeps_points(after: Strand, before: Strand) -> Bool {
  has_same_points(after, before, before.turn.items.size)
}

pub fn Strand.new(turn: Frozen<Turn>, width: TextWidth) -> Strand {
  Strand { turn, width, spots: [Spot { line: 0, column: 0 }] }
}

// The index of the next item to be set.
pub fn Strand.next(self) -> Size { @spots.size - 1 }

pub fn Strand.pen(self) -> Spot { @spots[@spots.size - 1] }

pub fn Strand.is_finished(self) -> Bool { @next() == @turn.items.size }

pub fn Strand.is_at_point(self) -> Bool { @turn.items.get(@next()) is some(:point(_)) }

// Moves the pen forward to `spot`, unless it's already past it.
pub fn Strand.skip_to(edit self, spot: Spot) {
  claim keeps_points(self, old self) and @next() == (old self).next()
  claim @pen() == if (old self).pen() < spot { spot } else { (old self).pen() }

  if @pen() < spot { @spots[@spots.size - 1] = spot }
}

// How much room the next item needs on its line. A stretch is kept whole if a line could hold it.
fn Strand.room_needed(self) -> Int {
  require not @is_finished()
  claim @turn.items[@next()].width() <= result <= @width

  items = @turn.items[..]
  own = items[@next()].width()
  starts_stretch = @next() == 0 or items[@next() - 1].is_space()
  if not starts_stretch { return own }

  stretch = rest_of_stretch(items, @next())
  if stretch <= @width { max(stretch, own) } else { own }
}

// Sets the next item at the pen.
fn Strand.set_next(edit self) {
  proved require not @is_finished() and @pen().column + @turn.items[@next()].width() <= @width

  pen = @pen()
  @spots.push(Spot { ..pen, column: pen.column + @turn.items[@next()].width() })
}

// Sets items up to the next point or the turn's end, wrapping at spaces.
pub fn Strand.flow(edit self) {
  claim never panics except [too_many_lines]
  claim terminates
  claim if (old self).is_finished() { self == old self }
  claim keeps_points(self, old self) and (@is_finished() or @is_at_point())

  while not @is_finished() and not @is_at_point() {
    if @pen().column + @room_needed() > @width {
      @skip_to(Spot { line: line_after(@pen().line), column: 0 })
    }

    @set_next()
  }
}

// The columns that the next point needs to its left, if it's to be padded in this way.
pub fn Strand.room_before(self, padding: Padding) -> Size {
  proved require @is_at_point()

  @columns_since(padding.index(@turn.items, @next(), @width))
}

// The columns that it needs for itself and the rest of its stretch.
pub fn Strand.room_after(self) -> Size {
  proved require @is_at_point()

  rest_of_stretch(@turn.items, @next())
}

fn Strand.columns_since(self, start: Size) -> Size {
  proved require start <= @next()

  columns_of(@turn.items[start..@next()])
}

// Sets the next item, which is a point, at `anchor`, with the best padding that there's room for.
// If there's room for none, the gap is just before the point.
pub fn Strand.pin(edit self, anchor: Spot) {
  proved require @is_at_point() and @pen() <= anchor and anchor.column < @width
  spec point = (old self).next()
  claim has_same_points(self, old self, point) and @next() == point + 1 and @spots[point] == anchor

  @skip_to(anchor)
  for padding in Padding.all {
    start = padding.index(@turn.items, @next(), @width)
    if @columns_since(start) <= anchor.column {
      @close_up(start)
      break
    }
  }

  @set_next()
}

// Moves the items from `start` on to the right, so that they end at the pen.
fn Strand.close_up(edit self, start: Size) {
  proved require has_no_point(@turn.items, start, @next())
  proved require @columns_since(start) <= @pen().column <= @width
  claim never panics
  claim keeps_points(self, old self) and @next() == (old self).next() and @pen() == (old self).pen()

  for index in reverse start..@next() {
    invariant @turn.items[start..index].sum(item => item.width()) <= @spots[index].column

    item = @turn.items[index]
    if item is :point(_) { panic("a lead-in has no points") }
    following = @spots[index + 1]
    @spots[index] = Spot { line: following.line, column: following.column - item.width() }
  }
}
