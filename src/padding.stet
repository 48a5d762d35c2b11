// Where the padding goes when a point has to move right, to line up with those it's linked to.
// Whatever is between the padding and the point moves with the point.
//
// A stretch is all that's between two spaces, and lines are wrapped between stretches. A word ends
// at a pause too, so "so(0.5)don't" is one stretch and two words.
import ./turn { Item }
import ./word_list { is_in_word }

// The choices, from best to worst. Each needs no more room than the one above it, and stands in for
// that one where it doesn't apply.
pub type Padding =
  // Before all that a turn says up to its first point, as in "   well [no".
  | before_lead_in
  // Before the word that the point cuts into, as in "the    sh]op" and "I    don]'t".
  | before_word
  // Before the stretch, but only for a [, or a ] with a letter or digit straight after it. This
  // still gives "the    sh]op", but it gives "I don   ]'t".
  | before_plain_cut

pub spec fn has_no_point(items: [Item], from: Int, to: Int) -> Bool {
  0 <= from <= to <= items.size and every index in from..to { items[index] is not :point(_) }
}

// Returns the index of the item that the padding goes before, on lines of this width. That's
// `point` itself if nothing moves with it. An earlier point never moves, as it's already in line.
pub fn Padding.index(self, items: [Item], point: Size, width: Int) -> Size {
  proved require point < items.size
  claim has_no_point(items, result, point)

  if self is :before_lead_in and is_first_point(items, point) { return 0 }
  if self is not :before_plain_cut and whole_word_start(items, point, width) is some(start) {
    return start
  }

  if is_plain_cut(items, point) { stretch_start(items, point) else point } else { point }
}

// The columns from this item to the end of its stretch, and one for the space or the cursor after.
pub fn rest_of_stretch(items: [Item], index: Size) -> Int {
  var columns = 1
  for item in items[index..] {
    if item.is_space() { break }
    columns += item.width()
  }

  columns
}

pub fn columns_of(items: [Item]) -> Size { items.sum(item => item.width()) }

fn is_first_point(items: [Item], point: Size) -> Bool {
  items[..point].find_last_where(item => item is :point(_)) is none
}

fn is_plain_cut(items: [Item], point: Size) -> Bool {
  items[point].is_opening() or (items.get(point + 1) is some(following) and following.is_speech())
}

// Where the point's stretch starts, unless that has an earlier point.
fn stretch_start(items: [Item], point: Size) -> Size? {
  stop = items[..point].find_last_where(item => item.is_space() or item is :point(_)) else return 0
  if items[stop].is_space() { stop + 1 } else { none }
}

// Where to pad so that the point's word stays whole. Returns none if the point ends its word, if
// the word has another point, or if no line could hold what would move.
fn whole_word_start(items: [Item], point: Size, width: Int) -> Size? {
  proved require point < items.size
  claim if result is some(start) { has_no_point(items, start, point) }

  if not word_goes_on(items[point + 1..]) { return none }
  start = try (stretch_start(items, point) else start_after_pause(items, point))
  if columns_of(items[start..point]) + rest_of_stretch(items, point) > width { return none }
  start
}

// Where the point's word starts, if a pause parts it from the turn's earlier points.
fn start_after_pause(items: [Item], point: Size) -> Size? {
  stop = try items[..point].find_last_where(item => item is not :letter(_))
  if items[stop] is :pause(_) { stop + 1 } else { none }
}

// Whether the items after a point have more of its word, and no other point in that word. More is
// a letter or a digit, or an accent or vowel sign for the letter before the point.
fn word_goes_on(after: [Item]) -> Bool {
  end = after.find_where(item => item.is_space() or item is not :letter(_)) else after.size
  if after.get(end) is some(:point(_)) { return false }

  rest = after[..end]
  rest.any(item => item.is_speech())
    or (rest.first() is some(:letter(char)) and is_in_word(char, follows_word: true))
}
