import ./reader { expect_page_shows }
import ./samples { random_conversation, random_remarks, random_transcript, transcript_of }
import ./transcript { Name }

fn page_of(words: Str, width: Width) -> Page {
  var transcript = Transcript.new()
  transcript.insert(Place { turn: 0, index: 0 }, words.char_list().map(char => Item.letter(char)))
  Page.new(transcript, width)
}

test "a turn wraps between words" {
  words = "so could you tell me a little about how you came to live here"
  expect page_of(words, 45).text() == """
    1 INT: so could you tell me a little about
           how you came to live here

    """
  expect page_of(words, 80).text() == "1 INT: {words}\n"
}

test "a word that no line can hold is broken at the margin" {
  expect page_of("a {"m".repeat(40)}", 45).text() == "1 INT: a {"m".repeat(36)}\n       mmmm\n"
}

test "wide letters take two columns, and accents none" {
  expect page_of("話".repeat(20), 46).text() == "1 INT: {"話".repeat(19)}\n       話\n"
  expect page_of("e\u{301}".repeat(38), 45).rows.size == 1
}

fn text_of(lines: [Str], width: Width = 40) -> Text { Page.new(transcript_of(lines), width).text() }

test "an overlap begins and ends in the same columns for both speakers" {
  expect text_of(["B: well", "A: I went to the [1shop]2 today", "B: [1oh really]2", "A: yes"])
    == """
      1 B: well

      2 A: I went to the [shop     ] today
      3 B:               [oh really]

      4 A: yes

      """
}

test "overlapping turns are wrapped together" {
  lines = [
    "A: and so after all of that we finally moved [1to the coast, where my sister lives]2 now",
    "B: [1and was that in the same year]2",
  ]
  expect text_of(lines, 40) == """
    1 A: and so after all of that we

      A: finally moved [to the coast, where
    2 B:               [and was that in the

      A: my sister lives] now
      B: same year      ]

    """
}

test "padding goes before a word that a point cuts into, and before a lead-in" {
  expect text_of(["A: go sho[1pping", "B: [1no", "A: a[2b", "B: ever so l[2ate"]) == """
    1 A: go sho[pping
    2 B:       [no

    3 A:         a[b
    4 B: ever so l[ate

    """
  expect text_of(["A: [1the sh]2op", "B: [1oh did you]2"]) == """
    1 A: [the     sh]op
    2 B: [oh did you]

    """
}

// The first speaker's row, when the second says [no that is wrong].
fn padded(words: Str) -> Text {
  text_of(["A: {words}", "B: [1no that is wrong]2"], 80).lines()[0]
}

test "a ] cuts into a word if a letter or digit follows it, even after punctuation" {
  expect padded("well [1I don]2't know") == "1 A: well [I            don]'t know"
  expect padded("well [1oh ye]2::ah so") == "1 A: well [oh            ye]::ah so"
  expect padded("so [1a well]2-known man") == "1 A: so [a           well]-known man"
  expect padded("so [1at 10]2:30") == "1 A: so [at            10]:30"
}

test "a pause ends a word, and a vowel sign doesn't" {
  expect padded("[1so(5)don]2't") == "1 A: [so(0.5)      don]'t"
  expect padded("[1I कित]2ा").ends_with(" कित]ा")
}

test "padding comes just before a ] that ends its word, or whose word has two brackets" {
  expect padded("so [1I went]2, and") == "1 A: so [I went          ], and"
  expect padded("so [1a well]2- known man") == "1 A: so [a well          ]- known man"
  expect padded("so [1I went]2(5)and") == "1 A: so [I went          ](0.5)and"
  expect padded("well [1don]2't know") == "1 A: well [don             ]'t know"
  expect padded("well [1I don]2't[3cha") == "1 A: well [I don           ]'t[cha"
}

test "padding comes just before a ] with punctuation after it, if its word doesn't fit on a line" {
  expect padded("[1a well]2-{"m".repeat(90)}") == "1 A: [a well          ]-{"m".repeat(56)}"

  // Here there's room for all that follows the ] on the next line.
  expect padded("[1a well]2-{"m".repeat(70)}") == "1 A: [a well"
}

test "if two linked words can't both be whole, the one with punctuation at its ] is parted" {
  (ours, theirs) = ("a".repeat(20), "b".repeat(20))
  expect text_of(["A: [1so {ours}]2's", "B: [1x y]2{theirs}"]) == """
    1 A: [so {ours}
    2 B: [x

      A:  ]'s
      B: y]{theirs}

    """
}

test "a point goes to the next line if either speaker's word wouldn't fit" {
  expect text_of(["A: it was nearly the end of a [1day", "B: [1unbelievable"]) == """
    1 A: it was nearly the end of a

      A: [day
    2 B: [unbelievable

    """
}

test "overlaps can follow one another, and be shared by three" {
  expect text_of(["A: one [1two]2", "B: [1three]2 four [3five", "C: [3six", "A: [3seven"]) == """
    1 A: one [two  ]
    2 B:     [three] four [five
    3 C:                  [six
    4 A:                  [seven

    """
}

test "a turn with no links keeps its place among those around it" {
  lines = ["A: {"word ".repeat(8)}[1a [2b", "B: [1x", "C: aside", "B: mm", "B: [2y"]
  expect text_of(lines) == """
    1 A: word word word word word word word

      A: word [a  [b
    2 B:      [x
    3 C: aside
    4 B:        mm
    5 B:          [y

    """
}

test "points stay aligned after wide letters, accents and emoji" {
  before = each("話す", "e\u{301}", "❤\u{fe0f}", "👩\u{200d}💻", "👍🏽", "🇫🇷", "1\u{fe0f}\u{20e3}")
  rows = text_of(["A: [1{before}]2 {before}[3a", "B: [1b]2 [3c"]).lines()
  for bracket in "[]".bytes {
    columns = rows.map(row => unicode.display_width(row.cut_last(bracket).0))
    expect columns[0] == columns[1]
  }
}

test "the columns that a joined emoji doesn't use come after it, and not inside a later word" {
  emoji = each("👍🏽", "👩\u{200d}💻")
  expect text_of(["A: {emoji} sho[1pping", "B: [1no"])
    == "1 A: {emoji}   sho[pping\n2 B:         [no\n"
  expect text_of(["A: {emoji} so(5)"]) == "1 A: {emoji}   so(0.5)\n"
  expect text_of(["A: {emoji}so(5)"]) == "1 A: {emoji}so  (0.5)\n"
}

test "a reader finds every word as typed, and linked brackets above one another" (
  seed: u32,
  extra: u8,
) {
  transcript = random_transcript(seed)
  width = Width(min_width + Int(extra) % 60)
  expect_page_shows(Page.new(transcript, width).text(), transcript, width)
}

test "a page with odd names reads back as typed and aligned, at any width" (
  seed: u32,
  width: Width,
) {
  transcript = random_conversation(seed, 150)
  for columns in [width, Width(min_width + width % 20)] {
    expect_page_shows(Page.new(transcript, columns).text(), transcript, columns)
  }
}

test "a page of short remarks that are run together reads back as typed and aligned" (
  seed: u32,
  extra: u8,
) {
  transcript = random_remarks(seed)
  width = Width(min_width + Int(extra) % 60)
  expect_page_shows(Page.new(transcript, width).text(), transcript, width)
}

test "a page of more than a hundred turns reads back as typed and aligned" {
  transcript = random_conversation(u32(each(0..3)), 1600)
  width = each(min_width, 101, max_width)
  expect transcript.turns.size > 100
  expect_page_shows(Page.new(transcript, width).text(), transcript, width)
}

test "no two speakers look alike in the margin, whatever their names" (choices: List<[u8; 3]>) {
  parts = ["A", "a", "the second interviewer", "話".repeat(8), "#1", "…"]
  var transcript = Transcript.new()
  for choice in choices.first_items(12) {
    name = choice.map(byte => parts[byte % parts.size]).join(" ")
    speaker = transcript.find_or_add_speaker(Name(name))
    transcript.split(Place { turn: 0, index: 0 }, speaker)
  }

  // The turns are empty, so each row has only a number and a name.
  rows = Page.new(transcript, min_width).text().lines().map(row => Text(row))
  shown = rows.map(row => unicode.name_key(row.trim().cut(' ').1 else ""))
  for at, turn in transcript.turns {
    expect unicode.display_width(shown[at]) <= max_name_columns + ":".size
    for other in 0..at {
      expect (shown[at] == shown[other]) == (turn.speaker == transcript.turns[other].speaker)
    }
  }
}
