import ./samples { random_transcript, transcript_of }

fn page_of(words: Str, width: Width) -> Page {
  var transcript = Transcript.new()
  transcript.insert(Place { turn: 0, index: 0 }, words.char_list().map(char => Item.letter(char)))
  Page.new(transcript, width)
}

test "a turn wraps between words" {
  words = "so could you tell me a little about how you came to live here"
  expect page_of(words, 45).text() == """
    1 INT: so could you tell me a little about
           how you came to live here

    """
  expect page_of(words, 80).text() == "1 INT: {words}\n"
}

test "a word that no line can hold is broken at the margin" {
  expect page_of("a {"m".repeat(40)}", 45).text() == "1 INT: a {"m".repeat(36)}\n       mmmm\n"
}

test "wide letters take two columns, and accents none" {
  expect page_of("話".repeat(20), 46).text() == "1 INT: {"話".repeat(19)}\n       話\n"
  expect page_of("e\u{301}".repeat(38), 45).rows.size == 1
}

fn text_of(lines: [Str], width: Width = 40) -> Text { Page.new(transcript_of(lines), width).text() }

test "an overlap begins and ends in the same columns for both speakers" {
  expect text_of(["B: well", "A: I went to the [1shop]2 today", "B: [1oh really]2", "A: yes"])
    == """
      1 B: well

      2 A: I went to the [shop     ] today
      3 B:               [oh really]

      4 A: yes

      """
}

test "overlapping turns are wrapped together" {
  lines = [
    "A: and so after all of that we finally moved [1to the coast, where my sister lives]2 now",
    "B: [1and was that in the same year]2",
  ]
  expect text_of(lines, 40) == """
    1 A: and so after all of that we

      A: finally moved [to the coast, where
    2 B:               [and was that in the

      A: my sister lives] now
      B: same year      ]

    """
}

test "padding goes before a word that a point cuts into, and before a lead-in" {
  expect text_of(["A: go sho[1pping", "B: [1no", "A: a[2b", "B: ever so l[2ate"]) == """
    1 A: go sho[pping
    2 B:       [no

    3 A:         a[b
    4 B: ever so l[ate

    """
  expect text_of(["A: [1the sh]2op", "B: [1oh did you]2"]) == """
    1 A: [the     sh]op
    2 B: [oh did you]

    """
}

test "a point goes to the next line if either speaker's word wouldn't fit" {
  expect text_of(["A: it was nearly the end of a [1day", "B: [1unbelievable"]) == """
    1 A: it was nearly the end of a

      A: [day
    2 B: [unbelievable

    """
}

test "overlaps can follow one another, and be shared by three" {
  expect text_of(["A: one [1two]2", "B: [1three]2 four [3five", "C: [3six", "A: [3seven"]) == """
    1 A: one [two  ]
    2 B:     [three] four [five
    3 C:                  [six
    4 A:                  [seven

    """
}

test "a turn with no links keeps its place among those around it" {
  lines = ["A: {"word ".repeat(8)}[1a [2b", "B: [1x", "C: aside", "B: mm", "B: [2y"]
  expect text_of(lines) == """
    1 A: word word word word word word word

      A: word [a  [b
    2 B:      [x
    3 C: aside
    4 B:        mm
    5 B:          [y

    """
}

test "points stay aligned after wide letters, accents and emoji" {
  before = each("話す", "e\u{301}", "❤\u{fe0f}", "👩\u{200d}💻", "👍🏽", "🇫🇷", "1\u{fe0f}\u{20e3}")
  rows = text_of(["A: [1{before}]2 {before}[3a", "B: [1b]2 [3c"]).lines()
  for bracket in "[]".bytes {
    columns = rows.map(row => unicode.display_width(row.cut_last(bracket).0))
    expect columns[0] == columns[1]
  }
}

// What a reader of the printed page finds for one turn. A bracket is at a column of a group of
// rows.
data Reading { speaker: Text, rows: List<Text> = [], brackets: List<(Int, Int)> = [] }

// Reads a page of fewer than ten turns, whose speakers have one letter each.
fn read_back(text: Str) -> Map<Int, Reading> {
  var turns = Map<Int, Reading>(), latest = Map<Text, Int>(), group = 0, speaker = ""
  for row in text.lines() {
    if row.is_empty() {
      group += 1
      continue
    }

    if row[2] != ' ' { speaker = row[2..3] }
    if row[..1].to_int() is some(number) { latest[speaker] = number - 1 }
    edit turn = turns.get_or_insert(latest[speaker], Reading { speaker })
    turn.rows.push(row.trim_end()[min(5, row.size)..])
    for at, byte in row.bytes {
      if byte is '[' | ']' {
        turn.brackets.push((group, unicode.display_width(row[..at])))
      }
    }
  }

  turns
}

fn is_plain_word(word: Str) -> Bool { word.size < 30 and not word.has('[') and not word.has(']') }

test "a reader finds every word as typed, and linked brackets above one another" (
  seed: u32,
  extra: u8,
) {
  transcript = random_transcript(seed)
  width = Width(min_width + Int(extra) % 60)
  text = Page.new(transcript, width).text()
  expect text.lines().all(row => unicode.display_width(row) <= width)

  readings = read_back(text)
  var anchors = Map<Int, (Int, Int)>()
  for at, turn in transcript.turns {
    reading = readings[at]
    typed = turn.items.map(item => item.text()).join("")
    expect reading.speaker == transcript.speaker_of(at)
    expect reading.rows.join("").replace(" ", "") == typed.replace(" ", "")

    printed = reading.rows.join(" ")
    for word in typed.words().filter(is_plain_word) {
      expect printed.words().list().count(other => other == word)
        >= typed.words().list().count(other => other == word)
    }

    for nth, moment in turn.items.filter_map(item => item.moment()) {
      expect anchors.get_or_insert(moment, reading.brackets[nth]) == reading.brackets[nth]
    }
  }
}
