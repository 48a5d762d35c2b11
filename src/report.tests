import ./counting { Counted, count_slowly }
import ./page { Width }
import ./reader { overlaps_in, section }
import ./samples {
  random_conversation, random_remarks, random_transcript, transcript_of, with_random_rulings,
}
import ./word_list { WordList, starting_words }

test "the export has the transcript, the counts and each overlap" {
  transcript = transcript_of([
    "B: we moved [1to the-]2",
    "A: [1when]2 was [3that]4",
    "B: [3in]4 May (5) or [5June, I think",
    "A: [5no",
    "A: [6so]7",
    "B: [6and]7 then [8it rained [9all day",
    "A: [9mm",
  ])
  expect full_text(Document { transcript }) == """
    1 B: we moved [to the-]
    2 A:          [when   ] was [that]
    3 B:                        [in  ] May (0.5) or [June, I think
    4 A:                                            [no

    5 A: [so ]
    6 B: [and] then [it rained [all day
    7 A:                       [mm

    WHO INTERRUPTED WHOM
    Who  Whom  Times  Won the floor  Gave way  Neither
    A    B         2              1         1        0
    B    A         1              1         0        0

    BY SPEAKER
    Speaker  Interrupted  Was interrupted  Joint starts  Gave way  Listened
    A                  2                1             1         3         1
    B                  1                2             1         1         0

    Who gave way is an estimate for 1 overlap with no linked end.
    A [ in turn 6 isn't linked.

    OVERLAPS
    A (turn 2) interrupted B (turn 1); B gave way. "when" / "to the-"
    B (turn 3) interrupted A (turn 2); A gave way. "in" / "that"
    A (turn 4) interrupted B (turn 3); A gave way (estimate). "no" / "June, I think"
    A (turn 5) and B (turn 6) started together; A gave way. "so" / "and"
    A (turn 7) listened to B (turn 6). "mm" / "all day"

    """
}

test "an overlap in which neither gives way is counted as that" {
  text = counts(Document { transcript: transcript_of(["A: a [1b]2", "B: [1c]2"]) })
  expect text.contains("B    A         1              0         0        1")
}

test "a conversation with no overlaps says so" {
  expect counts(Document { transcript: transcript_of(["A: hello"]) })
    .contains("Nobody was interrupted.")
}

// The cells of each row of a table, below its titles.
fn cells(lines: [Text]) -> List<Text> { lines[1..].map(line => line.words().list().join(" ")) }

// The export's list of overlaps, which the tables and the note on estimates have to agree with.
fn listed(lines: [Str]) -> List<Text> {
  transcript = transcript_of(lines)
  expect_counts(transcript, 80)
  overlaps_in(full_text(Document { transcript }))
}

test "an overlap runs on into the later turns of either speaker" {
  (head, tail) = each(("[1going", "to say]2"), ("[1", "going to say]2"))
  expect listed(["A: I was {head}", "A: {tail} something else", "B: [1no no wait]2"])
    == [`B (turn 3) interrupted A (turn 1); B gave way. "no no wait" / "going to say"`]
  expect listed(["A: I was [1going to]2", "B: [1no no", "B: wait]2 listen"])
    == [`B (turn 2) interrupted A (turn 1); A gave way. "no no wait" / "going to"`]
  expect listed(["A: I was [1going", "B: [1no no", "A: to]2 (5) say", "B: wait]2 listen"])
    == [`B (turn 2) interrupted A (turn 1); A gave way. "no no wait" / "going to"`]
}

test "an overlap doesn't take the end of the next one" {
  expect listed(["A: I was [1going to say", "B: [1no", "A: so [2then]3 we left", "B: [2wait]3"])
    == [
      `B (turn 2) interrupted A (turn 1); B gave way (estimate). "no" / "going to say"`,
      `B (turn 4) interrupted A (turn 3); B gave way. "wait" / "then"`,
    ]
}

test "a turn that ends at a ] is a stop, and one that begins at a [ is a start" {
  expect listed(["A: I went to the [1shop]2 and then home", "B: [1mm]2", "B: so what happened"])
    == [`B (turn 2) listened to A (turn 1). "mm" / "shop"`]
  expect listed(["A: I went to the [1shop]2 and then home", "B: [1no]2", "B: so what happened"])
    == [`B (turn 2) interrupted A (turn 1); B gave way. "no" / "shop"`]
  expect listed(["A: I was", "A: [1going to say]2 something else", "B: [1no no wait]2"])
    == [`A (turn 2) and B (turn 3) started together; B gave way. "going to say" / "no no wait"`]
}

// What's quoted of A, who is interrupted.
fn quoted(lines: [Str]) -> Text { listed(lines)[0].cut_text(" / ").1 else "" }

test "a quote keeps pauses, and has no brackets and no spare spaces" {
  expect quoted(["A: I [1  we[3nt   (5) ]4 on, ]2 it", "B: [1no]2"]) == `"went (0.5) on,"`
  expect quoted(["A: I [1we", "B: [1no]2", "A: ", "A: nt ", "A:  on]2"]) == `"we nt on"`
}

test "a quote is cut short at its sixth space" {
  expect quoted(["A: I [1a b c d e f [3 ]2", "B: [1no]2"]) == `"a b c d e f"`
  expect quoted(["A: I [1a b c d e f .]2", "B: [1no]2"]) == `"a b c d e f ..."`
  expect quoted(["A: I [1a b c (5) e f", "A: g]2", "B: [1no]2"]) == `"a b c (0.5) e f ..."`
}

test "with no linked ], a quote goes as far as the estimate looks" {
  expect quoted(["A: I [1was (5) going", "A: on", "B: [1no"]) == `"was (0.5) going"`
  expect quoted(["A: I [1was [2going", "B: [1no [2wait"]) == `"was"`
}

test "noises and comments are listening, which counts against nobody" {
  lines = ["A: they [1told me]2 to wait two [3hours]4 or more", "B: [1Mm-hm]2 [3((laughs))]4"]
  expect listed(lines) == [
    `B (turn 2) listened to A (turn 1). "Mm-hm" / "told me"`,
    `B (turn 2) listened to A (turn 1). "((laughs))" / "hours"`,
  ]
  export = full_text(Document { transcript: transcript_of(lines) })
  expect export.contains("Nobody was interrupted.")
  expect cells(section(export, "BY SPEAKER")) == ["A 0 0 0 0 0", "B 0 0 0 0 2"]
}

test "a listener stops or pauses at the ]" {
  expect listed(["A: my sister [1used to]2", "B: [1right]2 so tell me"])
    == [`B (turn 2) interrupted A (turn 1); A gave way. "right" / "used to"`]
  expect listed(["A: my sister [1used to]2", "B: [1right]2 (5) so tell me"])
    == [`B (turn 2) listened to A (turn 1). "right" / "used to"`]
}

test "listening isn't a joint start, and of two listeners the later is counted" {
  expect listed(["A: [1mm]2", "B: [1and then]2 we left"])
    == [`A (turn 1) listened to B (turn 2). "mm" / "and then"`]
  expect listed(["A: [1((laughs))]2", "B: [1((laughs))]2"])
    == [`B (turn 2) listened to A (turn 1). "((laughs))" / "((laughs))"`]
  expect listed(["A: [1mm]2", "B: so (5) [1yeah]2"])
    == [`A (turn 1) listened to B (turn 2). "mm" / "yeah"`]
}

test "listening with no linked ] is no estimate" {
  lines = ["A: so [1we went (5) down to the old clinic", "B: [1uh huh"]
  expect listed(lines)
    == [`B (turn 2) listened to A (turn 1). "uh huh" / "we went (0.5) down to the ..."`]
  expect not full_text(Document { transcript: transcript_of(lines) }).contains("estimate")
}

test "of three speakers, each two are judged apart" {
  expect listed(["A: we [1went home]2 early", "B: [1yeah]2", "C: [1time is up]2"]) == [
    `B (turn 2) listened to A (turn 1). "yeah" / "went home"`,
    `C (turn 3) interrupted A (turn 1); C gave way. "time is up" / "went home"`,
    `B (turn 2) listened to C (turn 3). "yeah" / "time is up"`,
  ]
}

// Whether B is listening to A, in these turns with a / between them.
fn is_listening(turns: Str) -> Bool {
  lines = turns.split('/').map(turn => "B: {turn}") + ["A: I [1was]2 there"]
  listed(lines.map(line => line[..]))[0].contains("listened")
}

test "a listener starts or resumes at the [" {
  expect is_listening(each("so (5) [1mm]2", "so/[1mm]2", "[1mm]2/so"))
  expect not is_listening(each("so [1mm]2", "oh [1mm]2", "so [1mm"))
}

test "every word of a listener's is on the list" {
  expect is_listening(
    each("[1OH, okay!]2", "[1mm(5)hm]2", "[1mm/hm]2", "[1ye[3ah]2", "[1ok (5) ok")
  )
  expect not is_listening(
    each(
      "[1oh no]2",
      "[1mmm]2",
      "[1ok2]2",
      "[1ye/ah]2",
      "[1ye(5)ah]2",
      "[1ok\u{301}]2",
      "[1ok (5) so",
    )
  )
}

test "a comment runs from (( to the next )), both inside the overlap" {
  expect is_listening(
    each("[1mm((a (b) c))hm]2", "[1((a ((b)) ok]2", "[1((a/b))]2", "[1(/(a)[3)]2", "[1((mm]2")
  )
  expect not is_listening(
    each(
      "[1((a]2))",
      "(([1a))]2",
      "[1((a)) b))]2",
      "[1((a)) b ((c))]2",
      "[1( (a))]2",
      "[1o((a))k]2",
    )
  )
}

fn expected_pairs(transcript: Transcript, counted: [Counted]) -> List<Text> {
  var rows = List<Text>()
  for who in transcript.speakers {
    for whom in transcript.speakers {
      own = counted.filter(one => {
        not one.is_joint
          and one.listener is none
          and transcript.speaker_of(one.incoming) == who
          and transcript.speaker_of(one.holder) == whom
      })

      won = own.count(one => one.yielder == one.holder)
      lost = own.count(one => one.yielder == one.incoming)
      if own.size > 0 {
        rows.push("{who} {whom} {own.size} {won} {lost} {own.size - won - lost}")
      }
    }
  }

  rows
}

fn expected_speakers(transcript: Transcript, counted: [Counted]) -> List<Text> {
  var rows = List<Text>()
  for speaker, name in transcript.speakers {
    own = List
      .filled_by(transcript.turns.size, at => Int(at))
      .filter(at => transcript.turns[at].speaker == speaker)
    interruptions = counted.filter(one => not one.is_joint and one.listener is none)
    made = interruptions.count(one => own.has(one.incoming))
    taken = interruptions.count(one => own.has(one.holder))
    listened = counted.count(one => one.listener is some(turn) and own.has(turn))
    joint = counted.count(one => one.is_joint and (own.has(one.holder) or own.has(one.incoming)))
    yielded = counted.count(one => one.yielder is some(turn) and own.has(turn))
    if not own.is_empty() {
      rows.push("{name} {made} {taken} {joint} {yielded} {listened}")
    }
  }

  rows
}

fn expected_line(transcript: Transcript, one: Counted) -> Text {
  end = if one.is_ruled { " (ruled)." } else { "." }
  if one.listener is some(listener) {
    other = one.holder + one.incoming - listener
    return "{transcript.speaker_of(listener)} (turn {listener + 1}) listened to "
      + "{transcript.speaker_of(other)} (turn {other + 1}){end}"
      + " \"{one.quotes[listener]}\" / \"{one.quotes[other]}\""
  }

  holder = "{transcript.speaker_of(one.holder)} (turn {one.holder + 1})"
  incoming = "{transcript.speaker_of(one.incoming)} (turn {one.incoming + 1})"
  start = if one.is_joint {
    "{holder} and {incoming} started together"
  } else {
    "{incoming} interrupted {holder}"
  }

  yielder = if one.yielder is some(turn) { transcript.speaker_of(turn) } else { "neither" }
  (first, second) = if one.is_joint {
    (one.holder, one.incoming)
  } else {
    (one.incoming, one.holder)
  }

  "{start}; {yielder} gave way{if one.is_estimate { " (estimate)" } else { "" }}{end}"
    + " \"{one.quotes[first]}\" / \"{one.quotes[second]}\""
}

fn expect_counts(transcript: Transcript, width: Width, list: Str = starting_words) {
  export = full_text(Document { transcript, width, listening_words: WordList.of(list) })
  counted = count_slowly(transcript, list)
  expect overlaps_in(export).sorted() == counted.map(one => expected_line(transcript, one)).sorted()
  expect cells(section(export, "WHO INTERRUPTED WHOM")) == expected_pairs(transcript, counted)
  expect cells(section(export, "BY SPEAKER")) == expected_speakers(transcript, counted)

  estimates = counted.count(one => one.is_estimate)
  expect export.contains("is an estimate for {estimates} overlap") == (estimates > 0)

  points = transcript.turns.flat_map(turn => turn.items.filter_map(item => item.moment()))
  expect export.count("isn't linked")
    == points.count(moment => points.count(other => other == moment) == 1)
}

test "the export's list and tables have just what the rules give, at any width" (
  seed: u32,
  width: Width,
) {
  expect_counts(random_transcript(seed), width)
  expect_counts(random_conversation(seed, 200), width)
  expect_counts(random_remarks(seed), width)
  expect_counts(random_remarks(seed), width, ["", "No, 7/ha", "o k mm\u{301} HM"][seed % 3])
  expect_counts(with_random_rulings(random_remarks(seed), seed), width)
}
