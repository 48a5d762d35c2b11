import ./samples { transcript_of }

test "the export has the transcript, the counts and each overlap" {
  transcript = transcript_of([
    "B: we moved [1to the-]2",
    "A: [1when]2 was [3that]4",
    "B: [3in]4 May (5) or [5June, I think",
    "A: [5mm",
    "A: [6so]7",
    "B: [6and]7 then [8it rained",
  ])
  expect full_text(Document { transcript }) == """
    1 B: we moved [to the-]
    2 A:          [when   ] was [that]
    3 B:                        [in  ] May (0.5) or [June, I think
    4 A:                                            [mm

    5 A: [so ]
    6 B: [and] then [it rained

    WHO INTERRUPTED WHOM
    Who  Whom  Times  Won the floor  Gave way  Neither
    A    B         2              1         1        0
    B    A         1              1         0        0

    BY SPEAKER
    Speaker  Interrupted  Was interrupted  Joint starts  Gave way
    A                  2                1             1         3
    B                  1                2             1         1

    Who gave way is an estimate for 1 overlap with no linked end.
    A [ in turn 6 isn't linked.

    OVERLAPS
    A (turn 2) interrupted B (turn 1); B gave way.
    B (turn 3) interrupted A (turn 2); A gave way.
    A (turn 4) interrupted B (turn 3); A gave way (estimate).
    A (turn 5) and B (turn 6) started together; A gave way.

    """
}

test "an overlap in which neither gives way is counted as that" {
  text = counts(transcript_of(["A: a [1b]2", "B: [1c]2"]))
  expect text.contains("B    A         1              0         0        1")
}

test "a conversation with no overlaps says so" {
  expect counts(transcript_of(["A: hello"])).contains("Nobody was interrupted.")
}
