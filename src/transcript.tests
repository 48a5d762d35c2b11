import ./samples { transcript_of, try_transcript, turns_of }

test "links that cross are refused" {
  expect try_transcript(["A: [1a]2", "B: [1b]2"]) is not none
  expect try_transcript(["A: [1a]2", "B: ]2b[1"]) is none
}

test "a circle through a third speaker is refused" {
  expect try_transcript(["A: [1a[2", "B: [2b[3", "C: [1c[3"]) is not none
  expect try_transcript(["A: [1a[2", "B: [2b[3", "C: [3c[1"]) is none
}

test "a speaker's turns follow one another" {
  expect try_transcript(["A: [1a", "B: [2b", "A: [2a", "B: [1b"]) is none
  expect try_transcript(["A: [1a", "B: [2b", "C: [2c", "D: [1d"]) is not none
}

test "nobody overlaps themselves" {
  expect try_transcript(["A: [1a[1"]) is none
  expect try_transcript(["A: [1a", "A: [1a"]) is none
}

test "a point is added only where it can be in time" {
  var transcript = transcript_of(["A: [1a]2", "B: b]2c"])
  start = Point { moment: 1, edge: :begins }
  expect not transcript.add_point(Place { turn: 1, index: 2 }, start)
  expect transcript.add_point(Place { turn: 1, index: 0 }, start)
  expect transcript.turns == turns_of(["A: [1a]2", "B: [1b]2c"])
}

test "linking two moments links all of their points" {
  var transcript = transcript_of(["A: [1a", "B: [1b", "C: [2c[3", "D: [2d"])
  expect transcript.link(1, 2) and not transcript.link(1, 3)
  expect transcript.turns == turns_of(["A: [1a", "B: [1b", "C: [1c[3", "D: [1d"])
}

test "a turn can't be given to the speaker that it overlaps" {
  var transcript = transcript_of(["A: [1a", "B: [1b"])
  expect not transcript.set_speaker(1, 0) and transcript.set_speaker(1, 2)
}

test "a merge gives one speaker's turns to another, and the rest keep theirs" {
  (kept, dropped, names) = each((3, 1, "ADCD"), (1, 3, "ABCB"), (1, 0, "BBCD"))
  var transcript = transcript_of(["A: a", "B: b", "C: c", "D: d"])
  expect transcript.merge_speakers(kept, dropped) and transcript.speakers.size == 3
  expect List.filled_by(4, turn => Text(transcript.speaker_of(turn))).join("") == names
}

test "two speakers aren't merged if a moment would then come before itself" {
  // In the second, A and B share no link, but C hears B first.
  before = transcript_of(each(["A: [1a", "B: [1b", "C: c"], ["A: [1a", "B: [2b", "C: [2c[1"]))
  var transcript = copy before
  expect not transcript.merge_speakers(0, 1) and not transcript.merge_speakers(1, 0)
  expect transcript == before
}
