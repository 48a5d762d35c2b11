// The exported text: the aligned transcript, and then its counts.
import unicode
import ./document { Document }
import ./overlaps { Kind, Side, Verdict }
import ./page { Page }
import ./transcript { Transcript }
import ./turn { Place }

pub fn full_text(document: Document) -> Text {
  transcript = document.transcript
  found = overlaps.judge(transcript, document.listening_words)
  var sections: List<Text> = [
    Page.new(transcript, document.width).text(),
    tables(transcript, found),
  ]
  if not found.is_empty() {
    sections.push("OVERLAPS\n" + found.map(verdict => line_for(transcript, verdict)).join(""))
  }

  sections.join("\n")
}

pub fn counts(document: Document) -> Text {
  tables(document.transcript, overlaps.judge(document.transcript, document.listening_words))
}

fn tables(transcript: Transcript, found: [Verdict]) -> Text {
  var sections: List<Text> = [
    "WHO INTERRUPTED WHOM\n" + by_pair(transcript, found),
    "BY SPEAKER\n" + by_speaker(transcript, found),
  ]

  var cautions = ""
  estimates = found.count(verdict => verdict.is_estimate())
  if estimates > 0 {
    cautions.add(
      "Who gave way is an estimate for {estimates.with_noun("overlap", "overlaps")} with no linked end.\n"
    )
  }

  for bracket in transcript.unlinked() {
    cautions.add("A {bracket.point.edge.bracket} in turn {bracket.place.turn + 1} isn't linked.\n")
  }

  if not cautions.is_empty() { sections.push(cautions) }
  sections.join("\n")
}

// Who interrupted, and whom.
type Pair = (Size, Size)

// How one speaker's interruptions of another ended.
data Outcomes { won: Size = 0, gave_way: Size = 0, neither: Size = 0 }

spec fn is_spoken_by(transcript: Transcript, place: Place, speaker: Int) -> Bool {
  transcript.turns.get(place.turn) is some(turn) and turn.speaker == speaker
}

spec fn interruptions(
  transcript: Transcript,
  found: [Verdict],
  pair: Pair,
  gave_way: Side?,
) -> Int {
  found.count(verdict => {
    verdict.kind == :interruption
      and is_spoken_by(transcript, verdict.overlap.incoming.start, pair.0)
      and is_spoken_by(transcript, verdict.overlap.holder.start, pair.1)
      and verdict.overlap.stopped_first == gave_way
  })
}

spec fn are_outcomes_of(
  pairs: Map<Pair, Outcomes>,
  transcript: Transcript,
  found: [Verdict],
) -> Bool {
  every pair: Pair {
    outcomes = pairs.get(pair) else Outcomes {}
    outcomes.won == interruptions(transcript, found, pair, :holder)
      and outcomes.gave_way == interruptions(transcript, found, pair, :incoming)
      and outcomes.neither == interruptions(transcript, found, pair, none)
  }
}

fn tally_pairs(transcript: Transcript, found: [Verdict]) -> Map<Pair, Outcomes> {
  claim are_outcomes_of(result, transcript, found)

  var pairs = Map<Pair, Outcomes>()
  for done, verdict in found {
    invariant are_outcomes_of(pairs, transcript, found[..done])

    if verdict.kind is not :interruption { continue }
    pair = (speaker_on(transcript, verdict, :incoming), speaker_on(transcript, verdict, :holder))
    edit outcomes = pairs.get_or_insert(pair, Outcomes {})
    match verdict.gave_way() {
      some(:holder) => outcomes.won += 1
      some(:incoming) => outcomes.gave_way += 1
      none => outcomes.neither += 1
    }
  }

  pairs
}

fn by_pair(transcript: Transcript, found: [Verdict]) -> Text {
  pairs = tally_pairs(transcript, found)
  if pairs.is_empty() { return "Nobody was interrupted.\n" }

  var rows: List<List<Text>> = [["Who", "Whom", "Times", "Won the floor", "Gave way", "Neither"]]
  for (incoming, holder) in pairs.keys().sorted() {
    outcomes = pairs[(incoming, holder)]
    rows.push([
      transcript.speakers[incoming],
      transcript.speakers[holder],
      "{outcomes.won + outcomes.gave_way + outcomes.neither}",
      "{outcomes.won}",
      "{outcomes.gave_way}",
      "{outcomes.neither}",
    ])
  }

  unicode.format_table(rows, [:left, :left, :right, :right, :right, :right])
}

data Tally {
  interrupted: Size = 0,
  was_interrupted: Size = 0,
  started_together: Size = 0,
  gave_way: Size = 0,
  listened: Size = 0,
}

// How many overlaps of one kind have this speaker on this side.
spec fn times(
  transcript: Transcript,
  found: [Verdict],
  kind: Kind,
  side: Side,
  speaker: Int,
) -> Int {
  found.count(verdict => verdict.kind == kind and is_on_side(transcript, verdict, side, speaker))
}

spec fn is_on_side(transcript: Transcript, verdict: Verdict, side: Side, speaker: Int) -> Bool {
  place = if side is :holder {
    verdict.overlap.holder.start
  } else {
    verdict.overlap.incoming.start
  }

  is_spoken_by(transcript, place, speaker)
}

spec fn are_tallies_of(tallies: [Tally], transcript: Transcript, found: [Verdict]) -> Bool {
  tallies.size == transcript.speakers.size and every speaker, tally in tallies {
    tally.interrupted == times(transcript, found, :interruption, :incoming, speaker)
      and tally.was_interrupted == times(transcript, found, :interruption, :holder, speaker)
      and tally.started_together
        == times(transcript, found, :joint_start, :holder, speaker)
          + times(transcript, found, :joint_start, :incoming, speaker)
      and tally.gave_way == found.count(verdict => {
        verdict.kind is :interruption | :joint_start
          and verdict.overlap.stopped_first is some(side)
          and is_on_side(transcript, verdict, side, speaker)
      })
      and tally.listened == found.count(verdict => {
        verdict.kind is :listening(side) and is_on_side(transcript, verdict, side, speaker)
      })
  }
}

// Whether the columns add up to this many overlaps. A joint start is in two speakers' rows.
spec fn counts_each_once(tallies: [Tally], total: Int) -> Bool {
  tallies.sum(tally => 2 * tally.interrupted + tally.started_together + 2 * tally.listened)
    == 2 * total
}

fn tally_speakers(transcript: Transcript, found: [Verdict]) -> List<Tally> {
  claim are_tallies_of(result, transcript, found)
  claim counts_each_once(result, found.size)

  var tallies = List.filled(transcript.speakers.size, Tally {})
  for done, verdict in found {
    invariant are_tallies_of(tallies, transcript, found[..done])
    invariant counts_each_once(tallies, done)

    holder = speaker_on(transcript, verdict, :holder)
    incoming = speaker_on(transcript, verdict, :incoming)
    match verdict.kind {
      :interruption => {
        tallies[holder].was_interrupted += 1
        tallies[incoming].interrupted += 1
      }
      :joint_start => {
        tallies[holder].started_together += 1
        tallies[incoming].started_together += 1
      }
      :listening(side) => tallies[speaker_on(transcript, verdict, side)].listened += 1
    }

    if verdict.gave_way() is some(side) {
      tallies[speaker_on(transcript, verdict, side)].gave_way += 1
    }
  }

  tallies
}

fn speaker_on(transcript: Transcript, verdict: Verdict, side: Side) -> Size {
  transcript.turns[verdict.overlap.turn_of(side)].speaker
}

fn by_speaker(transcript: Transcript, found: [Verdict]) -> Text {
  var rows: List<List<Text>> = [
    ["Speaker", "Interrupted", "Was interrupted", "Joint starts", "Gave way", "Listened"],
  ]
  for speaker, tally in tally_speakers(transcript, found) {
    if not transcript.turns.any(turn => turn.speaker == speaker) { continue }
    rows.push([
      transcript.speakers[speaker],
      "{tally.interrupted}",
      "{tally.was_interrupted}",
      "{tally.started_together}",
      "{tally.gave_way}",
      "{tally.listened}",
    ])
  }

  unicode.format_table(rows, [:left, :right, :right, :right, :right, :right])
}

// One line, by which a reader can check a count against the transcript.
fn line_for(transcript: Transcript, verdict: Verdict) -> Text {
  quotes = named_order(verdict.kind).map(side => verdict.overlap.talk(side).quote(transcript))
  brackets = [verdict.overlap.holder.start, verdict.overlap.incoming.start]
  is_ruled = brackets.any(place => transcript.point_at(place).ruling is not none)
  "{describe(transcript, verdict)}{if is_ruled { " (ruled)" } else { "" }}. \"{quotes[0]}\" / \"{quotes[1]}\"\n"
}

table named_order(kind: Kind) -> [Side; 2] {
  :interruption or :listening(:incoming) => [:incoming, :holder]
  :joint_start or :listening(:holder)    => [:holder, :incoming]
}

// Says how an overlap is counted.
fn describe(transcript: Transcript, verdict: Verdict) -> Text {
  names = named_order(verdict.kind).map(side => {
    turn = verdict.overlap.turn_of(side)
    "{transcript.speaker_of(turn)} (turn {turn + 1})"
  })

  start = match verdict.kind {
    :interruption => "{names[0]} interrupted {names[1]}"
    :joint_start => "{names[0]} and {names[1]} started together"
    :listening(_) => return "{names[0]} listened to {names[1]}"
  }

  yielder = if verdict.gave_way() is some(side) {
    transcript.speaker_of(verdict.overlap.turn_of(side))
  } else {
    "neither"
  }

  "{start}; {yielder} gave way{if verdict.is_estimate() { " (estimate)" } else { "" }}"
}

// Gives the ruling on the [ at this place, and how each overlap that begins there is counted.
pub fn standing(transcript: Transcript, found: [Verdict], place: Place) -> Text {
  ruling = match transcript.point_at(place).ruling {
    none => "No ruling"
    some(:listening) => "Ruled listening"
    some(:not_listening) => "Ruled not listening"
  }

  own = found.filter(
    verdict => verdict.overlap.holder.start == place or verdict.overlap.incoming.start == place
  )
  if own.is_empty() { return "{ruling}. No overlap is counted at this [." }
  "{ruling}. {own.map(verdict => describe(transcript, verdict)).join(". ")}."
}
