// The exported text: the aligned transcript, and then its counts.
import unicode
import ./document { Document }
import ./overlaps { Overlap }
import ./page { Page }
import ./transcript { Transcript }

pub fn full_text(document: Document) -> Text {
  transcript = document.transcript
  found = overlaps.find(transcript)
  var sections: List<Text> = [Page.new(transcript, document.width).text(), counts(transcript)]
  if not found.is_empty() {
    sections.push("OVERLAPS\n" + found.map(overlap => describe(transcript, overlap)).join(""))
  }

  sections.join("\n")
}

pub fn counts(transcript: Transcript) -> Text {
  found = overlaps.find(transcript)
  var sections: List<Text> = [
    "WHO INTERRUPTED WHOM\n" + by_pair(transcript, found),
    "BY SPEAKER\n" + by_speaker(transcript, found),
  ]

  var cautions = ""
  estimates = found.count(overlap => overlap.is_estimate)
  if estimates > 0 {
    cautions.add(
      "Who gave way is an estimate for {estimates.with_noun("overlap", "overlaps")} with no linked end.\n"
    )
  }

  for bracket in transcript.unlinked() {
    cautions.add("A {bracket.point.edge.bracket} in turn {bracket.place.turn + 1} isn't linked.\n")
  }

  if not cautions.is_empty() { sections.push(cautions) }
  sections.join("\n")
}

fn by_pair(transcript: Transcript, found: [Overlap]) -> Text {
  pairs = found.filter(overlap => not overlap.starts_together).group_by(overlap => {
    (transcript.turns[overlap.incoming.turn].speaker, transcript.turns[overlap.holder.turn].speaker)
  })

  if pairs.is_empty() { return "Nobody was interrupted.\n" }

  var rows: List<List<Text>> = [["Who", "Whom", "Times", "Won the floor", "Gave way", "Neither"]]
  for (incoming, holder) in pairs.keys().sorted() {
    interruptions = pairs[(incoming, holder)]
    rows.push([
      transcript.speakers[incoming],
      transcript.speakers[holder],
      "{interruptions.size}",
      "{interruptions.count(overlap => overlap.gave_way == :holder)}",
      "{interruptions.count(overlap => overlap.gave_way == :incoming)}",
      "{interruptions.count(overlap => overlap.gave_way is none)}",
    ])
  }

  unicode.format_table(rows, [:left, :left, :right, :right, :right, :right])
}

data Tally {
  interrupted: Size = 0,
  was_interrupted: Size = 0,
  started_together: Size = 0,
  gave_way: Size = 0,
}

fn by_speaker(transcript: Transcript, found: [Overlap]) -> Text {
  var tallies = List.filled(transcript.speakers.size, Tally {})
  for overlap in found {
    (holder, incoming) = (
      transcript.turns[overlap.holder.turn].speaker,
      transcript.turns[overlap.incoming.turn].speaker,
    )
    if overlap.starts_together {
      tallies[holder].started_together += 1
      tallies[incoming].started_together += 1
    } else {
      tallies[holder].was_interrupted += 1
      tallies[incoming].interrupted += 1
    }

    if overlap.yielding_turn() is some(turn) {
      tallies[transcript.turns[turn].speaker].gave_way += 1
    }
  }

  var rows: List<List<Text>> = [
    ["Speaker", "Interrupted", "Was interrupted", "Joint starts", "Gave way"],
  ]
  for speaker, tally in tallies {
    if not transcript.turns.any(turn => turn.speaker == speaker) { continue }
    rows.push([
      transcript.speakers[speaker],
      "{tally.interrupted}",
      "{tally.was_interrupted}",
      "{tally.started_together}",
      "{tally.gave_way}",
    ])
  }

  unicode.format_table(rows, [:left, :right, :right, :right, :right])
}

// One line, by which a reader can check a count against the transcript.
fn describe(transcript: Transcript, overlap: Overlap) -> Text {
  holder = "{transcript.speaker_of(overlap.holder.turn)} (turn {overlap.holder.turn + 1})"
  incoming = "{transcript.speaker_of(overlap.incoming.turn)} (turn {overlap.incoming.turn + 1})"
  start = if overlap.starts_together {
    "{holder} and {incoming} started together"
  } else {
    "{incoming} interrupted {holder}"
  }

  yielder = if overlap.yielding_turn() is some(turn) {
    transcript.speaker_of(turn)
  } else {
    "neither"
  }

  "{start}; {yielder} gave way{if overlap.is_estimate { " (estimate)" } else { "" }}.\n"
}
