// The exported text: the aligned transcript, and then its counts.
import unicode
import ./document { Document }
import ./overlaps { Overlap, Side }
import ./page { Page }
import ./transcript { Transcript }
import ./turn { Place }

pub fn full_text(document: Document) -> Text {
  transcript = document.transcript
  found = overlaps.find(transcript)
  var sections: List<Text> = [Page.new(transcript, document.width).text(), counts(transcript)]
  if not found.is_empty() {
    sections.push("OVERLAPS\n" + found.map(overlap => describe(transcript, overlap)).join(""))
  }

  sections.join("\n")
}

pub fn counts(transcript: Transcript) -> Text {
  found = overlaps.find(transcript)
  var sections: List<Text> = [
    "WHO INTERRUPTED WHOM\n" + by_pair(transcript, found),
    "BY SPEAKER\n" + by_speaker(transcript, found),
  ]

  var cautions = ""
  estimates = found.count(overlap => overlap.is_estimate)
  if estimates > 0 {
    cautions.add(
      "Who gave way is an estimate for {estimates.with_noun("overlap", "overlaps")} with no linked end.\n"
    )
  }

  for bracket in transcript.unlinked() {
    cautions.add("A {bracket.point.edge.bracket} in turn {bracket.place.turn + 1} isn't linked.\n")
  }

  if not cautions.is_empty() { sections.push(cautions) }
  sections.join("\n")
}

// Who interrupted, and whom.
type Pair = (Size, Size)

// How one speaker's interruptions of another ended.
data Outcomes { won: Size = 0, gave_way: Size = 0, neither: Size = 0 }

spec fn is_spoken_by(transcript: Transcript, place: Place, speaker: Int) -> Bool {
  transcript.turns.get(place.turn) is some(turn) and turn.speaker == speaker
}

spec fn interruptions(
  transcript: Transcript,
  found: [Overlap],
  pair: Pair,
  gave_way: Side?,
) -> Int {
  found.count(overlap => {
    not overlap.starts_together
      and is_spoken_by(transcript, overlap.incoming, pair.0)
      and is_spoken_by(transcript, overlap.holder, pair.1)
      and overlap.gave_way == gave_way
  })
}

spec fn are_outcomes_of(
  pairs: Map<Pair, Outcomes>,
  transcript: Transcript,
  found: [Overlap],
) -> Bool {
  every pair: Pair {
    outcomes = pairs.get(pair) else Outcomes {}
    outcomes.won == interruptions(transcript, found, pair, :holder)
      and outcomes.gave_way == interruptions(transcript, found, pair, :incoming)
      and outcomes.neither == interruptions(transcript, found, pair, none)
  }
}

fn tally_pairs(transcript: Transcript, found: [Overlap]) -> Map<Pair, Outcomes> {
  claim are_outcomes_of(result, transcript, found)

  var pairs = Map<Pair, Outcomes>()
  for done, overlap in found {
    invariant are_outcomes_of(pairs, transcript, found[..done])

    if overlap.starts_together { continue }
    pair = (
      transcript.turns[overlap.incoming.turn].speaker,
      transcript.turns[overlap.holder.turn].speaker,
    )
    edit outcomes = pairs.get_or_insert(pair, Outcomes {})
    match overlap.gave_way {
      some(:holder) => outcomes.won += 1
      some(:incoming) => outcomes.gave_way += 1
      none => outcomes.neither += 1
    }
  }

  pairs
}

fn by_pair(transcript: Transcript, found: [Overlap]) -> Text {
  pairs = tally_pairs(transcript, found)
  if pairs.is_empty() { return "Nobody was interrupted.\n" }

  var rows: List<List<Text>> = [["Who", "Whom", "Times", "Won the floor", "Gave way", "Neither"]]
  for (incoming, holder) in pairs.keys().sorted() {
    outcomes = pairs[(incoming, holder)]
    rows.push([
      transcript.speakers[incoming],
      transcript.speakers[holder],
      "{outcomes.won + outcomes.gave_way + outcomes.neither}",
      "{outcomes.won}",
      "{outcomes.gave_way}",
      "{outcomes.neither}",
    ])
  }

  unicode.format_table(rows, [:left, :left, :right, :right, :right, :right])
}

data Tally {
  interrupted: Size = 0,
  was_interrupted: Size = 0,
  started_together: Size = 0,
  gave_way: Size = 0,
}

spec fn are_tallies_of(tallies: [Tally], transcript: Transcript, found: [Overlap]) -> Bool {
  tallies.size == transcript.speakers.size and every speaker, tally in tallies {
    tally.interrupted == found.count(
      overlap => not overlap.starts_together and is_spoken_by(transcript, overlap.incoming, speaker)
    )
      and tally.was_interrupted == found.count(
        overlap => not overlap.starts_together and is_spoken_by(transcript, overlap.holder, speaker)
      )
      and tally.started_together
        == found.count(
          overlap => overlap.starts_together and is_spoken_by(transcript, overlap.holder, speaker)
        )
          + found.count(
            overlap => overlap.starts_together
              and is_spoken_by(transcript, overlap.incoming, speaker)
          )
      and tally.gave_way == found.count(overlap => {
        match overlap.gave_way {
          some(:holder) => is_spoken_by(transcript, overlap.holder, speaker)
          some(:incoming) => is_spoken_by(transcript, overlap.incoming, speaker)
          none => false
        }
      })
  }
}

fn tally_speakers(transcript: Transcript, found: [Overlap]) -> List<Tally> {
  claim are_tallies_of(result, transcript, found)

  var tallies = List.filled(transcript.speakers.size, Tally {})
  for done, overlap in found {
    invariant are_tallies_of(tallies, transcript, found[..done])

    (holder, incoming) = (
      transcript.turns[overlap.holder.turn].speaker,
      transcript.turns[overlap.incoming.turn].speaker,
    )
    if overlap.starts_together {
      tallies[holder].started_together += 1
      tallies[incoming].started_together += 1
    } else {
      tallies[holder].was_interrupted += 1
      tallies[incoming].interrupted += 1
    }

    if overlap.yielding_turn() is some(turn) {
      tallies[transcript.turns[turn].speaker].gave_way += 1
    }
  }

  tallies
}

fn by_speaker(transcript: Transcript, found: [Overlap]) -> Text {
  var rows: List<List<Text>> = [
    ["Speaker", "Interrupted", "Was interrupted", "Joint starts", "Gave way"],
  ]
  for speaker, tally in tally_speakers(transcript, found) {
    if not transcript.turns.any(turn => turn.speaker == speaker) { continue }
    rows.push([
      transcript.speakers[speaker],
      "{tally.interrupted}",
      "{tally.was_interrupted}",
      "{tally.started_together}",
      "{tally.gave_way}",
    ])
  }

  unicode.format_table(rows, [:left, :right, :right, :right, :right])
}

// One line, by which a reader can check a count against the transcript.
fn describe(transcript: Transcript, overlap: Overlap) -> Text {
  holder = "{transcript.speaker_of(overlap.holder.turn)} (turn {overlap.holder.turn + 1})"
  incoming = "{transcript.speaker_of(overlap.incoming.turn)} (turn {overlap.incoming.turn + 1})"
  start = if overlap.starts_together {
    "{holder} and {incoming} started together"
  } else {
    "{incoming} interrupted {holder}"
  }

  yielder = if overlap.yielding_turn() is some(turn) {
    transcript.speaker_of(turn)
  } else {
    "neither"
  }

  sides: [Side; 2] = if overlap.starts_together {
    [:holder, :incoming]
  } else {
    [:incoming, :holder]
  }

  quotes = sides.map(side => "\"{overlap.talk(side).quote(transcript)}\"").join(" / ")
  "{start}; {yielder} gave way{if overlap.is_estimate { " (estimate)" } else { "" }}. {quotes}\n"
}
