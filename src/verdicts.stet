// Decides how each overlap that's found is counted.
part of overlaps

// With `listening`, the side is the listener's.
pub type Kind = interruption | joint_start | listening(Side)

pub data Verdict { overlap: Overlap, kind: Kind }

// Returns a verdict for each overlap, in the order of their first brackets.
pub fn judge(transcript: Transcript, words: WordList) -> List<Verdict> {
  // Each overlap that's found has just one verdict, which is the one that the rules give.
  claim result.map(verdict => verdict.overlap) == find(transcript)
  claim every verdict in result {
    verdict.kind == right_kind(transcript.turns, words, verdict.overlap)
  }

  find(transcript).map(overlap => Verdict { overlap, kind: kind_of(transcript, words, overlap) })
}

fn kind_of(transcript: Transcript, words: WordList, overlap: Overlap) -> Kind {
  if is_listening(transcript, words, overlap.incoming) { return :listening(:incoming) }
  if is_listening(transcript, words, overlap.holder) { return :listening(:holder) }
  if overlap.starts_together { :joint_start } else { :interruption }
}

fn is_listening(transcript: Transcript, words: WordList, talk: Talk) -> Bool {
  if transcript.point_at(talk.start).ruling is some(ruling) { return ruling is :listening }
  talk.stands_alone and talk.has_only(words, transcript)
}

// Nobody gives way to a listener, and a listener has no floor to give up.
pub fn Verdict.gave_way(self) -> Side? {
  if @kind is :listening(_) { none } else { @overlap.stopped_first }
}

// Whether `gave_way` is only an estimate.
pub fn Verdict.is_estimate(self) -> Bool { @overlap.is_open_ended and @kind is not :listening(_) }

// Returns the first [ after `place` at which someone comes in, going round at the end.
pub fn next_entry(verdicts: [Verdict], place: Place) -> Place? {
  claim (result is none) == verdicts.is_empty()
  claim if result is some(next) {
    (any verdict in verdicts { verdict.overlap.incoming.start == next })
      and every verdict in verdicts {
        not is_passed_over(verdict.overlap.incoming.start, place, next)
      }
  }

  verdicts.map(verdict => verdict.overlap.incoming.start).min_by(entry => {
    ((entry.turn, entry.index) <= (place.turn, place.index), entry.turn, entry.index)
  })
}

// Whether a cursor that moves on from `from` would reach `place` before `to`.
spec fn is_passed_over(place: Place, from: Place, to: Place) -> Bool {
  is_after = is_listed_before(from, place.turn, place.index)
  is_before = is_listed_before(place, to.turn, to.index)
  if is_listed_before(from, to.turn, to.index) {
    is_after and is_before
  } else {
    is_after or is_before
  }
}
