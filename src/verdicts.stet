// Decides how each overlap that's found is counted.
part of overlaps

// With `listening`, the side is the listener's.
pub type Kind = interruption | joint_start | listening(Side)

pub data Verdict { overlap: Overlap, kind: Kind }

// Returns a verdict for each overlap, in the order of their first brackets.
pub fn judge(transcript: Transcript, words: WordList) -> List<Verdict> {
  find(transcript).map(overlap => Verdict { overlap, kind: kind_of(transcript, words, overlap) })
}

fn kind_of(transcript: Transcript, words: WordList, overlap: Overlap) -> Kind {
  if is_listening(transcript, words, overlap, :incoming) { return :listening(:incoming) }
  if is_listening(transcript, words, overlap, :holder) { return :listening(:holder) }
  if overlap.starts_together { :joint_start } else { :interruption }
}

fn is_listening(transcript: Transcript, words: WordList, overlap: Overlap, side: Side) -> Bool {
  talk = overlap.talk(side)
  if transcript.point_at(talk.start).ruling is some(ruling) { return ruling is :listening }
  overlap.stands_alone(side) and talk.has_only(words, transcript)
}

// Nobody gives way to a listener, and a listener has no floor to give up.
pub fn Verdict.gave_way(self) -> Side? {
  if @kind is :listening(_) { none } else { @overlap.gave_way }
}

pub fn Verdict.is_estimate(self) -> Bool { @overlap.is_estimate and @kind is not :listening(_) }

// Returns the first [ after `place` at which someone comes in, going round at the end.
pub fn next_entry(verdicts: [Verdict], place: Place) -> Place? {
  verdicts.map(verdict => verdict.overlap.incoming).min_by(entry => {
    ((entry.turn, entry.index) <= (place.turn, place.index), entry.turn, entry.index)
  })
}
