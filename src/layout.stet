// Decides where every item of every turn goes.
import ./strand { Spot, Strand, TextWidth }
import ./transcript { Transcript }

// Returns a strand for each turn.
pub fn lay_out(transcript: Transcript, width: TextWidth) -> List<Strand> {
  claim result.size == transcript.turns.size
  claim every turn, strand in result {
    strand.turn == transcript.turns[turn] and strand.width == width and strand.is_finished()
  }

  var strands = List<Strand>(), line = 0
  for turn in transcript.turns {
    var strand = Strand.new(turn, width)
    strand.skip_to(Spot { line, column: 0 })
    strand.flow()
    line = strand.pen().line + 1
    strands.push(strand)
  }

  strands
}
