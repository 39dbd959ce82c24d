// Puts a file back together from its reads, or says why it can't.
import sha256
import ./beads { Bead }
import ./strand { Assumptions, Codec, Piece }
import ./tube { Label }

// The strands from `first` to `last`, including both.
pub data Run { first: Size, last: Size }

pub fn strands_in(runs: [Run]) -> Size { runs.sum(run => run.last - run.first + 1) }

pub type Outcome =
  | recovered(List<u8>)
  | beyond_repair(List<Run>)
  | wrong_checksum  // Every strand passed its own CRC, but together they aren't the label's file.

// Returns the pieces that these reads decode to.
pub fn decode_all(codec: Codec, reads: [List<Bead>], assumed: Assumptions) -> List<Piece> {
  claim every number: Int {
    has_piece(result, number) == any read in reads {
      codec.decode(read, assumed) is some(piece) and piece.number == number
    }
  }

  reads.filter_map(read => codec.decode(read, assumed))
}

// The pieces may come in any order, and more than once.
pub fn assemble(label: Label, take pieces: List<Piece>) -> Outcome {
  claim if result is :recovered(file) { sha256.sha256(file) == label.checksum }

  // A strand is named exactly when it's one of the file's and there's no piece for it.
  claim every number: Int {
    (result is :beyond_repair(runs) and covers(runs, number))
      == (label.has_strand(number) and not has_piece(old pieces, number))
  }

  pieces.sort_by(piece => piece.number)
  lost = gaps(pieces, label.strand_count())
  if not lost.is_empty() { return :beyond_repair(lost) }

  var file = List<u8>()
  pieces.dedup_by(piece => piece.number)
  file.reserve(pieces.size * label.design.strand_bytes)
  for piece in pieces { file.extend(piece.bytes) }
  file.truncate(label.size)
  if sha256.sha256(file) == label.checksum { :recovered(file) } else { :wrong_checksum }
}

pub spec fn covers(runs: [Run], number: Int) -> Bool {
  any run in runs { run.first <= number <= run.last }
}

pub spec fn has_piece(pieces: [Piece], number: Int) -> Bool {
  any piece in pieces { piece.number == number }
}

// Lists what's missing as runs, so a label that promises billions of strands costs nothing.
fn gaps(pieces: [Piece], count: Size) -> List<Run> {
  proved require every i in 0..pieces.size {
    every j in 0..i { pieces[j].number <= pieces[i].number }
  }

  claim every number: Int {
    covers(result, number) == (0 <= number < count and not has_piece(pieces, number))
  }

  var runs = List<Run>(), next = 0
  for piece in pieces {
    if piece.number >= count { break }
    if piece.number > next { runs.push(Run { first: next, last: piece.number - 1 }) }
    next = Int(piece.number) + 1
  }

  if next < count { runs.push(Run { first: next, last: count - 1 }) }
  runs
}
