// Puts a file back together from its reads, or says why it can't.
part rebuilding, proofs/recovery

import parallel
import sha256
import ./beads { Bead }
import ./erasure { Point }
import ./groups {
  Groups, a_member_has_a_place, a_place_has_a_member, missing_by_place, rebuilding_takes_a_spare,
  same_reads,
}
import ./strand { Assumptions, Codec, Piece }
import ./tube { Label }

// The strands from `first` to `last`, including both.
pub data Run { first: Size, last: Size }

// Each run has some of the first `count` strands, and there's a gap between it and the later ones.
pub spec fn are_in_order(runs: [Run], count: Int) -> Bool {
  every i, run in runs {
    run.first <= run.last < count and every earlier in runs[..i] { earlier.last + 1 < run.first }
  }
}

pub fn strands_in(runs: [Run]) -> Size {
  claim every count: Size {
    if are_in_order(runs, count) { result == count_covered(runs, count) }
  } by {
    sizes_add_up(runs, count)
  }

  runs.sum(run => run.last - run.first + 1)
}

pub spec fn count_covered(runs: [Run], count: Int) -> Int {
  range_list(0, count).count(number => covers(runs, number))
}

proof fn sizes_add_up(runs: [Run], count: Int) {
  require are_in_order(runs, count), count >= 0
  decreases runs.size
  claim runs.sum(run => run.last - run.first + 1) == count_covered(runs, count)

  if runs.last() is some(last) {
    earlier = runs[..runs.size - 1]
    sizes_add_up(earlier, last.first)
    range_list_join(0, last.first, count)
    range_list_join(last.first, last.last + 1, count)
    prove range_list(0, last.first).count(number => covers(runs, number))
      == range_list(0, last.first).count(number => covers(earlier, number))
    prove range_list(last.first, last.last + 1).count(number => covers(runs, number))
      == last.last - last.first + 1
  }
}

pub type Outcome =
  | recovered(List<u8>)
  | beyond_repair(List<Run>)
  | wrong_checksum  // Every strand passed its own CRC, but together they aren't the label's file.

// The pieces that some reads decode to, and how many had each of the verdicts that are reported.
pub data Decoded { pieces: List<Piece> = [], set_aside: Size = 0, out_of_band: Size = 0 }

pub fn Decoded.add(edit self, take more: Decoded) {
  claim every number: Int {
    has_piece(@pieces, number)
      == (has_piece(old @pieces, number) or has_piece((old more).pieces, number))
  }

  @set_aside += more.set_aside
  @out_of_band += more.out_of_band
  @pieces.append(more.pieces)
}

pub fn decode_all(codec: Codec, reads: [List<Bead>], assumed: Assumptions) -> Decoded {
  claim every number: Int {
    has_piece(result.pieces, number) == has_read_of(number, reads, codec, assumed)
  }

  claim every piece in result.pieces {
    any read in reads { codec.decode(read, assumed) == piece }
  }

  var found = Decoded {}
  for read in reads {
    match codec.judge(read, assumed) {
      :decoded(piece) => found.pieces.push(piece)
      :set_aside => found.set_aside += 1
      :out_of_band => found.out_of_band += 1
      :lost => {}
    }
  }

  found
}

// The pieces may come in any order, and more than once.
pub fn assemble(label: Label, take pieces: List<Piece>) -> Outcome {
  claim if result is :recovered(file) { sha256.sha256(file) == label.checksum }

  claim if result is :beyond_repair(runs) {
    runs.size > 0 and are_in_order(runs, label.strand_count())
  }

  // A strand is named exactly when it's one of the file's and there's no piece for it.
  claim every number: Int {
    (result is :beyond_repair(runs) and covers(runs, number))
      == (label.has_strand(number) and not has_piece(old pieces, number))
  }

  // A file is never refused when its pieces are all there, and none is wrong.
  claim every original: List<u8> {
    if label.describes(original)
        and (every piece in old pieces { label.is_piece_of(original, piece) }) {
      result is :beyond_repair(_) or result == :recovered(original)
    }
  }

  pieces.sort_by(piece => piece.number)
  lost = gaps(pieces, label.strand_count())
  if not lost.is_empty() { return :beyond_repair(lost) }

  file = join(label, pieces)
  if sha256.sha256(file) == label.checksum { :recovered(file) } else { :wrong_checksum }
}

// The strands may come in any order, and more than once.
pub proof fn undamaged_strands_give_their_file(
  file: List<u8>,
  label: Label,
  codec: Codec,
  reads: List<List<Bead>>,
  assumed: Assumptions,
) {
  require label.describes(file)
  require every number in 0..label.strand_count() { assumed.exempts(number) }
  require every read in reads {
    any piece: Piece {
      codec.is_strand_of(read, piece) and label.is_piece_of(file, piece)
    }
  }

  require every number in 0..label.strand_count() {
    any read in reads {
      any piece: Piece { codec.is_strand_of(read, piece) and piece.number == number }
    }
  }

  claim if decode_all(codec, reads, assumed) returns Decoded { pieces, .. } {
    assemble(label, pieces) == :recovered(file)
  }

  if decode_all(codec, reads, assumed) returns Decoded { pieces, .. } {
    prove every number in 0..label.strand_count() { has_piece(pieces, number) }
    if assemble(label, pieces) returns :beyond_repair(runs) { prove covers(runs, runs[0].first) }
  }
}

// Takes the first piece for each strand, and drops the padding.
fn join(label: Label, pieces: [Piece]) -> List<u8> {
  proved require are_sorted(pieces)
  proved require every number in 0..label.strand_count() { has_piece(pieces, number) }
  claim every original: List<u8> {
    if label.describes(original)
        and (every piece in pieces { label.is_piece_of(original, piece) }) {
      result == original
    }
  }

  var file = List<u8>(), next = 0
  file.reserve(label.strand_count() * label.design.strand_bytes)
  for i, piece in pieces {
    invariant every number in next..label.strand_count() { has_piece(pieces[i..], number) }
    invariant every original: List<u8> {
      if label.describes(original)
          and (every each in pieces { label.is_piece_of(original, each) }) {
        file.size == next * label.design.strand_bytes
          and every at in 0..min(file.size, label.size) { file[at] == original[at] }
      }
    }

    if piece.number == next and next < label.strand_count() {
      file.extend(piece.bytes)
      next += 1
    }
  }

  file.truncate(label.size)
  file
}

spec fn are_sorted(pieces: [Piece]) -> Bool {
  every i in 0..pieces.size {
    every j in 0..i { pieces[j].number <= pieces[i].number }
  }
}

pub spec fn covers(runs: [Run], number: Int) -> Bool {
  any run in runs { run.first <= number <= run.last }
}

// Whether one of these reads decodes to this strand.
pub spec fn has_read_of(
  number: Int,
  reads: [List<Bead>],
  codec: Codec,
  assumed: Assumptions,
) -> Bool {
  any read in reads {
    codec.decode(read, assumed) is some(piece) and piece.number == number
  }
}

pub spec fn has_piece(pieces: [Piece], number: Int) -> Bool {
  any piece in pieces { piece.number == number }
}

// Lists what's missing as runs, so a label that promises billions of strands costs nothing.
fn gaps(pieces: [Piece], count: Size) -> List<Run> {
  proved require are_sorted(pieces)
  claim are_in_order(result, count)
  claim every number: Int {
    covers(result, number) == (0 <= number < count and not has_piece(pieces, number))
  }

  var runs = List<Run>(), next = 0
  for piece in pieces {
    if piece.number >= count { break }
    if piece.number > next { runs.push(Run { first: next, last: piece.number - 1 }) }
    next = Int(piece.number) + 1
  }

  if next < count { runs.push(Run { first: next, last: count - 1 }) }
  runs
}
