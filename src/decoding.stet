// Decodes a tube's batches on all the cores, and proves that none of its lines is left out.
part of main

// Decodes the rest of a tube's reads.
fn decode_rest(take source: Source, codec: Codec, assumed: Assumptions) -> Decoded {
  claim every contents: List<u8> {
    if succeeds
        and io.holds(old source.lines.reader.name, contents)
        and (old source.lines).follows(contents) {
      rest = lines_of(contents)[old source.lines.given.size..]
      every dealt: Groups {
        every number: Int {
          recovery.is_lost(result.pieces, dealt, number)
            == is_lost_from(rest, dealt, number, codec, assumed)
        }
      }
    }
  }

  spec start = source.lines
  (found, _finished) = cores.fold_stream(
    source,
    (edit rest) => rest.next_to_decode(codec.strand_size()),
    :in_order,
    DecodedLines {},
    batch => batch.decode(codec, assumed),
    (edit found, take more) => found.add(more),
  )

  // The prover takes these steps as the fold's invariants.
  prove _finished.lines.given == start.given + found.lines
  prove every contents: List<u8> {
    if io.holds(start.reader.name, contents) and start.follows(contents) {
      _finished.lines.follows(contents)
    }
  }

  // There's a piece for just the members that have a line, so both leave the same ones missing.
  prove every number: Int {
    recovery.has_piece(found.decoded.pieces, number)
      == has_line_for(number, found.lines, codec, assumed)
  }

  proof the_same_strands_are_lost(found.decoded.pieces, found.lines, codec, assumed)
  found.decoded
}

// Whether a strand is beyond repair, given these lines of reads.
spec fn is_lost_from(
  lines: [[u8]],
  dealt: Groups,
  number: Int,
  codec: Codec,
  assumed: Assumptions,
) -> Bool {
  opaque

  dealt.is_beyond_repair(number, each => has_line_for(each, lines, codec, assumed))
}

proof fn the_same_strands_are_lost(
  pieces: [Piece],
  lines: [[u8]],
  codec: Codec,
  assumed: Assumptions,
) {
  require every number: Int {
    recovery.has_piece(pieces, number) == has_line_for(number, lines, codec, assumed)
  }

  claim every dealt: Groups {
    every number: Int {
      recovery.is_lost(pieces, dealt, number) == is_lost_from(lines, dealt, number, codec, assumed)
    }
  } by {
    groups.same_reads(
      dealt,
      each => recovery.has_piece(pieces, each),
      each => has_line_for(each, lines, codec, assumed),
    )
  }
}

// What some lines decode to, beside the lines themselves for the proof.
data DecodedLines {
  decoded: Decoded = Decoded {},
  lines: ProofOnly<List<List<u8>>> = proof_only([]),
}

fn DecodedLines.add(edit self, take more: DecodedLines) {
  claim @lines == old @lines + (old more).lines

  @lines = proof_only(@lines + more.lines)
  @decoded.add(more.decoded)
}

fn Batch.decode(self, codec: Codec, assumed: Assumptions) -> DecodedLines {
  claim result.lines == @lines
  claim every number: Int {
    recovery.has_piece(result.decoded.pieces, number)
      == has_line_for(number, @lines, codec, assumed)
  }

  DecodedLines { decoded: recovery.decode_all(codec, @strands, assumed), lines: @lines }
}

// Whether one of these lines is a read that decodes to this strand.
spec fn has_line_for(number: Int, lines: [[u8]], codec: Codec, assumed: Assumptions) -> Bool {
  opaque

  any line in lines {
    any read: List<Bead> {
      tube_file.spells_strand(line, read)
        and codec.decode(read, assumed) is some(piece)
        and piece.number == number
    }
  }
}

// So `recover` never names a strand that's in the file undamaged, since `DecoderOptions.assume`
// exempts all of the file's own.
pub proof fn an_undamaged_strand_counts(
  line: [u8],
  strand: List<Bead>,
  piece: Piece,
  lines: [[u8]],
  codec: Codec,
  assumed: Assumptions,
) {
  require lines.has(line), tube_file.spells_strand(line, strand), codec.is_strand_of(strand, piece)
  require assumed.exempts(piece.number)
  claim if codec.decode(strand, assumed) returns _ {
    has_line_for(piece.number, lines, codec, assumed)
      and every dealt: Groups { not is_lost_from(lines, dealt, piece.number, codec, assumed) }
  }
}
