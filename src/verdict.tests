test "a strand is repaired with 3 percent of each fault" {
  var rng = random.new(each(0..4))
  codec = Codec(usual, [7; 32])
  pore = Pore.uniform(0.03)
  for bytes in [rng.bytes(248), List.filled(248, u8(0))] {
    piece = Piece { number: 5, bytes }
    strand = codec.encode(piece)
    expect strand.size == 5120
    expect codec.decode(pore.read(strand, edit rng), Assumptions { pore }) == piece
  }
}

test "a strand that's beyond repair gives nothing" {
  var rng = random.new(1)
  codec = Codec(usual, [7; 32])
  strand = codec.encode(Piece { number: 5, bytes: rng.bytes(248) })
  pore = Pore.uniform(0.2)
  for read in [pore.read(strand, edit rng), [], strand + strand + [0]] {
    expect codec.decode(read, Assumptions { pore }) is none
  }
}

test "a band that's too narrow loses the drift" {
  var rng = random.new(1)
  codec = Codec(usual, [7; 32])
  pore = Pore.uniform(0.02)
  read = pore.read(codec.encode(Piece { number: 5, bytes: rng.bytes(248) }), edit rng)
  expect codec.decode(read, Assumptions { pore, band: 1 }) is none
  expect codec.decode(read, Assumptions { pore, band: 40 }) is not none
}

fn read_of(codec: Codec, pore: Pore, edit rng: random.Rng) -> List<Bead> {
  piece = Piece { number: 5, bytes: rng.bytes(codec.design.strand_bytes) }
  pore.read(codec.encode(piece), edit rng)
}

test "an ordinary read needs only the quick decoder" {
  var rng = random.new(1)
  codec = Codec(Design { ..usual, parity: each(60, 100, 250) }, [7; 32])
  pore = Pore.uniform(each(0.0, 0.04))
  word = codec.quick_word(read_of(codec, pore, edit rng), Assumptions { pore })
  expect word is some(found) and codec.unframe(found) is not none
}

// Each noise is about the most that its design can bear.
test "at a code's limit, the quick decoder's verdicts are the full one's" {
  set_time_limit(120s)
  (strand_bytes, parity, noise) = each(
    (248, 100, 0.09),
    (60, 100, 0.09),
    (4, 100, 0.07),
    (60, 50, 0.055),
    (40, 10, 0.01),
    (30, 200, 0.12),
  )
  var rng = random.new(1), verdicts = 0
  codec = Codec(Design { ..usual, strand_bytes, parity }, [7; 32])
  assumed = Assumptions { pore: Pore.uniform(noise) }
  for _ in 0..12 {
    read = read_of(codec, assumed.pore, edit rng)
    word = codec.quick_word(read, assumed) else continue
    expect codec.unframe(word) == codec.decode_in_full(read, assumed)
    verdicts += 1
  }

  expect verdicts >= 3
}

test "a read with a burst of drops or of stray readings decodes as the full decoder has it" {
  var rng = random.new(1)
  codec = Codec(Design { ..usual, strand_bytes: 20, parity: each(20, 100) }, [7; 32])
  assumed = Assumptions { pore: Pore.uniform(each(0.0, 0.03)), band: 40 }
  for length in 1..=24 {
    read = read_of(codec, assumed.pore, edit rng)
    short = read[..150] + read[150 + length..]
    long = read[..150] + List.filled(length, Bead(2)) + read[150..]
    for edited in [short, long] {
      expect codec.decode(edited, assumed) == codec.decode_in_full(edited, assumed)
    }
  }
}

test "a short strand that all but stops, and then takes off, isn't given up as lost" {
  var rng = random.new(199_926)
  codec = Codec(Design { ..usual, strand_bytes: 8 }, [7; 32])
  assumed = Assumptions { pore: Pore.uniform(0.1) }
  piece = Piece { number: 1, bytes: rng.bytes(8) }
  read = assumed.pore.read(codec.encode(piece), edit rng)
  expect codec.decode_in_full(read, assumed) == piece
  expect codec.decode(read, assumed) == piece
}

// A strand of 240 beads is expected as 216.
const small = Design { ..usual, strand_bytes: 4 }
const skipping = Pore { drop: 0.1, insert: 0.0, misread: 0.0 }

fn screened(slack: Size) -> Assumptions {
  Assumptions { pore: skipping, screen: Screen { slack, own_strands: 6 } }
}

test "a screen keeps the lengths up to its slack from the expected one" {
  codec = Codec(small, [7; 32])
  (slack, shortest, longest) = each((0, 216, 216), (5, 211, 221), (215, 1, 431), (216, 0, 432))
  for size in 0..500 {
    read = List.filled(size, Bead(0))
    expect codec.sets_aside(read, screened(slack)) == not (shortest <= size <= longest)
    expect not codec.sets_aside(read, Assumptions { pore: skipping })
  }
}

test "a read within the slack decodes as it would have, and any other to nothing" {
  var rng = random.new(1), kept = 0, lost = 0
  codec = Codec(small, [7; 32])
  for _ in 0..40 {
    read = read_of(codec, skipping, edit rng)
    unscreened = codec.decode(read, Assumptions { pore: skipping })
    if 211 <= read.size <= 221 {
      expect codec.decode(read, screened(5)) == unscreened
      kept += Int(unscreened is not none)
    } else {
      expect codec.decode(read, screened(5)) is none
      lost += Int(unscreened is not none)
    }
  }

  expect kept > 0 and lost > 0
}

test "outside the slack, only an undamaged strand that's one of the file's own is kept" {
  codec = Codec(small, [7; 32])
  own = Piece { number: 5, bytes: "abcd" }
  expect codec.decode(codec.encode(own), screened(0)) == own

  var misread = codec.encode(own)
  misread[100] ^= 1
  spare = codec.encode(Piece { ..own, number: 6 })
  foreign = Codec(small, [8; 32]).encode(own)
  for read in [misread, spare, foreign] {
    expect codec.sets_aside(read, screened(23)) and not codec.sets_aside(read, screened(24))
  }
}

// With the most parity, a strand's first fifth is its whole frame, so it's the likeliest to be
// missed.
test "the full decoder couldn't have repaired a read that's too short" {
  var rng = random.new(1)
  codec = Codec(Design { ..usual, strand_bytes: each(1, 4), parity: 400 }, [7; 32])
  strand = codec.encode(Piece { number: 5, bytes: rng.bytes(codec.design.strand_bytes) })
  longest = (strand.size - 1) / 4
  thinned = List.filled_by(longest, i => strand[4 * i])
  assumed = Assumptions { pore: Pore { ..skipping, drop: each(0.0, 0.75) }, band: each(20, 1_000) }
  for read in [strand[..longest], strand[..strand.size / 5], thinned[..]] {
    expect codec.is_too_short(read) and codec.decode_in_full(read, assumed) is none
  }

  expect not codec.is_too_short(strand[..longest + 1])
}
