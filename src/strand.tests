const usual = Design { strand_bytes: 248, parity: 100, watermark: 1 }
const quiet = Assumptions { pore: Pore.uniform(0.0) }

type Short = List<u8> where 1 <= it.size <= 40

test "an undamaged strand gives its piece back, whatever the design" (
  bytes: Short,
  number: u32,
  parity: Parity,
  watermark: u64,
) {
  codec = Codec(Design { strand_bytes: bytes.size, parity, watermark }, [7; 32])
  piece = Piece { number, bytes }
  expect codec.decode(codec.encode(piece), quiet) == piece
}

test "a strand is repaired with 3 percent of each fault" {
  var rng = random.new(each(0..4))
  codec = Codec(usual, [7; 32])
  pore = Pore.uniform(0.03)
  for bytes in [rng.bytes(248), List.filled(248, u8(0))] {
    piece = Piece { number: 5, bytes }
    strand = codec.encode(piece)
    expect strand.size == 5120
    expect codec.decode(pore.read(strand, edit rng), Assumptions { pore }) == piece
  }
}

test "a strand that's beyond repair gives nothing" {
  var rng = random.new(1)
  codec = Codec(usual, [7; 32])
  strand = codec.encode(Piece { number: 5, bytes: rng.bytes(248) })
  pore = Pore.uniform(0.2)
  for read in [pore.read(strand, edit rng), [], strand + strand + [0]] {
    expect codec.decode(read, Assumptions { pore }) is none
  }
}

test "a band that's too narrow loses the drift" {
  var rng = random.new(1)
  codec = Codec(usual, [7; 32])
  pore = Pore.uniform(0.02)
  read = pore.read(codec.encode(Piece { number: 5, bytes: rng.bytes(248) }), edit rng)
  expect codec.decode(read, Assumptions { pore, band: 1 }) is none
  expect codec.decode(read, Assumptions { pore, band: 40 }) is not none
}

test "a strand of another file is refused" {
  strand = Codec(usual, [7; 32]).encode(Piece { number: 1, bytes: List.filled(248, u8(1)) })
  expect Codec(usual, [8; 32]).decode(strand, quiet) is none
}
