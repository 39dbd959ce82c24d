const usual = Design { strand_bytes: 248, parity: 100, watermark: 1 }
const quiet = Assumptions { pore: Pore.uniform(0.0) }

type Short = List<u8> where 1 <= it.size <= 40

test "an undamaged strand gives its piece back, whatever the design" (
  bytes: Short,
  number: u32,
  parity: Parity,
  watermark: u64,
) {
  codec = Codec(Design { strand_bytes: bytes.size, parity, watermark }, [7; 32])
  piece = Piece { number, bytes }
  strand = codec.encode(piece)
  expect codec.decode(strand, quiet) == piece

  // `decode` needs no inference for it, so each decoder is also asked by itself.
  expect codec.decode_in_full(strand, quiet) == piece
  wide = Assumptions { ..quiet, band: 20 }  // A short strand's own band is too narrow for a window.
  expect codec.quick_word(strand, wide) is some(word) and codec.unframe(word) == piece
}

test "a strand of another file is refused" {
  strand = Codec(usual, [7; 32]).encode(Piece { number: 1, bytes: List.filled(248, u8(1)) })
  expect Codec(usual, [8; 32]).decode(strand, quiet) is none
}

test "the CRC notices any one wrong symbol of a frame, and any two that are side by side" {
  codec = Codec(Design { ..usual, strand_bytes: 3 }, [7; 32])
  piece = Piece { number: 0x0102_0304, bytes: "abc" }
  whole = codec.frame(piece)
  expect codec.unframe(whole) == piece
  for at in 0..whole.size - 1 {
    for change in 1..256 {
      var word = copy whole
      word[at] ^= u8(change / 16)
      word[at + 1] ^= u8(change % 16)
      expect codec.unframe(word) is none
    }
  }
}
