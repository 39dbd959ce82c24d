const design = Design { strand_bytes: 4, parity: 100, watermark: 1 }

test "a file is cut into numbered pieces, and the last is padded" {
  tube = encode("abcdefghij", design)
  expect tube.label == Label { size: 10, checksum: sha256.sha256("abcdefghij"), design }

  codec = Codec(design, tube.label.checksum)
  quiet = strand.Assumptions { pore: Pore.uniform(0.0) }
  expect tube.strands.filter_map(beads => codec.decode(beads, quiet)) == [
    Piece { number: 0, bytes: "abcd" },
    Piece { number: 1, bytes: "efgh" },
    Piece { number: 2, bytes: ['i', 'j', 0, 0] },
  ]
}

test "a file takes no more strands than it needs" {
  for (size, count) in [(0, 0), (1, 1), (4, 1), (5, 2), (8, 2)] {
    expect encode(List.filled(size, u8(0)), design).strands.size == count
  }
}
