const design = Design { strand_bytes: 4, parity: 100, watermark: 1 }

test "a file is cut into numbered pieces, and the last is padded" {
  tube = encode("abcdefghij", design)
  expect tube.label == Label { size: 10, checksum: sha256.sha256("abcdefghij"), design }

  codec = Codec(design, tube.label.checksum)
  quiet = strand.Assumptions { pore: Pore.uniform(0.0) }
  expect tube.strands.filter_map(beads => codec.decode(beads, quiet)) == [
    Piece { number: 0, bytes: "abcd" },
    Piece { number: 1, bytes: "efgh" },
    Piece { number: 2, bytes: ['i', 'j', 0, 0] },
  ]
}

test "a file takes no more strands than it needs" {
  for (size, count) in [(0, 0), (1, 1), (4, 1), (5, 2), (8, 2)] {
    expect encode(List.filled(size, u8(0)), design).strands.size == count
  }
}

test "spares follow the file's own strands, and more of them only add strands at the end" {
  file = List.filled_by(each(0, 1, 512, 513, 1_030), i => u8(i * i % 251))
  var fewer = encode(file, design).strands
  for spares in [1, 10, 11, 100] {
    tube = encode(file, Design { ..design, spares })
    expect tube.strands.size == tube.label.groups().member_count()
    expect tube.strands[..fewer.size] == fewer
    expect tube.strands.all(strand => strand.size == 240)
    fewer = tube.strands
  }
}

// The line through (0, 5) and (1, 6) is 5 + 3x, and the padding counts as 0.
test "a group's spares, worked by hand" {
  file: List<u8> = [5, 1, 6]
  expect Label.of(file, Design { ..design, strand_bytes: 2, spares: 100 }).spares(file)
    == [Piece { number: 2, bytes: [3, 3] }, Piece { number: 3, bytes: [0, 2] }]
}

test "the limit of 2^32 strands includes spares" {
  for (size, spares) in [(4 << 32, 0), (4 << 31, 100)] {
    expect can_number_strands(size, 4, spares)
    expect not can_number_strands(size + 1, 4, spares)
  }
}

// These were worked out separately, by Lagrange's formula, for groups of 86, 86 and 85 strands.
test "the spares of format 2 never change" {
  file = List.filled_by(1_028, i => u8(i * i % 251))
  spares = Label.of(file, Design { ..design, spares: 100 }).spares(file)
  expect spares[0] == Piece { number: 257, bytes: [114, 71, 95, 17] }
  expect spares[1] == Piece { number: 258, bytes: [111, 169, 132, 82] }
  expect spares[2] == Piece { number: 259, bytes: [193, 147, 102, 88] }
  expect spares[3] == Piece { number: 260, bytes: [226, 149, 164, 208] }
  expect spares[257] == Piece { number: 514, bytes: [88, 129, 198, 32] }
}
