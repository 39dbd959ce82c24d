import ./strand { Design }

test "the levels of noise are round numbers, in either direction" {
  expect List.filled_by(6, step => noise_at(0.0, 0.15, step, 5))
    == [0.0, 0.03, 0.06, 0.09, 0.12, 0.15]
  expect noise_at(0.5, 0.1, 1, 4) == 0.4
  expect noise_at(1.0, 1.0, 1, 3) == 1.0
}

test "a row, in each style" {
  point = Point {
    noise: 0.07,
    pore: Pore { insert: 0.07, drop: 0.01, misread: 0.0 },
    strands: Tally { recovered: 21, tried: 80 },
    files: Tally { recovered: 1, tried: 5 },
  }

  expect Style.bars(4).heading()
    == " noise  strands recovered                                  files"
  expect Style.bars(4).row(point)
    == "0.0700  │██████████▌                             │  26.2%  1/5"
  expect Style.bars(6).heading().starts_with("   noise  strands")
  expect Style.bars(6).row(point).starts_with("0.070000  │")
  expect Style.csv.row(point) == "0.07,0.07,0.01,0,21,80,1,5"
}

test "a bar keeps its width, and only a perfect score looks like one" {
  for recovered in 0..=3000 {
    tally = Tally { recovered, tried: 3000 }
    expect bar(tally).char_count() == 40
    expect (bar(tally) == "█".repeat(40)) == (recovered == 3000)
    expect (percent(tally) == "100.0%") == (recovered == 3000)
  }
}

test "the tallies add up the strands that each trial's reads decode to" {
  written = tube.encode("Beads on a string, in a row.", Design {
    strand_bytes: 8,
    parity: 100,
    watermark: 1,
  })

  codec = strand.Codec(written.label.design, written.label.checksum)
  assumed = Assumptions { pore: Pore.uniform(0.06) }
  var strands = 0, files = 0
  for seed in 5..15 {
    reads = pores.read(assumed.pore, written.strands, 0, u64(seed))
    decoded = reads.count(read => codec.decode(read, assumed) is not none)
    strands += decoded
    files += Int(decoded == 4)
  }

  expect 0 < files < 10
  expect measure(written, assumed, 0.0, 10, 5)
    == (Tally { recovered: strands, tried: 40 }, Tally { recovered: files, tried: 10 })
}
