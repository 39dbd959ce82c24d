import ./strand { Design }

test "the levels of noise are round numbers, in either direction" {
  expect List.filled_by(6, step => noise_at(0.0, 0.15, step, 5))
    == [0.0, 0.03, 0.06, 0.09, 0.12, 0.15]
  expect noise_at(0.5, 0.1, 1, 4) == 0.4
  expect noise_at(1.0, 1.0, 1, 3) == 1.0
}

test "a row, in each style" {
  point = Point {
    noise: 0.07,
    pore: Pore { insert: 0.07, drop: 0.01, misread: 0.0 },
    results: LevelResults {
      strands: SuccessRate { recovered: 21, tried: 80 },
      files: SuccessRate { recovered: 1, tried: 5 },
      rebuilt: 3,
    },
  }

  expect Style.bars(4).heading()
    == " noise  strands recovered                                  files"
  expect Style.bars(4).row(point)
    == "0.0700  │██████████▌                             │  26.2%  1/5"
  expect Style.bars(6).heading().starts_with("   noise  strands")
  expect Style.bars(6).row(point).starts_with("0.070000  │")
  expect Style.csv(false).row(point) == "0.07,0.07,0.01,0,21,80,1,5"
  expect Style.csv(true).row(point) == "0.07,0.07,0.01,0,21,80,1,5,3"
  expect Style.csv(true).heading() == Style.csv(false).heading() + ",strands_rebuilt"
}

test "a bar keeps its width, and only a perfect score looks like one" {
  for recovered in 0..=3000 {
    success = SuccessRate { recovered, tried: 3000 }
    expect bar(success).char_count() == 40
    expect (bar(success) == "█".repeat(40)) == (recovered == 3000)
    expect (percent(success) == "100.0%") == (recovered == 3000)
  }
}

test "a level's results add up the strands that each trial's reads decode to" {
  written = tube.encode("Beads on a string, in a row.", Design {
    strand_bytes: 8,
    parity: 100,
    watermark: 1,
  })

  codec = strand.Codec(written.label.design, written.label.checksum)
  assumed = Assumptions { pore: Pore.uniform(0.06) }
  var strands = 0, files = 0
  for seed in 5..15 {
    reads = pore_bank.read(assumed.pore, written.strands, 0, u64(seed))
    decoded = reads.count(read => codec.decode(read, assumed) is not none)
    strands += decoded
    files += Int(decoded == 4)
  }

  expect 0 < files < 10
  expect measure(written, assumed, 0.0, 10, 5) == LevelResults {
    strands: SuccessRate { recovered: strands, tried: 40 },
    files: SuccessRate { recovered: files, tried: 10 },
    rebuilt: 0,
  }
}

// 130 strands at 10% make two groups, of the even numbers and the odd, with seven spares each.
test "a rebuilt strand counts even if the file is lost, and a spare never does" {
  design = Design { strand_bytes: 1, parity: 100, watermark: 1, spares: 10 }
  written = tube.encode(List.filled_by(130, i => u8(i)), design)
  var expected = TrialCounts {}, half_lost = 0
  for seed in 0..10 {
    missed = List.filled_by(144, i => i).filter(i => pore.misses(0.1, i, u64(seed)))
    is_whole = [0, 1].map(group => missed.count(i => i % 2 == group) <= 7)
    own = missed.filter(i => i < 130)
    rebuilt = own.count(i => is_whole[i % 2])
    expected.add(TrialCounts {
      strands: 130 - own.size + rebuilt,
      files: Int(rebuilt == own.size),
      rebuilt,
    })

    half_lost += Int(0 < rebuilt < own.size)
  }

  expect half_lost > 0 and expected.files > 0
  expect measure(written, Assumptions { pore: Pore.uniform(0.0) }, 0.1, 10, 0) == LevelResults {
    strands: SuccessRate { recovered: expected.strands, tried: 1_300 },
    files: SuccessRate { recovered: expected.files, tried: 10 },
    rebuilt: expected.rebuilt,
  }
}
