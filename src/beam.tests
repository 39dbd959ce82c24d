import random
import ./field { Symbol }

data Sample { watermark: List<Bead>, read: List<Bead> }

fn sample(symbol_count: Size, pore: Pore, seed: Int) -> Sample {
  var rng = random.new(seed)
  symbols: List<Symbol> = List.filled_by(symbol_count, _ => u8(rng.below(16)))
  watermark = beads.watermark(symbol_count, edit rng)
  Sample { watermark, read: pore.read(beads.lay(symbols, watermark), edit rng) }
}

// Returns the most that a likelihood is off by, or none if the beam gives no answer.
fn Sample.error(self, pore: Pore, reach: Size) -> F64? {
  count = @watermark.size / 5
  board = try infer(@watermark, @read, pore, reach, count / 3)
  exact = lattice.infer(@watermark, @read, pore, reach) else panic("the beam took this read")
  var worst = 0.0
  for position, likelihoods in exact {
    row = board.belief(position)
    for symbol in 0..16 {
      worst = max(worst, (F64(row[symbol]) - likelihoods[symbol]).abs())
    }
  }

  worst
}

test "an ordinary read gets the lattice's likelihoods" {
  pore = each(
    Pore.uniform(0.0),
    Pore.uniform(0.05),
    Pore.uniform(0.09),
    Pore { drop: 0.15, insert: 0.0, misread: 0.01 },
    Pore { drop: 0.0, insert: 0.25, misread: 0.01 },
  )

  expect sample(600, pore, 1).error(pore, 60) is some(error) and error < 1e-4
}

// What the windows lose is a matter of chance, so these cases are drawn from a fixed seed.
test "an answer matches the lattice, whatever the pore and the band" {
  var rng = random.new(1), answered = 0
  for seed in 0..300 {
    pore = Pore {
      drop: rng.float().powi(2) / 2.0,
      insert: rng.float().powi(2) / 2.0,
      misread: rng.float().powi(2) / 2.0,
    }

    if sample(rng.between(1, 120), pore, seed).error(pore, rng.below(40)) is some(error) {
      expect error < 2e-3
      answered += 1
    }
  }

  expect answered > 50
}

test "a pore that drops nearly everything outruns the windows, and gets no answer" {
  pore = Pore { drop: 0.97, insert: 0.58, misread: 0.0 }
  expect sample(15, pore, 57_733).error(pore, 17) is none
}

test "a window that leaves the band gives no answer" {
  pore = Pore.uniform(0.05)
  drawn = sample(1_000, pore, 2)
  expect drawn.error(pore, 12) is none
  expect drawn.error(pore, 80) is not none
}

test "a read of any length gives probabilities or nothing" {
  pore = Pore { drop: each(0.0, 0.2), insert: each(0.0, 0.2), misread: each(0.0, 0.4) }
  watermark = sample(60, pore, 3).watermark
  for size in [0, 1, 300, 599, 600, 601] {
    if infer(watermark, List.filled(size, Bead(0)), pore, 30, 0) is some(board) {
      for position in 0..60 { expect board.belief(position).sum().is_near(1.0, 0.01) }
    }
  }
}
