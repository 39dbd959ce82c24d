import random
import ./field { Likelihoods }
import ./models { Sample, in_logarithms, sample, share_right, sum_over_alignments }

// The beam's likelihoods, or none if it gives no answer.
fn inferred(drawn: Sample, pore: Pore, band: Size) -> List<Likelihoods>? {
  count = drawn.symbols.size
  board = try infer(drawn.watermark, drawn.read, pore, band, count / 3)
  List.filled_by(count, position => {
    var likelihoods = [0.0; 16]
    for symbol, weight in board.belief(position) { likelihoods[symbol] = F64(weight) }
    likelihoods
  })
}

// The most that a likelihood is off by. It's not a number if one of them isn't.
fn worst_error(found: [Likelihoods], exact: [Likelihoods]) -> F64 {
  var worst = 0.0
  for position, likelihoods in exact {
    for symbol in 0..16 {
      worst = max(worst, (found[position][symbol] - likelihoods[symbol]).abs())
    }
  }

  worst
}

// How far the beam is from the lattice, or none if it gives no answer.
fn error_of(drawn: Sample, pore: Pore, band: Size) -> F64? {
  found = try inferred(drawn, pore, band)
  exact =
    lattice.infer(drawn.watermark, drawn.read, pore, band) else panic("the beam took this read")
  worst_error(found, exact)
}

test "an ordinary read gets the lattice's likelihoods" {
  pore = each(
    Pore.uniform(0.0),
    Pore.uniform(0.05),
    Pore.uniform(0.09),
    Pore { drop: 0.15, insert: 0.0, misread: 0.01 },
    Pore { drop: 0.0, insert: 0.25, misread: 0.01 },
  )

  expect error_of(sample(600, pore, 1), pore, 60) is some(error) and error < 1e-4
}

// What the windows lose is a matter of chance, so these cases are drawn from a fixed seed.
test "an answer matches the lattice, whatever the pore and the band" {
  var rng = random.new(1), answered = 0
  for seed in 0..300 {
    pore = Pore {
      drop: rng.float().powi(2) / 2.0,
      insert: rng.float().powi(2) / 2.0,
      misread: rng.float().powi(2) / 2.0,
    }

    if error_of(sample(rng.between(1, 120), pore, seed), pore, rng.below(40)) is some(error) {
      expect error < 2e-3
      answered += 1
    }
  }

  expect answered > 50
}

test "a pore that drops nearly everything outruns the windows, and gets no answer" {
  pore = Pore { drop: 0.97, insert: 0.58, misread: 0.0 }
  expect error_of(sample(15, pore, 57_733), pore, 17) is none
}

test "a window that leaves the band gives no answer" {
  pore = Pore.uniform(0.05)
  drawn = sample(1_000, pore, 2)
  expect error_of(drawn, pore, 12) is none
  expect error_of(drawn, pore, 80) is not none
}

test "a read of any length gives probabilities or nothing" {
  pore = Pore { drop: each(0.0, 0.2), insert: each(0.0, 0.2), misread: each(0.0, 0.4) }
  watermark = sample(60, pore, 3).watermark
  for size in [0, 1, 300, 599, 600, 601] {
    if infer(watermark, List.filled(size, Bead(0)), pore, 30, 0) is some(board) {
      for position in 0..60 { expect board.belief(position).sum().is_near(1.0, 0.01) }
    }
  }
}

// Returns whether the beam gave an answer. The read is any beads at all, however unlikely.
fn expect_exact(symbol_count: Size, read_size: Size, pore: Pore, seed: Int) -> Bool {
  var rng = random.new(seed)
  read: List<Bead> = List.filled_by(read_size, _ => u8(rng.below(4)))
  drawn = Sample { ..sample(symbol_count, pore, seed + 1), read }
  found = inferred(drawn, pore, 40) else return false
  expect worst_error(found, sum_over_alignments(drawn.watermark, read, pore, 40)) < 1e-5
  true
}

// Three of these add up to no more than the beam takes.
type Mille = Int where 1 <= it <= 139

test "one symbol's likelihoods match a sum over every alignment" (
  drop: Mille,
  insert: Mille,
  misread: Mille,
  seed: u16,
) {
  pore = Pore {
    drop: F64(drop) / 1000.0,
    insert: F64(insert) / 1000.0,
    misread: F64(misread) / 1000.0,
  }

  var answers = 0
  for read_size in 0..=10 { answers += Int(expect_exact(1, read_size, pore, seed)) }
  expect answers >= 3
}

// Reads that the pore all but rules out were once answered to only three places.
test "two symbols' likelihoods match a sum over every alignment" {
  pore = each(
    Pore { drop: 0.11, insert: 0.07, misread: 0.05 },
    Pore { drop: 0.001, insert: 0.13, misread: 0.001 },
    Pore { drop: 0.13, insert: 0.001, misread: 0.001 },
    Pore.uniform(0.001),
  )

  var answers = 0
  for read_size in 0..=20 { answers += Int(expect_exact(2, read_size, pore, read_size)) }
  expect answers >= 8
}

test "a symbol between two others matches too" {
  pore = Pore { drop: 0.2, insert: 0.15, misread: 0.05 }
  for read_size in 4..=6 { expect expect_exact(3, read_size, pore, read_size) }
}

test "a strand whose probability is too small for a float matches a version in logarithms" {
  set_time_limit(120s)
  pore = Pore.uniform(0.05)
  drawn = sample(250, pore, 2)
  found = inferred(drawn, pore, 24) else panic("this is an ordinary read")
  expect worst_error(found, in_logarithms(drawn, pore, 24)) < 1e-4
}

// A pore that seldom drops a bead gives the largest weights, since they're divided by that chance.
test "along 200,000 beads, symbols are right as often as the likelihoods say" {
  set_time_limit(120s)
  pore =
    each(Pore.uniform(0.02), Pore.uniform(0.09), Pore { drop: 0.001, insert: 0.3, misread: 0.001 })
  drawn = sample(40_000, pore, 3)
  band = lattice.plausible_band(drawn.watermark.size, pore)
  found = inferred(drawn, pore, band) else panic("this is an ordinary read")
  expect found.all(each => each.all(p => p > 0.0) and each.sum().is_near(1.0, 0.005))
  for first in 0..40_000 by 10_000 {
    part = found[first..][..10_000]
    confidence = part.sum(each => each[field.likeliest(each)]) / 10_000.0
    right = share_right(part, drawn.symbols[first..][..10_000])
    expect right > 0.35 and (right - confidence).abs() < 0.02
  }
}

test "a burst that the pore all but rules out gets no answer, or spoils only the symbols near it" {
  pore = Pore.uniform(each(0.0, 0.001, 0.005))
  var answers = 0
  for length in [1, 2, 3, 5, 10, 15, 20, 40, 300] {
    drawn = sample(600, pore, length)
    short = drawn.read[..1_500] + drawn.read[1_500 + length..]
    long = drawn.read[..1_500] + List.filled(length, Bead(2)) + drawn.read[1_500..]
    for read in [short, long] {
      found = inferred(Sample { ..drawn, read }, pore, 400) else continue
      expect found.all(each => each.sum().is_near(1.0, 0.005))
      expect share_right(found[..250], drawn.symbols[..250]) > 0.9
      expect share_right(found[400..], drawn.symbols[400..]) > 0.9
      answers += 1
    }
  }

  expect answers >= 4
}
