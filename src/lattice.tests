import random
import ./models { in_logarithms, sample, share_right, sum_over_alignments }

// The rates that the decoder takes at their word.
type Mille = Int where 1 <= it <= 999
data Rates { drop: Mille, insert: Mille, misread: Mille }

fn Rates.pore(self) -> Pore {
  Pore { drop: F64(@drop) / 1000.0, insert: F64(@insert) / 1000.0, misread: F64(@misread) / 1000.0 }
}

fn random_beads(count: Size, edit rng: random.Rng) -> List<Bead> {
  List.filled_by(count, _ => u8(rng.below(4)))
}

fn expect_exact(symbol_count: Size, read_size: Size, pore: Pore, band: Size, seed: Int) {
  var rng = random.new(seed)
  watermark = random_beads(5 * symbol_count, edit rng)
  read = random_beads(read_size, edit rng)
  inferred = infer(watermark, read, pore, band) else panic("the read isn't too long")
  expected = sum_over_alignments(watermark, read, pore, band)
  expect inferred.size == symbol_count
  for i in 0..symbol_count {
    for symbol in 0..16 {
      expect (inferred[i][symbol] / expected[i][symbol] - 1.0).abs() < 1e-12
    }
  }
}

test "one symbol's likelihoods match a sum over every alignment" (rates: Rates, seed: u16) {
  for read_size in 0..=10 { expect_exact(1, read_size, rates.pore(), 10, seed) }
}

test "two symbols' likelihoods match a sum over every alignment" {
  pore = Pore { drop: 0.11, insert: 0.07, misread: 0.05 }
  for read_size in 0..=20 { expect_exact(2, read_size, pore, 20, read_size) }
}

type TinyBand = Int where 0 <= it <= 2
type TinyRead = Int where 0 <= it <= 20

test "a narrow band allows just the alignments that stay inside it" (
  rates: Rates,
  band: TinyBand,
  read_size: TinyRead,
  seed: u16,
) {
  expect_exact(2, read_size, rates.pore(), band, seed)
}

test "a symbol between two others matches too" {
  pore = Pore { drop: 0.02, insert: 0.1, misread: 0.2 }
  for (read_size, band) in [(3, 30), (27, 30), (5, 1), (24, 1), (14, 0)] {
    expect_exact(3, read_size, pore, band, read_size)
  }
}

test "a read that the pore all but rules out matches too" {
  (symbol_count, drop) = each((3, 0.9), (4, 0.001), (4, 0.9))
  pore = Pore { drop, insert: 0.001, misread: 0.001 }
  for seed in 0..4 {
    expect_exact(symbol_count, 10 * symbol_count - 1, pore, 40, seed)
  }
}

// The shortest and longest reads are the least likely, and have few enough alignments to list.
test "up to four symbols match, however unlikely the read is" (rates: Rates, seed: u16) {
  pore = Pore { ..rates.pore(), misread: each(0.001, rates.pore().misread) }
  for symbol_count in 1..=4 {
    most = 10 * symbol_count
    for read_size in [0, 1, 2, most - 2, most - 1, most] {
      expect_exact(symbol_count, read_size, pore, most, seed)
    }
  }
}

test "a read that's more than twice its strand is impossible" {
  expect infer([0; 5], [0; 11], Pore.uniform(0.1), 11) is none
}

test "the band holds the paths that the pore takes" {
  var rng = random.new(1)
  for pore in [
    Pore.uniform(0.002),
    Pore.uniform(0.1),
    Pore { drop: 0.3, insert: 0.0, misread: 0.0 },
  ] {
    band = plausible_band(1000, pore)
    expect band < 50
    for _ in 0..100 {
      var counts: List<Int> = [0]
      for at in 0..1000 { counts.push(counts[at] + pore.read([0], edit rng).size) }
      for at, count in counts { expect (count - at * counts[1000] / 1000).abs() <= band }
    }
  }
}

fn are_probabilities(inferred: [Likelihoods]) -> Bool {
  inferred.all(each => each.all(p => 0.0 <= p <= 1.0) and (math.sum(each) - 1.0).abs() < 1e-12)
}

test "the size of a block doesn't change the answer" {
  pore = Pore.uniform(0.05)
  drawn = sample(23, pore, 1)
  lattice = Lattice(drawn.watermark, drawn.read, pore, 6)
  for block_size in 1..=24 {
    expect lattice.likelihoods(block_size) == lattice.likelihoods(99)
  }
}

test "a strand whose probability is too small for a float matches a version in logarithms" {
  (symbol_count, band, pore) = (250, 6, Pore.uniform(0.05))
  drawn = sample(symbol_count, pore, 2)
  inferred = infer(drawn.watermark, drawn.read, pore, band) else panic("the pore made this read")
  expected = in_logarithms(drawn, pore, band)
  for i in 0..symbol_count {
    for symbol in 0..16 {
      expect (inferred[i][symbol] / expected[i][symbol] - 1.0).abs() < 1e-9
    }
  }
}

test "along 50,000 beads, symbols are right as often as the likelihoods say" {
  pore = Pore.uniform(0.02)
  drawn = sample(10_000, pore, 3)
  band = plausible_band(drawn.watermark.size, pore)
  inferred = infer(drawn.watermark, drawn.read, pore, band) else panic("the pore made this read")
  expect are_probabilities(inferred)
  for first in 0..10_000 by 2_500 {
    part = inferred[first..][..2_500]
    confidence = part.sum(each => each[field.likeliest(each)]) / 2_500.0
    right = share_right(part, drawn.symbols[first..][..2_500])
    expect right > 0.75 and (right - confidence).abs() < 0.03
  }
}

// To this pore, 300 drops in a row have a chance of 1e-900. Scaling alone leaves 0 / 0 here.
test "a burst that the pore all but rules out spoils only the symbols near it" {
  pore = Pore.uniform(0.0)
  var drawn = sample(2_000, pore, 4)
  drawn.read.remove_range(5_000, 5_300)
  inferred = infer(drawn.watermark, drawn.read, pore, 200) else panic("the read is short")
  expect are_probabilities(inferred)
  expect share_right(inferred[..950], drawn.symbols[..950]) > 0.99
  expect share_right(inferred[1_110..], drawn.symbols[1_110..]) > 0.99
}

test "any read gives probabilities, even from the most extreme pores" {
  var rng = random.new(5)
  watermark = beads.watermark(100, edit rng)
  pore = Pore { drop: each(0.0, 1.0), insert: each(0.0, 1.0), misread: each(0.0, 1.0) }
  for read_size in [0, 1, 500, 999, 1000] {
    for read in [random_beads(read_size, edit rng), List.filled(read_size, Bead(0))] {
      for band in [0, 300] {
        expect infer(watermark, read, pore, band) is some(inferred) and are_probabilities(inferred)
      }
    }
  }
}

// Far from the true drift, paths that have explained fewer readings once outweighed the true one
// until it underflowed. That lost a strand of three million beads, whose band is as wide as this.
test "widening the band far past the plausible drifts changes nothing" {
  pore = each(Pore.uniform(0.2), Pore { drop: 0.7, insert: 0.9, misread: 0.001 })
  drawn = sample(2_000, pore, 6)
  narrow = infer(drawn.watermark, drawn.read, pore, 400) else panic("the pore made this read")
  wide = infer(drawn.watermark, drawn.read, pore, 1_500) else panic("the pore made this read")
  for i in 0..2_000 {
    for symbol in 0..16 { expect (wide[i][symbol] - narrow[i][symbol]).abs() < 1e-9 }
  }
}

// No path that's worth counting strays 100 beads from the middle here, so any difference is due to
// weight that was lost or made up.
test "whatever rates are assumed, a band past the true drifts changes nothing" (
  drop: Mille,
  insert: Mille,
  seed: u16,
) {
  actual = Pore { drop: each(0.0, 0.2), insert: each(0.0, 0.5, 1.0), misread: 0.01 }
  assumed = Rates { drop, insert, misread: 10 }.pore()
  drawn = sample(100, actual, seed)
  narrow = infer(drawn.watermark, drawn.read, assumed, 100) else panic("a pore made this read")
  wide = infer(drawn.watermark, drawn.read, assumed, 250) else panic("a pore made this read")
  for i in 0..100 {
    for symbol in 0..16 { expect (wide[i][symbol] - narrow[i][symbol]).abs() < 1e-9 }
  }
}

// The plain version, a cell at a time. It keeps every row, and has the same arithmetic in the same
// order. This takes a row over a bead.
fn Lattice.plain_cross(self, row: [F64], step: Step, change: Bead) -> List<F64> {
  padded = List.filled(margin, 0.0) + row + List.filled(margin, 0.0)
  evidence = @evidence[step.bead ^ change]
  List.filled_by(row.size, cell => {
    seen = @fates.once * padded[step.once + cell]
      + @fates.twice * padded[step.twice + cell] * evidence[step.far + cell]
    @fates.dropped * padded[step.dropped + cell] + seen * evidence[step.near + cell]
  })
}

// Takes a row over a symbol. Returns the unmarked row from before each step and after the last.
fn Lattice.plain_symbol(self, edit row: List<F64>, steps: [Step]) -> List<List<F64>> {
  var unmarked: List<List<F64>> = [row], marked = List.filled(row.size, 0.0)
  for i, step in steps {
    marked = @plain_cross(marked, step, 0)
    for change in 1..4 {
      for cell, weight in @plain_cross(unmarked[i], step, u8(change)) { marked[cell] += weight }
    }

    unmarked.push(@plain_cross(unmarked[i], step, 0))
  }

  scale = 1.0 / (math.sum(unmarked[5]) + math.sum(marked))
  row = List.filled_by(row.size, cell => (unmarked[5][cell] + marked[cell]) * scale + jump_chance)
  unmarked
}

fn Lattice.plain_likelihoods(self) -> List<Likelihoods> {
  middle = List.filled_by(@width(), cell => if cell == @band { 1.0 } else { 0.0 })
  var row = copy middle, before = List<List<List<F64>>>(), answers = List<Likelihoods>()
  for first in 0..@watermark.size by 5 {
    before.push(@plain_symbol(edit row, List.filled_by(5, i => @forward_step(first + i))))
  }

  row = copy middle
  for symbol in reverse 0..before.size {
    steps = List.filled_by(5, i => @backward_step(5 * symbol + 4 - i))
    after = @plain_symbol(edit row, steps)
    var weights = [math.dot(before[symbol][0], after[5]); 16]
    for value in 1..16 {
      (place, change) = ((value - 1) / 3, u8((value - 1) % 3 + 1))
      marked = @plain_cross(after[4 - place], steps[4 - place], change)
      weights[value] = math.dot(before[symbol][place], marked)
    }

    total = math.sum(weights)
    for edit weight in weights { weight /= total }
    answers.push(weights)
  }

  answers.reversed()
}

type Band = Int where 0 <= it <= 40

test "the likelihoods match the plain version to the bit" (rates: Rates, band: Band, seed: u16) {
  drawn = sample(12, rates.pore(), seed)
  lattice = Lattice(drawn.watermark, drawn.read, rates.pore(), band)
  expect lattice.likelihoods(5) == lattice.plain_likelihoods()
}
