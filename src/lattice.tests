import random
import ./field { Symbol }

// The rates that the decoder takes at their word.
type Mille = Int where 1 <= it <= 999
data Rates { drop: Mille, insert: Mille, misread: Mille }

fn Rates.pore(self) -> Pore {
  Pore { drop: F64(@drop) / 1000.0, insert: F64(@insert) / 1000.0, misread: F64(@misread) / 1000.0 }
}

fn random_beads(count: Size, edit rng: random.Rng) -> List<Bead> {
  List.filled_by(count, _ => u8(rng.below(4)))
}

// The chance that the pore turns one bead into these readings, from the description of the pore.
fn chance_of(bead: Bead, readings: [Bead], pore: Pore) -> F64 {
  var chance = match readings.size {
    0 => pore.drop
    1 => (1.0 - pore.drop) * (1.0 - pore.insert)
    else => (1.0 - pore.drop) * pore.insert
  }

  for seen in readings {
    chance *= if seen == bead { 1.0 - pore.misread } else { pore.misread / 3.0 }
  }

  chance
}

// An alignment lists how many readings had been made before each bead, and after the last. This
// returns all of those that stay in the band.
fn alignments(bead_count: Size, read_size: Size, reach: Size) -> List<List<Int>> {
  var paths: List<List<Int>> = [[0]]
  for passed in 1..=bead_count {
    var longer = List<List<Int>>()
    for path in paths {
      for count in path[passed - 1]..=min(path[passed - 1] + 2, read_size) {
        can_finish = read_size - count <= 2 * (bead_count - passed)
        in_band = (count - passed * read_size / bead_count).abs() <= reach
        if can_finish and in_band { longer.push(path + [count]) }
      }
    }

    paths = longer
  }

  paths
}

// Adds up the alignments one at a time. Along a single one, the symbols are independent.
fn sum_over_alignments(
  watermark: [Bead],
  read: [Bead],
  pore: Pore,
  reach: Size,
) -> List<Likelihoods> {
  symbol_count = watermark.size / 5
  var sums = List.filled(symbol_count, [0.0; 16]), total = 0.0
  for path in alignments(watermark.size, read.size, reach) {
    var chances = List.filled(symbol_count, [1.0; 16]), weight = 1.0
    for at, bead in watermark {
      for symbol in 0..16 {
        laid = bead ^ beads.mark(u8(symbol), at % 5)
        chances[at / 5][symbol] *= chance_of(laid, read[path[at]..path[at + 1]], pore)
      }
    }

    for each_symbol in chances { weight *= math.sum(each_symbol) }
    total += weight
    for i, each_symbol in chances {
      others = weight / math.sum(each_symbol)
      for symbol in 0..16 { sums[i][symbol] += others * each_symbol[symbol] }
    }
  }

  for edit sum in sums {
    for edit part in sum { part /= total }
  }

  sums
}

fn expect_exact(symbol_count: Size, read_size: Size, pore: Pore, reach: Size, seed: Int) {
  var rng = random.new(seed)
  watermark = random_beads(5 * symbol_count, edit rng)
  read = random_beads(read_size, edit rng)
  inferred = infer(watermark, read, pore, reach) else panic("the read isn't too long")
  expected = sum_over_alignments(watermark, read, pore, reach)
  expect inferred.size == symbol_count
  for i in 0..symbol_count {
    for symbol in 0..16 {
      expect (inferred[i][symbol] / expected[i][symbol] - 1.0).abs() < 1e-12
    }
  }
}

test "one symbol's likelihoods match a sum over every alignment" (rates: Rates, seed: u16) {
  for read_size in 0..=10 { expect_exact(1, read_size, rates.pore(), 10, seed) }
}

test "two symbols' likelihoods match a sum over every alignment" {
  pore = Pore { drop: 0.11, insert: 0.07, misread: 0.05 }
  for read_size in 0..=20 { expect_exact(2, read_size, pore, 20, read_size) }
}

type TinyReach = Int where 0 <= it <= 2
type TinyRead = Int where 0 <= it <= 20

test "a narrow band allows just the alignments that stay inside it" (
  rates: Rates,
  reach: TinyReach,
  read_size: TinyRead,
  seed: u16,
) {
  expect_exact(2, read_size, rates.pore(), reach, seed)
}

test "a symbol between two others matches too" {
  pore = Pore { drop: 0.02, insert: 0.1, misread: 0.2 }
  for (read_size, reach) in [(3, 30), (27, 30), (5, 1), (24, 1), (14, 0)] {
    expect_exact(3, read_size, pore, reach, read_size)
  }
}

test "a read that's more than twice its strand is impossible" {
  expect infer([0; 5], [0; 11], Pore.uniform(0.1), 11) is none
}

test "the band holds the paths that the pore takes" {
  var rng = random.new(1)
  for pore in [
    Pore.uniform(0.002),
    Pore.uniform(0.1),
    Pore { drop: 0.3, insert: 0.0, misread: 0.0 },
  ] {
    reach = plausible_reach(1000, pore)
    expect reach < 50
    for _ in 0..100 {
      var counts: List<Int> = [0]
      for at in 0..1000 { counts.push(counts[at] + pore.read([0], edit rng).size) }
      for at, count in counts { expect (count - at * counts[1000] / 1000).abs() <= reach }
    }
  }
}
