// Slow, obvious ways to work out likelihoods, which both the lattice and the beam are tested by.
import math
import random
import ./beads { Bead }
import ./field { Likelihoods, Symbol }
import ./pore { Pore }

pub data Sample { symbols: List<Symbol>, watermark: List<Bead>, read: List<Bead> }

pub fn sample(symbol_count: Size, pore: Pore, seed: Int) -> Sample {
  var rng = random.new(seed)
  symbols: List<Symbol> = List.filled_by(symbol_count, _ => u8(rng.below(16)))
  watermark = beads.watermark(symbol_count, edit rng)
  Sample { symbols, watermark, read: pore.read(beads.lay(symbols, watermark), edit rng) }
}

pub fn share_right(inferred: [Likelihoods], symbols: [Symbol]) -> F64 {
  var right = 0
  for i, symbol in symbols { right += Int(field.likeliest(inferred[i]) == symbol) }
  F64(right) / F64(symbols.size)
}

// The chance that the pore turns one bead into these readings, from the description of the pore.
fn chance_of(bead: Bead, readings: [Bead], pore: Pore) -> F64 {
  var chance = match readings.size {
    0 => pore.drop
    1 => (1.0 - pore.drop) * (1.0 - pore.insert)
    else => (1.0 - pore.drop) * pore.insert
  }

  for seen in readings {
    chance *= if seen == bead { 1.0 - pore.misread } else { pore.misread / 3.0 }
  }

  chance
}

// An alignment lists how many readings had been made before each bead, and after the last. This
// returns all of those that stay in the band.
fn alignments(bead_count: Size, read_size: Size, band: Size) -> List<List<Int>> {
  var paths: List<List<Int>> = [[0]]
  for passed in 1..=bead_count {
    var longer = List<List<Int>>()
    for path in paths {
      for count in path[passed - 1]..=min(path[passed - 1] + 2, read_size) {
        can_finish = read_size - count <= 2 * (bead_count - passed)
        in_band = (count - passed * read_size / bead_count).abs() <= band
        if can_finish and in_band { longer.push(path + [count]) }
      }
    }

    paths = longer
  }

  paths
}

// Adds up the alignments one at a time. Along a single one, the symbols are independent.
pub fn sum_over_alignments(
  watermark: [Bead],
  read: [Bead],
  pore: Pore,
  band: Size,
) -> List<Likelihoods> {
  symbol_count = watermark.size / 5
  var sums = List.filled(symbol_count, [0.0; 16]), total = 0.0
  for path in alignments(watermark.size, read.size, band) {
    var chances = List.filled(symbol_count, [1.0; 16]), weight = 1.0
    for at, bead in watermark {
      for symbol in 0..16 {
        laid = bead ^ beads.mark(u8(symbol), at % 5)
        chances[at / 5][symbol] *= chance_of(laid, read[path[at]..path[at + 1]], pore)
      }
    }

    for each_symbol in chances { weight *= math.sum(each_symbol) }
    total += weight
    for i, each_symbol in chances {
      others = weight / math.sum(each_symbol)
      for symbol in 0..16 { sums[i][symbol] += others * each_symbol[symbol] }
    }
  }

  for edit sum in sums {
    for edit part in sum { part /= total }
  }

  sums
}

// A plain version, which keeps logarithms and so can't underflow. It tries each symbol in turn.
type LogRow = Map<Int, F64>  // The weight of each count of readings.

fn log_add(a: F64, b: F64) -> F64 { max(a, b) + (-(a - b).abs()).exp().log1p() }

fn add_weight(edit row: LogRow, count: Int, weight: F64) {
  row[count] = if row.get(count) is some(before) { log_add(before, weight) } else { weight }
}

// Carries a row over one symbol of the given value. The direction is 1 or -1.
fn log_cross(
  row: LogRow,
  drawn: Sample,
  pore: Pore,
  band: Size,
  index: Int,
  value: Symbol,
  direction: Int,
) -> LogRow {
  var current = copy row
  for done in 0..5 {
    at = 5 * index + if direction == 1 { done } else { 4 - done }
    bead = drawn.watermark[at] ^ beads.mark(value, at % 5)
    middle = (at + max(direction, 0)) * drawn.read.size / drawn.watermark.size
    var next = Map<Int, F64>()
    for count, weight in current {
      for readings in 0..=2 {
        to = count + direction * readings
        if to < 0 or to > drawn.read.size or (to - middle).abs() > band { continue }
        chance = chance_of(bead, drawn.read[min(count, to)..max(count, to)], pore)
        add_weight(edit next, to, weight + chance.ln())
      }
    }

    current = next
  }

  current
}

// It's for a read whose probability is too small for a float, and expects that.
pub fn in_logarithms(drawn: Sample, pore: Pore, band: Size) -> List<Likelihoods> {
  symbol_count = drawn.symbols.size
  var forward: List<LogRow> = [Map.of_pairs([(0, 0.0)])]
  for index in 0..symbol_count {
    var next = Map<Int, F64>()
    for value in 0..16 {
      for count, weight in log_cross(forward[index], drawn, pore, band, index, u8(value), 1) {
        add_weight(edit next, count, weight - 16.0.ln())
      }
    }

    forward.push(next)
  }

  total = forward[symbol_count].get(drawn.read.size) else panic("some path reaches the end")
  expect total.exp() == 0.0

  var backward: LogRow = Map.of_pairs([(drawn.read.size, 0.0)])
  var answers = List.filled(symbol_count, [0.0; 16])
  for index in reverse 0..symbol_count {
    var next = Map<Int, F64>()
    for value in 0..16 {
      var expected = 0.0
      for count, weight in log_cross(backward, drawn, pore, band, index, u8(value), -1) {
        add_weight(edit next, count, weight - 16.0.ln())
        if forward[index].get(count) is some(before) {
          expected += (before + weight - 16.0.ln() - total).exp()
        }
      }

      answers[index][value] = expected
    }

    backward = next
  }

  answers
}
