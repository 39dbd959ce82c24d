// The inner decoder: forward-backward inference over a lattice of position against drift.
//
// Row t of the lattice stands for the moment when t of the strand's beads have passed the pore,
// and each of its cells for a number of readings that they may have given. The read's length fixes
// both ends of the path, so the band follows the straight line between them: row t has the counts
// that are within `band` of t * readings / beads, rounded down.
//
// The inference is exact for symbols, and doesn't treat their beads as independent. Since a symbol
// marks at most one bead, two rows are enough to carry all 16 symbols across its five beads: one
// for the paths that have met no mark yet, and one for those that have.
import math
import ./beads { Bead, per_symbol }
import ./field { Likelihoods }
import ./pore { Pore, Rate, longest_read }

// The decoder never rules out a fault, or takes one for certain, whatever it's told of the pore.
// So the path down the middle of the band is always possible, and weighs over 1e-66 for a symbol.
const least_rate = 0.001

// Rows are scaled to a sum of 1 after each symbol. That alone would let a cell far from the likely
// drift fall to 0, and after a burst of faults it may be the only one that the rest of the read
// agrees with. So every cell then gets this much, as if the drift had that chance of jumping there.
// With `least_rate`, it keeps the total of a symbol's 16 weights above 1e-266.
const jump_chance = 1e-100

// Cells are worked out a vector at a time.
const lanes = 8
type Cells = [F64; lanes]

// A bead gives at most two readings, so a step reads two zeros past each end of a row. A whole
// vector of them keeps the rows aligned.
const margin = lanes

// About how many cells of forward rows to keep at once. See `Lattice.likelihoods`.
const cells_per_block = 1 << 18

// Returns the likelihoods of each symbol, given the whole read. Returns none if the read is too
// long to have come from a strand of this length.
pub fn infer(watermark: [Bead], read: [Bead], pore: Pore, band: Size) -> List<Likelihoods>? {
  require watermark.size > 0, watermark.size % per_symbol == 0
  claim (result is none) == (read.size > 2 * watermark.size)

  if read.size > longest_read(watermark.size) { return none }
  lattice = Lattice(watermark, read, pore, band)

  // Blocks smaller than the square root would take more memory for their starts than they save.
  within_budget = cells_per_block / lattice.width()
  lattice.likelihoods(block_size: max(within_budget, (watermark.size / per_symbol).isqrt()))
}

// The drift is a random walk that's pinned at both ends. This is six of its standard deviations at
// the middle, which fewer than one path in a million leaves, and a little more for rare faults.
pub fn plausible_band(bead_count: Size, pore: Pore) -> Size {
  fates = Fates(pore)
  variance = fates.dropped + fates.twice - (fates.twice - fates.dropped).powi(2)
  deviation = (F64(bead_count) * variance).sqrt() / 2.0
  4 + ((6.0 * deviation).ceil().to_int() else panic("a variance is positive and finite"))
}

pub fn hedged(rate: Rate) -> F64 { rate.clamp(least_rate, 1.0 - least_rate) }

// The chances that a bead gives no reading, one or two.
pub data Fates { dropped: F64, once: F64, twice: F64 }

pub fn Fates.new(pore: Pore) -> Fates {
  (drop, insert) = (hedged(pore.drop), hedged(pore.insert))
  Fates { dropped: drop, once: (1.0 - drop) * (1.0 - insert), twice: (1.0 - drop) * insert }
}

// Returns fates that give the same likelihoods, but make a read of about this size on average.
//
// They count each reading `tilt` times over. Every whole path has the same number of readings, so
// that cancels out of the answer. But if the rates are far off, a row's weight would otherwise run
// to one edge of the band, and leave the true drift with less than `jump_chance`.
fn Fates.fitted(self, bead_count: Size, read_size: Size) -> Fates {
  mean = F64(read_size + 1) / F64(bead_count + 1)  // It's never quite 0 or 2.

  // The tilt that gives this mean is the positive root of a quadratic.
  (a, b, c) = ((2.0 - mean) * @twice, (1.0 - mean) * @once, -mean * @dropped)
  tilt = ((b * b - 4.0 * a * c).sqrt() - b) / (2.0 * a)
  (once, twice) = (@once * tilt, @twice * tilt * tilt)
  total = @dropped + once + twice
  Fates { dropped: @dropped / total, once: once / total, twice: twice / total }
}

type Lattice {
  watermark: [Bead],
  read_size: Size,
  band: Size,
  fates: Fates,

  // For each kind of bead, its chance of giving each of the readings, times that reading's
  // surprise. Zeros at both ends cover the cells that lie outside the read.
  evidence: List<List<F64>>,
}

fn Lattice.new(watermark: [Bead], read: [Bead], pore: Pore, wanted_band: Size) -> Lattice {
  band = min(wanted_band, read.size)  // That's enough for every alignment.
  misread = hedged(pore.misread)
  (right, wrong) = (1.0 - misread, misread / F64(beads.kinds - 1))
  fates = Fates(pore).fitted(watermark.size, read.size)
  surprise = surprises(read, fates.twice / (fates.once + fates.twice), right, wrong)
  evidence = List.filled_by(beads.kinds, kind => {
    var chances = List.filled(read.size + 2 * (band + margin) + lanes, 0.0)
    for i, seen in read {
      chances[band + margin + i] = surprise[i] * if seen == kind { right } else { wrong }
    }

    chances
  })

  Lattice { watermark, read_size: read.size, band, fates, evidence }
}

// Returns 1 over the chance of each reading, given the earlier ones, if the strand were unknown.
//
// Every whole path has each reading once, so these factors cancel out of the answer. They're there
// to make the cells of a row comparable. Without them, a cell would be about four times heavier for
// each reading that it had yet to explain, and in a wide band the true drift would underflow.
fn surprises(read: [Bead], insert: F64, right: F64, wrong: F64) -> List<F64> {
  // The chances that a bead's second reading is the same as its first, and that it's a given other.
  same = right * right + F64(beads.kinds - 1) * wrong * wrong
  other = (1.0 - same) / F64(beads.kinds - 1)

  var factors = List<F64>(), stutter = 0.0  // The chance that the next reading is a second one.
  for i, seen in read {
    as_first = (1.0 - stutter) / F64(beads.kinds)
    as_second = stutter * if i > 0 and seen == read[i - 1] { same } else { other }
    factor = 1.0 / (as_first + as_second)
    factors.push(factor)
    stutter = insert * as_first * factor
  }

  factors
}

fn Lattice.width(self) -> Size { 2 * @band + 1 }
fn Lattice.middle(self, row: Size) -> Size { row * @read_size / @watermark.size }

// The backward sweep needs the forward one's row from before each symbol, and a long strand has
// gigabytes of them. So only one block of symbols keeps its rows, and those of each earlier block
// are worked out again from its start when the backward sweep gets there. A short strand is one
// block.
fn Lattice.likelihoods(self, block_size: Size) -> List<Likelihoods> {
  require block_size > 0

  (symbol_count, width) = (@watermark.size / per_symbol, @width())
  var rows = List.filled(min(block_size, symbol_count) * width, 0.0)
  var forward = Sweep(width), starts = List<List<F64>>()
  for symbol in 0..symbol_count {
    slot = symbol % block_size
    if slot == 0 { starts.push(forward.row.unmarked) }
    @advance(edit forward, symbol, edit rows[slot * width..][..width])
  }

  var backward = Sweep(width), answers = List.filled(symbol_count, [0.0; 16])
  var unmarked = List.filled(per_symbol, blank_row(width))
  for block in reverse 0..starts.size {
    first = block * block_size
    if block < starts.size - 1 {
      forward.row.unmarked = starts[block]
      for slot in 0..block_size {
        @advance(edit forward, first + slot, edit rows[slot * width..][..width])
      }
    }

    for slot in reverse 0..min(block_size, symbol_count - first) {
      @retrace(first + slot, rows[slot * width..][..width], edit unmarked)
      answers[first + slot] = @retreat(edit backward, first + slot, unmarked)
    }
  }

  answers
}

// Saves the forward sweep's row, and takes it over a symbol.
fn Lattice.advance(self, edit sweep: Sweep, symbol: Size, edit saved: [F64]) {
  saved.copy_from(sweep.unmarked_cells())
  for place in 0..per_symbol {
    sweep.cross_forward(self, @forward_step(symbol * per_symbol + place))
  }

  sweep.end_symbol()
}

// Works out the forward sweep's unmarked row from before each of a symbol's beads, given the first.
simd fn Lattice.retrace(self, symbol: Size, saved: [F64], edit rows: [List<F64>]) {
  (width, size) = (@width(), @width().round_up(lanes))
  rows[0][margin..][..width].copy_from(saved)
  for place in 0..per_symbol - 1 {
    step = @forward_step(symbol * per_symbol + place)
    retrace_bead(
      Readings(@evidence[step.bead], step, size),
      @fates,
      rows[place],
      step,
      edit rows[place + 1][margin..][..size],
    )
    clear_past_band(edit rows[place + 1], width)
  }
}

inline fn retrace_bead(readings: Readings, fates: Fates, row: [F64], step: Step, edit next: [F64]) {
  sources = Sources(row, step, next.size)
  for vector in 0..next.size / lanes {
    at = vector * lanes
    weights = sources.shares(fates, at).weigh(readings, at)
    for k in 0..lanes { next[at + k] = weights[k] }
  }
}

// Takes the backward sweep over a symbol, and joins it to the rows that `retrace` gave.
fn Lattice.retreat(self, edit sweep: Sweep, symbol: Size, rows: [List<F64>]) -> Likelihoods {
  width = @width()
  var weights = [0.0; 16]
  for place in reverse 0..per_symbol {
    sweep.cross_backward(self, @backward_step(symbol * per_symbol + place))
    before = rows[place][margin..][..width]
    weights[beads.marking_symbol(place, 1)] = math.dot(before, sweep.marked_here.0[..width])
    weights[beads.marking_symbol(place, 2)] = math.dot(before, sweep.marked_here.1[..width])
    weights[beads.marking_symbol(place, 3)] = math.dot(before, sweep.marked_here.2[..width])
  }

  weights[0] = math.dot(rows[0][margin..][..width], sweep.unmarked_cells())
  sweep.end_symbol()

  total = math.sum(weights)
  for edit weight in weights { weight /= total }
  weights
}

// How a new row lines up with the one across a bead. Each index is for the new row's first cell.
data Step {
  bead: Bead,  // The watermark's.

  // The cells of the old row that it's joined to if the bead gave no reading, one or two.
  dropped: Size,
  once: Size,
  twice: Size,

  // The reading next to the cell, and the one beyond that, as indexes of the evidence.
  near: Size,
  far: Size,
}

fn Lattice.forward_step(self, at: Size) -> Step {
  middle = @middle(at + 1)
  level = margin + (middle - @middle(at))
  Step {
    bead: @watermark[at],
    dropped: level,
    once: level - 1,
    twice: level - 2,
    near: margin + middle - 1,
    far: margin + middle - 2,
  }
}

fn Lattice.backward_step(self, at: Size) -> Step {
  middle = @middle(at)
  level = margin - (@middle(at + 1) - middle)
  Step {
    bead: @watermark[at],
    dropped: level,
    once: level + 1,
    twice: level + 2,
    near: margin + middle,
    far: margin + middle + 1,
  }
}

// The weights of the paths that reach a row, by whether the current symbol has marked a bead yet.
data Row { unmarked: List<F64>, marked: List<F64> }

fn blank_row(width: Size) -> List<F64> { List.filled(width.round_up(lanes) + 2 * margin, 0.0) }

// A row's last vector runs past the edge of the band.
inline fn clear_past_band(edit row: [F64], width: Size) { row[margin + width..][..2].fill(0.0) }

// A pass over the lattice, in either direction.
type Sweep {
  width: Size,
  row: Row,
  spare: Row,

  // The part of `row.marked` that's due to each of the three marks on the bead last crossed.
  marked_here: (List<F64>, List<F64>, List<F64>),
}

// At either end of the strand, every path is in the middle of the band.
fn Sweep.new(width: Size) -> Sweep {
  spare = Row { unmarked: blank_row(width), marked: blank_row(width) }
  var row = copy spare
  row.unmarked[margin + width / 2] = 1.0
  cells = List.filled(width.round_up(lanes), 0.0)
  Sweep { width, row, spare, marked_here: (cells, cells, cells) }
}

fn Sweep.unmarked_cells(self) -> [F64] { @row.unmarked[margin..][..@width] }

simd fn Sweep.cross_forward(edit self, lattice: Lattice, step: Step) {
  @cross(lattice, step, keeps_marks: false)
}

simd fn Sweep.cross_backward(edit self, lattice: Lattice, step: Step) {
  @cross(lattice, step, keeps_marks: true)
}

// Nearly all of the lattice's time is spent here.
inline fn Sweep.cross(edit self, lattice: Lattice, step: Step, keeps_marks: Bool) {
  size = @width.round_up(lanes)
  fates = lattice.fates
  unmarked = Sources(@row.unmarked, step, size)
  marked = Sources(@row.marked, step, size)
  as_is = Readings(lattice.evidence[step.bead], step, size)
  with_1 = Readings(lattice.evidence[step.bead ^ 1], step, size)
  with_2 = Readings(lattice.evidence[step.bead ^ 2], step, size)
  with_3 = Readings(lattice.evidence[step.bead ^ 3], step, size)

  edit new_unmarked = @spare.unmarked[margin..][..size]
  edit new_marked = @spare.marked[margin..][..size]
  edit here_1 = @marked_here.0[..size]
  edit here_2 = @marked_here.1[..size]
  edit here_3 = @marked_here.2[..size]
  for vector in 0..size / lanes {
    at = vector * lanes
    from = unmarked.shares(fates, at)
    (by_1, by_2, by_3) = (from.weigh(with_1, at), from.weigh(with_2, at), from.weigh(with_3, at))
    (by_none, by_earlier) = (from.weigh(as_is, at), marked.shares(fates, at).weigh(as_is, at))
    for k in 0..lanes { new_unmarked[at + k] = by_none[k] }
    for k in 0..lanes {
      new_marked[at + k] = by_earlier[k] + by_1[k] + by_2[k] + by_3[k]
    }

    if keeps_marks {
      for k in 0..lanes { here_1[at + k] = by_1[k] }
      for k in 0..lanes { here_2[at + k] = by_2[k] }
      for k in 0..lanes { here_3[at + k] = by_3[k] }
    }
  }

  clear_past_band(edit @spare.unmarked, @width)
  clear_past_band(edit @spare.marked, @width)
  swap(edit @row, edit @spare)
}

// Merges the two kinds of path for the next symbol, and scales them so that nothing underflows.
simd fn Sweep.end_symbol(edit self) {
  width = @width
  edit unmarked = @row.unmarked[margin..][..width]
  edit marked = @row.marked[margin..][..width]
  scale = 1.0 / (math.sum(unmarked) + math.sum(marked))
  for cell in 0..width {
    unmarked[cell] = (unmarked[cell] + marked[cell]) * scale + jump_chance
    marked[cell] = 0.0
  }
}

// A step's views of an old row and of one bead's evidence, each lined up with the new row.
data Sources { dropped: [F64], once: [F64], twice: [F64] }
data Readings { near: [F64], far: [F64] }

inline fn Sources.new(row: [F64], step: Step, width: Size) -> Sources {
  Sources {
    dropped: row[step.dropped..][..width],
    once: row[step.once..][..width],
    twice: row[step.twice..][..width],
  }
}

inline fn Readings.new(evidence: [F64], step: Step, width: Size) -> Readings {
  Readings { near: evidence[step.near..][..width], far: evidence[step.far..][..width] }
}

// The weights of an old row, times the chances of the three things that can befall a bead.
data Shares { dropped: Cells, once: Cells, twice: Cells }

inline fn Sources.shares(self, fates: Fates, at: Size) -> Shares {
  var dropped = [0.0; lanes], once = [0.0; lanes], twice = [0.0; lanes]
  for k in 0..lanes { dropped[k] = fates.dropped * @dropped[at + k] }
  for k in 0..lanes { once[k] = fates.once * @once[at + k] }
  for k in 0..lanes { twice[k] = fates.twice * @twice[at + k] }
  Shares { dropped, once, twice }
}

// The weight that reaches each cell across one bead.
inline fn Shares.weigh(self, readings: Readings, at: Size) -> Cells {
  var weights = [0.0; lanes]
  for k in 0..lanes {
    seen = @once[k] + @twice[k] * readings.far[at + k]
    weights[k] = @dropped[k] + seen * readings.near[at + k]
  }

  weights
}
