// A quick form of the lattice's inference, for the usual read, whose drift is never in much doubt.
//
// At any one bead, nearly all of the weight is on a few cells of the band. So this keeps just a
// window of F32s in registers, and moves it after the weight. The forward sweep's window has 32
// cells. The backward one's has 16, since it can see from both sides where the weight is.
//
// A window moves up one reading with each bead. Every weight is divided by the chance of a drop, so
// that a drop costs no multiplication, and each reading counts four times over, so that cells
// which have explained more of them aren't lighter for it.
import ./beads { Bead, per_symbol }
import ./board { Board }
import ./lanes { added, from_above, from_below, larger, load, mul_add, multiplied }
import ./lattice { Fates }
import ./pore { Pore, longest_read }
import ./weights { least_likelihood, ones }

type Window = [F32; 16]
type Wide = [F32; 32]

// A window is centered on the cells that have at least this share of the weight.
const live_share: F32 = 2e-5

// The most weight that the forward window may have on an edge.
const edge_limit: F32 = 1e-2

// No cell gets lighter than this, since arithmetic on the very smallest floats is slow.
const floor = [F32(1e-16); 16]

// Where the three rates add up to more than this, the weight spreads too far for the windows.
const most_faults = 0.42

// The backward window needs this much of the band to each side of its middle.
const least_band = 9

// A window may hang over either end of the read by this much. No whole path goes there.
const overhang = 64

// Returns a board with the likelihoods that `lattice.infer` would give, nearly always to three
// places or more. Returns none if a window left the band, or was seen to lose weight.
//
// A burst of faults that the pore all but rules out can jump clear of the window unseen, and spoil
// the symbols near it. So the answer is only a guess, unless this pore really made the read.
pub fn infer(watermark: [Bead], read: [Bead], pore: Pore, band: Size, data_size: Size) -> Board? {
  require watermark.size > 0, watermark.size % per_symbol == 0

  if pore.drop + pore.insert + pore.misread > most_faults { return none }
  if band < least_band or read.size > longest_read(watermark.size) { return none }
  beam = Beam(watermark, read, pore)
  count = watermark.size / per_symbol
  var board = Board(data_size, count), stops = List.filled(count + 1, Stop { first: 0, scale: 0.0 })
  if not beam.forward(edit board, edit stops) { return none }
  if beam.backward(band, edit board, stops) { board } else { none }
}

type Beam {
  watermark: [Bead],
  padded: List<Bead>,  // The read, from `overhang` on.
  read_size: Size,

  // The weight of a bead's only reading, if it's right and if it's wrong.
  right: F32,
  wrong: F32,

  // Two readings of a bead weigh this times what each would alone.
  again: F32,

  // What a symbol's weights were divided by.
  five_drops: F32,
}

fn Beam.new(watermark: [Bead], read: [Bead], pore: Pore) -> Beam {
  (fates, misread) = (Fates(pore), lattice.hedged(pore.misread))
  once = 4.0 * fates.once / fates.dropped
  var padded: List<Bead> = List.filled(overhang + read.size + overhang + span, 0)
  padded[overhang..][..read.size].copy_from(read)
  Beam {
    watermark,
    padded,
    read_size: read.size,
    right: F32(once * (1.0 - misread)),
    wrong: F32(once * misread / 3.0),
    again: F32(fates.twice * fates.dropped / fates.once.powi(2)),
    five_drops: F32(fates.dropped.powi(per_symbol)),
  }
}

// The forward window before a symbol: the count of readings that its first cell stands for, with
// the overhang, and what its weights were scaled by after the symbol.
data Stop { first: u32, scale: F32 }

// The weights of a stretch of readings, which are worked out again whenever a window leaves it.
const span = 256

data Evidence {
  once: [F32; 4 * span],   // For each kind of bead in turn, that it gave just this reading.
  twice: [F32; 4 * span],  // That it gave the one before and this one.
  any_twice: [F32; span],  // The mean of those four.
}

const no_evidence = Evidence {
  once: [0.0; 4 * span],
  twice: [0.0; 4 * span],
  any_twice: [0.0; span],
}

// Where a window can start in the stretch, with room to cross a symbol.
const last_start = span - 32 - per_symbol
type Start = Int where 0 <= it <= last_start

simd fn Beam.weigh_readings(self, origin: Size, edit evidence: Evidence) {
  readings = @padded[origin - 1..][..span + 1]
  (right, wrong, again) = (@right, @wrong, @again)
  same = again * (right * right + 3.0 * wrong * wrong) / 4.0
  different = again * wrong * (right + wrong) / 2.0
  for at in 0..span by 16 {
    var seen = [u32(0); 16], before = [u32(0); 16]
    for k in 0..16 { seen[k] = readings[at + k + 1] }
    for k in 0..16 { before[k] = readings[at + k] }
    for kind in 0..4 {
      var last = ones, first = ones
      for k in 0..16 {
        last[k] = if seen[k] == u32(kind) { right } else { wrong }
      }

      for k in 0..16 {
        first[k] = if before[k] == u32(kind) { again * right } else { again * wrong }
      }

      for k in 0..16 { evidence.once[kind * span + at + k] = last[k] }
      for k in 0..16 { evidence.twice[kind * span + at + k] = first[k] * last[k] }
    }

    for k in 0..16 {
      evidence.any_twice[at + k] = if seen[k] == before[k] { same } else { different }
    }
  }
}

// Takes a window forward over a bead, whose kind's evidence starts at `kind`.
inline fn Evidence.advance<n>(self, cells: [F32; n], kind: Int, at: Int) -> [F32; n] {
  unless_twice = mul_add(load<n>(@once, kind + at), cells, from_above(cells))
  mul_add(load<n>(@twice, kind + at), from_below(cells), unless_twice)
}

inline fn Evidence.retreat(self, cells: Window, kind: Int, at: Int) -> Window {
  unless_twice = mul_add(load<16>(@once, kind + at), cells, from_below(cells))
  mul_add(load<16>(@twice, kind + at + 1), from_above(cells), unless_twice)
}

// These also add a second window, in an order that keeps the first from waiting for it.
inline fn Evidence.advance_onto(self, cells: Wide, kind: Int, at: Int, plus: Wide) -> Wide {
  unless_once = mul_add(load<32>(@twice, kind + at), from_below(cells), from_above(cells))
  added(unless_once, mul_add(load<32>(@once, kind + at), cells, plus))
}

inline fn Evidence.retreat_onto(self, cells: Window, kind: Int, at: Int, plus: Window) -> Window {
  unless_once = mul_add(load<16>(@twice, kind + at + 1), from_above(cells), from_below(cells))
  added(unless_once, mul_add(load<16>(@once, kind + at), cells, plus))
}

// How far a window of n cells has to move to have these ones in its middle.
inline fn recentering(live: u32, n: Int) -> Int {
  (live.trailing_zeros() - (live.leading_zeros() - (32 - n))) >> 1
}

// Leaves each symbol's window on the board. Returns whether the window kept hold of the weight.
simd fn Beam.forward(self, edit board: Board, edit stops: [Stop]) -> Bool {
  var evidence = no_evidence, origin = -span, first = overhang - 16, low = floor, high = floor
  high[0] = 1.0
  var low_peaks = floor, high_peaks = floor
  count = stops.size - 1
  any_once = [(@right + 3.0 * @wrong) / 4.0; 32]
  for symbol in 0..count {
    if not (0 <= first - origin <= last_start) {
      // This also leaves room for the backward window, which may be 16 cells further on.
      if not (8 < first <= @padded.size - span - 32) { return false }
      origin = first - 8
      @weigh_readings(origin, edit evidence)
    }

    at = Start(first - origin)
    board.set_window(symbol, low, high)
    (low_peaks, high_peaks) = (larger(low, low_peaks), larger(high, high_peaks))

    // The scale and the move come from the window as it is now, so that nothing waits for them.
    total = lanes.total(added(low, high))
    limit = multiplied(total, [live_share; 16])
    live = lanes.at_least(low, limit) | (lanes.at_least(high, limit) << 16)
    shift = recentering(live, 32)
    scale = lanes.divided([@five_drops; 16], total)
    stops[symbol] = Stop { first: u32(first), scale: scale[0] }

    // The 16 symbols are the five ways to let one bead be of any kind, less four of the five times
    // that those count the unmarked symbol. `quarter` is a quarter of that sum.
    var unmarked = [F32(0); 32], quarter = [F32(0); 32]
    for k in 0..16 { unmarked[k] = low[k] }
    for k in 16..32 { unmarked[k] = high[k - 16] }
    kinds = @watermark[per_symbol * symbol..][..per_symbol]
    for place in 0..per_symbol {
      (kind, here) = (Int(kinds[place]) * span, at + place)
      unless_twice = mul_add(any_once, unmarked, from_above(unmarked))
      as_any = mul_add(load<32>(evidence.any_twice, here), from_below(unmarked), unless_twice)
      unmarked = evidence.advance(unmarked, kind, here)
      quarter = if place == 0 {
        mul_add(unmarked, [F32(-1); 32], as_any)
      } else {
        evidence.advance_onto(quarter, kind, here, as_any)
      }
    }

    // Cells that leave at one end come in at the other. They're light, or else `backward` misses
    // their weight.
    whole = multiplied(scale, [F32(4); 16])
    low = larger(multiplied(load<16>(quarter, 0), whole), floor)
    high = larger(multiplied(load<16>(quarter, 16), whole), floor)
    (low, high) = (lanes.window(low, high, shift), lanes.window(low, high, shift + 16))
    first += per_symbol + shift
  }

  // Every path ends with the read, so only that cell counts.
  end = overhang + @read_size - first
  if not (0 <= end < 32) { return false }
  weight = lanes.window(low, high, end)[0]
  stops[count] = Stop { first: u32(first), scale: 1.0 / weight }
  max(low_peaks[0], high_peaks[15]) < edge_limit
}

// Replaces the forward windows with the likelihoods. Returns whether they can be trusted.
//
// It uses the forward sweep's scales, so the two windows' product is the chance that the path is at
// each cell, and the likelihoods add up to 1 by themselves.
simd fn Beam.backward(self, band: Size, edit board: Board, stops: [Stop]) -> Bool {
  count = stops.size - 1
  var evidence = no_evidence, origin = @padded.size, first = overhang + @read_size - 8
  var later = [F32(0); 16], live: u32 = 1 << 8
  later[8] = stops[count].scale

  // How far the window's middle may be from the band's, since both move within a symbol.
  slope = F64(@read_size) / F64(count)
  leeway = F64(band - least_band) - (slope - F64(per_symbol)).abs()
  var band_middle = F64(overhang + @read_size)
  for symbol in reverse 0..count {
    stop = stops[symbol]

    // The window has to stay inside the forward one.
    offset = (first - per_symbol + recentering(live, 16) - stop.first).clamp(0, 16)
    shift = stop.first + offset - (first - per_symbol)
    first = stop.first + offset
    band_middle -= slope
    if (F64(first + 8) - band_middle).abs() > leeway { return false }
    if not (0 <= first - origin <= last_start) {
      origin = max(first + 8 - last_start, 1)
      @weigh_readings(origin, edit evidence)
    }

    at = Start(first - origin)
    kinds = @watermark[per_symbol * symbol..][..per_symbol]
    (low, high) = board.window(symbol)
    var before = [lanes.window(low, high, offset); per_symbol]
    for place in 0..per_symbol - 1 {
      before[place + 1] = evidence.advance(before[place], Int(kinds[place]) * span, at + place)
    }

    var unmarked = larger(lanes.window(later, floor, shift), floor), marked = floor
    var paths = [ones; 16]
    for place in reverse 0..per_symbol {
      (kind, here) = (Int(kinds[place]) * span, at + place)
      var by_mark = [ones; 4]
      for change in 1..4 {
        by_mark[change] = evidence.retreat(unmarked, kind ^ (change * span), here)
        paths[3 * place + change] = multiplied(before[place], by_mark[change])
      }

      by_any = added(added(by_mark[1], by_mark[2]), by_mark[3])
      unmarked = evidence.retreat(unmarked, kind, here)
      marked = if place == per_symbol - 1 {
        by_any
      } else {
        evidence.retreat_onto(marked, kind, here, by_any)
      }
    }

    paths[0] = multiplied(before[0], unmarked)
    scale = [stop.scale; 16]
    later = multiplied(added(unmarked, marked), scale)
    live = lanes.at_least(multiplied(before[0], later), [live_share; 16])
    likelihoods = multiplied(lanes.totals(paths), scale)
    board.set_likelihoods(symbol, larger(likelihoods, [F32(least_likelihood); 16]))
  }

  // The start has all the weight, unless some overflowed, came from the floor or was left behind.
  // A short strand is allowed little more than the rounding of its few symbols.
  start = overhang - first
  rounding = min(2e-6 * F32(count), 1e-3) + 2e-7 * F32(count)
  0 <= start < 16 and (lanes.window(later, floor, start)[0] - 1.0).abs() < rounding
}
