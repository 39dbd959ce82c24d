// A quick form of belief propagation, for the likelihoods that a beam leaves on a board.
//
// It passes the same messages as `belief.decode` and in the same order, but starts from slightly
// different numbers and rounds differently. So it gives up wherever that could change the result:
// on a near tie, and on a strand that wanders for long enough to make a small difference large.
import ./belief { max_rounds }
import ./field { Symbol, products }
import ./lanes { mul_add, multiplied }
import ./ldpc { Code }
import ./weights {
  Board, Weights, hedged, normalized, of_symbol, of_term, ones, sixteenths, transform, transforms,
}

// A round's movement is the sum of the squares of the changes to the messages that go back along
// the chain of parity symbols. A strand can slow down and then take off again, but of 200,000 at
// the default code's limit, none that went on to a codeword ever moved less than 4e-5.
const at_rest: F32 = 4e-6

// After this many rounds, it only goes on with a strand that's calm. Wandering strands were seen to
// part ways with `belief.decode` by round 22 in short codes, and by round 58 in the default one.
fn trusted_rounds(check_count: Size) -> Size { (check_count / 12).clamp(10, 40) }
const calm: F32 = 0.1

// A symbol is a near tie if another has this share of its weight.
const near_tie = [F32(0.97); 16]

// A guess that fails fewer checks than this could be a few near ties away from the right data.
const many_checks = 16

// How many checks to try before guessing the whole word.
const probed_checks = 32

// A code's checks, as places on a board.
pub type Plan { checks: List<Check>, edges: List<Edge>, most_edges: Size }

data Check {
  edge_count: u32,   // Its terms that are data symbols.
  link: Symbol,      // The factor of the parity symbol before its own.
  is_tangled: Bool,  // It shares a data symbol with the next check.
}

// The row for a check's message to a data symbol, times 16, plus the symbol's factor.
type Edge = u32

inline fn row_of(edge: Edge) -> Size { edge >> 4 }
inline fn factor_of(edge: Edge) -> Symbol { u8(edge & 15) }

pub fn Plan.new(code: Code) -> Plan {
  var checks = List<Check>(), edges = List<Edge>()
  var turns = List.filled(code.data_size, u8(0)), latest = List.filled(code.data_size, i32(-2))
  for index in 0..code.check_count() {
    var check = Check { edge_count: 0, link: 1, is_tangled: false }
    for term in code.check(index) {
      if term.position < code.data_size {
        if latest[term.position] == index - 1 { checks[index - 1].is_tangled = true }
        latest[term.position] = i32(index)
        turns[term.position] += 1
        edges.push(16 * (4 * term.position + turns[term.position]) + term.factor)
        check.edge_count += 1
      } else if term.position < code.data_size + index {
        check.link = term.factor
      }
    }

    checks.push(check)
  }

  Plan { checks, edges, most_edges: code.longest_check() }
}

// Returns what `belief.decode` would, or none if that's too close to call. A word that isn't a
// codeword may differ in its near ties.
pub fn Plan.decode(self, code: Code, take board: Board) -> List<Symbol>? {
  var scratch = List.filled(@most_edges, (ones, ones))
  for round in 0..max_rounds {
    if codeword_on(board, code) is some((word, is_clear)) {
      if is_clear { return word }

      // One more round has to settle the near ties the same way.
      _ = @run_round(edit board, edit scratch)
      return if codeword_on(board, code) is some((again, true)) and again == word {
        word
      } else {
        none
      }
    }

    movement = @run_round(edit board, edit scratch)
    if movement < at_rest { break }
    if round >= trusted_rounds(@checks.size) and not (movement < calm) { return none }
  }

  (word, _) = guess(code, board)
  if code.failed_checks(word) >= many_checks { word } else { none }
}

// Returns the likeliest word if it's a codeword, and whether it's free of near ties.
fn codeword_on(board: Board, code: Code) -> (List<Symbol>, Bool)? {
  if not passes_probe(code, board) { return none }
  (word, is_clear) = guess(code, board)
  if code.is_codeword(word) { (word, is_clear) } else { none }
}

inline fn belief_in(board: Board, position: Size) -> Weights {
  row = board.first_row(position)
  three = multiplied(multiplied(board.rows[row], board.rows[row + 1]), board.rows[row + 2])
  if position < board.data_size { multiplied(three, board.rows[row + 3]) } else { three }
}

// Returns a bit for the likeliest symbol, and for any that nearly ties with it.
inline fn contenders(belief: Weights) -> u32 {
  lanes.at_least(belief, multiplied(lanes.largest(belief), near_tie))
}

inline fn likeliest(belief: Weights) -> Symbol {
  u8(lanes.at_least(belief, lanes.largest(belief)).trailing_zeros() & 15)
}

simd fn passes_probe(code: Code, board: Board) -> Bool {
  for index in 0..min(probed_checks, code.check_count()) {
    var sum: Symbol = 0
    for term in code.check(index) {
      sum ^= products[term.factor][likeliest(belief_in(board, term.position))]
    }

    if sum != 0 { return false }
  }

  true
}

// Returns the likeliest word, and whether it's free of near ties.
simd fn guess(code: Code, board: Board) -> (List<Symbol>, Bool) {
  var word: List<Symbol> = List.filled(code.size(), 0), is_clear = true
  for position, edit symbol in word {
    belief = belief_in(board, position)
    best = contenders(belief)
    if best.count_ones() == 1 {
      symbol = u8(best.trailing_zeros())
    } else {
      (symbol, is_clear) = (likeliest(belief), false)
    }
  }

  (word, is_clear)
}

// The first check has no parity symbol before its own, which is as if it had a 0.
const surely_zero: Weights = [
  1.0, 0.0, 0.0, 0.0, 0.0, 0.0, 0.0, 0.0, 0.0, 0.0, 0.0, 0.0, 0.0, 0.0, 0.0, 0.0,
]

// What all but this check say of its term. Those are the symbol's three other rows.
inline fn outside(rows: [Weights], edge: Edge) -> Weights {
  row = row_of(edge)
  of_term(multiplied(multiplied(rows[row ^ 1], rows[row ^ 2]), rows[row ^ 3]), factor_of(edge))
}

inline fn send(edit rows: [Weights], edge: Edge, message: Weights) {
  rows[row_of(edge)] = hedged(of_symbol(message, factor_of(edge)))
}

// Replaces a message, and adds the squares of its changes to the movement.
inline fn renew(edit stored: Weights, message: Weights, edit movement: Weights) {
  change = mul_add(stored, [F32(-1); 16], message)
  movement = mul_add(change, change, movement)
  stored = message
}

// Returns the movement.
fn Plan.run_round(self, edit board: Board, edit scratch: [(Weights, Weights)]) -> F32 {
  if @checks.size == board.data_size {
    @run_threes(edit board)
  } else {
    @run_any(edit board, edit scratch)
  }
}

// A parity symbol's rows are its likelihoods, its own check's message and the next check's.
simd fn Plan.run_any(self, edit board: Board, edit scratch: [(Weights, Weights)]) -> F32 {
  edit rows = board.rows[..]
  var link = surely_zero, movement = [F32(0); 16], first_edge = 0
  for index, check in @checks {
    edges = @edges[first_edge..][..check.edge_count]
    first_edge += edges.size
    var of_data = sixteenths
    for i, edge in edges {
      spectrum = normalized(transform(outside(rows, edge)))
      scratch[i] = (spectrum, of_data)
      of_data = multiplied(of_data, spectrum)
    }

    row = 4 * board.data_size + 3 * index
    parity = transforms([of_term(link, check.link), multiplied(rows[row], rows[row + 2])])
    (of_link, of_own) = (normalized(parity[0]), normalized(parity[1]))
    [onward, back] = transforms([multiplied(of_data, of_link), multiplied(of_data, of_own)])
    rows[row + 1] = hedged(onward)
    link = multiplied(rows[row], hedged(onward))
    if index > 0 {
      renew(edit rows[row - 1], hedged(of_symbol(back, check.link)), edit movement)
    }

    var later = multiplied(of_link, of_own)
    for i, edge in reverse edges {
      (spectrum, earlier) = scratch[i]
      send(edit rows, edge, transform(multiplied(earlier, later)))
      later = multiplied(later, spectrum)
    }
  }

  lanes.total(movement)[0]
}

// Past this many rows, a board doesn't fit in a core's own cache.
const cached_rows = 1 << 14
const checks_ahead = 8

// The same, for a code of rate 1/2, whose checks all have three data symbols. Each check has to
// wait for the one before, so meanwhile it gathers what the next one needs.
simd fn Plan.run_threes(self, edit board: Board) -> F32 {
  edit rows = board.rows[..]
  var link = surely_zero, movement = [F32(0); 16], row = 4 * board.data_size
  var spectra = transforms(@gather(rows, 0, row))
  for i in 0..4 { spectra[i] = normalized(spectra[i]) }
  last = @checks.size - 1
  for index, check in @checks {
    if rows.size > cached_rows and index + checks_ahead <= last {
      for edge in @edges[3 * (index + checks_ahead)..][..3] {
        for k in 0..4 { rows.prefetch(row_of(edge) ^ k) }
      }
    }

    (next, next_row) = if index < last { (index + 1, row + 3) } else { (index, row) }
    coming = @gather(rows, next, next_row)
    fresh = transforms([of_term(link, check.link), coming[0], coming[1], coming[2], coming[3]])
    (a, b, c, of_own) = (spectra[0], spectra[1], multiplied(spectra[2], sixteenths), spectra[3])
    of_link = normalized(fresh[0])
    (ab, parity) = (multiplied(a, b), multiplied(of_link, of_own))
    (of_data, parity_c) = (multiplied(ab, c), multiplied(parity, c))
    others = [
      multiplied(of_data, of_link),
      multiplied(of_data, of_own),
      multiplied(parity_c, b),
      multiplied(parity_c, a),
      multiplied(parity, multiplied(ab, sixteenths)),
    ]

    for i in 0..4 { spectra[i] = normalized(fresh[i + 1]) }
    messages = transforms(others)
    link = multiplied(rows[row], hedged(messages[0]))
    rows[row + 1] = hedged(messages[0])
    if index > 0 {
      renew(edit rows[row - 1], hedged(of_symbol(messages[1], check.link)), edit movement)
    }

    edges = @edges[3 * index..][..3]
    for i in 0..3 { send(edit rows, edges[i], messages[2 + i]) }
    if check.is_tangled {
      spectra = transforms(@gather(rows, next, next_row))
      for i in 0..4 { spectra[i] = normalized(spectra[i]) }
    }

    row = next_row
  }

  lanes.total(movement)[0]
}

// What's known from outside of a check's three data symbols and its own parity symbol.
inline fn Plan.gather(self, rows: [Weights], index: Size, parity_row: Size) -> [Weights; 4] {
  edges = @edges[3 * index..][..3]
  [
    outside(rows, edges[0]),
    outside(rows, edges[1]),
    outside(rows, edges[2]),
    multiplied(rows[parity_row], rows[parity_row + 2]),
  ]
}
