// A quick form of belief propagation, for the likelihoods that a beam leaves on a board.
//
// It passes the same messages as `belief.decode` and in the same order, but starts from slightly
// different numbers and rounds differently. So it gives up wherever that could change the result:
// on a near tie, and on a strand that wanders for long enough to make a small difference large.
import ./belief { max_rounds }
import ./board { Board, DataRows, ParityRows }
import ./field { Symbol, products }
import ./lanes { load, mul_add, multiplied }
import ./ldpc { Code, Term }
import ./weights {
  Weights, least_message, likeliest, normalized, of_symbol, of_term, ones, transform, transforms,
}

// A round's movement is the sum of the squares of the changes to the messages that go back along
// the chain of parity symbols. A strand is taken to be at rest once it moves less than this.
//
// It can slow down and then take off again. At their limits, the slowest that went on to a codeword
// moved 4e-6 in the default code, and 4e-7 in short ones, where a single symbol can tip the rest.
fn at_rest(check_count: Size) -> F32 {
  if check_count < 512 { 1e-9 } else { 1e-6 }
}

// After this many rounds, it only goes on with a strand that's calm. Wandering strands were seen to
// part ways with `belief.decode` by round 22 in short codes, and by round 58 in the default one.
fn trusted_rounds(check_count: Size) -> Size { (check_count / 12).clamp(10, 40) }
const calm: F32 = 0.1

// A symbol is a near tie if another has this share of its weight.
const near_tie = [F32(0.97); 16]

// A guess that fails fewer checks than this could be a few near ties away from the right data.
const many_checks = 16

// How many checks to try before guessing the whole word.
const probed_checks = 32

// A code's checks, as places on a board.
pub type Plan {
  checks: List<Check>,
  edges: List<Edge>,  // Each check's in turn, and then three spare ones.
  most_edges: Size,
}

data Check {
  edge_count: u32,
  link: Symbol,      // The factor of the parity symbol before its own.
  is_tangled: Bool,  // It shares a data symbol with the next check.
}

// A term that's a data symbol, with the rows for this check's message and for the other two.
data Edge { position: u32, factor: Symbol, own: RowStart, first: RowStart, second: RowStart }
type RowStart = u8 where it <= 48

const spare_edge = Edge { position: 0, factor: 1, own: 16, first: 32, second: 48 }

pub fn Plan.new(code: Code) -> Plan {
  var checks = List<Check>(), edges = List<Edge>()
  checks.reserve(code.check_count())
  edges.reserve(3 * code.data_size + 3)
  var turns = List.filled(code.data_size, u8(0)), latest = List.filled(code.data_size, i32(-2))
  for index in 0..code.check_count() {
    var check = Check { edge_count: 0, link: 1, is_tangled: false }
    for Term { position, factor } in code.check(index) {
      if position < code.data_size {
        if latest[position] == index - 1 { checks[index - 1].is_tangled = true }
        latest[position] = i32(index)
        turn = turns[position]
        turns[position] += 1
        edges.push(Edge {
          position,
          factor,
          own: 16 + 16 * turn,
          first: 16 + 16 * ((turn + 1) % 3),
          second: 16 + 16 * ((turn + 2) % 3),
        })

        check.edge_count += 1
      } else if position < code.data_size + index {
        check.link = factor
      }
    }

    checks.push(check)
  }

  edges.grow_by(3, spare_edge)
  Plan { checks, edges, most_edges: code.longest_check() }
}

// Returns what `belief.decode` would, or none if that's too close to call. A word that isn't a
// codeword may differ in its near ties.
pub fn Plan.decode(self, code: Code, take board: Board) -> List<Symbol>? {
  var scratch = List.filled(@most_edges, (ones, ones))
  for round in 0..max_rounds {
    if codeword_on(board, code) is some((word, is_clear)) {
      if is_clear { return word }

      // One more round has to settle the near ties the same way.
      _ = @run_round(edit board, edit scratch)
      return if codeword_on(board, code) is some((again, true)) and again == word {
        word
      } else {
        none
      }
    }

    movement = @run_round(edit board, edit scratch)
    if movement < at_rest(@checks.size) { break }
    if round >= trusted_rounds(@checks.size) and not (movement < calm) { return none }
  }

  (word, _) = guess(code, board)
  if code.failed_checks(word) >= many_checks { word } else { none }
}

// Returns the likeliest word if it's a codeword, and whether it's free of near ties.
fn codeword_on(board: Board, code: Code) -> (List<Symbol>, Bool)? {
  if not passes_probe(code, board) { return none }
  (word, is_clear) = guess(code, board)
  if code.is_codeword(word) { (word, is_clear) } else { none }
}

// Returns a bit for the likeliest symbol, and for any that nearly ties with it.
inline fn contenders(belief: Weights) -> u32 {
  lanes.at_least(belief, multiplied(lanes.largest(belief), near_tie))
}

simd fn passes_probe(code: Code, board: Board) -> Bool {
  for index in 0..min(probed_checks, code.check_count()) {
    var sum: Symbol = 0
    for term in code.check(index) {
      sum ^= products[term.factor][likeliest(board.belief(term.position))]
    }

    if sum != 0 { return false }
  }

  true
}

// Returns the likeliest word, and whether it's free of near ties.
simd fn guess(code: Code, board: Board) -> (List<Symbol>, Bool) {
  var word: List<Symbol> = List.filled(code.size(), 0), is_clear = true
  for position, edit symbol in word {
    belief = board.belief(position)
    best = contenders(belief)
    if best.count_ones() == 1 {
      symbol = u8(best.trailing_zeros())
    } else {
      (symbol, is_clear) = (likeliest(belief), false)
    }
  }

  (word, is_clear)
}

// The first check has no parity symbol before its own, which is as if it had a 0.
fn surely_zero() -> Weights {
  var weights = [F32(0); 16]
  weights[0] = 1.0
  weights
}

// Messages add up to 16 here, since that's how the transform leaves them.
inline fn hedged(message: Weights) -> Weights { lanes.larger(message, [16.0 * least_message; 16]) }

// What all but this check say of its term.
inline fn outside(symbols: [DataRows], edge: Edge) -> Weights {
  rows = symbols[edge.position]
  others = multiplied(load<16>(rows, edge.first), load<16>(rows, edge.second))
  of_term(multiplied(load<16>(rows, 0), others), edge.factor)
}

inline fn send(edit symbols: [DataRows], edge: Edge, message: Weights) {
  row = hedged(of_symbol(message, edge.factor))
  edit rows = symbols[edge.position]
  for k in 0..16 { rows[Int(edge.own) + k] = row[k] }
}

// Sends a message to the parity symbol before a check's own, and adds up the squares of its
// changes.
inline fn send_back(edit rows: ParityRows, link: Symbol, message: Weights, edit moved: Weights) {
  row = hedged(of_symbol(message, link))
  change = mul_add(rows.from_next, [F32(-1); 16], row)
  moved = mul_add(change, change, moved)
  rows.from_next = row
}

// Returns the movement.
fn Plan.run_round(self, edit board: Board, edit scratch: [(Weights, Weights)]) -> F32 {
  moved = if @checks.size == board.data.size {
    @run_threes(edit board.data, edit board.parity)
  } else {
    @run_any(edit board.data, edit board.parity, edit scratch)
  }

  moved.sum() / 256.0
}

simd fn Plan.run_any(
  self,
  edit symbols: [DataRows],
  edit parity: [ParityRows],
  edit scratch: [(Weights, Weights)],
) -> Weights {
  require parity.size == @checks.size + 2

  var link = surely_zero(), moved = [F32(0); 16], first_edge = 0
  for index, check in @checks {
    edges = @edges[first_edge..][..check.edge_count]
    first_edge += edges.size
    var of_data = ones
    for i, edge in edges {
      spectrum = normalized(transform(outside(symbols, edge)))
      scratch[i] = (spectrum, of_data)
      of_data = multiplied(of_data, spectrum)
    }

    own = multiplied(parity[index + 1].likelihoods, parity[index + 1].from_next)
    spectra = transforms([of_term(link, check.link), own])
    (of_link, of_own) = (normalized(spectra[0]), normalized(spectra[1]))
    [onward, back] = transforms([multiplied(of_data, of_link), multiplied(of_data, of_own)])
    parity[index + 1].from_own = hedged(onward)
    link = multiplied(parity[index + 1].likelihoods, hedged(onward))
    send_back(edit parity[index], check.link, back, edit moved)

    var later = multiplied(of_link, of_own)
    for i, edge in reverse edges {
      (spectrum, earlier) = scratch[i]
      send(edit symbols, edge, transform(multiplied(earlier, later)))
      later = multiplied(later, spectrum)
    }
  }

  moved
}

// Past this many data symbols, a board doesn't fit in a core's own cache.
const cached_symbols = 2_048
const edges_ahead = 24

// The same, for a code of rate 1/2, whose checks all have three data symbols. Each check has to
// wait for the one before, so meanwhile it gathers what the next one needs.
simd fn Plan.run_threes(self, edit symbols: [DataRows], edit parity: [ParityRows]) -> Weights {
  require parity.size == @checks.size + 2, @edges.size == 3 * @checks.size + 3

  var link = surely_zero(), moved = [F32(0); 16]
  var spectra = spectra_of(gather(symbols, @edges[..3], parity[1]))
  for index, check in @checks {
    if symbols.size > cached_symbols and 3 * index + edges_ahead + 3 <= @edges.size {
      for edge in @edges[3 * index + edges_ahead..][..3] {
        for row in 0..4 { symbols[edge.position].prefetch(16 * row) }
      }
    }

    edges = @edges[3 * index..][..6]
    coming = gather(symbols, edges[3..], parity[index + 2])
    fresh = transforms([of_term(link, check.link), coming[0], coming[1], coming[2], coming[3]])

    // The link is scaled last, so that the chain doesn't wait for a division.
    link_scale = lanes.divided(ones, [fresh[0][0]; 16])
    [a, b, c, of_own] = spectra
    ab = multiplied(a, b)
    of_data = multiplied(ab, c)
    [unscaled, back] = transforms([multiplied(of_data, fresh[0]), multiplied(of_data, of_own)])
    onward = hedged(multiplied(unscaled, link_scale))
    link = multiplied(parity[index + 1].likelihoods, onward)
    for i in 0..4 { spectra[i] = normalized(fresh[i + 1]) }

    of_parity = multiplied(multiplied(fresh[0], link_scale), of_own)
    with_c = multiplied(of_parity, c)
    messages = transforms([multiplied(with_c, b), multiplied(with_c, a), multiplied(of_parity, ab)])
    parity[index + 1].from_own = onward
    send_back(edit parity[index], check.link, back, edit moved)
    for i in 0..3 { send(edit symbols, edges[i], messages[i]) }
    if check.is_tangled {
      spectra = spectra_of(gather(symbols, edges[3..], parity[index + 2]))
    }
  }

  moved
}

// What's known from outside of a check's three data symbols and its own parity symbol.
inline fn gather(symbols: [DataRows], edges: [Edge], own: ParityRows) -> [Weights; 4] {
  [
    outside(symbols, edges[0]),
    outside(symbols, edges[1]),
    outside(symbols, edges[2]),
    multiplied(own.likelihoods, own.from_next),
  ]
}

inline fn spectra_of(rows: [Weights; 4]) -> [Weights; 4] {
  var spectra = transforms(rows)
  for i in 0..4 { spectra[i] = normalized(spectra[i]) }
  spectra
}
