// The outer code: a repeat-accumulate LDPC code over GF(16).
//
// A codeword is its data symbols and then one parity symbol for each check. A check says that a few
// symbols, each times a factor, add up to 0. Each data symbol is in three checks. Each check also
// has its own parity symbol and the one before, so the parity can be worked out in a single pass.
import random
import ./field { Symbol, products }

const checks_per_data_symbol = 3

// A small code can't avoid every short cycle, so the search for a better check has to give up.
const draws_per_term = 20

pub type Factor = Symbol where it != 0
pub data Term { position: u32, factor: Factor }

pub type Code {
  pub readonly data_size: Size,

  // The terms of each check in turn. The last of a check's is its own parity symbol, times 1.
  pub readonly terms: List<Term>,

  // Where each check's terms start, and then where the last one's end.
  starts: List<u32>,
}
  claim @starts.size > 0 and every index in 0..@starts.size - 1 {
    is_check(@terms, @starts[index], @starts[index + 1], @data_size + index)
  }

// Whether these terms end with this parity symbol, and the others are all of earlier symbols.
spec fn is_check(terms: [Term], start: Int, end: Int, own: Int) -> Bool {
  0 <= start < end <= terms.size
    and terms[end - 1].position == own
    and terms[end - 1].factor == 1
    and every at in start..end - 1 { terms[at].position < own }
}

// Whether every check's terms add up to 0.
pub spec fn Code.accepts(self, word: [Symbol]) -> Bool {
  word.size == @data_size + @starts.size - 1 and every index in 0..@starts.size - 1 {
    total_of(@terms[@starts[index]..@starts[index + 1]], word) == 0
  }
}

spec fn total_of(terms: [Term], word: [Symbol]) -> u8 {
  last = terms.last() else return 0
  total_of(terms[..terms.size - 1], word)
    ^ field.product_of(last.factor, word.get(last.position) else 0)
}

proof fn total_reads_only_its_terms(terms: [Term], a: [Symbol], b: [Symbol]) {
  require every term in terms { a.get(term.position) == b.get(term.position) }
  claim total_of(terms, a) == total_of(terms, b)
}

pub fn Code.new(data_size: Size, parity_size: Size, edit rng: random.Rng) -> Code {
  claim result.data_size == data_size and result.check_count() == parity_size

  if parity_size == 0 { return Code { data_size, terms: [], starts: [0] } }

  // Each check has an equal share of the vacancies for data symbols.
  vacancy_count = checks_per_data_symbol * data_size
  var vacancies = List<u32>(), starts: List<u32> = [0]
  for check in 0..parity_size {
    invariant starts[check] == max(vacancies.size + 2 * check - 1, 0)
    invariant every i in 0..check { starts[i] + min(i + 1, 2) <= starts[i + 1] }
    invariant if data_size == 0 and check > 0 { starts[1] == 1 }

    vacancies.grow_to(((check + 1) * vacancy_count).ceil_div(parity_size), u32(check))
    starts.push(u32(vacancies.size + 2 * check + 1))
  }

  var terms = List.filled(starts[parity_size], Term { position: 0, factor: 1 })
  deal_data_symbols(data_size, vacancies, starts[..parity_size], edit terms, edit rng)
  for check in 0..parity_size {
    invariant every i in 0..check { is_check(terms, starts[i], starts[i + 1], data_size + i) }
    invariant every at in Int(starts[check])..terms.size { terms[at].position < max(data_size, 1) }

    (own, end) = (u32(data_size + check), Int(starts[check + 1]))
    if check > 0 {
      terms[end - 2] = Term { position: own - 1, factor: draw_factor(edit rng) }
    }

    terms[end - 1] = Term { position: own, factor: 1 }
  }

  Code { data_size, terms, starts }
}

fn draw_factor(edit rng: random.Rng) -> Factor { u8(rng.between(1, 15)) }

// Fills the checks' vacancies at random, but for drawing again where a check would close a short
// cycle. Errors around such a cycle can hide each other.
fn deal_data_symbols(
  data_size: Size,
  take vacancies: List<u32>,
  take next_terms: List<u32>,
  edit terms: [Term],
  edit rng: random.Rng,
) {
  claim every at in 0..terms.size {
    terms[at].position < data_size or terms[at] == (old terms)[at]
  }

  var links = Links(next_terms.size, vacancies.size)
  for position in 0..data_size {
    var chosen = [0; checks_per_data_symbol]
    for turn in 0..checks_per_data_symbol {
      var best = 0, least_harm = Int.max_value()
      for _ in 0..draws_per_term {
        drawn = rng.below(vacancies.size)
        harm = chosen[..turn].sum(other => links.harm(vacancies[drawn], other))
        if harm < least_harm { (best, least_harm) = (drawn, harm) }
        if harm == 0 { break }
      }

      check = vacancies.swap_remove(best)
      terms[next_terms[check]] = Term { position: u32(position), factor: draw_factor(edit rng) }
      next_terms[check] += 1
      chosen[turn] = check
    }

    links.add(chosen)
  }
}

// The pairs of checks that share a data symbol, as points (lower, higher) on a grid. The grid is
// cut into tiles of 8 by 8, and those that have a point are kept in a hash table.
type Links { spacing: Size, tiles: List<Tile> }

// A bit for each point, row by row. With no points, it's a free slot of the table.
data Tile { row: u32 = 0, column: u32 = 0, points: u64 = 0 }

fn Links.new(check_count: Size, pair_count: Size) -> Links {
  Links { spacing: check_count.isqrt(), tiles: List.filled(2 * pair_count + 1, Tile {}) }
}

// Returns the slot that has this tile, or else the free one where it would go.
inline fn Links.slot(self, row: Size, column: Size) -> Size {
  hash = (u64(row) <<% 32 | u64(column)) *% 0x9e37_79b9_7f4a_7c15
  var slot = Int(hash.mul_high(u64(@tiles.size)))
  loop {
    tile = @tiles[slot]
    if tile.points == 0 or (tile.row == row and tile.column == column) { return slot }
    slot = if slot + 1 < @tiles.size { slot + 1 } else { 0 }
  }
}

fn Links.add(edit self, checks: [Int]) {
  for i, a in checks {
    for b in checks[..i] {
      (low, high) = (min(a, b), max(a, b))
      edit tile = @tiles[@slot(low / 8, high / 8)]
      points = tile.points | (u64(1) << (8 * (low % 8) + high % 8))
      tile = Tile { row: u32(low / 8), column: u32(high / 8), points }
    }
  }
}

// How bad it would be for one more data symbol to join these checks. The parity symbols chain each
// check to the next, so a cycle is short if the two are close, or are close to a pair that's
// joined.
fn Links.harm(self, a: Int, b: Int) -> Int {
  (low, high) = (min(a, b), max(a, b))
  var harm = 100 * max(@spacing + 1 - (high - low), 0)
  for row in max(low - 2, 0) / 8..=(low + 2) / 8 {
    for column in max(high - 2, 0) / 8..=(high + 2) / 8 {
      var points = @tiles[@slot(row, column)].points
      while points != 0 {
        bit = points.trailing_zeros()
        points &= points - 1
        (i, j) = ((8 * row + bit / 8 - low).abs(), (8 * column + bit % 8 - high).abs())
        if i <= 2 and j <= 2 { harm += 5 - i - j }
      }
    }
  }

  harm
}

pub fn Code.check_count(self) -> Size { @starts.size - 1 }
pub fn Code.size(self) -> Size { @data_size + @check_count() }
pub inline fn Code.check(self, index: Size) -> [Term] { @terms[@starts[index]..@starts[index + 1]] }

pub fn Code.longest_check(self) -> Size {
  var longest = 0
  for index in 0..@check_count() { longest = max(longest, @check(index).size) }
  longest
}

pub fn Code.encode(self, take message: List<Symbol>) -> List<Symbol> {
  require message.size == @data_size
  claim @accepts(result) and result[..@data_size] == old message

  // Adding is its own inverse, so the parity symbol is the sum of the check's other terms.
  message.grow_by(@check_count(), 0)
  for index in 0..@check_count() {
    // The earlier checks still hold, since none of them has a later parity symbol.
    invariant every done in 0..index {
      total_of(@terms[@starts[done]..@starts[done + 1]], message) == 0
    }

    spec earlier = message
    check = @check(index)
    message[@data_size + index] = sum_of(check[..check.size - 1], message)
    proof total_reads_only_its_terms(check[..check.size - 1], earlier, message)
    prove field.product_of(1, message[@data_size + index]) == message[@data_size + index]
    prove total_of(check, message) == 0
  }

  message
}

pub fn Code.is_codeword(self, word: [Symbol]) -> Bool {
  require word.size == @size()
  claim result == @accepts(word)

  for index in 0..@check_count() {
    if sum_of(@check(index), word) != 0 { return false }
  }

  true
}

pub fn Code.failed_checks(self, word: [Symbol]) -> Size {
  require word.size == @size()

  var count = 0
  for index in 0..@check_count() { count += Int(sum_of(@check(index), word) != 0) }
  count
}

inline fn sum_of(terms: [Term], word: [Symbol]) -> Symbol {
  claim result == total_of(terms, word)

  var sum: Symbol = 0
  for term in terms {
    sum ^= products[term.factor][word[term.position]]
    proof field.the_table_has_the_products(term.factor, word[term.position])
  }

  sum
}
