// The outer code: a repeat-accumulate LDPC code over GF(16).
//
// A codeword is its data symbols and then one parity symbol for each check. A check says that a few
// symbols, each times a factor, add up to 0. Each data symbol is in three checks. Each check also
// has its own parity symbol and the one before, so the parity can be worked out in a single pass.
import random
import ./field { Symbol, products }

const checks_per_data_symbol = 3

// A small code can't avoid every short cycle, so the search for a better check has to give up.
const draws_per_term = 20

pub type Factor = Symbol where it != 0
pub data Term { position: Size, factor: Factor }

pub type Code {
  pub readonly data_size: Size,

  // The last term of each check is its own parity symbol, times 1.
  pub readonly checks: List<List<Term>>,
}

pub fn Code.new(data_size: Size, parity_size: Size, edit rng: random.Rng) -> Code {
  var checks = List.filled(parity_size, List<Term>())
  if parity_size > 0 { deal_data_symbols(data_size, edit checks, edit rng) }
  for index, edit check in checks {
    own = data_size + index
    if index > 0 {
      check.push(Term { position: own - 1, factor: draw_factor(edit rng) })
    }

    check.push(Term { position: own, factor: 1 })
  }

  Code { data_size, checks }
}

fn draw_factor(edit rng: random.Rng) -> Factor { u8(rng.between(1, 15)) }

// Gives each check an equal share of the data symbols, at random, but for drawing again where a
// check would close a short cycle. Errors around such a cycle can hide each other.
fn deal_data_symbols(data_size: Size, edit checks: [List<Term>], edit rng: random.Rng) {
  term_count = checks_per_data_symbol * data_size
  var vacancies = List.filled_by(term_count, i => i * checks.size / term_count)
  var links = Links { spacing: checks.size.isqrt(), pairs: Set() }
  for position in 0..data_size {
    var chosen = List<Int>()
    for _ in 0..checks_per_data_symbol {
      var best = 0, least_harm = Int.max_value()
      for _ in 0..draws_per_term {
        drawn = rng.below(vacancies.size)
        harm = chosen.sum(other => links.harm(vacancies[drawn], other))
        if harm < least_harm { (best, least_harm) = (drawn, harm) }
        if harm == 0 { break }
      }

      check = vacancies.swap_remove(best)
      checks[check].push(Term { position, factor: draw_factor(edit rng) })
      chosen.push(check)
    }

    links.add(chosen)
  }
}

// The pairs of checks that share a data symbol, with the lower one first.
type Links { spacing: Size, pairs: Set<(Int, Int)> }

fn Links.add(edit self, checks: [Int]) {
  for i, a in checks {
    for b in checks[..i] { @pairs.add((min(a, b), max(a, b))) }
  }
}

// How bad it would be for one more data symbol to join these checks. The parity symbols chain each
// check to the next, so a cycle is short if the two are close, or are close to a pair that's
// joined.
fn Links.harm(self, a: Int, b: Int) -> Int {
  var harm = 100 * max(@spacing + 1 - (a - b).abs(), 0)
  for i in -2..=2 {
    for j in -2..=2 {
      if @pairs.has((min(a, b) + i, max(a, b) + j)) { harm += 5 - i.abs() - j.abs() }
    }
  }

  harm
}

pub fn Code.size(self) -> Size { @data_size + @checks.size }

pub fn Code.encode(self, take message: List<Symbol>) -> List<Symbol> {
  require message.size == @data_size

  // Adding is its own inverse, so the parity symbol is the sum of the check's other terms.
  for check in @checks { message.push(sum_of(check[..check.size - 1], message)) }
  message
}

pub fn Code.is_codeword(self, word: [Symbol]) -> Bool {
  require word.size == @size()

  @checks.all(check => sum_of(check, word) == 0)
}

fn sum_of(terms: [Term], word: [Symbol]) -> Symbol {
  var sum: Symbol = 0
  for term in terms { sum ^= products[term.factor][word[term.position]] }
  sum
}
