// The outer code's symbols, which are the 16 elements of the field GF(16). A symbol's bits are the
// coefficients of a polynomial, so adding is `^`, and multiplying is modulo x^4 + x + 1.

pub type Symbol = u8 where it < 16

// How likely each of the 16 symbols is. They add up to 1.
pub type Likelihoods = [F64; 16]

pub fn multiply(a: Symbol, b: Symbol) -> Symbol {
  claim result == product_of(a, b)

  var product = u8(0), shifted: u8 = a
  for bit in 0..4 {
    if (b >> bit) & 1 == 1 { product ^= shifted }
    shifted = if shifted < 8 { shifted << 1 } else { (shifted << 1) ^ 0b1_0011 }
  }

  product
}

// The product of two polynomials, less whichever multiple of x^4 + x + 1 brings it below x^4.
pub spec fn product_of(a: Symbol, b: Symbol) -> u8 {
  whole = term_of(a, b, 0) ^ term_of(a, b, 1) ^ term_of(a, b, 2) ^ term_of(a, b, 3)
  reduced(reduced(reduced(whole, 2), 1), 0)
}

spec fn term_of(a: Symbol, b: Symbol, power: u8) -> u8 {
  if (b >> power) & 1 == 1 { a <<% power } else { 0 }
}

spec fn reduced(whole: u8, power: u8) -> u8 {
  if (whole >> (4 + power)) & 1 == 1 { whole ^ (u8(0b1_0011) <<% power) } else { whole }
}

pub proof fn the_table_has_the_products(a: Symbol, b: Symbol) {
  claim products[a][b] == product_of(a, b)
}

// So a change to one symbol always changes its term of a check.
pub proof fn a_factor_keeps_symbols_apart(factor: Symbol, a: Symbol, b: Symbol) {
  claim if factor != 0 and product_of(factor, a) == product_of(factor, b) { a == b }
}

// `products[a][b]` is a times b.
pub const products = multiplication_table()

fn multiplication_table() -> [[Symbol; 16]; 16] {
  var rows: [[Symbol; 16]; 16] = [[0; 16]; 16]
  for a in 0..16 {
    for b in 0..16 { rows[a][b] = multiply(u8(a), u8(b)) }
  }

  rows
}

// A byte is two symbols, with the high half first.
pub spec fn byte_at(symbols: [Symbol], index: Int) -> Int {
  16 * (symbols.get(2 * index) else 0) + (symbols.get(2 * index + 1) else 0)
}

pub fn from_bytes(bytes: [u8]) -> List<Symbol> {
  claim result.size == 2 * bytes.size and every i, byte in bytes { byte_at(result, i) == byte }

  List.filled_by(2 * bytes.size, i => if i % 2 == 0 {
    bytes[i / 2] >> 4
  } else {
    bytes[i / 2] & 15
  })
}

pub fn to_bytes(symbols: [Symbol]) -> List<u8> {
  require symbols.size % 2 == 0
  claim 2 * result.size == symbols.size and every i, byte in result { byte_at(symbols, i) == byte }

  List.filled_by(symbols.size / 2, i => (symbols[2 * i] << 4) | symbols[2 * i + 1])
}

pub spec fn stands_out(symbol: Symbol, likelihoods: Likelihoods) -> Bool {
  (every other in 0..16 { other == symbol or likelihoods[symbol] > likelihoods[other] })
}

pub proof fn likeliest_finds(symbol: Symbol, likelihoods: Likelihoods) {
  about stands_out
  claim if stands_out(symbol, likelihoods) { likeliest(likelihoods) == symbol }
}

// Of symbols that are equally likely, returns the lowest.
pub fn likeliest<Weight: Ordered>(weights: [Weight; 16]) -> Symbol {
  var best: Symbol = 0
  for symbol in 1..16 {
    if weights[symbol] > weights[best] { best = u8(symbol) }
  }

  best
}
