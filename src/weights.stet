// What belief propagation does with a weight for each of the 16 symbols.
//
// A term of a check has to equal the sum of the others, so its message is the convolution of their
// distributions. The Walsh-Hadamard transform turns that into a product.
import ./field { Symbol, products }
import ./lanes { divided, mul_add, swapped }

pub type Weights = [F32; 16]

pub const ones = [F32(1); 16]

// Nothing is ever taken as certain. That lets a message be divided out again, and absorbs the
// transform's rounding, which can fall below 0. A belief is one likelihood times at most three
// messages, so it stays above 1e-30, which an F32 can hold.
pub const least_likelihood = 1e-12
pub const least_message: F32 = 1e-6

// For each factor, where each lane's weight comes from.
type Shuffles = [[u32; 16]; 16]
const to_term = shuffles().0
const to_symbol = shuffles().1

fn shuffles() -> (Shuffles, Shuffles) {
  var over: Shuffles = [[0; 16]; 16], times: Shuffles = [[0; 16]; 16]
  for factor in 1..16 {
    for symbol in 0..16 {
      over[factor][products[factor][symbol]] = u32(symbol)
      times[factor][symbol] = products[factor][symbol]
    }
  }

  (over, times)
}

inline fn shuffled(weights: Weights, from: [u32; 16]) -> Weights {
  var out = weights
  for k in 0..16 { out[k] = weights[Int(from[k] & 15)] }
  out
}

// Turns a symbol's weights into those of the symbol times a factor, and back.
pub inline fn of_term(weights: Weights, factor: Symbol) -> Weights {
  shuffled(weights, to_term[factor])
}

pub inline fn of_symbol(weights: Weights, factor: Symbol) -> Weights {
  shuffled(weights, to_symbol[factor])
}

pub inline fn transform(weights: Weights) -> Weights { transforms([weights])[0] }

// Each stage waits for the one before, so several transforms are quicker side by side.
pub inline fn transforms<n>(take rows: [Weights; n]) -> [Weights; n] {
  for i in 0..n { rows[i] = butterflies(rows[i], 1) }
  for i in 0..n { rows[i] = butterflies(rows[i], 2) }
  for i in 0..n { rows[i] = butterflies(rows[i], 4) }
  for i in 0..n { rows[i] = butterflies(rows[i], 8) }
  rows
}

inline fn butterflies(weights: Weights, bit: Int) -> Weights {
  var signs = ones
  for k in 0..16 {
    signs[k] = if k & bit == 0 { 1.0 } else { -1.0 }
  }

  mul_add(weights, signs, swapped(weights, bit))
}

// A transform's first item is the sum of the weights, so this is as if they added up to 1.
pub inline fn normalized(spectrum: Weights) -> Weights { divided(spectrum, [spectrum[0]; 16]) }

// Of symbols that are equally likely, returns the lowest.
pub inline fn likeliest(belief: Weights) -> Symbol {
  u8(lanes.at_least(belief, lanes.largest(belief)).trailing_zeros())
}
