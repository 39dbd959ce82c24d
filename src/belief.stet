// The outer decoder: belief propagation, one check at a time.
import ./field { Likelihoods, Symbol, products }
import ./ldpc { Code, Term }

const max_rounds = 100

// Nothing is ever taken as certain. That lets a message be divided out again, and absorbs the
// transform's rounding, which can fall below 0. A belief is one likelihood times at most three
// messages, so it stays above 1e-30, which an F32 can hold.
const least_likelihood = 1e-12
const least_message: F32 = 1e-6

// A weight for each symbol.
type Weights = [F32; 16]

// Returns the codeword that the likelihoods point to. If it finds none, it returns its last guess,
// whose data may still be right, so the caller has to judge either by a checksum.
pub fn decode(code: Code, likelihoods: [Likelihoods]) -> List<Symbol> {
  require likelihoods.size == code.size()

  var decoder = Decoder(code, likelihoods), guess = likelihoods.map(field.likeliest)
  for _ in 0..max_rounds {
    if code.is_codeword(guess) { break }
    decoder.run_round(code)
    for position, belief in decoder.beliefs { guess[position] = field.likeliest(belief) }
  }

  guess
}

type Decoder {
  // For each position, its likelihoods times the latest message from each of its checks.
  beliefs: List<Weights>,

  // For each term of each check in turn, what the check's other terms say of its symbol.
  messages: List<Weights>,

  // Scratch space for the terms of one check: each one's transform, and the product of those
  // before it.
  spectra: List<Weights>,
  earlier: List<Weights>,
}

fn Decoder.new(code: Code, likelihoods: [Likelihoods]) -> Decoder {
  var longest = 0
  for index in 0..code.check_count() { longest = max(longest, code.check(index).size) }

  Decoder {
    beliefs: likelihoods.map(first_belief),
    messages: List.filled(code.terms.size, [F32(1); 16]),
    spectra: List.filled(longest, [F32(0); 16]),
    earlier: List.filled(longest, [F32(0); 16]),
  }
}

fn first_belief(likelihoods: Likelihoods) -> Weights {
  var belief = [F32(0); 16]
  for symbol in 0..16 {
    belief[symbol] = F32(max(likelihoods[symbol], least_likelihood))
  }

  belief
}

simd fn Decoder.run_round(edit self, code: Code) {
  var first_message = 0
  for index in 0..code.check_count() {
    check = code.check(index)
    @update(check, first_message)
    first_message += check.size
  }
}

// A term has to equal the sum of the others, so its message is the convolution of their
// distributions. The Walsh-Hadamard transform turns that into a product.
inline fn Decoder.update(edit self, check: [Term], first_message: Size) {
  var product = [F32(1); 16]
  for i, term in check {
    outside = divided(@beliefs[term.position], @messages[first_message + i])
    var of_term = [F32(0); 16]
    for symbol in 0..16 { of_term[products[term.factor][symbol]] = outside[symbol] }

    // A transform's first item is the sum of the weights.
    spectrum = transform(of_term)
    @spectra[i] = divided(spectrum, [spectrum[0]; 16])
    @earlier[i] = product
    product = multiplied(product, @spectra[i])
  }

  var later = [F32(1.0 / 16.0); 16]  // The transform is its own inverse, but for this factor.
  for i, term in reverse check {
    of_term = transform(multiplied(@earlier[i], later))
    later = multiplied(later, @spectra[i])

    var message = [F32(0); 16]
    for symbol in 0..16 { message[symbol] = of_term[products[term.factor][symbol]] }
    for symbol in 0..16 { message[symbol] = max(message[symbol], least_message) }
    edit belief = @beliefs[term.position]
    belief = multiplied(divided(belief, @messages[first_message + i]), message)
    @messages[first_message + i] = message
  }
}

inline fn transform(weights: Weights) -> Weights {
  butterflies(butterflies(butterflies(butterflies(weights, 1), 2), 4), 8)
}

inline fn butterflies(weights: Weights, bit: Symbol) -> Weights {
  var out = [F32(0); 16]
  for k in 0..16 {
    out[k] = weights[k ^ bit] + if k & bit == 0 { weights[k] } else { -weights[k] }
  }

  out
}

inline fn multiplied(a: Weights, b: Weights) -> Weights {
  var out = a
  for k in 0..16 { out[k] *= b[k] }
  out
}

inline fn divided(a: Weights, b: Weights) -> Weights {
  var out = a
  for k in 0..16 { out[k] /= b[k] }
  out
}
