// The outer decoder: belief propagation, one check at a time.
//
// Near the code's limit it can wander for many rounds, and then its last bits decide whether a
// strand is lost. So to keep experiments repeatable, keep the order of its arithmetic.
import ./field { Likelihoods, Symbol, products }
import ./lanes { divided, multiplied }
import ./ldpc { Code, Term }
import ./weights {
  Weights, least_likelihood, least_message, likeliest, normalized, of_symbol, of_term, ones,
  transform, transforms,
}

pub const max_rounds = 100

// The transform is its own inverse, but for this factor.
const sixteenths = [F32(1.0 / 16.0); 16]

inline fn hedged(message: Weights) -> Weights { lanes.larger(message, [least_message; 16]) }

// Returns the codeword that the likelihoods point to. If it finds none, it returns its last guess,
// whose data may still be right, so the caller has to judge either by a checksum.
pub fn decode(code: Code, likelihoods: [Likelihoods]) -> List<Symbol> {
  require likelihoods.size == code.size()
  claim every word: List<Symbol> {
    if code.accepts(word) and are_likeliest(word, likelihoods) { result == word }
  }

  guess = likelihoods.map(each => field.likeliest(each))
  if code.is_codeword(guess) { return guess }

  var decoder = Decoder(code, likelihoods)
  for _ in 0..max_rounds {
    decoder.run_round(code)
    if decoder.has_codeword(code) { break }
  }

  decoder.guess()
}

// Whether each of these symbols is likelier than any other at its position.
pub spec fn are_likeliest(word: [Symbol], likelihoods: [Likelihoods]) -> Bool {
  word.size == likelihoods.size
    and every i, symbol in word { field.stands_out(symbol, likelihoods[i]) }
}

type Decoder {
  // For each position, its likelihoods times the latest message from each of its checks.
  beliefs: List<Weights>,

  // For each of the code's terms, what its check's other terms say of its symbol.
  messages: List<Weights>,

  // Scratch space for the terms of one check: each one's transform, and the product of those
  // before it.
  spectra: List<(Weights, Weights)>,
}

fn Decoder.new(code: Code, likelihoods: [Likelihoods]) -> Decoder {
  Decoder {
    beliefs: likelihoods.map(first_belief),
    messages: List.filled(code.terms.size, ones),
    spectra: List.filled(code.longest_check(), (ones, ones)),
  }
}

fn first_belief(likelihoods: Likelihoods) -> Weights {
  var belief = [F32(0); 16]
  for symbol in 0..16 {
    belief[symbol] = F32(max(likelihoods[symbol], least_likelihood))
  }

  belief
}

simd fn Decoder.guess(self) -> List<Symbol> { @beliefs.map(belief => likeliest(belief)) }

// In most rounds, one of the first few checks fails.
simd fn Decoder.has_codeword(self, code: Code) -> Bool {
  for index in 0..code.check_count() {
    var sum: Symbol = 0
    for term in code.check(index) {
      sum ^= products[term.factor][likeliest(@beliefs[term.position])]
    }

    if sum != 0 { return false }
  }

  true
}

simd fn Decoder.run_round(edit self, code: Code) {
  var first_message = 0
  for index in 0..code.check_count() {
    check = code.check(index)

    // A symbol that's in a check twice has its two terms together.
    if check.size == 5
        and check[0].position < check[1].position < check[2].position < check[3].position {
      @update_five(check, first_message)
    } else {
      @update(check, first_message)
    }

    first_message += check.size
  }
}

inline fn Decoder.update(edit self, check: [Term], first_message: Size) {
  edit messages = @messages[first_message..][..check.size]
  edit spectra = @spectra[..check.size]
  var product = ones
  for i, term in check {
    outside = divided(@beliefs[term.position], messages[i])
    spectrum = normalized(transform(of_term(outside, term.factor)))
    spectra[i] = (spectrum, product)
    product = multiplied(product, spectrum)
  }

  var later = sixteenths
  for i, term in reverse check {
    (spectrum, earlier) = spectra[i]
    message = hedged(of_symbol(transform(multiplied(earlier, later)), term.factor))
    later = multiplied(later, spectrum)
    edit belief = @beliefs[term.position]
    belief = multiplied(divided(belief, messages[i]), message)
    messages[i] = message
  }
}

// The same in registers, for five different symbols, which is what a code of rate 1/2 has.
inline fn Decoder.update_five(edit self, check: [Term], first_message: Size) {
  require check.size == 5

  edit messages = @messages[first_message..][..5]
  var outside = [ones; 5], spectra = [ones; 5]
  for i in 0..5 {
    outside[i] = divided(@beliefs[check[i].position], messages[i])
    spectra[i] = of_term(outside[i], check[i].factor)
  }

  spectra = transforms(spectra)
  for i in 0..5 { spectra[i] = normalized(spectra[i]) }

  var others = [ones; 5], later = sixteenths
  others[1] = spectra[0]
  for i in 2..5 { others[i] = multiplied(others[i - 1], spectra[i - 1]) }
  for i in reverse 0..5 {
    others[i] = multiplied(others[i], later)
    later = multiplied(later, spectra[i])
  }

  others = transforms(others)
  for i in reverse 0..5 {
    message = hedged(of_symbol(others[i], check[i].factor))
    @beliefs[check[i].position] = multiplied(outside[i], message)
    messages[i] = message
  }
}
