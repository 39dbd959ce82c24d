import random

const unknown = [1.0 / 16.0; 16]

fn leaning_to(symbol: Symbol, confidence: F64) -> Likelihoods {
  var likelihoods = [(1.0 - confidence) / 15.0; 16]
  likelihoods[symbol] = confidence
  likelihoods
}

fn random_codeword(code: Code, edit rng: random.Rng) -> List<Symbol> {
  code.encode(List.filled_by(code.data_size, _ => u8(rng.below(16))))
}

test "a check's messages match a sum over every word that meets it" (seed: u16) {
  var rng = random.new(seed)
  code = Code(3, 9, edit rng)
  check = code.check(4)
  expect check.size == 3
  var likelihoods = List.filled(12, unknown)
  for edit each in likelihoods {
    for edit chance in each { chance = 0.01 + rng.float() }
  }

  var expected = [[0.0; 16]; 3]
  for packed in 0..16 * 16 * 16 {
    values = [packed % 16, packed / 16 % 16, packed / 256]
    var sum = u8(0), weight = 1.0
    for i, term in check {
      sum ^= field.multiply(term.factor, u8(values[i]))
      weight *= likelihoods[term.position][values[i]]
    }

    if sum != 0 { continue }
    for i in 0..3 { expected[i][values[i]] += weight }
  }

  var decoder = Decoder(code, likelihoods)
  decoder.update(check, 0)
  for i, term in check {
    belief = decoder.beliefs[term.position]
    for symbol in 0..16 {
      expect F64(belief[symbol] / belief.sum())
        .is_near(expected[i][symbol] / expected[i].sum(), 1e-5)
    }
  }
}

test "a fifth of the symbols can be wrong" {
  var rng = random.new(each(0..5))
  code = Code(512, 512, edit rng)
  word = random_codeword(code, edit rng)
  var seen = copy word
  for position in rng.sample(List.filled_by(1024, i => i), 205) {
    seen[position] ^= u8(rng.between(1, 15))
  }

  expect decode(code, seen.map(symbol => leaning_to(symbol, 0.8))) == word
}

test "a third of the symbols can be unknown, with the rest certain" {
  var rng = random.new(each(0..5))
  code = Code(512, 512, edit rng)
  word = random_codeword(code, edit rng)
  likelihoods = word.map(symbol => if rng.chance(0.33) { unknown } else { leaning_to(symbol, 1.0) })
  expect decode(code, likelihoods) == word
}

test "certainties that contradict each other leave every belief a positive number" {
  var rng = random.new(1)
  code = Code(40, 40, edit rng)
  var decoder = Decoder(code, List.filled_by(80, _ => leaning_to(u8(rng.below(16)), 1.0)))
  for _ in 0..max_rounds { decoder.run_round(code) }
  expect decoder.beliefs.all(belief => belief.all(weight => 1e-31 < weight < 1.1))
}

test "with no parity, each symbol is taken as it looks" {
  var rng = random.new(1)
  expect decode(Code(2, 0, edit rng), [leaning_to(7, 0.2), leaning_to(3, 0.9)]) == [7, 3]
}

// The plain version, a weight at a time. It has the same arithmetic in the same order.
data Plain { beliefs: List<Weights>, messages: List<Weights> }

fn plain_transform(take row: Weights) -> Weights {
  for bit in [1, 2, 4, 8] {
    for k in 0..16 {
      if k & bit == 0 {
        (row[k], row[k + bit]) = (row[k] + row[k + bit], row[k] - row[k + bit])
      }
    }
  }

  row
}

fn Plain.update(edit self, check: [Term], first: Size) {
  var spectra = List<Weights>(), earlier: List<Weights> = [[1.0; 16]]
  for i, term in check {
    var row = [F32(0); 16], product = copy earlier[i]
    for k in 0..16 {
      row[field.multiply(term.factor, u8(k))] = @beliefs[term.position][k] / @messages[first + i][k]
    }

    row = plain_transform(row)
    for k in reverse 0..16 { row[k] /= row[0] }
    for k in 0..16 { product[k] *= row[k] }
    spectra.push(row)
    earlier.push(product)
  }

  var later = [F32(1.0 / 16.0); 16]
  for i, term in reverse check {
    for k in 0..16 { earlier[i][k] *= later[k] }
    for k in 0..16 { later[k] *= spectra[i][k] }
    row = plain_transform(earlier[i])
    for k in 0..16 {
      message = max(row[field.multiply(term.factor, u8(k))], 1e-6)
      @beliefs[term.position][k] = @beliefs[term.position][k] / @messages[first + i][k] * message
      @messages[first + i][k] = message
    }
  }
}

fn expect_plain_rounds(data_size: Size, parity_size: Size, seed: Int) {
  var rng = random.new(seed)
  code = Code(data_size, parity_size, edit rng)
  likelihoods = random_codeword(code, edit rng).map(symbol => {
    leaning_to(if rng.chance(0.2) { u8(rng.below(16)) } else { symbol }, rng.float())
  })

  var decoder = Decoder(code, likelihoods)
  var plain = Plain { beliefs: decoder.beliefs, messages: decoder.messages }
  for _ in 0..4 {
    decoder.run_round(code)
    var first = 0
    for index in 0..code.check_count() {
      plain.update(code.check(index), first)
      first += code.check(index).size
    }

    expect decoder.beliefs == plain.beliefs
    expect decoder.guess() == plain.beliefs.map(field.likeliest)
    expect decoder.has_codeword(code) == code.is_codeword(decoder.guess())
  }
}

type Small = Int where 1 <= it <= 24

test "each round matches the plain version to the bit" (
  data_size: Small,
  parity_size: Small?,
  seed: u16,
) {
  expect_plain_rounds(data_size, parity_size else data_size, seed)
}

test "so does a first check of five terms whose last two data symbols are the same" {
  expect_plain_rounds(4, 3, 7)
}
