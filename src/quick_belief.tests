import random
import ./field { Likelihoods }

fn board_of(code: Code, likelihoods: [Likelihoods]) -> Board {
  var board = Board(code.data_size, code.size())
  for position, each_symbol in likelihoods {
    var row = [F32(0); 16]
    for symbol in 0..16 { row[symbol] = F32(each_symbol[symbol]) }
    board.set_likelihoods(position, row)
  }

  board
}

// A codeword's symbols, of which this share lean to a wrong one.
fn noisy_word(code: Code, wrong_share: F64, edit rng: random.Rng) -> List<Likelihoods> {
  code.encode(List.filled_by(code.data_size, _ => u8(rng.below(16)))).map(symbol => {
    var chances = [0.0; 16]
    for edit chance in chances { chance = 0.005 + 0.02 * rng.float() }
    chances[if rng.chance(wrong_share) { rng.below(16) } else { symbol }] = 0.6 + 0.2 * rng.float()
    chances
  })
}

// Messages add up to 16, so this is about a thousandth of the whole.
fn are_near(a: [F32], b: [F32]) -> Bool {
  for k, weight in a {
    if not ((weight - b[k]).abs() <= 0.016 + 1e-3 * weight) { return false }
  }

  true
}

type Small = Int where 1 <= it <= 40

// Small codes have many checks that share a symbol with the next, or have one twice.
test "the round for checks of three passes the messages that the general one does" (
  size: Small,
  seed: u16,
) {
  var rng = random.new(seed), scratch = List.filled(3, (ones, ones))
  code = Code(size, size, edit rng)
  plan = Plan(code)
  var general = board_of(code, noisy_word(code, 0.2, edit rng))
  for _ in 0..3 {
    var special = copy general
    moved = plan.run_any(edit general.data, edit general.parity, edit scratch)
    expect are_near(plan.run_threes(edit special.data, edit special.parity), moved)
    for i, rows in general.data { expect are_near(special.data[i], rows) }
    for i, rows in general.parity {
      expect are_near(special.parity[i].from_own, rows.from_own)
      expect are_near(special.parity[i].from_next, rows.from_next)
    }
  }
}

test "an answer is the full decoder's" {
  var rng = random.new(1), answers = 0
  for _ in 0..200 {
    size = rng.between(1, 60)
    code = Code(size, if rng.chance(0.5) { size } else { rng.below(120) }, edit rng)
    likelihoods = noisy_word(code, 0.15, edit rng)
    word = Plan(code).decode(code, board_of(code, likelihoods)) else continue
    expect word == belief.decode(code, likelihoods)
    answers += 1
  }

  expect answers > 100
}

test "a hopeless word comes to rest, and a board too large for the cache is decoded" {
  var rng = random.new(1)
  code = Code(2_400, 2_400, edit rng)
  for wrong_share in [0.1, 1.0] {
    board = board_of(code, noisy_word(code, wrong_share, edit rng))
    expect board.data.size > cached_symbols
    expect Plan(code).decode(code, board) is some(word)
      and code.is_codeword(word) == (wrong_share < 1.0)
  }
}

test "a near tie that no check settles gets no answer" {
  var rng = random.new(1), likelihoods = [0.0; 16]
  code = Code(1, 0, edit rng)
  (likelihoods[3], likelihoods[9]) = (0.499, 0.501)
  expect Plan(code).decode(code, board_of(code, [likelihoods])) is none
  (likelihoods[3], likelihoods[9]) = (0.45, 0.55)
  expect Plan(code).decode(code, board_of(code, [likelihoods])) == [9]
}

// A plain version in F64, which sums over the other terms' values in place of a transform.
data Plain { likelihoods: List<Likelihoods>, messages: List<Likelihoods> }

// A symbol's likelihoods times its messages, leaving out that of the term at `skipped`.
fn Plain.belief(self, code: Code, position: Size, skipped: Int?) -> Likelihoods {
  var belief = copy @likelihoods[position]
  for at, term in code.terms {
    if term.position != position or at == skipped { continue }
    for symbol in 0..16 { belief[symbol] *= @messages[at][symbol] }
  }

  total = belief.sum()
  for edit weight in belief { weight /= total }
  belief
}

fn Plain.update(edit self, code: Code, check: [Term], first: Size) {
  outside = List.filled_by(check.size, i => @belief(code, check[i].position, first + i))
  for i, term in check {
    var sums = [0.0; 16]  // How likely the other terms are to add up to each symbol.
    sums[0] = 1.0
    for j, other in check {
      if j == i { continue }
      var next = [0.0; 16]
      for sum in 0..16 {
        for value in 0..16 {
          next[sum ^ field.multiply(other.factor, u8(value))] += sums[sum] * outside[j][value]
        }
      }

      sums = copy next
    }

    for value in 0..16 {
      @messages[first + i][value] = max(sums[field.multiply(term.factor, u8(value))], 1e-6)
    }
  }
}

test "each round's beliefs match a sum over the values that meet each check" {
  (data_size, parity_size) = each((1, 1), (4, 3), (12, 12), (12, 5), (6, 24))
  var rng = random.new(each(1..4))
  code = Code(data_size, parity_size, edit rng)
  plan = Plan(code)
  likelihoods = noisy_word(code, 0.2, edit rng)
  var board = board_of(code, likelihoods), scratch = List.filled(plan.most_edges, (ones, ones))
  var plain = Plain { likelihoods, messages: List.filled(code.terms.size, [1.0; 16]) }
  for _ in 0..2 {
    _ = plan.run_round(edit board, edit scratch)
    var first = 0
    for index in 0..code.check_count() {
      plain.update(code, code.check(index), first)
      first += code.check(index).size
    }

    for position in 0..code.size() {
      (belief, expected) = (board.belief(position), plain.belief(code, position, none))
      for symbol in 0..16 {
        expect F64(belief[symbol] / belief.sum()).is_near(expected[symbol], 1e-4)
      }
    }
  }
}

test "certainties that contradict each other leave every belief a positive number" {
  var rng = random.new(1)
  code = Code(40, each(2, 40, 160), edit rng)
  plan = Plan(code)
  var board = board_of(code, List.filled_by(code.size(), _ => {
    var chances = [weights.least_likelihood; 16]  // The least that a beam leaves.
    chances[rng.below(16)] = 1.0
    chances
  }))

  var scratch = List.filled(plan.most_edges, (ones, ones))
  for _ in 0..max_rounds {
    expect plan.run_round(edit board, edit scratch) >= 0.0
    for position in 0..code.size() {
      expect board.belief(position).all(weight => 1e-30 < weight < 5e3)
    }
  }
}
