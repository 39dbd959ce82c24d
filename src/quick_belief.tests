import random
import ./field { Likelihoods }

fn board_of(code: Code, likelihoods: [Likelihoods]) -> Board {
  var board = Board(code.data_size, code.size())
  for position, each_symbol in likelihoods {
    var row = [F32(0); 16]
    for symbol in 0..16 { row[symbol] = F32(each_symbol[symbol]) }
    board.set_likelihoods(position, row)
  }

  board
}

// A codeword's symbols, of which this share lean to a wrong one.
fn noisy_word(code: Code, wrong_share: F64, edit rng: random.Rng) -> List<Likelihoods> {
  code.encode(List.filled_by(code.data_size, _ => u8(rng.below(16)))).map(symbol => {
    var chances = [0.0; 16]
    for edit chance in chances { chance = 0.005 + 0.02 * rng.float() }
    chances[if rng.chance(wrong_share) { rng.below(16) } else { symbol }] = 0.6 + 0.2 * rng.float()
    chances
  })
}

// Messages add up to 16, so this is about a thousandth of the whole.
fn are_near(a: [F32], b: [F32]) -> Bool {
  for k, weight in a {
    if not ((weight - b[k]).abs() <= 0.016 + 1e-3 * weight) { return false }
  }

  true
}

type Small = Int where 1 <= it <= 40

// Small codes have many checks that share a symbol with the next, or have one twice.
test "the round for checks of three passes the messages that the general one does" (
  size: Small,
  seed: u16,
) {
  var rng = random.new(seed), scratch = List.filled(3, (ones, ones))
  code = Code(size, size, edit rng)
  plan = Plan(code)
  var general = board_of(code, noisy_word(code, 0.2, edit rng))
  for _ in 0..3 {
    var special = copy general
    moved = plan.run_any(edit general.data, edit general.parity, edit scratch)
    expect are_near(plan.run_threes(edit special.data, edit special.parity), moved)
    for i, rows in general.data { expect are_near(special.data[i], rows) }
    for i, rows in general.parity {
      expect are_near(special.parity[i].from_own, rows.from_own)
      expect are_near(special.parity[i].from_next, rows.from_next)
    }
  }
}

test "an answer is the full decoder's" {
  var rng = random.new(1), answers = 0
  for _ in 0..200 {
    size = rng.between(1, 60)
    code = Code(size, if rng.chance(0.5) { size } else { rng.below(120) }, edit rng)
    likelihoods = noisy_word(code, 0.15, edit rng)
    word = Plan(code).decode(code, board_of(code, likelihoods)) else continue
    expect word == belief.decode(code, likelihoods)
    answers += 1
  }

  expect answers > 100
}

test "a hopeless word comes to rest, and a board too large for the cache is decoded" {
  var rng = random.new(1)
  code = Code(2_400, 2_400, edit rng)
  for wrong_share in [0.1, 1.0] {
    board = board_of(code, noisy_word(code, wrong_share, edit rng))
    expect board.data.size > cached_symbols
    expect Plan(code).decode(code, board) is some(word)
      and code.is_codeword(word) == (wrong_share < 1.0)
  }
}

test "a near tie that no check settles gets no answer" {
  var rng = random.new(1), likelihoods = [0.0; 16]
  code = Code(1, 0, edit rng)
  (likelihoods[3], likelihoods[9]) = (0.499, 0.501)
  expect Plan(code).decode(code, board_of(code, [likelihoods])) is none
  (likelihoods[3], likelihoods[9]) = (0.45, 0.55)
  expect Plan(code).decode(code, board_of(code, [likelihoods])) == [9]
}
