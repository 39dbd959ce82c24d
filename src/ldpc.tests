fn Code.checks(self) -> List<List<Term>> {
  List.filled_by(@check_count(), index => copy @check(index))
}

test "a codeword, worked by hand" {
  first = [
    Term { position: 0, factor: 2 },
    Term { position: 1, factor: 1 },
    Term { position: 2, factor: 1 },
  ]
  second = [
    Term { position: 1, factor: 1 },
    Term { position: 2, factor: 2 },
    Term { position: 3, factor: 1 },
  ]
  code = Code { data_size: 2, terms: first[..] + second[..], starts: [0, 3, 6] }

  // 2 * 8 + 5 = 3 + 5 = 6, and 5 + 2 * 6 = 5 + 12 = 9.
  expect code.encode([8, 5]) == [8, 5, 6, 9]
  expect code.is_codeword([8, 5, 6, 9])
  expect not code.is_codeword([8, 5, 6, 8])
}

test "a codeword starts with its message and meets every check" (
  message: List<Symbol>,
  parity_size: u8,
  seed: u16,
) {
  var rng = random.new(seed)
  code = Code(message.size, parity_size, edit rng)
  word = code.encode(message)
  expect word.size == message.size + parity_size
  expect word.first_items(message.size) == message
  expect code.is_codeword(word)
}

test "a change to any one symbol breaks a check" {
  var rng = random.new(1)
  code = Code(100, 100, edit rng)
  var word = code.encode(List.filled_by(100, _ => u8(rng.below(16))))
  for position in 0..200 {
    for change in 1..16 {
      word[position] ^= u8(change)
      expect not code.is_codeword(word)
      word[position] ^= u8(change)
    }
  }
}

test "checks are of even size, and hardly any two symbols meet twice" {
  var rng = random.new(1)
  code = Code(512, 512, edit rng)
  expect code.checks()[1..].all(check => check.size == 5)

  var meetings = Map<(Int, Int), Int>()
  for check in code.checks() {
    for i, a in check {
      for b in check[..i] { meetings.increment((Int(b.position), Int(a.position))) }
    }
  }

  expect meetings.count((_, times) => times > 1) <= 1
}

test "a data symbol's checks are far apart, and no other symbol has two near them" {
  var rng = random.new(1)
  code = Code(512, 512, edit rng)
  var checks_of = List.filled(512, List<Int>())
  for index, check in code.checks() {
    for term in check {
      if term.position < 512 { checks_of[term.position].push(index) }
    }
  }

  // The last symbols to be dealt have to take what's left.
  expect checks_of.all(checks => checks.size == 3)
  expect checks_of[..505].all(checks => checks[1] - checks[0] > 22 and checks[2] - checks[1] > 22)
  for i, mine in checks_of[..505] {
    for theirs in checks_of[..i] {
      expect mine.count(a => theirs.any(b => (a - b).abs() <= 2)) <= 1
    }
  }
}

test "with more checks than data terms, the terms are spread along all of them" {
  var rng = random.new(1)
  code = Code(100, 400, edit rng)
  for four in code.checks().chunks(4) {
    expect four.sum(check => check.count(term => term.position < 100)) == 3
  }
}

// The plain way to draw a code, which format 1 was defined by.
fn plain_checks(data_size: Size, parity_size: Size, edit rng: random.Rng) -> List<List<Term>> {
  var checks = List.filled(parity_size, List<Term>())
  if parity_size == 0 { return checks }

  var vacancies = List.filled_by(3 * data_size, i => i * parity_size / (3 * data_size))
  var pairs = Set<(Int, Int)>()
  for position in 0..data_size {
    var chosen = List<Int>()
    for _ in 0..3 {
      var best = 0, least_harm = Int.max_value()
      for _ in 0..20 {
        drawn = rng.below(vacancies.size)
        harm = chosen.sum(other => plain_harm(pairs, parity_size.isqrt(), vacancies[drawn], other))
        if harm < least_harm { (best, least_harm) = (drawn, harm) }
        if harm == 0 { break }
      }

      check = vacancies.swap_remove(best)
      checks[check].push(Term { position: u32(position), factor: u8(rng.between(1, 15)) })
      chosen.push(check)
    }

    for i, a in chosen {
      for b in chosen[..i] { pairs.add((min(a, b), max(a, b))) }
    }
  }

  for index, edit check in checks {
    own = u32(data_size + index)
    if index > 0 {
      check.push(Term { position: own - 1, factor: u8(rng.between(1, 15)) })
    }

    check.push(Term { position: own, factor: 1 })
  }

  checks
}

fn plain_harm(pairs: Set<(Int, Int)>, spacing: Size, a: Int, b: Int) -> Int {
  var harm = 100 * max(spacing + 1 - (a - b).abs(), 0)
  for i in -2..=2 {
    for j in -2..=2 {
      if pairs.has((min(a, b) + i, max(a, b) + j)) { harm += 5 - i.abs() - j.abs() }
    }
  }

  harm
}

fn expect_plain_code(data_size: Size, parity_size: Size, seed: Int) {
  var rng = random.new(seed), plain_rng = random.new(seed)
  expect Code(data_size, parity_size, edit rng).checks()
    == plain_checks(data_size, parity_size, edit plain_rng)
  expect rng.next() == plain_rng.next()
}

test "a small code is drawn as the plain version draws it" (
  data_size: u8,
  parity_size: u8,
  seed: u16,
) {
  expect_plain_code(data_size, parity_size, seed)
}

test "a code of real size is drawn as the plain version draws it" {
  expect_plain_code(512, each(6, 128, 512, 2048), 1)
}
