test "a codeword, worked by hand" {
  first = [
    Term { position: 0, factor: 2 },
    Term { position: 1, factor: 1 },
    Term { position: 2, factor: 1 },
  ]
  second = [
    Term { position: 1, factor: 1 },
    Term { position: 2, factor: 2 },
    Term { position: 3, factor: 1 },
  ]
  code = Code { data_size: 2, checks: [first, second] }

  // 2 * 8 + 5 = 3 + 5 = 6, and 5 + 2 * 6 = 5 + 12 = 9.
  expect code.encode([8, 5]) == [8, 5, 6, 9]
  expect code.is_codeword([8, 5, 6, 9])
  expect not code.is_codeword([8, 5, 6, 8])
}

test "a codeword starts with its message and meets every check" (
  message: List<Symbol>,
  parity_size: u8,
  seed: u16,
) {
  var rng = random.new(seed)
  code = Code(message.size, parity_size, edit rng)
  word = code.encode(message)
  expect word.size == message.size + parity_size
  expect word.first_items(message.size) == message
  expect code.is_codeword(word)
}

test "a change to any one symbol breaks a check" {
  var rng = random.new(1)
  code = Code(100, 100, edit rng)
  var word = code.encode(List.filled_by(100, _ => u8(rng.below(16))))
  for position in 0..200 {
    for change in 1..16 {
      word[position] ^= u8(change)
      expect not code.is_codeword(word)
      word[position] ^= u8(change)
    }
  }
}

test "checks are of even size, and hardly any two symbols meet twice" {
  var rng = random.new(1)
  code = Code(512, 512, edit rng)
  expect code.checks[1..].all(check => check.size == 5)

  var meetings = Map<(Int, Int), Int>()
  for check in code.checks {
    for i, a in check {
      for b in check[..i] { meetings.increment((b.position, a.position)) }
    }
  }

  expect meetings.count((_, times) => times > 1) <= 1
}

test "a data symbol's checks are far apart, and no other symbol has two near them" {
  var rng = random.new(1)
  code = Code(512, 512, edit rng)
  var checks_of = List.filled(512, List<Int>())
  for index, check in code.checks {
    for term in check {
      if term.position < 512 { checks_of[term.position].push(index) }
    }
  }

  // The last symbols to be dealt have to take what's left.
  expect checks_of.all(checks => checks.size == 3)
  expect checks_of[..505].all(checks => checks[1] - checks[0] > 22 and checks[2] - checks[1] > 22)
  for i, mine in checks_of[..505] {
    for theirs in checks_of[..i] {
      expect mine.count(a => theirs.any(b => (a - b).abs() <= 2)) <= 1
    }
  }
}

test "with more checks than data terms, the terms are spread along all of them" {
  var rng = random.new(1)
  code = Code(100, 400, edit rng)
  for four in code.checks.chunks(4) {
    expect four.sum(check => check.count(term => term.position < 100)) == 3
  }
}
