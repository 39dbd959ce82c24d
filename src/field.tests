test multiply {
  0, 9   => 0
  1, 9   => 9
  2, 8   => 3
  15, 15 => 10
}

test "the symbols obey a field's laws" {
  for a in 0..16 {
    if a != 0 { expect products[a].count(product => product == 1) == 1 }
    for b in 0..16 {
      expect products[a][b] == products[b][a]
      for c in 0..16 {
        expect products[a][b ^ c] == products[a][b] ^ products[a][c]
        expect products[a][products[b][c]] == products[products[a][b]][c]
      }
    }
  }
}

expect from_bytes([0x1f, 0xa0]) == [1, 15, 10, 0]

test "bytes come back from their symbols" (bytes: List<u8>) {
  expect to_bytes(from_bytes(bytes)) == bytes
}

test "the likeliest symbol is found wherever it is" (symbol: Symbol) {
  var likelihoods = [0.05; 16]
  likelihoods[symbol] = 0.25
  expect likeliest(likelihoods) == symbol
}
