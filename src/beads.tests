test "symbols are laid over the watermark, worked by hand" {
  expect lay([0], [0, 1, 2, 3, 0]) == [0, 1, 2, 3, 0]
  expect lay([1], [0, 1, 2, 3, 0]) == [1, 1, 2, 3, 0]
  expect lay([8, 15], [0, 1, 2, 3, 0, 1, 1, 1, 1, 1]) == [0, 1, 0, 3, 0, 1, 1, 1, 1, 2]
}

test "a watermark uses the four beads about equally" {
  var rng = random.new(1)
  drawn = watermark(800, edit rng)
  expect drawn.size == 4000
  for kind in 0..kinds { expect 900 < drawn.count(bead => bead == kind) < 1100 }
}

test from_letters {
  "AD" => [0, 3]
  ""   => []
  "AE" => none
  "@A" => none
  "a"  => none
}

test "each bead is the watermark's, with its symbol's mark" (symbols: List<Symbol>, seed: u8) {
  var rng = random.new(seed)
  under = watermark(symbols.size, edit rng)
  expect lay(symbols, under)
    == List.filled_by(under.size, i => under[i] ^ mark(symbols[i / 5], i % 5))
}

test lift {
  [0, 1, 0, 3, 0], [0, 1, 2, 3, 0] => [8]
  [1, 1, 0, 3, 0], [0, 1, 2, 3, 0] => none
  [0, 1, 2, 3], [0, 1, 2, 3, 0]    => none
}
