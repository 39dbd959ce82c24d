const clean = Pore.uniform(0.0)

test "each kind of fault, when it's certain" (strand: List<Bead>, seed: u8) {
  var rng = random.new(seed)
  expect clean.read(strand, edit rng) == strand
  expect Pore { ..clean, drop: 1.0 }.read(strand, edit rng) == []

  stuttered = Pore { ..clean, insert: 1.0 }.read(strand, edit rng)
  expect stuttered == List.filled_by(2 * strand.size, i => strand[i / 2])

  misread = Pore { ..clean, misread: 1.0 }.read(strand, edit rng)
  expect misread.size == strand.size
  for i, bead in misread { expect bead != strand[i] }
}

test "faults come at the given rates" {
  var rng = random.new(1)
  strand: List<Bead> = List.filled(100_000, 0)
  seen = Pore { drop: 0.2, insert: 0.1, misread: 0.3 }.read(strand, edit rng)

  // 80,000 beads are read, and a tenth of those twice. Each wrong bead is a tenth of the readings.
  expect 87_500 < seen.size < 88_500
  for wrong in 1..4 { expect 8_500 < seen.count(bead => bead == wrong) < 9_100 }
}

test "a read's expected length takes the rates as they're given" {
  expect Pore { ..clean, drop: 0.1 }.expected_length(240) == 216
  expect Pore { ..clean, drop: 0.11 }.expected_length(240) == 214
  expect clean.expected_length(3_277_200) == 3_277_200
  expect Pore { ..clean, insert: 1.0 }.expected_length(3_277_200) == 6_554_400
  expect Pore.uniform(1.0).expected_length(3_277_200) == 0
}

type StrandSize = Int where 0 <= it <= 3_277_200
type Thousandths = Int where 0 <= it <= 1000

test "the expected length is within half a bead of the exact product" (
  size: StrandSize,
  drop: Thousandths,
  insert: Thousandths,
) {
  pore = Pore { drop: F64(drop) / 1000.0, insert: F64(insert) / 1000.0, misread: 0.5 }
  millionths = size * (1000 - drop) * (1000 + insert)
  expect (1_000_000 * pore.expected_length(size) - millionths).abs() <= 500_000
}
