fn one_at_a_time(pore: Pore, strands: [List<Bead>], first: Size, seed: u64) -> List<List<Bead>> {
  List.filled_by(strands.size, i => {
    var rng = random.stream(seed, first + i)
    pore.read(strands[i], edit rng)
  })
}

test "any strands are read as they would be one at a time" (
  pore: Pore,
  strands: List<List<Bead>>,
  first: u32,
  seed: u64,
) {
  expect read(pore, strands, first, seed) == one_at_a_time(pore, strands, first, seed)
}

test "long strands are too, with each fault ruled out, likely or certain" {
  var rng = random.new(1)
  strands = List.filled_by(13, i => beads.watermark(100 + i, edit rng))
  pore = Pore {
    drop: each(0.0, 0.05, 1.0),
    insert: each(0.0, 0.4, 1.0),
    misread: each(0.0, 0.3, 1.0),
  }

  expect read(pore, strands, 3, 7) == one_at_a_time(pore, strands, 3, 7)
}

test "a generator that comes to a 0 is noticed" {
  var generators = Generators(1, 0)
  (generators.a[5], generators.b[5], generators.c[5], generators.d[5]) = (0, 0, 0, 0)
  expect draw_fates(Pore.uniform(0.5), generators, 8) is none
}

test "the seed decides the damage, and no two strands get the same" {
  var rng = random.new(1)
  twins = List.filled(each(2, 8), beads.watermark(48, edit rng))
  pore = Pore.uniform(0.1)
  reads = read(pore, twins, 0, 1)
  expect reads == read(pore, twins, 0, 1)
  expect reads != read(pore, twins, 0, 2)
  expect reads[0] != reads[1]
}

test "the strands that get through have the reads that they would have had" (
  pore: Pore,
  lose: Rate,
  strands: List<List<Bead>>,
  first: u32,
  seed: u64,
) {
  whole = read(pore, strands, first, seed)
  through = List.filled_by(strands.size, i => i).filter(i => not misses(lose, first + i, seed))
  expect read_losing(pore, lose, strands, first, seed) == through.map(i => whole[i])
  expect read_losing(pore, 0.0, strands, first, seed) == whole
  expect read_losing(pore, 1.0, strands, first, seed).is_empty()
}

// Each count is within four standard deviations of its mean.
test "a strand is missed at the rate, whatever becomes of its beads, its neighbor or the next trial" {
  indexes = List.filled_by(10_000, i => i)
  reads = read(Pore { drop: 0.2, insert: 0.0, misread: 0.0 }, List.filled(10_000, [Bead(0)]), 0, 1)
  missed = indexes.filter(i => misses(0.2, i, 1))
  expect 1_840 < missed.size < 2_160
  expect 320 < missed.count(i => reads[i].is_empty()) < 480
  expect 320 < missed.count(i => misses(0.2, i + 1, 1)) < 480
  expect 320 < missed.count(i => misses(0.2, i, 2)) < 480
  expect missed.all(i => misses(0.3, i, 1))
}
