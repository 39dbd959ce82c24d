fn one_at_a_time(pore: Pore, strands: [List<Bead>], first: Size, seed: u64) -> List<List<Bead>> {
  List.filled_by(strands.size, i => {
    var rng = random.stream(seed, first + i)
    pore.read(strands[i], edit rng)
  })
}

test "any strands are read as they would be one at a time" (
  pore: Pore,
  strands: List<List<Bead>>,
  first: u32,
  seed: u64,
) {
  expect read(pore, strands, first, seed) == one_at_a_time(pore, strands, first, seed)
}

test "long strands are too, with each fault ruled out, likely or certain" {
  var rng = random.new(1)
  strands = List.filled_by(13, i => beads.watermark(100 + i, edit rng))
  pore = Pore {
    drop: each(0.0, 0.05, 1.0),
    insert: each(0.0, 0.4, 1.0),
    misread: each(0.0, 0.3, 1.0),
  }

  expect read(pore, strands, 3, 7) == one_at_a_time(pore, strands, 3, 7)
}

test "a generator that comes to a 0 is noticed" {
  var generators = Generators(1, 0)
  (generators.a[5], generators.b[5], generators.c[5], generators.d[5]) = (0, 0, 0, 0)
  expect draw_fates(Pore.uniform(0.5), generators, 8) is none
}

test "the seed decides the damage, and no two strands get the same" {
  var rng = random.new(1)
  twins = List.filled(each(2, 8), beads.watermark(48, edit rng))
  pore = Pore.uniform(0.1)
  reads = read(pore, twins, 0, 1)
  expect reads == read(pore, twins, 0, 1)
  expect reads != read(pore, twins, 0, 2)
  expect reads[0] != reads[1]
}
