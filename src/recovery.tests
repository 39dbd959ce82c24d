import random
import ./pore { Pore }
import ./strand { Design }
import ./tube { Tube }

const design = Design { strand_bytes: 4, parity: 100, watermark: 1 }
const quiet = Assumptions { pore: Pore.uniform(0.0) }
const poem = "Beads on a string, in a row."  // Seven strands.

fn recover(reads: Tube, assumed: Assumptions) -> Outcome {
  codec = Codec(reads.label.design, reads.label.checksum)
  restore(reads.label, decode_all(codec, reads.strands, assumed).pieces).outcome
}

test "an undamaged tube gives its file back" (file: List<u8>) {
  expect recover(tube.encode(file, design), quiet) == :recovered(file)
}

type Number = Int where 0 <= it < 7

test "reads may come in any order, twice or never" (numbers: List<Number>, has_all: Bool) {
  whole = tube.encode(poem, design)
  present = if has_all { numbers + [6, 2, 4, 0, 1, 5, 3] } else { numbers }
  outcome = recover(Tube { ..whole, strands: present.map(number => whole.strands[number]) }, quiet)

  missing = List.filled_by(7, number => number).filter(number => not present.has(number))
  if missing.is_empty() {
    expect outcome == :recovered(poem)
  } else {
    :beyond_repair(runs) = outcome else panic("a strand is missing")
    expect numbers_in(runs) == missing
  }
}

test "ruined, empty and foreign strands are named" {
  var reads = tube.encode(poem, design)
  reads.strands[1].reverse()
  reads.strands[2].clear()
  reads.strands[6] = tube.encode(poem.upper_ascii(), design).strands[6]
  expect recover(reads, quiet)
    == :beyond_repair([Run { first: 1, last: 2 }, Run { first: 6, last: 6 }])
}

test "a wrong strand that passes its own CRC is caught by the file's checksum" {
  var reads = tube.encode(poem, design)
  reads.strands[3] = Codec(design, reads.label.checksum).encode(Piece { number: 3, bytes: "oops" })
  expect recover(reads, quiet) == :wrong_checksum
}

test "a label with the wrong size never gives a file" {
  whole = tube.encode(poem, design)
  for size in 0..poem.size {
    expect recover(Tube { ..whole, label: Label { ..whole.label, size } }, quiet) == :wrong_checksum
  }

  huge = Tube { ..whole, label: Label { ..whole.label, size: 4 << 32 } }
  expect recover(huge, quiet) == :beyond_repair([Run { first: 7, last: (1 << 32) - 1 }])
}

// A file of this many strands, the last of them padded, and the pieces of all its members.
fn spared(strand_count: Size, spares: Int) -> (List<u8>, Label, List<Piece>) {
  var rng = random.new(strand_count)
  file = rng.bytes(max(4 * strand_count - 1, 0))
  label = Label.of(file, Design { ..design, spares })
  (file, label, List.filled_by(strand_count, i => label.piece(file, i)) + label.spares(file))
}

fn numbers_in(runs: [Run]) -> List<Int> {
  runs.flat_map(run => List.filled_by(run.last - run.first + 1, i => run.first + i))
}

// A strand is named if it's missing, and its group is missing more members than it has spares. This
// works that out without `Groups`. Returns the strands to name, and how many are rebuilt.
fn plain_verdict(strand_count: Size, percent: Int, missing: [Int]) -> (List<Int>, Int) {
  group_count = (strand_count + 127) / 128
  own = missing.filter(number => number < strand_count)
  named = own.filter(strand => {
    largest = List.filled_by(strand_count, i => i).count(i => i % group_count == 0)
    missing_members = own.count(i => i % group_count == strand % group_count) + missing.count(
      n => n >= strand_count and (n - strand_count) % group_count == strand % group_count
    )
    missing_members > (largest * percent + 99) / 100
  })

  (named.sorted(), own.size - named.size)
}

fn expect_plain_verdict(file: [u8], label: Label, pieces: [Piece], missing: [Int]) {
  (named, rebuilt) = plain_verdict(label.strand_count(), label.design.spares, missing)
  Restored { outcome, rebuilt: count } =
    restore(label, pieces.filter(piece => not missing.has(piece.number)))
  expect count == rebuilt
  if named.is_empty() {
    expect outcome == :recovered(file)
  } else {
    expect outcome is :beyond_repair(runs) and numbers_in(runs) == named
  }
}

test "every way to lose members of a small group" {
  (file, label, pieces) = spared(each(0, 1, 2, 5), each(0, 1, 50, 100))
  for chosen in 0..1 << pieces.size {
    missing = List.filled_by(pieces.size, i => i).filter(i => (chosen >> i) & 1 == 1)
    expect_plain_verdict(file, label, pieces, missing)
  }
}

type StrandCount = Int where 0 <= it <= 400

// About as many are lost as there are spares, so that groups fall on both sides of their limit.
test "groups are rebuilt or named by the rule, with pieces in any order and repeated" (
  strand_count: StrandCount,
  percent: groups.Percent,
  seed: u64,
) {
  (file, label, pieces) = spared(strand_count, percent)
  var rng = random.new(seed)
  count = max(pieces.size - strand_count + rng.between(-3, 2), 0)
  missing = rng.sample(pieces, count).map(piece => Int(piece.number))
  var mixed = pieces + rng.sample(pieces, 20)
  rng.shuffle(edit mixed)
  expect_plain_verdict(file, label, mixed, missing)
}

test "the largest group comes back from its spares alone, but not from one fewer" {
  (file, label, pieces) = spared(128, 100)
  expect restore(label, pieces[128..]) == Restored { outcome: :recovered(file), rebuilt: 128 }
  expect restore(label, pieces[129..] + pieces[129..])
    == Restored { outcome: :beyond_repair([Run { first: 0, last: 127 }]), rebuilt: 0 }
}

test "a spare that the label doesn't count is no member of a group" {
  (_, _, pieces) = spared(10, 100)
  (_, label, _) = spared(10, each(0, 10))
  expect restore(label, pieces[2..])
    == Restored { outcome: :beyond_repair([Run { first: 0, last: 1 }]), rebuilt: 0 }
}

test "a wrong spare never gives a wrong file, and does no harm unless it's needed" {
  var (file, label, pieces) = spared(10, 20)
  pieces[11].bytes[0] ^= 1
  expect restore(label, pieces[1..]) == Restored { outcome: :recovered(file), rebuilt: 1 }
  expect restore(label, pieces[2..]) == Restored { outcome: :wrong_checksum, rebuilt: 2 }
}

test "a label that promises millions of groups costs nothing" {
  label = Label { size: 4 << 31, checksum: [0; 32], design: Design { ..design, spares: 100 } }
  pieces = [0, 1 << 31, (1 << 32) - 1].map(number => Piece { number: u32(number), bytes: "abcd" })
  expect restore(label, pieces)
    == Restored { outcome: :beyond_repair([Run { first: 1, last: (1 << 31) - 1 }]), rebuilt: 0 }
}
