import ./pore { Pore }
import ./strand { Design }
import ./tube { Tube }

const design = Design { strand_bytes: 4, parity: 100, watermark: 1 }
const quiet = Assumptions { pore: Pore.uniform(0.0) }
const poem = "Beads on a string, in a row."  // Seven strands.

fn recover(reads: Tube, assumed: Assumptions) -> Outcome {
  codec = Codec(reads.label.design, reads.label.checksum)
  assemble(reads.label, decode_all(codec, reads.strands, assumed))
}

test "an undamaged tube gives its file back" (file: List<u8>) {
  expect recover(tube.encode(file, design), quiet) == :recovered(file)
}

type Number = Int where 0 <= it < 7

test "reads may come in any order, twice or never" (numbers: List<Number>, has_all: Bool) {
  whole = tube.encode(poem, design)
  present = if has_all { numbers + [6, 2, 4, 0, 1, 5, 3] } else { numbers }
  outcome = recover(Tube { ..whole, strands: present.map(number => whole.strands[number]) }, quiet)

  missing = List.filled_by(7, number => number).filter(number => not present.has(number))
  if missing.is_empty() {
    expect outcome == :recovered(poem)
  } else {
    :beyond_repair(runs) = outcome else panic("a strand is missing")
    expect runs.flat_map(run => List.filled_by(run.last - run.first + 1, i => run.first + i))
      == missing
  }
}

test "ruined, empty and foreign strands are named" {
  var reads = tube.encode(poem, design)
  reads.strands[1].reverse()
  reads.strands[2].clear()
  reads.strands[6] = tube.encode(poem.upper_ascii(), design).strands[6]
  expect recover(reads, quiet)
    == :beyond_repair([Run { first: 1, last: 2 }, Run { first: 6, last: 6 }])
}

test "a wrong strand that passes its own CRC is caught by the file's checksum" {
  var reads = tube.encode(poem, design)
  reads.strands[3] = Codec(design, reads.label.checksum).encode(Piece { number: 3, bytes: "oops" })
  expect recover(reads, quiet) == :wrong_checksum
}

test "a label with the wrong size never gives a file" {
  whole = tube.encode(poem, design)
  for size in 0..poem.size {
    expect recover(Tube { ..whole, label: Label { ..whole.label, size } }, quiet) == :wrong_checksum
  }

  huge = Tube { ..whole, label: Label { ..whole.label, size: 4 << 32 } }
  expect recover(huge, quiet) == :beyond_repair([Run { first: 7, last: (1 << 32) - 1 }])
}
