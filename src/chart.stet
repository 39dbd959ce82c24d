// Measures how often a file survives each level of noise, and lays the results out.
import parallel
import ./beads { Bead }
import ./pore { Pore, Rate }
import ./pores
import ./recovery
import ./strand { Assumptions, Codec, Piece }
import ./tube { Label, Tube }

const bar_width = 40
const noise_places = 12
const eighths: [Str] = ["", "▏", "▎", "▍", "▌", "▋", "▊", "▉"]

pub type Count = Int where it >= 1, "has to be at least 1"

pub data Tally { recovered: Size, tried: Count } where recovered <= tried
pub data Point { noise: Rate, pore: Pore, strands: Tally, files: Tally }

// The noise after `step` of `steps` equal steps. It's rounded so that 0.03 comes out as 0.03.
pub fn noise_at(from: Rate, to: Rate, step: Int, steps: Count) -> Rate {
  require 0 <= step <= steps

  done = F64(step) / F64(steps)
  (from * (1.0 - done) + to * done).round_to(noise_places)
}

// Each trial is what `damage` and `recover` would do, with seeds that count up from the one given.
// Returns the tallies of strands and of whole files.
pub fn measure(
  written: Tube,
  assumed: Assumptions,
  lose: Rate,
  trials: Count,
  seed: u64,
) -> (Tally, Tally) {
  require not written.strands.is_empty(), written.strands.size == written.label.strand_count()

  codec = Codec(written.label.design, written.label.checksum)
  (strands, files) = parallel.fold(
    trials,
    min(trials, 256),
    (0, 0),
    (edit sum, trial) => {
      (strands, files) = run_trial(written, codec, assumed, lose, seed +% u64(trial))
      sum = (sum.0 + strands, sum.1 + files)
    },
    (edit sum, take part) => { sum = (sum.0 + part.0, sum.1 + part.1) },
  )

  (
    Tally { recovered: strands, tried: trials * written.strands.size },
    Tally { recovered: files, tried: trials },
  )
}

// Returns how many strands came back, and how many files.
fn run_trial(
  written: Tube,
  codec: Codec,
  assumed: Assumptions,
  lose: Rate,
  seed: u64,
) -> (Int, Int) {
  proved require written.strands.size == written.label.strand_count()

  // A strand counts exactly when one of the reads gives it to the decoder that `recover` uses.
  claim result.0 == range_list(0, written.strands.size)
    .count(number => comes_back(number, written, codec, assumed, lose, seed))
  claim if result.1 != 0 { result == (written.strands.size, 1) }

  groups = parallel.filled_by(
    group_count(written),
    group => decode_group(written, group, codec, assumed, lose, seed),
  )
  pieces = groups.flatten()
  prove every number: Int {
    recovery.has_piece(pieces, number) == any group in groups { recovery.has_piece(group, number) }
  }

  proof count_same(
    range_list(0, written.strands.size),
    number => recovery.has_piece(pieces, number),
    number => comes_back(number, written, codec, assumed, lose, seed),
  )
  tally(written.label, pieces)
}

spec fn comes_back(
  number: Int,
  written: Tube,
  codec: Codec,
  assumed: Assumptions,
  lose: Rate,
  seed: u64,
) -> Bool {
  any group in 0..group_count(written) {
    recovery.has_read_of(
      number,
      read_group(written, group, assumed.pore, lose, seed),
      codec,
      assumed,
    )
  }
}

fn group_count(written: Tube) -> Size { written.strands.size.ceil_div(pores.count) }

fn read_group(written: Tube, group: Size, pore: Pore, lose: Rate, seed: u64) -> List<List<Bead>> {
  first = group * pores.count
  pores.read_losing(pore, lose, written.strands[first..].first_items(pores.count), first, seed)
}

fn decode_group(
  written: Tube,
  group: Size,
  codec: Codec,
  assumed: Assumptions,
  lose: Rate,
  seed: u64,
) -> List<Piece> {
  claim every number: Int {
    recovery.has_piece(result, number) == recovery.has_read_of(
      number,
      read_group(written, group, assumed.pore, lose, seed),
      codec,
      assumed,
    )
  }

  reads = read_group(written, group, assumed.pore, lose, seed)
  parallel.map(reads, read => codec.decode(read, assumed)).filter_map(piece => piece)
}

fn tally(label: Label, take pieces: List<Piece>) -> (Int, Int) {
  claim result.0
    == range_list(0, label.strand_count()).count(number => recovery.has_piece(old pieces, number))
  claim result.1 == Int(recovery.assemble(label, old pieces) is :recovered(_))
  claim if result.1 != 0 { result == (label.strand_count(), 1) }

  count = label.strand_count()
  match recovery.assemble(label, pieces) {
    :recovered(_) => (count, 1)
    :beyond_repair(runs) => (count - recovery.strands_in(runs), 0)
    :wrong_checksum => (count, 0)
  }
}

// How many decimal places a bar's label has.
pub type Places = Int where 4 <= it <= noise_places

// Enough for two digits of a sweep's step, and of its least noise other than 0.
pub fn places_for(from: Rate, to: Rate, steps: Count) -> Places {
  sizes = [from, to, (to - from).abs() / F64(steps)]
  for places in 4..noise_places {
    if sizes.all(size => size == 0.0 or (size * 10.0.powi(places)).round() >= 10.0) {
      return places
    }
  }

  noise_places
}

pub type Style = bars(Places) | csv

pub fn Style.heading(self) -> Text {
  match self {
    :bars(places) =>
      "{"noise".pad_start(places + 2)}  {"strands recovered".pad_end(bar_width + 9)}  files"
    :csv => "noise,insert,drop,misread,strands_recovered,strands,files_recovered,files"
  }
}

pub fn Style.row(self, point: Point) -> Text {
  Point { noise, pore, strands, files } = point
  match self {
    :bars(places) => {
      label = noise.to_fixed(places)
      "{label}  │{bar(strands)}│ {percent(strands)}  {files.recovered}/{files.tried}"
    }
    :csv => {
      tallies = "{strands.recovered},{strands.tried},{files.recovered},{files.tried}"
      "{noise},{pore.insert},{pore.drop},{pore.misread},{tallies}"
    }
  }
}

// This and `percent` round down, so that only a perfect score looks like one.
fn bar(tally: Tally) -> Text {
  length = 8 * bar_width * tally.recovered / tally.tried
  "█".repeat(length / 8) + eighths[length % 8] + " ".repeat(bar_width - length.ceil_div(8))
}

fn percent(tally: Tally) -> Text {
  tenths = 1000 * tally.recovered / tally.tried
  "{tenths / 10}.{tenths % 10}%".pad_start(6)
}
