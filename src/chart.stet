// Measures how often a file survives each level of noise, and lays the results out.
import parallel
import ./beads { Bead }
import ./groups
import ./pore { Pore, Rate }
import ./pore_bank
import ./recovery { Restored }
import ./strand { Assumptions, Codec, Piece }
import ./tube { Label, Tube }

const bar_width = 40
const noise_places = 12
const eighths: [Str] = ["", "▏", "▎", "▍", "▌", "▋", "▊", "▉"]

pub type Count = Int where it >= 1, "has to be at least 1"

// How many came back, out of how many that were tried.
pub data SuccessRate { recovered: Size, tried: Count } where recovered <= tried

// All the trials at one level of noise. Only the file's own strands are counted, and those that
// were `rebuilt` are among the recovered.
pub data LevelResults { strands: SuccessRate, files: SuccessRate, rebuilt: Size }
pub data Point { noise: Rate, pore: Pore, results: LevelResults }

// What came back in one trial, or in those that have been added up so far.
data TrialCounts { strands: Int = 0, files: Int = 0, rebuilt: Int = 0 }

fn TrialCounts.add(edit self, more: TrialCounts) {
  @strands += more.strands
  @files += more.files
  @rebuilt += more.rebuilt
}

// The noise after `step` of `steps` equal steps. It's rounded so that 0.03 comes out as 0.03.
pub fn noise_at(from: Rate, to: Rate, step: Int, steps: Count) -> Rate {
  require 0 <= step <= steps

  done = F64(step) / F64(steps)
  (from * (1.0 - done) + to * done).round_to(noise_places)
}

// Each trial is what `damage` and `recover` would do, with seeds that count up from the one given.
pub fn measure(
  written: Tube,
  assumed: Assumptions,
  lose: Rate,
  trials: Count,
  seed: u64,
) -> LevelResults {
  require written.label.strand_count() > 0

  codec = Codec(written.label.design, written.label.checksum)
  counts = parallel.fold(
    trials,
    min(trials, 256),
    TrialCounts {},
    (edit sum, trial) => sum.add(run_trial(written, codec, assumed, lose, seed +% u64(trial))),
    (edit sum, take part) => sum.add(part),
  )

  LevelResults {
    strands: SuccessRate {
      recovered: counts.strands,
      tried: trials * written.label.strand_count(),
    },
    files: SuccessRate { recovered: counts.files, tried: trials },
    rebuilt: counts.rebuilt,
  }
}

fn run_trial(
  written: Tube,
  codec: Codec,
  assumed: Assumptions,
  lose: Rate,
  seed: u64,
) -> TrialCounts {
  // A strand counts exactly when `recover` wouldn't name it, given what its decoder makes of the
  // reads.
  claim result.strands == range_list(0, written.label.strand_count()).count(
    number => not written.label.groups()
      .is_beyond_repair(number, each => comes_back(each, written, codec, assumed, lose, seed))
  )
  claim if result.files != 0 {
    result.strands == written.label.strand_count() and result.files == 1
  }

  batches = parallel.filled_by(
    batch_count(written),
    batch => decode_batch(written, batch, codec, assumed, lose, seed),
  )
  pieces = batches.flatten()
  prove every number: Int {
    recovery.has_piece(pieces, number) == any batch in batches { recovery.has_piece(batch, number) }
  }

  spec dealt = written.label.groups()
  proof groups.same_reads(
    dealt,
    each => recovery.has_piece(pieces, each),
    each => comes_back(each, written, codec, assumed, lose, seed),
  )
  proof count_same(
    range_list(0, written.label.strand_count()),
    number => not recovery.is_lost(pieces, dealt, number),
    number => not dealt.is_beyond_repair(
      number,
      each => comes_back(each, written, codec, assumed, lose, seed),
    ),
  )
  count_recovered(written.label, pieces)
}

spec fn comes_back(
  number: Int,
  written: Tube,
  codec: Codec,
  assumed: Assumptions,
  lose: Rate,
  seed: u64,
) -> Bool {
  any batch in 0..batch_count(written) {
    recovery.has_read_of(
      number,
      read_batch(written, batch, assumed.pore, lose, seed),
      codec,
      assumed,
    )
  }
}

fn batch_count(written: Tube) -> Size { written.strands.size.ceil_div(pore_bank.count) }

fn read_batch(written: Tube, batch: Size, pore: Pore, lose: Rate, seed: u64) -> List<List<Bead>> {
  first = batch * pore_bank.count
  strands = written.strands[first..].first_items(pore_bank.count)
  pore_bank.read_losing(pore, lose, strands, first, seed)
}

fn decode_batch(
  written: Tube,
  batch: Size,
  codec: Codec,
  assumed: Assumptions,
  lose: Rate,
  seed: u64,
) -> List<Piece> {
  claim every number: Int {
    recovery.has_piece(result, number) == recovery.has_read_of(
      number,
      read_batch(written, batch, assumed.pore, lose, seed),
      codec,
      assumed,
    )
  }

  reads = read_batch(written, batch, assumed.pore, lose, seed)
  parallel.map(reads, read => codec.decode(read, assumed)).filter_map(piece => piece)
}

fn count_recovered(label: Label, take pieces: List<Piece>) -> TrialCounts {
  claim result.strands == range_list(0, label.strand_count())
    .count(number => { not recovery.is_lost(old pieces, label.groups(), number) })

  claim result.files == Int(recovery.restore(label, old pieces).outcome is :recovered(_))
  claim if result.files != 0 { result.strands == label.strand_count() and result.files == 1 }

  count = label.strand_count()
  Restored { outcome, rebuilt } = recovery.restore(label, pieces)
  match outcome {
    :recovered(_) => TrialCounts { strands: count, files: 1, rebuilt }
    :beyond_repair(runs) => TrialCounts {
      strands: count - recovery.strands_in(runs),
      files: 0,
      rebuilt,
    }
    :wrong_checksum => TrialCounts { strands: count, files: 0, rebuilt }
  }
}

// How many decimal places a bar's label has.
pub type Places = Int where 4 <= it <= noise_places

// Enough for two digits of a sweep's step, and of its least noise other than 0.
pub fn places_for(from: Rate, to: Rate, steps: Count) -> Places {
  sizes = [from, to, (to - from).abs() / F64(steps)]
  for places in 4..noise_places {
    if sizes.all(size => size == 0.0 or (size * 10.0.powi(places)).round() >= 10.0) {
      return places
    }
  }

  noise_places
}

pub type Style = bars(Places) | csv(has_spares: Bool)

pub fn Style.heading(self) -> Text {
  match self {
    :bars(places) =>
      "{"noise".pad_start(places + 2)}  {"strands recovered".pad_end(bar_width + 9)}  files"
    :csv(has_spares) => {
      columns = "noise,insert,drop,misread,strands_recovered,strands,files_recovered,files"
      if has_spares { "{columns},strands_rebuilt" } else { columns }
    }
  }
}

pub fn Style.row(self, point: Point) -> Text {
  Point { noise, pore, results } = point
  LevelResults { strands, files, rebuilt } = results
  match self {
    :bars(places) => {
      label = noise.to_fixed(places)
      "{label}  │{bar(strands)}│ {percent(strands)}  {files.recovered}/{files.tried}"
    }
    :csv(has_spares) => {
      counts = "{strands.recovered},{strands.tried},{files.recovered},{files.tried}"
      columns = "{noise},{pore.insert},{pore.drop},{pore.misread},{counts}"
      if has_spares { "{columns},{rebuilt}" } else { columns }
    }
  }
}

// This and `percent` round down, so that only a perfect score looks like one.
fn bar(success: SuccessRate) -> Text {
  length = 8 * bar_width * success.recovered / success.tried
  "█".repeat(length / 8) + eighths[length % 8] + " ".repeat(bar_width - length.ceil_div(8))
}

fn percent(success: SuccessRate) -> Text {
  tenths = 1000 * success.recovered / success.tried
  "{tenths / 10}.{tenths % 10}%".pad_start(6)
}
