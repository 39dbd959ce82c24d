// Measures how often a file survives each level of noise, and lays the results out.
import parallel
import ./pore { Pore, Rate }
import ./pores
import ./recovery
import ./strand { Assumptions, Codec }
import ./tube { Tube }

const bar_width = 40
const eighths: [Str] = ["", "▏", "▎", "▍", "▌", "▋", "▊", "▉"]

pub type Count = Int where it >= 1, "has to be at least 1"

pub data Tally { recovered: Size, tried: Count } where recovered <= tried
pub data Point { noise: Rate, pore: Pore, strands: Tally, files: Tally }

// The noise after `step` of `steps` equal steps. It's rounded so that 0.03 comes out as 0.03.
pub fn noise_at(from: Rate, to: Rate, step: Int, steps: Count) -> Rate {
  require 0 <= step <= steps

  done = F64(step) / F64(steps)
  (from * (1.0 - done) + to * done).round_to(12)
}

// Each trial is what `damage` and `recover` would do, with seeds that count up from the one given.
// Returns the tallies of strands and of whole files.
pub fn measure(written: Tube, assumed: Assumptions, trials: Count, seed: u64) -> (Tally, Tally) {
  require not written.strands.is_empty()

  codec = Codec(written.label.design, written.label.checksum)
  (strands, files) = parallel.fold(
    trials,
    min(trials, 256),
    (0, 0),
    (edit sum, trial) => {
      (strands, files) = run_trial(written, codec, assumed, seed +% u64(trial))
      sum = (sum.0 + strands, sum.1 + files)
    },
    (edit sum, take part) => { sum = (sum.0 + part.0, sum.1 + part.1) },
  )

  (
    Tally { recovered: strands, tried: trials * written.strands.size },
    Tally { recovered: files, tried: trials },
  )
}

// Returns how many strands came back, and how many files.
fn run_trial(written: Tube, codec: Codec, assumed: Assumptions, seed: u64) -> (Int, Int) {
  pieces = parallel.filled_by(written.strands.size.ceil_div(pores.count), group => {
    first = group * pores.count
    reads = pores.read(assumed.pore, written.strands[first..].first_items(pores.count), first, seed)
    parallel.map(reads, read => codec.decode_simulated(read, assumed)).filter_map(piece => piece)
  })

  match recovery.assemble(written.label, pieces.flatten()) {
    :recovered(_) => (written.strands.size, 1)
    :beyond_repair(runs) => (written.strands.size - recovery.strands_in(runs), 0)
    :wrong_checksum => (written.strands.size, 0)
  }
}

pub type Style = bars | csv

pub fn Style.heading(self) -> Text {
  match self {
    :bars => " noise  {"strands recovered".pad_end(bar_width + 9)}  files"
    :csv => "noise,insert,drop,misread,strands_recovered,strands,files_recovered,files"
  }
}

pub fn Style.row(self, point: Point) -> Text {
  Point { noise, pore, strands, files } = point
  match self {
    :bars =>
      "{noise.to_fixed(4)}  │{bar(strands)}│ {percent(strands)}  {files.recovered}/{files.tried}"
    :csv => {
      tallies = "{strands.recovered},{strands.tried},{files.recovered},{files.tried}"
      "{noise},{pore.insert},{pore.drop},{pore.misread},{tallies}"
    }
  }
}

// This and `percent` round down, so that only a perfect score looks like one.
fn bar(tally: Tally) -> Text {
  length = 8 * bar_width * tally.recovered / tally.tried
  "█".repeat(length / 8) + eighths[length % 8] + " ".repeat(bar_width - length.ceil_div(8))
}

fn percent(tally: Tally) -> Text {
  tenths = 1000 * tally.recovered / tally.tried
  "{tenths / 10}.{tenths % 10}%".pad_start(6)
}
