// The command line. This is the only module that touches files or the terminal.
import cli
import io
import sha256
import system
import ./chart { Count, Point, Style }
import ./pore { Pore, Rate }
import ./recovery { Run }
import ./strand { Assumptions, Design, Parity, StrandBytes }
import ./tube { Label, Tube }
import ./tube_file

// Writes files onto simulated polymer strands, reads them through a pore that stutters and skips,
// and recovers them by inferring the drift.
type Command =
  | encode(file: cli.File, Output, DesignOptions)  // write a file onto strands
  | damage(strands: cli.File, Output, Noise, Rates)  // read the strands through a noisy pore
  | recover(reads: cli.File, Output, Rates, Band)  // decode, by default with the label's rates
  | chart(file: cli.File, Sweep, Rates, DesignOptions, Band)  // plot success against noise

data Output {
  out: cli.File,  // where to save the result
}

data DesignOptions {
  strand_bytes: StrandBytes = 248,  // how much of the file each strand holds
  parity: Parity = 100,             // the outer code's parity, as a percentage of its data
  watermark: u64 = 1,               // the seed of the watermark and the outer code
}

data Noise {
  noise: Rate = 0.03,  // the rate of each fault that isn't given its own
  seed: u64 = 1,       // the seed of the pore's faults
}

data Rates {
  insert: Rate?,   // the chance that a bead is read twice, unless it's dropped
  drop: Rate?,     // the chance that a bead is skipped
  misread: Rate?,  // the chance that a reading gives the wrong bead
}

data Band {
  band: Size?,  // how many beads of drift to allow either way, if not as the rates suggest
}

data Sweep {
  from: Rate = 0.0,   // the first level of noise, for each fault that isn't given its own rate
  to: Rate = 0.1,     // the last level
  steps: Count = 10,  // how many steps to take between them
  trials: Count = 5,  // how many times to damage and recover the file at each level
  seed: u64 = 1,      // the seed of the first trial's faults
  csv: Bool,          // print a table in place of bars
}

Command is cli.Cli
Output is cli.Cli { out as "-o --out FILE" }

DesignOptions is cli.Cli {
  parity as "--parity PERCENT", watermark as "--watermark SEED"
}

Noise is cli.Cli { noise as "--noise RATE" }

Sweep is cli.Cli { from as "--from RATE", to as "--to RATE" }

Rates is cli.Cli {
  insert as "--insert RATE", drop as "--drop RATE", misread as "--misread RATE"
}

fn DesignOptions.design(self) -> Design {
  Design { strand_bytes: @strand_bytes, parity: @parity, watermark: @watermark }
}

// Returns the pore with any rates that were given in place of its own.
fn Rates.over(self, pore: Pore) -> Pore {
  Pore {
    insert: @insert else pore.insert,
    drop: @drop else pore.drop,
    misread: @misread else pore.misread,
  }
}

// Input that the command can't work with.
data Refusal { message: Text }

// The reads didn't give the file. The report may have several lines.
data NotRecovered { report: Text }

fn main() -> u8 {
  command = cli.read<Command>("beadlab") catch e { return cli.report(e) }
  run(command) catch failure {
    return match failure {
      NotRecovered(loss) => {
        io.print_error("beadlab: not recovered: {loss.report}")
        1
      }
      Refusal(refusal) => report(2, refusal.message)
      io.Error(error) => report(2, "{error.unquoted()}")
    }
  }

  0
}

fn report(exit_code: u8, message: Str) -> u8 {
  io.report(exit_code, "beadlab: {system.unquoted_line(message)}")
}

fn run(command: Command) {
  match command {
    :encode(file, output, options) => encode(file, output.out.path(), options.design())
    :damage(strands, output, noise, rates) =>
      damage(strands, output.out.path(), rates.over(Pore.uniform(noise.noise)), noise.seed)
    :recover(reads, output, rates, band) => {
      refuse_to_overwrite(reads, output.out.path())
      recover(read_tube(reads), output.out.path(), rates, band.band)
    }
    :chart(file, sweep, rates, options, band) =>
      draw_chart(file, sweep, rates, options.design(), band.band)
  }
}

fn encode(file: cli.File, out: Path, design: Design) {
  refuse_to_overwrite(file, out)
  written = tube.encode(read_payload(file, design), design)
  io.save(out, tube_file.write(written))
  Console.print("wrote {written.label.size.with_noun("byte", "bytes")} onto {contents(written)}")
}

fn damage(strands: cli.File, out: Path, pore: Pore, seed: u64) {
  refuse_to_overwrite(strands, out)
  written = read_tube(strands)
  if written.pore is not none {
    fail Refusal { message: "{strands.text()} has already been through a pore" }
  }

  reads = written.damaged(pore, seed)
  io.save(out, tube_file.write(reads))
  Console.print("read {contents(reads)}, with {pore}")
}

fn recover(reads: Tube, out: Path, rates: Rates, band: Size?) {
  // Only a file whose checksum agrees is saved, and only a saved file is reported as recovered.
  claim before io.save(_, bytes, _) { sha256.sha256(bytes) == reads.label.checksum }
  claim before Console.print(_) { io.save returned _ }
  claim if succeeds { io.save returned _ }
  claim never uses files except [io.save]

  pore = rates.over(reads.pore else Pore.uniform(0.0))
  file = match recovery.recover(reads, Assumptions { pore, band }) {
    :recovered(file) => file
    :beyond_repair(runs) => fail NotRecovered { report: name_lost_strands(reads.label, runs) }
    :wrong_checksum => fail NotRecovered {
      report: "every strand was decoded, but the file's checksum disagrees",
    }
  }

  io.save(out, file)
  Console.print("recovered {file.size.with_noun("byte", "bytes")}, and the checksum agrees")
}

fn name_lost_strands(label: Label, runs: [Run]) -> Text {
  lost = recovery.strands_in(runs)
  total = label.strand_count().with_noun("strand", "strands")
  var text = "{lost.with_commas()} of {total} beyond repair"
  for run in runs {
    bytes = span("byte", label.offset(run.first), label.offset(run.last + 1) - 1)
    text.add("\n  {span("strand", run.first, run.last)} ({bytes})")
  }

  text
}

fn span(noun: Str, first: Int, last: Int) -> Text {
  if first == last { "{noun} {first}" } else { "{noun}s {first}-{last}" }
}

fn draw_chart(file: cli.File, sweep: Sweep, rates: Rates, design: Design, band: Size?) {
  if rates.insert is not none and rates.drop is not none and rates.misread is not none {
    fail Refusal { message: "every rate is fixed, so leave one out for the chart to vary" }
  }

  written = tube.encode(read_payload(file, design), design)
  if written.strands.is_empty() {
    fail Refusal { message: "{file.text()} is empty, so it has no strands to chart" }
  }

  // Each row is written as soon as it's known, since a long sweep can take minutes.
  style: Style = if sweep.csv { :csv } else { :bars }
  Console.print(style.heading())
  for step in 0..=sweep.steps {
    noise = chart.noise_at(sweep.from, sweep.to, step, sweep.steps)
    pore = rates.over(Pore.uniform(noise))
    (strands, files) = chart.measure(written, Assumptions { pore, band }, sweep.trials, sweep.seed)
    Console.print(style.row(Point { noise, pore, strands, files }))
    _ = Stdout.flush()  // The runtime reports lost output as the program exits.
  }
}

fn contents(tube: Tube) -> Text {
  bead_count = tube.strands.sum(strand => strand.size)
  "{tube.strands.size.with_noun("strand", "strands")} ({bead_count.with_noun("bead", "beads")})"
}

fn refuse_to_overwrite(input: cli.File, out: Path) {
  if io.is_same_file(input.path(), out) {
    fail Refusal { message: "{input.text()} is both the input and the output" }
  }
}

fn read_payload(file: cli.File, design: Design) -> List<u8> {
  bytes = io.read(file.path())
  if not tube.can_number_strands(bytes.size, design.strand_bytes) {
    fail Refusal { message: "{file.text()} would take over 2^32 strands, so raise --strand-bytes" }
  }

  bytes
}

fn read_tube(file: cli.File) -> Tube {
  text = io.read(file.path())
  tube_file.parse(text) catch e {
    fail Refusal { message: "{file.text()}, line {e.line_number}: expected {e.expected}" }
  }
}
