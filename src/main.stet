// The command line. This is the only module that touches files or the terminal.
part batches, decoding, file_lines, saving

import cli
import cores
import file_changes
import io
import sha256
import sockets
import system
import tasks
import ./beads { Bead }
import ./chart { Count, Point, Style }
import ./groups { Groups, Percent }
import ./pore { Pore, Rate }
import ./pore_bank
import ./recovery { Decoded, Restored }
import ./report { BandHint, Report }
import ./strand { Assumptions, Codec, Design, Parity, Piece, Screen, StrandBytes }
import ./tube { Head, Label }
import ./tube_file

// Writes files onto simulated polymer strands, reads them through a pore that stutters and skips,
// and recovers them by inferring the drift.
type Command =
  // write a file onto strands
  | encode(file: cli.File, Output, DesignOptions)
  // read the strands through a noisy pore
  | damage(strands: cli.File, Output, Noise, Rates, Lose)
  // decode, by default with the label's rates
  | recover(reads: cli.File, Output, Rates, DecoderOptions)
  // plot success against noise
  | chart(file: cli.File, Sweep, Rates, Lose, DesignOptions, DecoderOptions)

data Output {
  out: cli.File,  // where to save the result
}

data DesignOptions {
  strand_bytes: StrandBytes = 248,  // how much of the file each strand holds
  parity: Parity = 100,             // the outer code's parity, as a percentage of its data
  watermark: u64 = 1,               // the seed of the watermark and the outer code
  spares: Percent = 0,              // spare strands, as a percentage of the file's own
}

data Noise {
  noise: Rate = 0.03,  // the rate of each fault that isn't given its own
  seed: u64 = 1,       // the seed of the pore's faults
}

data Rates {
  insert: Rate?,   // the chance that a bead is read twice, unless it's dropped
  drop: Rate?,     // the chance that a bead is skipped
  misread: Rate?,  // the chance that a reading gives the wrong bead
}

data Lose {
  lose: Rate = 0.0,  // the chance that the pore misses a whole strand
}

data DecoderOptions {
  band: Size?,          // how many beads of drift to allow either way, if not as the rates suggest
  length_slack: Size?,  // set aside reads that are further than this from their expected length
}

data Sweep {
  from: Rate = 0.0,   // the first level of noise, for each fault that isn't given its own rate
  to: Rate = 0.1,     // the last level
  steps: Count = 10,  // how many steps to take between them
  trials: Count = 5,  // how many times to damage and recover the file at each level
  seed: u64 = 1,      // the seed of the first trial's faults
  csv: Bool,          // print a table in place of bars
}

Command is cli.Cli
Output is cli.Cli { out as "-o --out FILE" }

DesignOptions is cli.Cli {
  parity as "--parity PERCENT", watermark as "--watermark SEED", spares as "--spares PERCENT"
}

Noise is cli.Cli { noise as "--noise RATE" }

Lose is cli.Cli { lose as "--lose RATE" }

DecoderOptions is cli.Cli { length_slack as "--length-slack BEADS" }

Sweep is cli.Cli { from as "--from RATE", to as "--to RATE" }

Rates is cli.Cli {
  insert as "--insert RATE", drop as "--drop RATE", misread as "--misread RATE"
}

fn DesignOptions.design(self) -> Design {
  Design { strand_bytes: @strand_bytes, parity: @parity, watermark: @watermark, spares: @spares }
}

// Returns the pore with any rates that were given in place of its own.
fn Rates.over(self, pore: Pore) -> Pore {
  Pore {
    insert: @insert else pore.insert,
    drop: @drop else pore.drop,
    misread: @misread else pore.misread,
  }
}

fn DecoderOptions.assume(self, pore: Pore, label: Label) -> Assumptions {
  claim result.screen?.slack == @length_slack

  // No option can cost the file an undamaged strand of its own.
  claim every number: Int {
    if label.has_strand(number) { result.exempts(number) }
  }

  // A screen makes no exception for a spare, or for any other strand past the file's end.
  claim every number: Size {
    if @length_slack is not none and result.exempts(number) { label.has_strand(number) }
  }

  slack = @length_slack else return Assumptions { pore, band: @band }
  Assumptions { pore, band: @band, screen: Screen { slack, own_strands: label.strand_count() } }
}

// What `recover` tells the decoder of a tube's reads.
fn Rates.assume(self, head: Head, decoder: DecoderOptions) -> Assumptions {
  claim result.screen?.slack == decoder.length_slack
  claim every number: Size {
    result.exempts(number) == (decoder.length_slack is none or head.label.has_strand(number))
  }

  decoder.assume(@over(head.pore else Pore.uniform(0.0)), head.label)
}

// Input that the command can't work with.
data Refusal { message: Text }

// The reads didn't give the file.
type NotRecovered { report: Report }
  claim @report.outcome is not :recovered(_)

fn main() -> u8 {
  // No command takes the quick decoder's word without the full one to fall back on.
  claim never uses Codec.quick_word except [Codec.judge]

  // Nor does any run the full decoder on a read that `Codec.judge` would have skipped.
  claim never uses Codec.decode_in_full except [Codec.judge]

  // A loss is always reported, with its own list of strands, and never looks like a success.
  claim if recover failed {
    result == if recover failed NotRecovered(_) { 1 } else { 2 }
  }

  claim after recover failed NotRecovered(loss) {
    any io.print_error(text) returned _ { text == "beadlab: not recovered: " + loss.report.text() }
  }

  command = cli.read<Command>("beadlab") catch e { return cli.report(e) }
  run(command) catch failure {
    return match failure {
      NotRecovered(loss) => {
        io.print_error("beadlab: not recovered: {loss.report.text()}")
        1
      }
      Refusal(refusal) => refuse(refusal.message)
      io.Error(error) => refuse("{error.unquoted()}")
    }
  }

  0
}

fn refuse(message: Str) -> u8 { io.report(2, "beadlab: {system.unquoted_line(message)}") }

fn run(command: Command) {
  // Nothing is printed into a result that was sent to standard output.
  claim never uses Stdout except [Console.print, draw_chart, Sink.add]
  claim before Console.print(_) {
    if command is :encode(_, output, _) | :damage(_, output, _, _, _) | :recover(_, output, _, _) {
      any io.is_same_file(path, other) returned false {
        path == output.out.path() and other == standard_output
      }
    }
  }

  match command {
    :encode(file, output, options) => encode(file, output.out.path(), options.design())
    :damage(strands, output, noise, rates, lose) => {
      pore = rates.over(Pore.uniform(noise.noise))
      damage(strands, output.out.path(), pore, lose.lose, noise.seed)
    }
    :recover(reads, output, rates, decoder) => recover(reads, output.out.path(), rates, decoder)
    :chart(file, sweep, rates, lose, options, decoder) =>
      draw_chart(file, sweep, rates, lose.lose, options.design(), decoder)
  }
}

fn encode(file: cli.File, out: Path, design: Design) {
  refuse_to_overwrite(file, out)
  payload = read_payload(file, design)
  label = Label.of(payload, design)
  codec = Codec(design, label.checksum)
  spares = label.spares(payload)
  numbers = StrandsToEncode {
    end: label.groups().member_count(),
    per_batch: batch_beads.ceil_div(codec.strand_size()),
  }

  head = Head { label, pore: none }
  written = save_tube(out, head, numbers, StrandsToEncode.next, ((first, count)) => {
    StrandsToWrite {
      strands: List.filled_by(
        count,
        i => codec.encode(label.piece_or_spare(payload, spares, first + i)),
      ),
    }
  })

  var strands = label.strand_count().with_noun("strand", "strands")
  if design.spares > 0 {
    strands.add(" and {spares.size.with_noun("spare", "spares")}")
  }

  summarize(out, "wrote {label.size.with_noun("byte", "bytes")} onto {strands} ({written.beads()})")
}

fn damage(strands: cli.File, out: Path, pore: Pore, lose: Rate, seed: u64) {
  refuse_to_overwrite(strands, out)
  var (head, source) = open_tube(strands)
  if head.pore is not none {
    while source.next_to_damage() is not none {}  // A malformed line is reported first.
    fail Refusal { message: "{strands.text()} has already been through a pore" }
  }

  reads_head = Head { label: head.label, pore }
  written = save_tube(out, reads_head, source, Source.next_to_damage, batch => {
    reads = pore_bank.read_losing(pore, lose, batch.strands, batch.first_index, seed)
    StrandsToWrite { lost_count: batch.strands.size - reads.size, strands: reads }
  })

  strands_read = written.strand_count.with_noun("strand", "strands")
  var summary = "read {strands_read} ({written.beads()}), with {pore}"
  if lose > 0.0 {
    summary.add("\nlost {written.lost_count.with_noun("strand", "strands")}")
  }

  summarize(out, summary)
}

fn recover(reads: cli.File, out: Path, rates: Rates, decoder: DecoderOptions) {
  // What's saved has the SHA-256 that's on the third line of the reads file.
  claim before io.save(path, bytes, _) {
    path == out and every contents: List<u8> {
      if io.holds(reads.path().display(), contents) {
        lines_of(contents).get(2) is some(line)
          and tube_file.spells_checksum(line, sha256.sha256(bytes))
      }
    }
  }

  // Nothing else is written, and only a saved file is reported as recovered.
  claim never uses files except [files.read, io.save]
  claim io.save.calls.size <= 1
  claim before Console.print(_) { io.save returned _ }
  claim before io.print_error(_) { io.save returned _ }
  claim if succeeds { io.save returned _ }
  claim never uses Stdout except [Console.print]

  // A strand is named exactly when it's one of the file's own, no read decodes to it, and its group
  // is missing too many. That's unless the command is refused, or a file can't be read or written.
  claim every contents: List<u8> {
    if io.holds(reads.path().display(), contents) and (succeeds or fails NotRecovered(_)) {
      any open_tube(_) returned (head, _) {
        label = head.label
        lines = lines_of(contents)
        codec = Codec(label.design, label.checksum)
        tube_file.spells_label(lines, label)
          and (if fails NotRecovered(loss) and loss.report.outcome is :beyond_repair(runs) {
            loss.report.label == label and recovery.are_in_order(runs, label.strand_count())
          })
          and every number: Int {
            (fails NotRecovered(loss)
                and loss.report.outcome is :beyond_repair(runs)
                and recovery.covers(runs, number))
              == is_lost_from(
                lines[tube_file.label_lines(label)..],
                label.groups(),
                number,
                codec,
                rates.assume(head, decoder),
              )
          }
      }
    }
  }

  refuse_to_overwrite(reads, out)
  (head, source) = open_tube(reads)
  codec = Codec(head.label.design, head.label.checksum)
  assumed = rates.assume(head, decoder)
  decoded = decode_rest(source, codec, assumed)
  Restored { outcome, rebuilt } = recovery.restore(head.label, take decoded.pieces)
  report = Report {
    label: head.label,
    outcome,
    rebuilt,
    hint: BandHint { band: codec.band(assumed), read_count: decoded.out_of_band },
    set_aside: decoder.length_slack.map(_ => decoded.set_aside),
  }

  :recovered(file) = report.outcome else fail NotRecovered { report }
  save_file(out, file)
  summarize(out, report.text())
}

fn draw_chart(
  file: cli.File,
  sweep: Sweep,
  rates: Rates,
  lose: Rate,
  design: Design,
  decoder: DecoderOptions,
) {
  if rates.insert is not none and rates.drop is not none and rates.misread is not none {
    fail Refusal { message: "every rate is fixed, so leave one out for the chart to vary" }
  }

  written = tube.encode(read_payload(file, design), design)
  if written.strands.is_empty() {
    fail Refusal { message: "{file.text()} is empty, so it has no strands to chart" }
  }

  // Each row is written as soon as it's known, since a long sweep can take minutes.
  places = chart.places_for(sweep.from, sweep.to, sweep.steps)
  style: Style = if sweep.csv { :csv(design.spares > 0) } else { :bars(places) }
  Console.print(style.heading())
  for step in 0..=sweep.steps {
    noise = chart.noise_at(sweep.from, sweep.to, step, sweep.steps)
    pore = rates.over(Pore.uniform(noise))
    assumed = decoder.assume(pore, written.label)
    results = chart.measure(written, assumed, lose, sweep.trials, sweep.seed)
    Console.print(style.row(Point { noise, pore, results }))
    _ = Stdout.flush()  // The runtime reports lost output as the program exits.
  }
}

fn refuse_to_overwrite(input: cli.File, out: Path) {
  if io.is_same_file(input.path(), out) {
    fail Refusal { message: "{input.text()} is both the input and the output" }
  }
}

fn read_payload(file: cli.File, design: Design) -> List<u8> {
  bytes = io.read(file.path())
  if not tube.can_number_strands(bytes.size, design.strand_bytes, design.spares) {
    fail Refusal { message: "{file.text()} would take over 2^32 strands, so raise --strand-bytes" }
  }

  bytes
}
