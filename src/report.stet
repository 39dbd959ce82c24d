// Words what `recover` says, whether or not the file came back.
//
//   4 of 83 strands beyond repair
//     strand 2 (bytes 496-743)
//     strands 12-14 (bytes 2976-3719)
//   a --band wider than 72 may help 3 reads of unexpected length
//   set aside 1 read
import ./recovery { Outcome, Run }
import ./tube { Label }

pub data Report {
  label: Label,
  outcome: Outcome,
  rebuilt: Size,
  hint: BandHint,
  set_aside: Size?,  // This is none if the reads weren't screened.
}

// The band in use, and how many reads a wider one may help.
pub data BandHint { band: Size, read_count: Size }

pub fn Report.text(self) -> Text {
  claim if @outcome is :beyond_repair(runs) {
    result == list_losses(@label, runs) + @hint.line() + set_aside_line(@set_aside)
  }

  body: Text = match @outcome {
    :recovered(file) => {
      size = file.size.with_noun("byte", "bytes")
      "recovered {size}, and the checksum agrees" + rebuilt_line(@rebuilt)
    }
    :beyond_repair(runs) => list_losses(@label, runs) + @hint.line()
    :wrong_checksum if @rebuilt == 0 =>
      "every strand was decoded, but the file's checksum disagrees"
    :wrong_checksum => "every strand was decoded or rebuilt, but the file's checksum disagrees"
  }

  body + set_aside_line(@set_aside)
}

fn rebuilt_line(rebuilt: Size) -> Text {
  if rebuilt == 0 { return "" }
  "\nrebuilt {rebuilt.with_noun("strand", "strands")} from spares"
}

fn BandHint.line(self) -> Text {
  claim if @read_count == 0 { result == "" }

  if @read_count == 0 { return "" }
  reads = @read_count.with_noun("read", "reads")
  "\na --band wider than {@band} may help {reads} of unexpected length"
}

fn set_aside_line(set_aside: Size?) -> Text {
  claim if set_aside is none { result == "" }

  count = set_aside else return ""
  "\nset aside {count.with_noun("read", "reads")}"
}

fn list_losses(label: Label, runs: [Run]) -> Text {
  claim if recovery.are_in_order(runs, label.strand_count()) {
    result == heading_for(label, runs) + runs.flat_map(run => line_for(label, run))
  }

  var text = heading(label, runs)
  for i, run in runs {
    invariant if recovery.are_in_order(runs, label.strand_count()) {
      text == heading_for(label, runs) + runs[..i].flat_map(each => line_for(label, each))
    }

    text.add(line(label, run))
  }

  text
}

fn heading(label: Label, runs: [Run]) -> Text {
  claim if recovery.are_in_order(runs, label.strand_count()) { result == heading_for(label, runs) }

  total = label.strand_count().with_noun("strand", "strands")
  "{recovery.strands_in(runs).with_commas()} of {total} beyond repair"
}

fn line(label: Label, run: Run) -> Text {
  claim if label.has_strand(run.first) { result == line_for(label, run) }

  bytes = span("byte", label.offset(run.first), label.offset(run.last + 1) - 1)
  "\n  {span("strand", run.first, run.last)} ({bytes})"
}

fn span(noun: Str, first: Int, last: Int) -> Text {
  claim result == span_for(noun, first, last)

  if first == last { "{noun} {first}" } else { "{noun}s {first}-{last}" }
}

spec fn heading_for(label: Label, runs: [Run]) -> [u8] {
  total = label.strand_count()
  lost = recovery.count_covered(runs, total)
  noun = if total == 1 { " strand" } else { " strands" }
  decimal_with_commas(lost) + " of " + decimal_with_commas(total) + noun + " beyond repair"
}

spec fn line_for(label: Label, run: Run) -> [u8] {
  bytes = span_for("byte", first_byte(label, run), last_byte(label, run))
  "\n  " + span_for("strand", run.first, run.last) + " (" + bytes + ")"
}

spec fn span_for(noun: [u8], first: Int, last: Int) -> [u8] {
  if first == last { return noun + " " + signed_decimal(first) }
  noun + "s " + signed_decimal(first) + "-" + signed_decimal(last)
}

spec fn first_byte(label: Label, run: Run) -> Int { run.first * label.design.strand_bytes }

spec fn last_byte(label: Label, run: Run) -> Int {
  min((run.last + 1) * label.design.strand_bytes, label.size) - 1
}

// A line's range has every byte of the file that its strands held, and nothing else.
pub proof fn a_range_has_just_the_lost_bytes(label: Label, run: Run, byte: Int) {
  claim (first_byte(label, run) <= byte <= last_byte(label, run))
    == (0 <= byte < label.size and run.first <= label.strand_of(byte) <= run.last)
}
