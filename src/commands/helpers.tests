// What the tests of whole commands share: the files that they start with, the results that they
// expect, and a way to edit a tube by hand.
import server/scenarios { CommandResult, read_file, run_command, write_file }
import ../main { on_machine }

pub const poem = "Beads on a string, in a row, in a row, and a pore that reads them slow.\n"
pub const poem_recovered = "recovered 72 bytes, and the checksum agrees"

// The file that sample_reads.tests has reads of.
pub const sample = "polymer beads\n"
pub const sample_recovered = "recovered 14 bytes, and the checksum agrees"

pub const all_decoded = "every strand was decoded, but the file's checksum disagrees"

// Runs a scene on a machine that has the poem, and its five strands in the file `strands`.
pub fn with_strands(scene: fn()) {
  on_machine([("poem", poem)], () => {
    expect run_command("encode poem -o strands --strand-bytes 16")
      == printed("wrote 72 bytes onto 5 strands (2,400 beads)")
    scene()
  })
}

// 1,030 bytes on strands of 4 make 258 strands. At 10% they're three groups with nine spares each.
pub fn with_spares(scene: fn()) {
  with_strands(() => {
    write_file("file", numbered_lines(103))
    expect run_command("encode file -o tube --strand-bytes 4 --spares 10")
      == printed("wrote 1,030 bytes onto 258 strands and 27 spares (68,400 beads)")
    scene()
  })
}

// Each line has ten bytes.
pub fn numbered_lines(count: Size) -> Text {
  List.filled_by(count, i => "bead {i.zero_pad(4)}\n").join("")
}

// Saves the sample as `file`, and encodes it onto four strands in `tube`.
pub fn encode_sample(options: Str = "") -> TubeText {
  write_file("file", sample)
  expect run_words("encode file -o tube --strand-bytes 4 {options}").exit_code == 0
  tube_in("tube")
}

// Runs a command whose options may be empty.
pub fn run_words(command: Str) -> CommandResult { run_command(command.words().list().join(" ")) }

pub fn printed(line: Str) -> CommandResult { CommandResult { stdout: "{line}\n" } }

pub fn refused(message: Str) -> CommandResult {
  CommandResult { exit_code: 2, stderr: "beadlab: {message}\n" }
}

pub fn not_recovered(report: Str) -> CommandResult {
  CommandResult { exit_code: 1, stderr: "beadlab: not recovered: {report}\n" }
}

pub fn strands_lost(outcome: CommandResult) -> Int {
  report = outcome.stderr.strip_prefix("beadlab: not recovered: ") else return 0
  report.cut(' ').0.to_int() else panic("the report starts with a count")
}

pub fn text_of(name: Str) -> Text { read_file(name) else panic("{name} wasn't written") }

// The lines of a tube's file. It doesn't use the program's own reader or writer.
pub data TubeText { label: List<Text>, strands: List<Text> }

pub fn tube_in(name: Str) -> TubeText {
  lines = text_of(name).lines().map(line => "{line}")
  last =
    lines.find_where(line => line.starts_with("pore ")) else panic("a label ends with its pore")
  TubeText { label: lines[..last + 1], strands: lines[last + 1..] }
}

pub fn TubeText.text(self) -> Text { (@label + @strands).join("\n") + "\n" }

// Gives one line of the label another value.
pub fn TubeText.relabeled(self, key: Str, value: Str) -> TubeText {
  var changed = copy self
  at = @label.find_where(line => line.starts_with("{key} ")) else panic("the label has no {key}")
  changed.label[at] = "{key} {value}"
  changed
}

// The same label over other lines.
pub fn TubeText.holding(self, strands: [Text]) -> TubeText { TubeText { label: @label, strands } }

pub fn TubeText.plus(self, more: [Text]) -> TubeText { @holding(@strands + more) }

// Just the strands and spares at these places, in this order.
pub fn TubeText.only(self, numbers: [Int]) -> TubeText { @holding(numbers.map(n => @strands[n])) }

pub fn TubeText.without(self, is_missing: fn(Int) -> Bool) -> TubeText {
  @only(List.filled_by(@strands.size, n => n).filter(n => not is_missing(n)))
}

// Saves these lines as `reads`, and recovers them to `back`.
pub fn TubeText.recover(self, options: Str = "") -> CommandResult {
  write_file("reads", @text())
  run_words("recover reads -o back {options}")
}
