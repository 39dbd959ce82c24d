// A tube as text: seven lines of label, and then a line of letters for each strand.
//
//   beadlab 1
//   size 11
//   sha256 (64 hex digits)
//   strand-bytes 248
//   parity 100
//   watermark 1
//   pore insert 0.03 drop 0.03 misread 0.01    (or "pore none", before any damage)
//   CADDBCA...
//
// An empty line is a read in which every bead was dropped.
//
// A tube with spares begins "beadlab 2", and has an eighth line, such as "spares 10", after the
// watermark's.
import codec
import ./beads { Bead }
import ./groups { Percent }
import ./pore { Pore, Rate }
import ./strand { Checksum, Design, Parity, StrandBytes }
import ./tube { Head, Label }

const signature = "beadlab 1"
const signature_with_spares = "beadlab 2"

// How many lines the label has, in a file that begins with this one.
pub fn head_lines(first_line: [u8]) -> Size {
  if (first_line.strip_suffix("\r") else first_line) == signature_with_spares.bytes { 8 } else { 7 }
}

pub data Malformed { line_number: Size, expected: Text }

pub fn write_head(head: Head) -> Text {
  label = head.label
  (first_line, spares_line) = if label.design.spares == 0 {
    (signature, "")
  } else {
    (signature_with_spares, "spares {label.design.spares}\n")
  }

  """
    {first_line}
    size {label.size}
    sha256 {codec.hex(label.checksum)}
    strand-bytes {label.design.strand_bytes}
    parity {label.design.parity}
    watermark {label.design.watermark}
    {spares_line}pore {write_pore(head.pore)}

    """
}

pub simd fn write_strands(strands: [List<Bead>]) -> List<u8> {
  var text = List<u8>()
  text.reserve(strands.sum(strand => strand.size + 1))
  for strand in strands {
    for bead in strand { text.push(beads.to_letter(bead)) }
    text.push('\n')
  }

  text
}

fn write_pore(used: Pore?) -> Text {
  pore = used else return "none"
  "insert {pore.insert} drop {pore.drop} misread {pore.misread}"
}

// Parses a file's first lines, without their LFs.
pub fn parse_head(first_lines: [List<u8>]) -> Head fails Malformed {
  claim if succeeds { spells_label(first_lines, result.label) }

  var lines = Lines { all: first_lines }
  first_line = lines.next()
  has_spares = first_line == signature_with_spares.bytes
  if not has_spares and first_line != signature.bytes { fail lines.lacks("'{signature}'") }
  label = parse_label(edit lines, has_spares)
  pore_text = lines.value("pore") else fail lines.lacks(pore_line)
  pore = if pore_text == "none" {
    none
  } else {
    some(parse_pore(pore_text) else fail lines.lacks(pore_line))
  }

  Head { label, pore }
}

pub spec fn spells_label(lines: [[u8]], label: Label) -> Bool {
  lines.size >= label_lines(label)
    and without_cr(lines[0]) == (if label.design.spares == 0 { "beadlab 1" } else { "beadlab 2" })
    and spells_number(lines[1], "size", label.size)
    and spells_checksum(lines[2], label.checksum)
    and spells_number(lines[3], "strand-bytes", label.design.strand_bytes)
    and spells_number(lines[4], "parity", label.design.parity)
    and spells_number(lines[5], "watermark", label.design.watermark)
    and (label.design.spares == 0 or spells_number(lines[6], "spares", label.design.spares))
}

pub spec fn label_lines(label: Label) -> Int {
  if label.design.spares == 0 { 7 } else { 8 }
}

pub spec fn spells_checksum(line: [u8], checksum: [u8]) -> Bool {
  value_on(line, "sha256") is some(digits) and codec.hex_decoded(digits) == checksum
}

spec fn spells_number(line: [u8], key: [u8], number: Int) -> Bool {
  value_on(line, key) is some(digits)
    and (every digit in digits { digit is '0'..='9' })
    and value_of_digits(digits, 10) == number
}

spec fn value_on(line: [u8], key: [u8]) -> [u8]? {
  (name, value) = without_cr(line).cut(' ')
  if name == key { value } else { none }
}

pub spec fn spells_strand(line: [u8], strand: [Bead]) -> Bool {
  without_cr(line).size == strand.size
    and every i, bead in strand { without_cr(line)[i] == 'A' + bead }
}

spec fn without_cr(line: [u8]) -> [u8] { line.strip_suffix("\r") else line }

// Parses a strand, from its line without the LF.
pub fn parse_strand(line: [u8], line_number: Size) -> List<Bead> fails Malformed {
  claim if succeeds { spells_strand(line, result) }

  beads.from_letters(line.strip_suffix("\r") else line)
    else fail Malformed { line_number, expected: "only the beads A, B, C and D" }
}

fn parse_label(edit lines: Lines, has_spares: Bool) -> Label fails Malformed {
  size = lines.number("size", n => Size.of(n)) else fail lines.lacks("'size' and a number of bytes")
  checksum = parse_checksum(edit lines) else fail lines.lacks("'sha256' and 64 hex digits")
  strand_bytes = lines.number("strand-bytes", n => StrandBytes.of(n))
    else fail lines.lacks("'strand-bytes' and a number from 1 to 65536")
  if not tube.can_number_strands(size, strand_bytes, spares: 0) {
    fail lines.lacks("strands that are long enough for 2^32 of them to hold the file")
  }

  parity = lines.number("parity", n => Parity.of(n))
    else fail lines.lacks("'parity' and a number from 0 to 400")
  watermark =
    lines.number("watermark", n => some(n)) else fail lines.lacks("'watermark' and a seed")
  spares = if has_spares { parse_spares(edit lines) } else { 0 }
  if not tube.can_number_strands(size, strand_bytes, spares) {
    fail lines.lacks("few enough spares for 2^32 strands to include them")
  }

  Label { size, checksum, design: Design { strand_bytes, parity, watermark, spares } }
}

fn parse_spares(edit lines: Lines) -> Percent fails Malformed {
  lines.number("spares", n => if n == 0 { none } else { Percent.of(n) })
    else fail lines.lacks("'spares' and a number from 1 to 100")
}

fn parse_checksum(edit lines: Lines) -> Checksum? {
  bytes = try codec.from_hex(try lines.value("sha256"))
  var checksum = [u8(0); 32]
  if bytes.size != checksum.size { return none }
  checksum.copy_from(bytes)
  checksum
}

const pore_line = "'pore none', or 'pore insert RATE drop RATE misread RATE' with rates from 0 to 1"

fn parse_pore(text: Str) -> Pore? {
  ["insert", insert, "drop", drop, "misread", misread] = text.split(' ').list() else return none
  Pore {
    insert: try parse_rate(insert),
    drop: try parse_rate(drop),
    misread: try parse_rate(misread),
  }
}

fn parse_rate(text: Str) -> Rate? { Rate.of(try text.to_float()) }

type Lines { all: [List<u8>], line_number: Size = 0 }

// A line may end with a CR. Past the end of the file, they're empty.
fn Lines.next(edit self) -> [u8] {
  @line_number += 1
  line = @all.get(@line_number - 1) else return []
  line.strip_suffix("\r") else line
}

// Returns what follows the key on the next line.
fn Lines.value(edit self, key: Str) -> Str? {
  (name, value) = (try @next().utf8()).cut(' ')
  if name == key { value } else { none }
}

fn Lines.number<T>(edit self, key: Str, in_range: fn(u64) -> T?) -> T? {
  in_range(try (try @value(key)).to_u64())
}

fn Lines.lacks(self, expected: Str) -> Malformed {
  Malformed { line_number: @line_number, expected }
}
