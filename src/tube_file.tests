data Tube { label: Label, pore: Pore?, strands: List<List<Bead>> }

fn write(tube: Tube) -> List<u8> {
  concat([write_head(Head { label: tube.label, pore: tube.pore }), write_strands(tube.strands)])
}

fn parse(text: [u8]) -> Tube fails Malformed {
  var lines = text.split('\n').map(line => copy line), strands = List<List<Bead>>()
  if text.ends_with("\n") { _ = lines.pop() }
  count = head_lines(lines[0])
  Head { label, pore } = parse_head(lines.first_items(count))
  for index, line in lines[count..] { strands.push(parse_strand(line, count + index + 1)) }
  Tube { label, pore, strands }
}

const sample = """
  beadlab 1
  size 11
  sha256 abababababababababababababababababababababababababababababababab
  strand-bytes 8
  parity 50
  watermark 7
  pore insert 0.03 drop 0 misread 0.5
  ABCD

  DDA

  """

fn sample_tube() -> Tube {
  design = Design { strand_bytes: 8, parity: 50, watermark: 7 }
  Tube {
    label: Label { size: 11, checksum: [0xab; 32], design },
    pore: Pore { insert: 0.03, drop: 0.0, misread: 0.5 },
    strands: [[0, 1, 2, 3], [], [3, 3, 0]],
  }
}

test "the format, worked by hand" {
  expect write(sample_tube()) == sample.bytes
  expect parse(sample) == sample_tube()
}

test "any tube reads back the same" (original: Tube) { expect parse(write(original)) == original }

test "lines may end with CR LF, and the last with nothing" {
  expect parse(sample.replace("\n", "\r\n")) == sample_tube()
  expect parse(sample.trim_end()) == sample_tube()
}

test "a mistake is reported with its line" {
  (line, right, wrong) = each(
    (1, "beadlab 1", "beadlab 3"),
    (7, "beadlab 1", "beadlab 2"),
    (7, "pore", "spares 10\npore"),
    (2, "size 11", "size -1"),
    (2, "size 11", "size 18446744073709551615"),
    (2, "size 11", "length 11"),
    (3, "sha256 ab", "sha256 "),
    (3, "sha256 ab", "sha256 xy"),
    (4, "bytes 8", "bytes 0"),
    (4, "bytes 8", "bytes 65537"),
    (4, "size 11", "size 34359738369"),
    (5, "parity 50", "parity 401"),
    (6, "watermark 7", "watermark"),
    (7, "drop 0", "drop 1.5"),
    (7, "drop 0", "drop nan"),
    (7, " misread 0.5", ""),
    (10, "DDA", "DEA"),
  )

  expect parse(sample.replace(right, wrong)) fails Malformed { line_number, .. }
    and line_number == line
}

test "a text that stops inside its label is refused" {
  for size in 0..=(sample.find_bytes(" 0.5") else panic("it's in the sample")) {
    expect parse(sample[..size]) fails Malformed { .. }
  }
}

const spared_sample: Text =
  sample.replace("beadlab 1", "beadlab 2").replace("pore", "spares 10\npore")

test "format 2 has a line for the spares" {
  var spared = sample_tube()
  spared.label = Label { ..spared.label, design: Design { ..spared.label.design, spares: 10 } }
  expect write(spared) == spared_sample.bytes
  expect parse(spared_sample) == spared
  expect parse(spared_sample.replace("\n", "\r\n")) == spared
}

test "a mistake in format 2 is reported with its line" {
  (line, right, wrong) = each(
    (7, "spares 10", "spares 0"),
    (7, "spares 10", "spares 101"),
    (7, "spares 10", "spares"),
    (7, "size 11", "size 34359738368"),
    (8, "drop 0", "drop 1.5"),
    (11, "DDA", "DEA"),
  )

  expect parse(spared_sample.replace(right, wrong)) fails Malformed { line_number, .. }
    and line_number == line
}
