// A reader's first chunks end after 4,096 and 12,288 bytes.
test "lines are read whole, wherever the reader's chunks end" {
  size = each(0, 1, 4_094, 4_095, 4_096, 4_097, 12_287, 12_288, 70_000)
  lines: List<Text> = ["A".repeat(size), "", "B\r", "C".repeat(size + 1)]
  var disk = system.FakeDisk.new()
  disk.files["text"] = (lines.join("\n") + each("", "\n")).into_bytes()
  with Fs, Disk, FileInfo, FileControl = take disk {
    var source = FileLines { reader: io.reader("text") }
    for line in lines { expect source.next() is some(given) and given == line.bytes }
    expect source.next() is none
  }
}
