import ./strand { Design }

fn label_of(size: Size, strand_bytes: Int) -> Label {
  Label { size, checksum: [0; 32], design: Design { strand_bytes, parity: 100, watermark: 1 } }
}

test "a last strand's range ends with the file, even if that leaves one byte" {
  expect list_losses(label_of(1, 248), [Run { first: 0, last: 0 }])
    == "1 of 1 strand beyond repair\n  strand 0 (byte 0)"
  expect list_losses(label_of(9, 4), [Run { first: 0, last: 0 }, Run { first: 2, last: 2 }])
    == "2 of 3 strands beyond repair\n  strand 0 (bytes 0-3)\n  strand 2 (byte 8)"
}

test "the largest file that a label can describe" {
  expect list_losses(label_of(1 << 48, 65_536), [Run { first: 1, last: (1 << 32) - 1 }]) == """
    4,294,967,295 of 4,294,967,296 strands beyond repair
      strands 1-4294967295 (bytes 65536-281474976710655)
    """
}

expect BandHint { band: 1_000, read_count: 1_200 }.line()
  == "\na --band wider than 1000 may help 1,200 reads of unexpected length"
