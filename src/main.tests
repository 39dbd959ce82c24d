// These tests run the real main on a simulated machine.
import unix
import server/scenarios {
  check_all_or_nothing, read_file, read_file_bytes, run_command, start_command, write_file,
}
import ./commands/helpers { not_recovered, poem, printed, refused, text_of, tube_in, with_strands }

// Runs a scene on an empty machine, whose commands are the real main.
pub fn on_machine(scene: fn()) { scenarios.run(main, autostart: false, () => scene()) }

test "input that can't be used is refused, and nothing is written" with scenarios {
  with_strands(() => {
    expect run_command("damage strands -o reads").exit_code == 0
    expect run_command("damage reads -o out") == refused("reads has already been through a pore")
    expect run_command("damage poem -o out") == refused("poem, line 1: expected 'beadlab 1'")
    expect run_command("damage strands -o strands")
      == refused("strands is both the input and the output")
    expect run_command("encode absent -o out") == refused("absent: no such file or folder")
    expect run_command("encode poem -o ./poem") == refused("poem is both the input and the output")
    for options in ["--strand-bytes 0", "--strand-bytes 65537", "--parity 401"] {
      expect run_command("encode poem -o out {options}").exit_code == 2
    }

    for options in ["--noise 1.5", "--drop -0.1", "--insert nan", "--lose 1.5", "--lose -0.1"] {
      expect run_command("damage strands -o out {options}").exit_code == 2
    }

    expect read_file("out") is none and text_of("poem") == poem
  })
}

test "a crash or a failing disk never leaves part of a recovered file" with scenarios {
  with_strands(() => check_all_or_nothing("recover strands -o back"))
}

// 2,000 bytes on strands of 16 make 125 strands, which take two batches.
fn with_long_tube(scene: fn(List<u8>)) {
  file = List.filled_by(2_000, i => u8(i * i % 251))
  with_strands(() => {
    write_file("long", file)
    expect run_command("encode long -o tube --strand-bytes 16")
      == printed("wrote 2,000 bytes onto 125 strands (60,000 beads)")
    scene(file)
  })
}

fn strand_lines(name: Str) -> List<u8> { copy tube_in(name).strands.join("\n").bytes }

test "a tube of several batches is encoded, damaged and recovered as if it were whole"
    with scenarios {
  with_long_tube(file => {
    expect batch_beads < 60_000
    written = tube.encode(file, Design { strand_bytes: 16, parity: 100, watermark: 1 }).strands
    expect strand_lines("tube") == tube_file.write_strands(written).trim_end()

    reads = pore_bank.read(Pore.uniform(0.01), written, 0, 9)
    count = reads.sum(read => read.size).with_commas()
    expect run_command("damage tube -o reads --noise 0.01 --seed 9")
      == printed("read 125 strands ({count} beads), with insert 0.01, drop 0.01 and misread 0.01")
    expect strand_lines("reads") == tube_file.write_strands(reads).trim_end()

    write_file("reads", text_of("reads").replace("\n", "\r\n").trim_end())
    expect run_command("recover reads -o back").exit_code == 0
    expect read_file_bytes("back") == file
  })
}

test "a lost strand leaves no line, and the label and the other reads are unchanged"
    with scenarios {
  with_long_tube(_ => {
    expect run_command("damage tube -o all --seed 9").exit_code == 0
    all = tube_in("all")
    through = List.filled_by(125, i => i).filter(i => not pore.misses(0.2, i, 9))
    reads = all.only(through).strands
    count = reads.sum(read => read.size).with_commas()
    expect 0 < reads.size < 124
    expect run_command("damage tube -o fewer --seed 9 --lose 0.2") == printed("""
      read {reads.size} strands ({count} beads), with insert 0.03, drop 0.03 and misread 0.03
      lost {125 - reads.size} strands
      """)
    expect tube_in("fewer") == all.only(through)
  })
}

test "a strand is named only if no batch has a read of it" with scenarios {
  with_long_tube(_ => {
    expect run_command("damage tube -o reads --noise 0.01").exit_code == 0
    var reads = tube_in("reads")

    // Strand 3's only good read comes last, and the first batch ends among strands 67 to 70.
    reads.strands.push(reads.strands[3])
    for number in [0, 3, 67, 68, 69, 70, 124] { reads.strands[number] = "ABCD" }
    expect reads.recover() == not_recovered("""
      6 of 125 strands beyond repair
        strand 0 (bytes 0-15)
        strands 67-70 (bytes 1072-1135)
        strand 124 (bytes 1984-1999)
      """)
  })
}

test "a mistake in the last batch is reported first, and leaves the output alone" with scenarios {
  with_long_tube(_ => {
    bad = tube_in("tube").plus(["AXA"])
    write_file("bad", bad.text())
    write_file("bad_reads", bad.relabeled("pore", "insert 0 drop 0 misread 0").text())
    write_file("out", "earlier")
    for (verb, name, out) in [
      ("damage", "bad", "out"),
      ("damage", "bad", "absent/out"),
      ("damage", "bad_reads", "out"),
      ("recover", "bad", "out"),
    ] {
      expect run_command("{verb} {name} -o {out}")
        == refused("{name}, line 133: expected only the beads A, B, C and D")
    }

    expect text_of("out") == "earlier"
    expect run_command("damage tube -o absent/out") == refused("absent/out: no such file or folder")
  })
}

test "a crash or a failing disk never leaves part of a tube" with scenarios {
  with_strands(() => check_all_or_nothing(each("encode poem -o out", "damage strands -o out")))
}

// A reader's first chunks end after 4,096 and 12,288 bytes.
test "lines are read whole, wherever the reader's chunks end" {
  size = each(0, 1, 4_094, 4_095, 4_096, 4_097, 12_287, 12_288, 70_000)
  lines: List<Text> = ["A".repeat(size), "", "B\r", "C".repeat(size + 1)]
  var disk = system.FakeDisk.new()
  disk.files["text"] = (lines.join("\n") + each("", "\n")).into_bytes()
  with Fs, Disk, FileInfo, FileControl = take disk {
    var source = FileLines { reader: io.reader("text") }
    for line in lines { expect source.next() is some(given) and given == line.bytes }
    expect source.next() is none
  }
}

test "no strand is made for an output that can't be saved" {
  var disk = system.FakeDisk.new()
  disk.files["folder/file"] = []
  disk.denied = ["locked"]
  out: Path = each("absent/out", "folder", "folder/file/out", "locked")
  label = Label.of(poem, Design { strand_bytes: 16, parity: 100, watermark: 1 })
  with Fs, Disk, FileInfo, FileControl = take disk, Signals = sockets.FakeSignals.new() {
    numbers = StrandsToEncode { end: 5, per_batch: 1 }
    expect save_tube(out, Head { label, pore: none }, numbers, StrandsToEncode.next, _ => {
      panic("a batch was made")
    }) fails io.Error { .. }
  }
}

fn names_on_disk() -> List<Text> {
  scenarios.main_host().edit_disk(disk => disk.files.keys().sorted())
}

// A save waits for two syncs, so the signals come before the first, during each, and after both.
test "a signal at any moment leaves only the old output or the whole new one" with scenarios {
  command = each("encode poem", "damage strands", "recover strands")
  signal: unix.SignalKind = each(:int, :term, :hup)
  with_strands(() => {
    expect run_command("{command} -o out").exit_code == 0
    (whole, names) = (text_of("out"), names_on_disk())
    scenarios.set_disk_fault(:slow(100ms))
    var interrupted = 0
    for delay in 0..30 {
      write_file("out", "earlier")
      process = start_command("{command} -o out")
      scenarios.wait(10ms * delay)
      is_running = process.exit_code() is none
      process.signal(signal)
      expect process.wait_for_exit(2s) == if is_running { signal.exit_code() } else { 0 }
      expect names_on_disk() == names and process.stderr() == ""
      expect text_of("out") == whole or (is_running and text_of("out") == "earlier")
      interrupted += Int(is_running)
    }

    expect 10 < interrupted < 30
  })
}
