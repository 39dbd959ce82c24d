// These tests run the real main on a simulated machine.
import random
import unix
import server/scenarios {
  CommandResult, check_all_or_nothing, read_file, read_file_bytes, run_command, start_command,
  write_file,
}
import ./sample_reads { noisy, noisy_spare, shortened, strand_2_again }
import ./commands/helpers {
  TubeText, all_decoded, encode_sample, not_recovered, poem, poem_recovered, printed, refused,
  sample_recovered, strands_lost, text_of, tube_in, with_spares, with_strands,
}

// Runs a scene on an empty machine, whose commands are the real main.
pub fn on_machine(scene: fn()) { scenarios.run(main, autostart: false, () => scene()) }

test "input that can't be used is refused, and nothing is written" with scenarios {
  with_strands(() => {
    expect run_command("damage strands -o reads").exit_code == 0
    expect run_command("damage reads -o out") == refused("reads has already been through a pore")
    expect run_command("damage poem -o out") == refused("poem, line 1: expected 'beadlab 1'")
    expect run_command("damage strands -o strands")
      == refused("strands is both the input and the output")
    expect run_command("encode absent -o out") == refused("absent: no such file or folder")
    expect run_command("encode poem -o ./poem") == refused("poem is both the input and the output")
    for options in ["--strand-bytes 0", "--strand-bytes 65537", "--parity 401"] {
      expect run_command("encode poem -o out {options}").exit_code == 2
    }

    for options in ["--noise 1.5", "--drop -0.1", "--insert nan", "--lose 1.5", "--lose -0.1"] {
      expect run_command("damage strands -o out {options}").exit_code == 2
    }

    expect read_file("out") is none and text_of("poem") == poem
  })
}

test "a file comes back through the pore" with scenarios {
  with_strands(() => {
    expect run_command("damage strands -o reads --noise 0.02").exit_code == 0
    expect run_command("recover reads -o back") == printed(poem_recovered)
    expect text_of("back") == poem
  })
}

test "an empty file has no strands, and comes back" with scenarios {
  with_strands(() => {
    write_file("empty", "")
    expect run_command("encode empty -o tube") == printed("wrote 0 bytes onto 0 strands (0 beads)")
    expect run_command("damage tube -o reads").exit_code == 0
    expect run_command("recover reads -o back")
      == printed("recovered 0 bytes, and the checksum agrees")
    expect text_of("back") == ""
  })
}

test "strands that were edited by hand are repaired" with scenarios {
  with_strands(() => {
    var edited = tube_in("strands")
    edited.strands[0] = "{edited.strands[0][..100]}{edited.strands[0][102..]}"
    edited.strands[1] = "C{edited.strands[1]}"
    edited.strands.swap(0, 4)
    write_file("edited", edited.text().trim_end())
    expect run_command("recover edited -o back") == printed(poem_recovered)
  })
}

test "strands beyond repair are named, and the output is left alone" with scenarios {
  with_strands(() => {
    var reads = tube_in("strands").only([0, 1, 2])
    reads.strands[1] = reads.strands[1].replace("A", "B").replace("C", "D")
    write_file("back", "earlier")
    expect reads.recover() == not_recovered(
      "3 of 5 strands beyond repair\n  strand 1 (bytes 16-31)\n  strands 3-4 (bytes 48-71)"
    )
    expect text_of("back") == "earlier"
  })
}

test "an undamaged strand is never named, however noisy the pore is said to be" with scenarios {
  with_strands(() => {
    expect run_command("damage strands -o reads --noise 0.4").exit_code == 0
    expect tube_in("reads").plus(tube_in("strands").strands[..4]).recover()
      == not_recovered("1 of 5 strands beyond repair\n  strand 4 (bytes 64-71)")
    expect run_command("recover strands -o back --misread 0.9") == printed(poem_recovered)
  })
}

test "a file whose checksum disagrees isn't written" with scenarios {
  with_strands(() => {
    expect tube_in("strands").relabeled("size", "71").recover() == not_recovered(all_decoded)
    expect read_file("back") is none
  })
}

test "recover follows the rates and the band that it's given" with scenarios {
  with_strands(() => {
    all_lost = "5 of 5 strands beyond repair\n  strands 0-4 (bytes 0-71)"
    expect run_command("damage strands -o reads --noise 0.03 --misread 0").exit_code == 0
    expect tube_in("reads").strands.count(read => read.size != 480) == 4
    expect run_command("recover reads -o back --band 0")
      == not_recovered("{all_lost}\na --band wider than 0 may help 4 reads of unexpected length")
    expect run_command("recover reads -o back --misread 0.9") == not_recovered(all_lost)
    expect run_command("recover reads -o back --band 1000000000") == printed(poem_recovered)
    expect run_command("recover reads -o back --band -1").exit_code == 2
    expect run_command("recover reads -o reads")
      == refused("reads is both the input and the output")
  })
}

test "a wider band doesn't lose a file whose pore stuttered more than was assumed" with scenarios {
  with_strands(() => {
    expect run_command("encode poem -o tube").exit_code == 0
    expect run_command("damage tube -o reads --noise 0.01 --insert 0.5").exit_code == 0
    expect run_command("recover reads -o back --insert 0") == printed(poem_recovered)
    expect run_command("recover reads -o back --insert 0 --band 100") == printed(poem_recovered)
  })
}

test "a crash or a failing disk never leaves part of a recovered file" with scenarios {
  with_strands(() => check_all_or_nothing("recover strands -o back"))
}

// 2,000 bytes on strands of 16 make 125 strands, which take two batches.
fn with_long_tube(scene: fn(List<u8>)) {
  file = List.filled_by(2_000, i => u8(i * i % 251))
  with_strands(() => {
    write_file("long", file)
    expect run_command("encode long -o tube --strand-bytes 16")
      == printed("wrote 2,000 bytes onto 125 strands (60,000 beads)")
    scene(file)
  })
}

fn strand_lines(name: Str) -> List<u8> { copy tube_in(name).strands.join("\n").bytes }

test "a tube of several batches is encoded, damaged and recovered as if it were whole"
    with scenarios {
  with_long_tube(file => {
    expect batch_beads < 60_000
    written = tube.encode(file, Design { strand_bytes: 16, parity: 100, watermark: 1 }).strands
    expect strand_lines("tube") == tube_file.write_strands(written).trim_end()

    reads = pore_bank.read(Pore.uniform(0.01), written, 0, 9)
    count = reads.sum(read => read.size).with_commas()
    expect run_command("damage tube -o reads --noise 0.01 --seed 9")
      == printed("read 125 strands ({count} beads), with insert 0.01, drop 0.01 and misread 0.01")
    expect strand_lines("reads") == tube_file.write_strands(reads).trim_end()

    write_file("reads", text_of("reads").replace("\n", "\r\n").trim_end())
    expect run_command("recover reads -o back").exit_code == 0
    expect read_file_bytes("back") == file
  })
}

test "a lost strand leaves no line, and the label and the other reads are unchanged"
    with scenarios {
  with_long_tube(_ => {
    expect run_command("damage tube -o all --seed 9").exit_code == 0
    all = tube_in("all")
    through = List.filled_by(125, i => i).filter(i => not pore.misses(0.2, i, 9))
    reads = all.only(through).strands
    count = reads.sum(read => read.size).with_commas()
    expect 0 < reads.size < 124
    expect run_command("damage tube -o fewer --seed 9 --lose 0.2") == printed("""
      read {reads.size} strands ({count} beads), with insert 0.03, drop 0.03 and misread 0.03
      lost {125 - reads.size} strands
      """)
    expect tube_in("fewer") == all.only(through)
  })
}

test "a strand is named only if no batch has a read of it" with scenarios {
  with_long_tube(_ => {
    expect run_command("damage tube -o reads --noise 0.01").exit_code == 0
    var reads = tube_in("reads")

    // Strand 3's only good read comes last, and the first batch ends among strands 67 to 70.
    reads.strands.push(reads.strands[3])
    for number in [0, 3, 67, 68, 69, 70, 124] { reads.strands[number] = "ABCD" }
    expect reads.recover() == not_recovered("""
      6 of 125 strands beyond repair
        strand 0 (bytes 0-15)
        strands 67-70 (bytes 1072-1135)
        strand 124 (bytes 1984-1999)
      """)
  })
}

test "a mistake in the last batch is reported first, and leaves the output alone" with scenarios {
  with_long_tube(_ => {
    bad = tube_in("tube").plus(["AXA"])
    write_file("bad", bad.text())
    write_file("bad_reads", bad.relabeled("pore", "insert 0 drop 0 misread 0").text())
    write_file("out", "earlier")
    for (verb, name, out) in [
      ("damage", "bad", "out"),
      ("damage", "bad", "absent/out"),
      ("damage", "bad_reads", "out"),
      ("recover", "bad", "out"),
    ] {
      expect run_command("{verb} {name} -o {out}")
        == refused("{name}, line 133: expected only the beads A, B, C and D")
    }

    expect text_of("out") == "earlier"
    expect run_command("damage tube -o absent/out") == refused("absent/out: no such file or folder")
  })
}

test "a crash or a failing disk never leaves part of a tube" with scenarios {
  with_strands(() => check_all_or_nothing(each("encode poem -o out", "damage strands -o out")))
}

// A reader's first chunks end after 4,096 and 12,288 bytes.
test "lines are read whole, wherever the reader's chunks end" {
  size = each(0, 1, 4_094, 4_095, 4_096, 4_097, 12_287, 12_288, 70_000)
  lines: List<Text> = ["A".repeat(size), "", "B\r", "C".repeat(size + 1)]
  var disk = system.FakeDisk.new()
  disk.files["text"] = (lines.join("\n") + each("", "\n")).into_bytes()
  with Fs, Disk, FileInfo, FileControl = take disk {
    var source = FileLines { reader: io.reader("text") }
    for line in lines { expect source.next() is some(given) and given == line.bytes }
    expect source.next() is none
  }
}

test "no strand is made for an output that can't be saved" {
  var disk = system.FakeDisk.new()
  disk.files["folder/file"] = []
  disk.denied = ["locked"]
  out: Path = each("absent/out", "folder", "folder/file/out", "locked")
  label = Label.of(poem, Design { strand_bytes: 16, parity: 100, watermark: 1 })
  with Fs, Disk, FileInfo, FileControl = take disk, Signals = sockets.FakeSignals.new() {
    numbers = StrandsToEncode { end: 5, per_batch: 1 }
    expect save_tube(out, Head { label, pore: none }, numbers, StrandsToEncode.next, _ => {
      panic("a batch was made")
    }) fails io.Error { .. }
  }
}

test "an empty file has no spares, and comes back" with scenarios {
  with_strands(() => {
    write_file("empty", "")
    expect run_command("encode empty -o tube --spares 50")
      == printed("wrote 0 bytes onto 0 strands and 0 spares (0 beads)")
    expect text_of("tube").starts_with("beadlab 2\n")
    expect run_command("recover tube -o back")
      == printed("recovered 0 bytes, and the checksum agrees")
  })
}

test "recover says how many of the file's own strands it rebuilt" with scenarios {
  with_spares(() => {
    whole = tube_in("tube")
    recovered = "recovered 1,030 bytes, and the checksum agrees"
    expect whole.without(n => n >= 258).recover() == printed(recovered)
    expect whole.without(n => n == 257 or n > 260).recover()
      == printed("{recovered}\nrebuilt 1 strand from spares")
    expect whole.without(n => n <= 26).recover()
      == printed("{recovered}\nrebuilt 27 strands from spares")
    expect text_of("back") == text_of("file")
  })
}

test "only the own strands of a group that's missing too many are named" with scenarios {
  with_spares(() => {
    whole = tube_in("tube")
    named = List.filled_by(10, i => "\n  strand {3 * i} (bytes {12 * i}-{12 * i + 3})")
    expect whole.without(n => n <= 27).recover()
      == not_recovered("10 of 258 strands beyond repair{named.join("")}")
    expect whole.without(n => n <= 26 or n == 258).recover()
      == not_recovered("9 of 258 strands beyond repair{named[..9].join("")}")
    expect read_file("back") is none
  })
}

test "a tube of format 2 needs none of its spares, and a repeated read counts once" with scenarios {
  with_strands(() => {
    whole = encode_sample("--spares 50")
    expect whole.only([3, 2, 1, 0]).recover() == printed(sample_recovered)
    expect whole.only([0, 2, 2, 2, 3, 0]).recover()
      == not_recovered("1 of 4 strands beyond repair\n  strand 1 (bytes 4-7)")

    write_file("bad", whole.plus(["AXA"]).text())
    expect run_command("recover bad -o back")
      == refused("bad, line 15: expected only the beads A, B, C and D")
  })
}

const some_rebuilt = "every strand was decoded or rebuilt, but the file's checksum disagrees"

test "a strand that was rebuilt isn't said to have been decoded" with scenarios {
  with_strands(() => {
    whole = encode_sample("--spares 50").relabeled("size", "13")
    expect whole.without(n => n == 1).recover() == not_recovered(some_rebuilt)
    expect whole.without(n => n == 5).recover() == not_recovered(all_decoded)
  })
}

// The four strands and two spares are one group, and each bit of `missing` stands for one.
test "whichever members are missing, every report is true of what was rebuilt" with scenarios {
  size = each(13, 14)
  with_strands(() => {
    whole = encode_sample("--spares 50").relabeled("size", "{size}")
    for missing in 0..64 {
      members = [0, 1, 2, 3, 4, 5].filter(n => (missing >> n) & 1 == 1)
      own = members.count(n => n < 4)
      outcome = whole.without(n => members.has(n)).recover()
      if members.size > 2 {
        expect strands_lost(outcome) == own and not outcome.stderr.contains("rebuilt")
      } else if size == 13 {
        expect outcome == not_recovered(if own == 0 { all_decoded } else { some_rebuilt })
      } else {
        rebuilt = ["", "\nrebuilt 1 strand from spares", "\nrebuilt 2 strands from spares"][own]
        expect outcome == printed("{sample_recovered}{rebuilt}")
      }
    }
  })
}

const noisy_pore = "insert 0.03 drop 0.03 misread 0.01"

test "recover counts the lines that are further from their length than the slack" with scenarios {
  with_strands(() => {
    fragment: Text = noisy[0][..100]
    strays: List<Text> = [fragment, fragment, "", noisy[3] + fragment[..60]]
    reads = encode_sample().relabeled("pore", noisy_pore).holding(noisy + strays)
    expect reads.recover("--length-slack 2") == not_recovered(
      "2 of 4 strands beyond repair\n  strands 1-2 (bytes 4-11)\nset aside 6 reads"
    )
    expect read_file("back") is none
    expect reads.recover("--length-slack 3") == printed("{sample_recovered}\nset aside 4 reads")
    expect text_of("back") == text_of("file")
    expect reads.recover("--length-slack 239") == printed("{sample_recovered}\nset aside 1 read")
    expect reads.recover("--length-slack 240") == printed("{sample_recovered}\nset aside 0 reads")
    expect reads.recover("--length-slack {1 << 56}")
      == printed("{sample_recovered}\nset aside 0 reads")
    expect reads.recover() == printed(sample_recovered)

    write_file("reads", reads.text().replace("\n", "\r\n"))
    expect run_command("recover reads -o back --length-slack 3")
      == printed("{sample_recovered}\nset aside 4 reads")
  })
}

test "a spare makes up for a read that's set aside" with scenarios {
  with_strands(() => {
    reads = encode_sample("--spares 50")
      .relabeled("pore", noisy_pore)
      .holding([noisy[0], noisy[1], strand_2_again, noisy[3], noisy_spare])
    expect reads.recover("--length-slack 2")
      == printed("{sample_recovered}\nrebuilt 1 strand from spares\nset aside 1 read")
  })
}

test "the expected length follows the label's rates, or those given instead" with scenarios {
  with_strands(() => {
    reads = encode_sample().relabeled("pore", "insert 0 drop 0.1 misread 0").holding(shortened)
    expect reads.recover("--length-slack 5") == printed("{sample_recovered}\nset aside 2 reads")
    expect reads.recover("--drop 0.11 --length-slack 5")
      == not_recovered("1 of 4 strands beyond repair\n  strand 1 (bytes 4-7)\nset aside 2 reads")
  })
}

// The decoder takes a rate of 0 as 0.001, which would be five beads of this strand's 5,120.
test "the screen takes a rate of 0, or no pore, as 0" with scenarios {
  with_strands(() => {
    expect run_command("encode poem -o tube").exit_code == 0
    whole = tube_in("tube")
    strand = whole.strands[0]
    kept = printed("{poem_recovered}\nset aside 0 reads")
    expect whole.holding(["{strand[..strand.size - 5]}"]).recover("--drop 0.001 --length-slack 0")
      == kept
    expect whole.holding(["{strand}AAAAA"]).recover("--insert 0.001 --length-slack 0") == kept
  })
}

test "an undamaged strand is never named, whatever the slack, but spares are screened"
    with scenarios {
  with_spares(() => {
    var reads = tube_in("tube")
    expect reads.recover("--drop 0.1 --length-slack 5")
      == printed("recovered 1,030 bytes, and the checksum agrees\nset aside 27 reads")

    // Strand 0 gains a bead. It isn't in the spares' batch.
    reads = reads.relabeled("pore", "insert 0 drop 0.1 misread 0")
    reads.strands[0] = "A{reads.strands[0]}"
    expect reads.recover("--length-slack 5")
      == not_recovered("1 of 258 strands beyond repair\n  strand 0 (bytes 0-3)\nset aside 28 reads")
  })
}

test "the count follows the report that the checksum disagrees" with scenarios {
  with_strands(() => {
    reads = tube_in("strands").relabeled("size", "71").plus(List.filled_by(1_000, _ => ""))
    expect reads.recover("--length-slack 0")
      == not_recovered("{all_decoded}\nset aside 1,000 reads")
  })
}

test "a malformed line is refused whatever its length, and so is a bad slack" with scenarios {
  with_strands(() => {
    reads = encode_sample().relabeled("pore", noisy_pore).holding(noisy).plus(["ABXD"])
    expect reads.recover("--length-slack 3")
      == refused("reads, line 12: expected only the beads A, B, C and D")
    for command in ["recover strands -o back", "chart poem"] {
      for value in ["-1", "1.5", "wide", "99999999999999999999"] {
        message = run_command("{command} --band {value}").stderr.replace("--band", "--length-slack")
        expect run_command("{command} --length-slack {value}")
          == CommandResult { exit_code: 2, stderr: message }
      }
    }
  })
}

test "a read that's too short is only counted if the slack sets it aside" with scenarios {
  with_strands(() => {
    expect run_command("encode poem -o tube --strand-bytes 200 --parity 400").exit_code == 0
    reads = tube_in("tube").holding(["ABCD".repeat(500)])
    lost = "1 of 1 strand beyond repair\n  strand 0 (bytes 0-71)"
    expect reads.recover() == not_recovered(lost)
    expect reads.recover("--length-slack 8400") == not_recovered("{lost}\nset aside 0 reads")
    expect reads.recover("--length-slack 8399") == not_recovered("{lost}\nset aside 1 read")
  })
}

test "reads that a wider band would repair get a hint" with scenarios {
  with_strands(() => {
    var reads = encode_sample("--parity 400")
    reads.strands[1] = "{reads.strands[1][..41]}{reads.strands[1][71..]}"
    reads.strands[2] = reads.strands[2][..560]

    lost = "2 of 4 strands beyond repair\n  strands 1-2 (bytes 4-11)"
    expect reads.recover()
      == not_recovered("{lost}\na --band wider than 8 may help 2 reads of unexpected length")
    expect reads.recover("--length-slack 30") == not_recovered(
      "{lost}\na --band wider than 8 may help 1 read of unexpected length\nset aside 1 read"
    )
    expect reads.recover("--band 60 --length-slack 40")
      == printed("{sample_recovered}\nset aside 0 reads")
  })
}

// Strands 0, 2 and 3, undamaged, after reads of these sizes that decode to nothing. A strand has
// 240 beads, and is expected as 216.
fn among_strays(sizes: [Int]) -> TubeText {
  own = encode_sample().relabeled("pore", "insert 0 drop 0.1 misread 0").only([0, 2, 3])
  own.holding(sizes.map(size => "{"ACBD".repeat(size)[..size]}") + own.strands)
}

const second_lost = "1 of 4 strands beyond repair\n  strand 1 (bytes 4-7)"

test "the hint counts just the lines that the band may have lost" with scenarios {
  var rng = random.new(1)
  with_strands(() => {
    for _ in 0..60 {
      sizes = List.filled_by(rng.between(1, 8), _ => Int(rng.below(520)))
      (band, slack) = (rng.below(280), if rng.chance(0.5) { some(rng.below(280)) } else { none })
      kept = sizes.filter(size => slack.map(most => (size - 216).abs() <= most) else true)
      count = kept.count(size => 60 <= size <= 480 and (size - 216).abs() > band)

      var options = "--band {band}", report: Text = second_lost
      if count > 0 {
        reads = count.with_noun("read", "reads")
        report.add("\na --band wider than {band} may help {reads} of unexpected length")
      }

      if slack is some(most) {
        options.add(" --length-slack {most}")
        report.add("\nset aside {(sizes.size - kept.size).with_noun("read", "reads")}")
      }

      expect among_strays(sizes).recover(options) == not_recovered(report)
    }
  })
}

test "the hint's limits are exact" with scenarios {
  with_strands(() => {
    sizes = [59, 60, 205, 206, 226, 227, 480, 481]
    hint = "a --band wider than 10 may help 4 reads of unexpected length"
    expect among_strays(sizes).recover("--band 10 --length-slack 300")
      == not_recovered("{second_lost}\n{hint}\nset aside 0 reads")
    expect among_strays(sizes).recover("--band 264 --length-slack 300")
      == not_recovered("{second_lost}\nset aside 0 reads")
  })
}

test "there's no hint unless strands are named" with scenarios {
  with_strands(() => {
    reads = tube_in("strands").plus(["ACBD".repeat(50)])
    expect reads.recover() == printed(poem_recovered)
    expect reads.relabeled("size", "71").recover() == not_recovered(all_decoded)
  })
}

fn names_on_disk() -> List<Text> {
  scenarios.main_host().edit_disk(disk => disk.files.keys().sorted())
}

// A save waits for two syncs, so the signals come before the first, during each, and after both.
test "a signal at any moment leaves only the old output or the whole new one" with scenarios {
  command = each("encode poem", "damage strands", "recover strands")
  signal: unix.SignalKind = each(:int, :term, :hup)
  with_strands(() => {
    expect run_command("{command} -o out").exit_code == 0
    (whole, names) = (text_of("out"), names_on_disk())
    scenarios.set_disk_fault(:slow(100ms))
    var interrupted = 0
    for delay in 0..30 {
      write_file("out", "earlier")
      process = start_command("{command} -o out")
      scenarios.wait(10ms * delay)
      is_running = process.exit_code() is none
      process.signal(signal)
      expect process.wait_for_exit(2s) == if is_running { signal.exit_code() } else { 0 }
      expect names_on_disk() == names and process.stderr() == ""
      expect text_of("out") == whole or (is_running and text_of("out") == "earlier")
      interrupted += Int(is_running)
    }

    expect 10 < interrupted < 30
  })
}

test "the band applies with or without a slack" with scenarios {
  with_strands(() => {
    var reads = tube_in("strands")
    reads.strands[4].truncate(480 - 20)
    for slack in ["", "--length-slack 20"] {
      expect reads.recover(slack).exit_code == 1
      expect reads.recover("--band 40 {slack}").exit_code == 0
    }
  })
}
