import server/scenarios { read_file_bytes, run_command, write_file }
import ./commands/helpers { not_recovered, printed, refused, text_of, tube_in, with_strands }

// 2,000 bytes on strands of 16 make 125 strands, which take two batches.
fn with_long_tube(scene: fn(List<u8>)) {
  file = List.filled_by(2_000, i => u8(i * i % 251))
  with_strands(() => {
    write_file("long", file)
    expect run_command("encode long -o tube --strand-bytes 16")
      == printed("wrote 2,000 bytes onto 125 strands (60,000 beads)")
    scene(file)
  })
}

fn strand_lines(name: Str) -> List<u8> { copy tube_in(name).strands.join("\n").bytes }

test "a tube of several batches is encoded, damaged and recovered as if it were whole"
    with scenarios {
  with_long_tube(file => {
    expect batch_beads < 60_000
    written = tube.encode(file, Design { strand_bytes: 16, parity: 100, watermark: 1 }).strands
    expect strand_lines("tube") == tube_file.write_strands(written).trim_end()

    reads = pore_bank.read(Pore.uniform(0.01), written, 0, 9)
    count = reads.sum(read => read.size).with_commas()
    expect run_command("damage tube -o reads --noise 0.01 --seed 9")
      == printed("read 125 strands ({count} beads), with insert 0.01, drop 0.01 and misread 0.01")
    expect strand_lines("reads") == tube_file.write_strands(reads).trim_end()

    write_file("reads", text_of("reads").replace("\n", "\r\n").trim_end())
    expect run_command("recover reads -o back").exit_code == 0
    expect read_file_bytes("back") == file
  })
}

test "a lost strand leaves no line, and the label and the other reads are unchanged"
    with scenarios {
  with_long_tube(_ => {
    expect run_command("damage tube -o all --seed 9").exit_code == 0
    all = tube_in("all")
    through = List.filled_by(125, i => i).filter(i => not pore.misses(0.2, i, 9))
    reads = all.only(through).strands
    count = reads.sum(read => read.size).with_commas()
    expect 0 < reads.size < 124
    expect run_command("damage tube -o fewer --seed 9 --lose 0.2") == printed("""
      read {reads.size} strands ({count} beads), with insert 0.03, drop 0.03 and misread 0.03
      lost {125 - reads.size} strands
      """)
    expect tube_in("fewer") == all.only(through)
  })
}

test "a strand is named only if no batch has a read of it" with scenarios {
  with_long_tube(_ => {
    expect run_command("damage tube -o reads --noise 0.01").exit_code == 0
    var reads = tube_in("reads")

    // Strand 3's only good read comes last, and the first batch ends among strands 67 to 70.
    reads.strands.push(reads.strands[3])
    for number in [0, 3, 67, 68, 69, 70, 124] { reads.strands[number] = "ABCD" }
    expect reads.recover() == not_recovered("""
      6 of 125 strands beyond repair
        strand 0 (bytes 0-15)
        strands 67-70 (bytes 1072-1135)
        strand 124 (bytes 1984-1999)
      """)
  })
}

test "a mistake in the last batch is reported first, and leaves the output alone" with scenarios {
  with_long_tube(_ => {
    bad = tube_in("tube").plus(["AXA"])
    write_file("bad", bad.text())
    write_file("bad_reads", bad.relabeled("pore", "insert 0 drop 0 misread 0").text())
    write_file("out", "earlier")
    for (verb, name, out) in [
      ("damage", "bad", "out"),
      ("damage", "bad", "absent/out"),
      ("damage", "bad_reads", "out"),
      ("recover", "bad", "out"),
    ] {
      expect run_command("{verb} {name} -o {out}")
        == refused("{name}, line 133: expected only the beads A, B, C and D")
    }

    expect text_of("out") == "earlier"
    expect run_command("damage tube -o absent/out") == refused("absent/out: no such file or folder")
  })
}
