// Which reads `recover --length-slack` sets aside, and how it counts them.
import server/scenarios { CommandResult, read_file, run_command, write_file }
import ../sample_reads { noisy, noisy_spare, shortened, strand_2_again }
import ./helpers {
  all_decoded, encode_sample, not_recovered, poem_recovered, printed, refused, sample_recovered,
  text_of, tube_in, with_spares, with_strands,
}

const noisy_pore = "insert 0.03 drop 0.03 misread 0.01"

test "recover counts the lines that are further from their length than the slack" with scenarios {
  with_strands(() => {
    fragment: Text = noisy[0][..100]
    strays: List<Text> = [fragment, fragment, "", noisy[3] + fragment[..60]]
    reads = encode_sample().relabeled("pore", noisy_pore).holding(noisy + strays)
    expect reads.recover("--length-slack 2") == not_recovered(
      "2 of 4 strands beyond repair\n  strands 1-2 (bytes 4-11)\nset aside 6 reads"
    )
    expect read_file("back") is none
    expect reads.recover("--length-slack 3") == printed("{sample_recovered}\nset aside 4 reads")
    expect text_of("back") == text_of("file")
    expect reads.recover("--length-slack 239") == printed("{sample_recovered}\nset aside 1 read")
    expect reads.recover("--length-slack 240") == printed("{sample_recovered}\nset aside 0 reads")
    expect reads.recover("--length-slack {1 << 56}")
      == printed("{sample_recovered}\nset aside 0 reads")
    expect reads.recover() == printed(sample_recovered)

    write_file("reads", reads.text().replace("\n", "\r\n"))
    expect run_command("recover reads -o back --length-slack 3")
      == printed("{sample_recovered}\nset aside 4 reads")
  })
}

test "a spare makes up for a read that's set aside" with scenarios {
  with_strands(() => {
    reads = encode_sample("--spares 50")
      .relabeled("pore", noisy_pore)
      .holding([noisy[0], noisy[1], strand_2_again, noisy[3], noisy_spare])
    expect reads.recover("--length-slack 2")
      == printed("{sample_recovered}\nrebuilt 1 strand from spares\nset aside 1 read")
  })
}

test "the expected length follows the label's rates, or those given instead" with scenarios {
  with_strands(() => {
    reads = encode_sample().relabeled("pore", "insert 0 drop 0.1 misread 0").holding(shortened)
    expect reads.recover("--length-slack 5") == printed("{sample_recovered}\nset aside 2 reads")
    expect reads.recover("--drop 0.11 --length-slack 5")
      == not_recovered("1 of 4 strands beyond repair\n  strand 1 (bytes 4-7)\nset aside 2 reads")
  })
}

// The decoder takes a rate of 0 as 0.001, which would be five beads of this strand's 5,120.
test "the screen takes a rate of 0, or no pore, as 0" with scenarios {
  with_strands(() => {
    expect run_command("encode poem -o tube").exit_code == 0
    whole = tube_in("tube")
    strand = whole.strands[0]
    kept = printed("{poem_recovered}\nset aside 0 reads")
    expect whole.holding(["{strand[..strand.size - 5]}"]).recover("--drop 0.001 --length-slack 0")
      == kept
    expect whole.holding(["{strand}AAAAA"]).recover("--insert 0.001 --length-slack 0") == kept
  })
}

test "an undamaged strand is never named, whatever the slack, but spares are screened"
    with scenarios {
  with_spares(() => {
    var reads = tube_in("tube")
    expect reads.recover("--drop 0.1 --length-slack 5")
      == printed("recovered 1,030 bytes, and the checksum agrees\nset aside 27 reads")

    // Strand 0 gains a bead. It isn't in the spares' batch.
    reads = reads.relabeled("pore", "insert 0 drop 0.1 misread 0")
    reads.strands[0] = "A{reads.strands[0]}"
    expect reads.recover("--length-slack 5")
      == not_recovered("1 of 258 strands beyond repair\n  strand 0 (bytes 0-3)\nset aside 28 reads")
  })
}

test "the count follows the report that the checksum disagrees" with scenarios {
  with_strands(() => {
    reads = tube_in("strands").relabeled("size", "71").plus(List.filled_by(1_000, _ => ""))
    expect reads.recover("--length-slack 0")
      == not_recovered("{all_decoded}\nset aside 1,000 reads")
  })
}

test "a read that's too short is only counted if the slack sets it aside" with scenarios {
  with_strands(() => {
    expect run_command("encode poem -o tube --strand-bytes 200 --parity 400").exit_code == 0
    reads = tube_in("tube").holding(["ABCD".repeat(500)])
    lost = "1 of 1 strand beyond repair\n  strand 0 (bytes 0-71)"
    expect reads.recover() == not_recovered(lost)
    expect reads.recover("--length-slack 8400") == not_recovered("{lost}\nset aside 0 reads")
    expect reads.recover("--length-slack 8399") == not_recovered("{lost}\nset aside 1 read")
  })
}

test "a malformed line is refused whatever its length, and so is a bad slack" with scenarios {
  with_strands(() => {
    reads = encode_sample().relabeled("pore", noisy_pore).holding(noisy).plus(["ABXD"])
    expect reads.recover("--length-slack 3")
      == refused("reads, line 12: expected only the beads A, B, C and D")
    for command in ["recover strands -o back", "chart poem"] {
      for value in ["-1", "1.5", "wide", "99999999999999999999"] {
        message = run_command("{command} --band {value}").stderr.replace("--band", "--length-slack")
        expect run_command("{command} --length-slack {value}")
          == CommandResult { exit_code: 2, stderr: message }
      }
    }
  })
}
