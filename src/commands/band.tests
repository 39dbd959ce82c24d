// What `recover --band` changes, and the hint that a wider band may help.
import random
import server/scenarios { run_command }
import ./helpers {
  TubeText, all_decoded, encode_sample, not_recovered, poem_recovered, printed, refused,
  sample_recovered, tube_in, with_strands,
}

const second_lost = "1 of 4 strands beyond repair\n  strand 1 (bytes 4-7)"

// Strands 0, 2 and 3, undamaged, after reads of these sizes that decode to nothing. A strand has
// 240 beads, and is expected as 216.
fn among_strays(sizes: [Int]) -> TubeText {
  own = encode_sample().relabeled("pore", "insert 0 drop 0.1 misread 0").only([0, 2, 3])
  own.holding(sizes.map(size => "{"ACBD".repeat(size)[..size]}") + own.strands)
}

test "recover follows the rates and the band that it's given" with scenarios {
  with_strands(() => {
    all_lost = "5 of 5 strands beyond repair\n  strands 0-4 (bytes 0-71)"
    expect run_command("damage strands -o reads --noise 0.03 --misread 0").exit_code == 0
    expect tube_in("reads").strands.count(read => read.size != 480) == 4
    expect run_command("recover reads -o back --band 0")
      == not_recovered("{all_lost}\na --band wider than 0 may help 4 reads of unexpected length")
    expect run_command("recover reads -o back --misread 0.9") == not_recovered(all_lost)
    expect run_command("recover reads -o back --band 1000000000") == printed(poem_recovered)
    expect run_command("recover reads -o back --band -1").exit_code == 2
    expect run_command("recover reads -o reads")
      == refused("reads is both the input and the output")
  })
}

test "a wider band doesn't lose a file whose pore stuttered more than was assumed" with scenarios {
  with_strands(() => {
    expect run_command("encode poem -o tube").exit_code == 0
    expect run_command("damage tube -o reads --noise 0.01 --insert 0.5").exit_code == 0
    expect run_command("recover reads -o back --insert 0") == printed(poem_recovered)
    expect run_command("recover reads -o back --insert 0 --band 100") == printed(poem_recovered)
  })
}

test "the band applies with or without a slack" with scenarios {
  with_strands(() => {
    var reads = tube_in("strands")
    reads.strands[4].truncate(480 - 20)
    for slack in ["", "--length-slack 20"] {
      expect reads.recover(slack).exit_code == 1
      expect reads.recover("--band 40 {slack}").exit_code == 0
    }
  })
}

test "reads that a wider band would repair get a hint" with scenarios {
  with_strands(() => {
    var reads = encode_sample("--parity 400")
    reads.strands[1] = "{reads.strands[1][..41]}{reads.strands[1][71..]}"
    reads.strands[2] = reads.strands[2][..560]

    lost = "2 of 4 strands beyond repair\n  strands 1-2 (bytes 4-11)"
    expect reads.recover()
      == not_recovered("{lost}\na --band wider than 8 may help 2 reads of unexpected length")
    expect reads.recover("--length-slack 30") == not_recovered(
      "{lost}\na --band wider than 8 may help 1 read of unexpected length\nset aside 1 read"
    )
    expect reads.recover("--band 60 --length-slack 40")
      == printed("{sample_recovered}\nset aside 0 reads")
  })
}

test "the hint counts just the lines that the band may have lost" with scenarios {
  var rng = random.new(1)
  with_strands(() => {
    for _ in 0..60 {
      sizes = List.filled_by(rng.between(1, 8), _ => Int(rng.below(520)))
      (band, slack) = (rng.below(280), if rng.chance(0.5) { some(rng.below(280)) } else { none })
      kept = sizes.filter(size => slack.map(most => (size - 216).abs() <= most) else true)
      count = kept.count(size => 60 <= size <= 480 and (size - 216).abs() > band)

      var options = "--band {band}", report: Text = second_lost
      if count > 0 {
        reads = count.with_noun("read", "reads")
        report.add("\na --band wider than {band} may help {reads} of unexpected length")
      }

      if slack is some(most) {
        options.add(" --length-slack {most}")
        report.add("\nset aside {(sizes.size - kept.size).with_noun("read", "reads")}")
      }

      expect among_strays(sizes).recover(options) == not_recovered(report)
    }
  })
}

test "the hint's limits are exact" with scenarios {
  with_strands(() => {
    sizes = [59, 60, 205, 206, 226, 227, 480, 481]
    hint = "a --band wider than 10 may help 4 reads of unexpected length"
    expect among_strays(sizes).recover("--band 10 --length-slack 300")
      == not_recovered("{second_lost}\n{hint}\nset aside 0 reads")
    expect among_strays(sizes).recover("--band 264 --length-slack 300")
      == not_recovered("{second_lost}\nset aside 0 reads")
  })
}

test "there's no hint unless strands are named" with scenarios {
  with_strands(() => {
    reads = tube_in("strands").plus(["ACBD".repeat(50)])
    expect reads.recover() == printed(poem_recovered)
    expect reads.relabeled("size", "71").recover() == not_recovered(all_decoded)
  })
}
