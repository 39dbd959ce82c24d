// The label and the strands that `encode` writes.
import server/scenarios { run_command, write_file }
import ./helpers { printed, text_of, tube_in, with_spares, with_strands }

test "encode follows its options, and records them in the label" with scenarios {
  with_strands(() => {
    expect run_command("encode poem -o other --strand-bytes 92 --parity 25 --watermark 9")
      == printed("wrote 72 bytes onto 1 strand (1,250 beads)")
    expect tube_in("other").label[3..]
      == ["strand-bytes 92", "parity 25", "watermark 9", "pore none"]
  })
}

// The label only has a seed, so a change to how the code is drawn from it would strand old files.
test "the strands of format 1 never change" with scenarios {
  with_strands(() => {
    letters = [
      "CBBDAABDDBCCCBDBBABBBBACDDBDCADBAADBBCCCCDDABABBDC",
      "BABCDABAAACBDAADCAADDACCCDADAACCDCBCCABCCBCBDBCADA",
      "AAAACBAABACDCDADCCCCBCADCDCBDDCBADABBDBACBDDCDDCCB",
      "AADAABAABCCBDCCBDDDCAADCCCCABAACDDAABBABBACDDACABB",
    ]

    write_file("hi", "hi")
    expect run_command("encode hi -o tube --strand-bytes 2").exit_code == 0
    expect text_of("tube") == """
      beadlab 1
      size 2
      sha256 8f434346648f6b96df89dda901c5176b10a6d83961dd3c1ac88b59b2dc327aa4
      strand-bytes 2
      parity 100
      watermark 1
      pore none
      {letters.join("")}

      """
  })
}

test "spares are recorded in the label, and follow the strands that format 1 has" with scenarios {
  with_spares(() => {
    expect run_command("encode file -o plain --strand-bytes 4 --spares 0")
      == printed("wrote 1,030 bytes onto 258 strands (61,920 beads)")
    expect text_of("tube").starts_with(
      text_of("plain").replace("beadlab 1", "beadlab 2").replace("pore", "spares 10\npore")
    )

    expect run_command("encode poem -o one --spares 1")
      == printed("wrote 72 bytes onto 1 strand and 1 spare (10,240 beads)")
    for command in [
      "encode file -o out --spares 101",
      "chart file --spares -1",
      "chart file --spares 0.5",
    ] {
      outcome = run_command(command)
      expect outcome.exit_code == 2 and outcome.stderr.contains("--spares")
    }
  })
}
