// The reads that `damage` writes, and what it says of them.
import server/scenarios { run_command }
import ./helpers { not_recovered, printed, text_of, with_spares, with_strands }

test "damage gives each fault its own rate, or else the noise" with scenarios {
  with_strands(() => {
    expect run_command("damage strands -o reads --noise 0 --insert 1")
      == printed("read 5 strands (4,800 beads), with insert 1, drop 0 and misread 0")
    expect run_command("damage strands -o reads --drop 1 --misread 0.5")
      == printed("read 5 strands (0 beads), with insert 0.03, drop 1 and misread 0.5")
    expect text_of("reads").ends_with("pore insert 0.03 drop 1 misread 0.5\n\n\n\n\n\n")
  })
}

test "damage repeats with the same seed, and differs with another" with scenarios {
  with_strands(() => {
    for (name, seed) in [("a", 5), ("b", 5), ("c", 6)] {
      expect run_command("damage strands -o {name} --seed {seed}").exit_code == 0
    }

    expect text_of("a") == text_of("b") and text_of("a") != text_of("c")
  })
}

test "damage says how many strands it lost, if it could have lost any" with scenarios {
  with_strands(() => {
    rates = "with insert 0, drop 0 and misread 0"
    expect run_command("damage strands -o reads --noise 0 --lose 0")
      == printed("read 5 strands (2,400 beads), {rates}")
    expect run_command("damage strands -o reads --noise 0 --lose 1e-9")
      == printed("read 5 strands (2,400 beads), {rates}\nlost 0 strands")
    expect run_command("encode poem -o one").exit_code == 0
    expect run_command("damage one -o reads --noise 0 --lose 1")
      == printed("read 0 strands (0 beads), {rates}\nlost 1 strand")
  })
}

test "damage counts spares as strands, and recover doesn't" with scenarios {
  with_spares(() => {
    expect run_command("damage tube -o reads --lose 1") == printed("""
      read 0 strands (0 beads), with insert 0.03, drop 0.03 and misread 0.03
      lost 285 strands
      """)
    expect run_command("recover reads -o back")
      == not_recovered("258 of 258 strands beyond repair\n  strands 0-257 (bytes 0-1029)")
  })
}
