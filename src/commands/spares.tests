// What `recover` rebuilds from spares, and what it says of that.
import server/scenarios { read_file, run_command, write_file }
import ./helpers {
  all_decoded, encode_sample, not_recovered, printed, refused, sample_recovered, strands_lost,
  text_of, tube_in, with_spares, with_strands,
}

const some_rebuilt = "every strand was decoded or rebuilt, but the file's checksum disagrees"

test "recover says how many of the file's own strands it rebuilt" with scenarios {
  with_spares(() => {
    whole = tube_in("tube")
    recovered = "recovered 1,030 bytes, and the checksum agrees"
    expect whole.without(n => n >= 258).recover() == printed(recovered)
    expect whole.without(n => n == 257 or n > 260).recover()
      == printed("{recovered}\nrebuilt 1 strand from spares")
    expect whole.without(n => n <= 26).recover()
      == printed("{recovered}\nrebuilt 27 strands from spares")
    expect text_of("back") == text_of("file")
  })
}

test "only the own strands of a group that's missing too many are named" with scenarios {
  with_spares(() => {
    whole = tube_in("tube")
    named = List.filled_by(10, i => "\n  strand {3 * i} (bytes {12 * i}-{12 * i + 3})")
    expect whole.without(n => n <= 27).recover()
      == not_recovered("10 of 258 strands beyond repair{named.join("")}")
    expect whole.without(n => n <= 26 or n == 258).recover()
      == not_recovered("9 of 258 strands beyond repair{named[..9].join("")}")
    expect read_file("back") is none
  })
}

test "an empty file has no spares, and comes back" with scenarios {
  with_strands(() => {
    write_file("empty", "")
    expect run_command("encode empty -o tube --spares 50")
      == printed("wrote 0 bytes onto 0 strands and 0 spares (0 beads)")
    expect text_of("tube").starts_with("beadlab 2\n")
    expect run_command("recover tube -o back")
      == printed("recovered 0 bytes, and the checksum agrees")
  })
}

test "a tube of format 2 needs none of its spares, and a repeated read counts once" with scenarios {
  with_strands(() => {
    whole = encode_sample("--spares 50")
    expect whole.only([3, 2, 1, 0]).recover() == printed(sample_recovered)
    expect whole.only([0, 2, 2, 2, 3, 0]).recover()
      == not_recovered("1 of 4 strands beyond repair\n  strand 1 (bytes 4-7)")

    write_file("bad", whole.plus(["AXA"]).text())
    expect run_command("recover bad -o back")
      == refused("bad, line 15: expected only the beads A, B, C and D")
  })
}

test "a strand that was rebuilt isn't said to have been decoded" with scenarios {
  with_strands(() => {
    whole = encode_sample("--spares 50").relabeled("size", "13")
    expect whole.without(n => n == 1).recover() == not_recovered(some_rebuilt)
    expect whole.without(n => n == 5).recover() == not_recovered(all_decoded)
  })
}

// The four strands and two spares are one group, and each bit of `missing` stands for one.
test "whichever members are missing, every report is true of what was rebuilt" with scenarios {
  size = each(13, 14)
  with_strands(() => {
    whole = encode_sample("--spares 50").relabeled("size", "{size}")
    for missing in 0..64 {
      members = [0, 1, 2, 3, 4, 5].filter(n => (missing >> n) & 1 == 1)
      own = members.count(n => n < 4)
      outcome = whole.without(n => members.has(n)).recover()
      if members.size > 2 {
        expect strands_lost(outcome) == own and not outcome.stderr.contains("rebuilt")
      } else if size == 13 {
        expect outcome == not_recovered(if own == 0 { all_decoded } else { some_rebuilt })
      } else {
        rebuilt = ["", "\nrebuilt 1 strand from spares", "\nrebuilt 2 strands from spares"][own]
        expect outcome == printed("{sample_recovered}{rebuilt}")
      }
    }
  })
}
