// What `recover` saves and reports, for tubes without spares.
import server/scenarios { read_file, run_command, write_file }
import ./helpers {
  all_decoded, not_recovered, poem, poem_recovered, printed, text_of, tube_in, with_strands,
}

test "a file comes back through the pore" with scenarios {
  with_strands(() => {
    expect run_command("damage strands -o reads --noise 0.02").exit_code == 0
    expect run_command("recover reads -o back") == printed(poem_recovered)
    expect text_of("back") == poem
  })
}

test "an empty file has no strands, and comes back" with scenarios {
  with_strands(() => {
    write_file("empty", "")
    expect run_command("encode empty -o tube") == printed("wrote 0 bytes onto 0 strands (0 beads)")
    expect run_command("damage tube -o reads").exit_code == 0
    expect run_command("recover reads -o back")
      == printed("recovered 0 bytes, and the checksum agrees")
    expect text_of("back") == ""
  })
}

test "strands that were edited by hand are repaired" with scenarios {
  with_strands(() => {
    var edited = tube_in("strands")
    edited.strands[0] = "{edited.strands[0][..100]}{edited.strands[0][102..]}"
    edited.strands[1] = "C{edited.strands[1]}"
    edited.strands.swap(0, 4)
    write_file("edited", edited.text().trim_end())
    expect run_command("recover edited -o back") == printed(poem_recovered)
  })
}

test "strands beyond repair are named, and the output is left alone" with scenarios {
  with_strands(() => {
    var reads = tube_in("strands").only([0, 1, 2])
    reads.strands[1] = reads.strands[1].replace("A", "B").replace("C", "D")
    write_file("back", "earlier")
    expect reads.recover() == not_recovered(
      "3 of 5 strands beyond repair\n  strand 1 (bytes 16-31)\n  strands 3-4 (bytes 48-71)"
    )
    expect text_of("back") == "earlier"
  })
}

test "an undamaged strand is never named, however noisy the pore is said to be" with scenarios {
  with_strands(() => {
    expect run_command("damage strands -o reads --noise 0.4").exit_code == 0
    expect tube_in("reads").plus(tube_in("strands").strands[..4]).recover()
      == not_recovered("1 of 5 strands beyond repair\n  strand 4 (bytes 64-71)")
    expect run_command("recover strands -o back --misread 0.9") == printed(poem_recovered)
  })
}

test "a file whose checksum disagrees isn't written" with scenarios {
  with_strands(() => {
    expect tube_in("strands").relabeled("size", "71").recover() == not_recovered(all_decoded)
    expect read_file("back") is none
  })
}
