// These tests run the real main on a simulated machine.
import server/scenarios { CommandResult, check_all_or_nothing, read_file, run_command, write_file }

const poem = "Beads on a string, in a row, in a row, and a pore that reads them slow.\n"

// Runs a scene on a machine that has the poem, and its five strands in the file `strands`.
fn with_strands(scene: fn()) {
  scenarios.run(main, autostart: false, files: [("poem", poem)], () => {
    expect run_command("encode poem -o strands --strand-bytes 16")
      == printed("wrote 72 bytes onto 5 strands (2,400 beads)")
    scene()
  })
}

fn printed(line: Str) -> CommandResult { CommandResult { stdout: "{line}\n" } }

fn refused(message: Str) -> CommandResult {
  CommandResult { exit_code: 2, stderr: "beadlab: {message}\n" }
}

fn text_of(name: Str) -> Text { read_file(name) else panic("{name} wasn't written") }

test "encode follows its options, and records them in the label" with scenarios {
  with_strands(() => {
    expect run_command("encode poem -o other --strand-bytes 92 --parity 25 --watermark 9")
      == printed("wrote 72 bytes onto 1 strand (1,250 beads)")
    expect text_of("other").lines()[3..7]
      == ["strand-bytes 92", "parity 25", "watermark 9", "pore none"]
  })
}

test "damage gives each fault its own rate, or else the noise" with scenarios {
  with_strands(() => {
    expect run_command("damage strands -o reads --noise 0 --insert 1")
      == printed("read 5 strands (4,800 beads), with insert 1, drop 0 and misread 0")
    expect run_command("damage strands -o reads --drop 1 --misread 0.5")
      == printed("read 5 strands (0 beads), with insert 0.03, drop 1 and misread 0.5")
    expect text_of("reads").ends_with("pore insert 0.03 drop 1 misread 0.5\n\n\n\n\n\n")
  })
}

test "damage repeats with the same seed, and differs with another" with scenarios {
  with_strands(() => {
    for (name, seed) in [("a", 5), ("b", 5), ("c", 6)] {
      expect run_command("damage strands -o {name} --seed {seed}").exit_code == 0
    }

    expect text_of("a") == text_of("b") and text_of("a") != text_of("c")
  })
}

test "input that can't be used is refused, and nothing is written" with scenarios {
  with_strands(() => {
    expect run_command("damage strands -o reads").exit_code == 0
    expect run_command("damage reads -o out") == refused("reads has already been through a pore")
    expect run_command("damage poem -o out") == refused("poem, line 1: expected 'beadlab 1'")
    expect run_command("encode absent -o out") == refused("absent: no such file or folder")
    expect run_command("encode poem -o ./poem") == refused("poem is both the input and the output")
    for options in ["--strand-bytes 0", "--strand-bytes 65537", "--parity 401"] {
      expect run_command("encode poem -o out {options}").exit_code == 2
    }

    for options in ["--noise 1.5", "--drop -0.1", "--insert nan"] {
      expect run_command("damage strands -o out {options}").exit_code == 2
    }

    expect read_file("out") is none and text_of("poem") == poem
  })
}
