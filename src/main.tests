// The tests of whole commands run the real main on a simulated machine. Those in commands/ are
// grouped by command and by option, and those of batches and saving are beside their code.
import server/scenarios { read_file, run_command }
import ./commands/helpers { poem, refused, text_of, with_strands }

// Runs a scene on a machine that has these files, and whose commands are the real main.
pub fn on_machine(files: [(Str, [u8])], scene: fn()) {
  scenarios.run(main, autostart: false, files: files, () => scene())
}

test "input that can't be used is refused, and nothing is written" with scenarios {
  with_strands(() => {
    expect run_command("damage strands -o reads").exit_code == 0
    expect run_command("damage reads -o out") == refused("reads has already been through a pore")
    expect run_command("damage poem -o out") == refused("poem, line 1: expected 'beadlab 1'")
    expect run_command("damage strands -o strands")
      == refused("strands is both the input and the output")
    expect run_command("encode absent -o out") == refused("absent: no such file or folder")
    expect run_command("encode poem -o ./poem") == refused("poem is both the input and the output")
    for options in ["--strand-bytes 0", "--strand-bytes 65537", "--parity 401"] {
      expect run_command("encode poem -o out {options}").exit_code == 2
    }

    for options in ["--noise 1.5", "--drop -0.1", "--insert nan", "--lose 1.5", "--lose -0.1"] {
      expect run_command("damage strands -o out {options}").exit_code == 2
    }

    expect read_file("out") is none and text_of("poem") == poem
  })
}
