import unix
import server/scenarios { check_all_or_nothing, run_command, start_command, write_file }
import ./commands/helpers { poem, text_of, with_strands }

fn names_on_disk() -> List<Text> {
  scenarios.main_host().edit_disk(disk => disk.files.keys().sorted())
}

test "a crash or a failing disk never leaves part of a tube" with scenarios {
  with_strands(() => check_all_or_nothing(each("encode poem -o out", "damage strands -o out")))
}

test "a crash or a failing disk never leaves part of a recovered file" with scenarios {
  with_strands(() => check_all_or_nothing("recover strands -o back"))
}

// A save waits for two syncs, so the signals come before the first, during each, and after both.
test "a signal at any moment leaves only the old output or the whole new one" with scenarios {
  command = each("encode poem", "damage strands", "recover strands")
  signal: unix.SignalKind = each(:int, :term, :hup)
  with_strands(() => {
    expect run_command("{command} -o out").exit_code == 0
    (whole, names) = (text_of("out"), names_on_disk())
    scenarios.set_disk_fault(:slow(100ms))
    var interrupted = 0
    for delay in 0..30 {
      write_file("out", "earlier")
      process = start_command("{command} -o out")
      scenarios.wait(10ms * delay)
      is_running = process.exit_code() is none
      process.signal(signal)
      expect process.wait_for_exit(2s) == if is_running { signal.exit_code() } else { 0 }
      expect names_on_disk() == names and process.stderr() == ""
      expect text_of("out") == whole or (is_running and text_of("out") == "earlier")
      interrupted += Int(is_running)
    }

    expect 10 < interrupted < 30
  })
}

test "no strand is made for an output that can't be saved" {
  var disk = system.FakeDisk.new()
  disk.files["folder/file"] = []
  disk.denied = ["locked"]
  out: Path = each("absent/out", "folder", "folder/file/out", "locked")
  label = Label.of(poem, Design { strand_bytes: 16, parity: 100, watermark: 1 })
  with Fs, Disk, FileInfo, FileControl = take disk, Signals = sockets.FakeSignals.new() {
    numbers = StrandsToEncode { end: 5, per_batch: 1 }
    expect save_tube(out, Head { label, pore: none }, numbers, StrandsToEncode.next, _ => {
      panic("a batch was made")
    }) fails io.Error { .. }
  }
}
