// Has a save remove its hidden file if the user stops the program. Outside a save, a signal ends
// the program at once, so no other work has to watch for one.
part of main

// A save notices a signal long before this, unless its disk is stuck. Ending the program any sooner
// wouldn't free it from the disk, and would leave the hidden file.
const signal_grace = 30s

// Runs a save. Ctrl-C, SIGTERM or a hangup cancels it, and then ends the program.
inline fn save_until_signal<E: Copy>(save: fn() fails E) {
  (failure, received) = sockets.until_signal([:int, :term, :hup], signal_grace, () => {
    save() catch error { return some(error) }
    none
  })

  if received is some(signal) {
    Signals.exit_with_signal(signal)
    tasks.quit(signal.exit_code())
  }

  if failure is some(error) { fail error }
}

fn save_file(out: Path, bytes: [u8]) {
  // A pipe or a device has no hidden file, and a write to one may never get to notice a signal.
  is_device = (io.stat(out) catch _ { none }) is some(found) and found.kind is not :file
  if is_device { io.save(out, bytes) } else { save_until_signal(() => io.save(out, bytes)) }
}

// A sync can't be interrupted, so a tube is synced in stretches of this many bytes.
const sync_bytes = 128 << 20

fn add_unless_stopped(edit writer: file_changes.Writer, text: [u8]) {
  if not tasks.yield_now() { fail io.Error { path: writer.name, reason: :canceled } }
  stretch = writer.position() / sync_bytes
  writer.add(text)
  if writer.position() / sync_bytes > stretch { writer.sync() }
}
