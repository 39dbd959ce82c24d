// Saves a command's result, and prints its summary. There are three kinds of output:
//
//   Kind                         A tube is                        A recovered file is
//   a file                       put in a hidden file as it's     put in a hidden file, which then
//                                made, which then replaces it     replaces it
//   standard output              printed as it's made             written in place
//   any other in /dev or /sys    gathered, and written in place   written in place
//
// Only a hidden file needs removing if the user stops the program. At any other time a signal ends
// it at once, so no other work has to watch for one.
//
// Three functions judge the output, each in its own way, since they ask different things:
// - `fill_output` asks what the user meant, so it knows standard output by name. /dev/null or
//   /dev/fd/3 may lead to the same place, but has to be opened for itself.
// - `save_file` asks whether a write could block, so it looks at what the name leads to.
// - `summarize` asks whether the summary could end up in the result, under any name at all.
part of main

const standard_output: Path = "/dev/stdout"

// The strands to write for one batch, and how many others the pore missed.
data StrandsToWrite { strands: List<List<Bead>>, lost_count: Size = 0 }

// What a command's summary says of the tube that it wrote.
data WrittenCounts { strand_count: Size = 0, bead_count: Size = 0, lost_count: Size = 0 }

fn WrittenCounts.beads(self) -> Text { @bead_count.with_noun("bead", "beads") }

fn WrittenCounts.count(edit self, made: StrandsToWrite) {
  @strand_count += made.strands.size
  @bead_count += made.strands.sum(strand => strand.size)
  @lost_count += made.lost_count
}

// Saves a tube, with the strands that `make` gives for each of the source's batches.
inline fn save_tube<From: Owned, Job: Owned, E: Copy>(
  out: Path,
  head: Head,
  take source: From,
  next: concurrent fn(edit From) -> Job? fails E,
  make: concurrent fn(take Job) -> StrandsToWrite,
) -> WrittenCounts {
  // A tube for standard output is never gathered in memory.
  claim if out.display() is "/dev/stdout" | "/dev/fd/1" { io.save never called }

  // The source is in an optional only so that the closure can move it to the other cores.
  var unread: From? = source, written = WrittenCounts {}
  fill_output(out, (take sink) => {
    var batches = unread.take() else panic("an output is filled once")
    sink.add(tube_file.write_head(head))
    if sink is :failed(_) {
      while next(edit batches) is not none {}  // Nothing is made, but the input is still checked.
      return sink
    }

    ((filled, counted), _) = cores.fold_stream(
      batches,
      next,
      :in_order,
      (sink, WrittenCounts {}),
      (take job) => make(job),
      (edit saving, take made) => {
        saving.0.add(tube_file.write_strands(made.strands))
        saving.1.count(made)
      },
    )

    written = counted
    filled
  })

  written
}

// Where a tube's text goes.
type Sink =
  | hidden_file(file_changes.Writer)
  | printed(out: Path)
  | gathered(List<u8>)
  // The output couldn't be opened, or printed to. That's only reported once all of the input has
  // been read, so that a malformed line is reported first.
  | failed(io.Error)

fn Sink.add(edit self, text: [u8]) {
  match edit self {
    :hidden_file(writer) => add_unless_stopped(edit writer, text)
    :printed(out) => io.write_stdout(text) catch error {
      self = :failed(io.error(out, error.reason))
    }
    :gathered(bytes) => bytes.extend(text)
    :failed(_) => {}
  }
}

// Calls `fill` once, with the sink for this kind of output, and finishes the save with the sink
// that it gives back.
inline fn fill_output<E: Copy>(out: Path, fill: fn(take Sink) -> Sink fails E) {
  if out.display() is "/dev/stdout" | "/dev/fd/1" {
    if fill(:printed(out)) is :failed(error) { fail error }
    return
  }

  match replace_file(out, fill) {
    :replaced => {}
    :is_device => {
      cores.at_most(1)  // Batches on the other cores would add to the memory that gathering takes.
      :gathered(text) = fill(:gathered([])) else panic("gathering can't fail")
      io.save(out, text)
    }
    :unopened(error) => {
      _ = fill(:failed(error))
      fail error
    }
  }
}

type Replacement = replaced | is_device | unopened(io.Error)

// Calls `fill` only if it can open a hidden file. The library knows which paths are devices, and
// says so by refusing them as `invalid`.
inline fn replace_file<E: Copy>(out: Path, fill: fn(take Sink) -> Sink fails E) -> Replacement {
  var is_opened = false
  save_until_signal(() => file_changes.save_by_writer(out, (edit writer) => {
    is_opened = true
    :hidden_file(filled) = fill(:hidden_file(writer.take())) else panic("a file's sink stays one")
    writer = filled
  })) catch io.Error(error) {
    if is_opened { fail error }
    return if error.reason is :invalid { :is_device } else { :unopened(error) }
  }

  :replaced
}

// A sync can't be interrupted, so a tube is synced in stretches of this many bytes.
const sync_bytes = 128 << 20

fn add_unless_stopped(edit writer: file_changes.Writer, text: [u8]) {
  if not tasks.yield_now() { fail io.Error { path: writer.name, reason: :canceled } }
  stretch = writer.position() / sync_bytes
  writer.add(text)
  if writer.position() / sync_bytes > stretch { writer.sync() }
}

fn save_file(out: Path, bytes: [u8]) {
  // A pipe or a device has no hidden file, and a write to one may never get to notice a signal.
  is_device = (io.stat(out) catch _ { none }) is some(found) and found.kind is not :file
  if is_device { io.save(out, bytes) } else { save_until_signal(() => io.save(out, bytes)) }
}

// A save notices a signal long before this, unless its disk is stuck. Ending the program any sooner
// wouldn't free it from the disk, and would leave the hidden file.
const signal_grace = 30s

// Runs a save. Ctrl-C, SIGTERM or a hangup cancels it, and then ends the program.
inline fn save_until_signal<E: Copy>(save: fn() fails E) {
  (failure, received) = sockets.until_signal([:int, :term, :hup], signal_grace, () => {
    save() catch error { return some(error) }
    none
  })

  if received is some(signal) {
    Signals.exit_with_signal(signal)
    tasks.quit(signal.exit_code())
  }

  if failure is some(error) { fail error }
}

// Says what a command did. That goes to standard error if the result may be on standard output.
fn summarize(out: Path, summary: Str) {
  may_mix = io.is_same_file(out, standard_output) catch _ { true }
  if may_mix { io.print_error(summary) } else { Console.print(summary) }
}
