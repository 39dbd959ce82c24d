// Hands out a tube's strands in batches, so that it's never all in memory, and the cores can work
// on some batches while others are read and saved.
part of main

// About how many beads make a batch.
const batch_beads = 32 * 1024

// Hands out the numbers of a file's strands and spares, a batch at a time.
type StrandsToEncode { start: Size = 0, end: Size, per_batch: Size }

// Returns the first number of the next batch, and how many it has.
fn StrandsToEncode.next(edit self) -> (Size, Size)? {
  if @start == @end { return none }
  (first, count) = (@start, min(@per_batch, @end - @start))
  @start += count
  (first, count)
}

type Batch {
  first_index: Size,
  strands: List<List<Bead>> = [],
  lines: ProofOnly<List<List<u8>>> = proof_only([]),  // The ones that the strands came from.
}
  claim @lines.size == @strands.size
    and every i, strand in @strands { tube_file.spells_strand(@lines[i], strand) }

// The strands or reads of a tube's file, once its label has been read.
type Source { name: Text, lines: FileLines, head_lines: Size, strand_count: Size = 0 }

fn open_tube(file: cli.File) -> (Head, Source) {
  claim if succeeds {
    (head, source) = result
    source.lines.reader.name == file.path().display()
      and source.lines.given.size == tube_file.label_lines(head.label)
      and tube_file.spells_label(source.lines.given, head.label)
  }

  claim every contents: List<u8> {
    if succeeds and io.holds(file.path().display(), contents) { result.1.lines.follows(contents) }
  }

  var lines = FileLines { reader: io.reader(file.path()) }, first_lines = List<List<u8>>()
  while lines.next() is some(line) {
    // This shows that none of the reads is taken for part of the label.
    invariant lines.given == first_lines
      and (first_lines.is_empty() or first_lines.size < tube_file.head_lines(first_lines[0]))

    first_lines.push(line)
    if first_lines.size == tube_file.head_lines(first_lines[0]) { break }
  }

  head = tube_file.parse_head(first_lines) catch e { fail refusal_of(file.text(), e) }
  (head, Source { name: file.text(), lines, head_lines: first_lines.size })
}

// The bank of pores is quickest when all of its lanes are in use.
fn Source.next_to_damage(edit self) -> Batch? { @next(multiple: pore_bank.count, least_beads: 1) }

// Inference goes over the whole strand, however short the read is. Reads that are too short for it,
// or are set aside, cost far less, but counting them alike only makes their batches smaller.
fn Source.next_to_decode(edit self, strand_size: Size) -> Batch? {
  @next(multiple: 1, least_beads: strand_size)
}

// Every batch but the last has a multiple of `multiple` strands, and a line counts as at least
// `least_beads` toward its size.
fn Source.next(edit self, multiple: Size, least_beads: Size) -> Batch? {
  claim @lines.reader.name == old @lines.reader.name
  claim every contents: List<u8> {
    if succeeds and io.holds(@lines.reader.name, contents) and (old @lines).follows(contents) {
      @lines.follows(contents) and if result is none { @lines.given == lines_of(contents) }
    }
  }

  claim if succeeds {
    @lines.given == old @lines.given + if result is some(batch) { batch.lines } else { [] }
  }

  var batch = Batch { first_index: @strand_count }, size = 0
  while size < batch_beads or batch.strands.size % multiple != 0 {
    line = @lines.next() else break
    line_number = @head_lines + @strand_count + 1
    strand = tube_file.parse_strand(line, line_number) catch e { fail refusal_of(@name, e) }
    batch.strands.push(strand)
    batch.lines = proof_only(batch.lines + [line])
    @strand_count += 1
    size += max(line.size, least_beads)
  }

  if batch.strands.is_empty() { none } else { batch }
}

fn refusal_of(name: Str, mistake: tube_file.Malformed) -> Refusal {
  Refusal { message: "{name}, line {mistake.line_number}: expected {mistake.expected}" }
}
