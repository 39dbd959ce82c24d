// Reads a file a line at a time, in a way that lets a claim say what the file holds.
//
// `Reader.read_until` gives the same lines, but a proof learns nothing of the file from it.
part of main

// A file's lines, without their LFs. The last one needn't have any.
spec fn lines_of(text: [u8]) -> [[u8]] {
  decreases text.size

  if text.size == 0 { return [] }
  end = text.find_or_end('\n')
  [text[..end]] + if end < text.size { lines_of(text[end + 1..]) } else { [] }
}

type FileLines { reader: io.Reader, given: ProofOnly<List<List<u8>>> = proof_only([]) }
  claim @reader.end == system.no_limit

// Whether the lines that were given are those of these contents, as far as the reader has come.
spec fn FileLines.follows(self, contents: [u8]) -> Bool {
  @reader.position() <= contents.size
    and lines_of(contents) == @given + lines_of(contents[@reader.position()..])
}

fn FileLines.next(edit self) -> List<u8>? {
  claim @reader.name == old @reader.name
  claim if succeeds {
    @given == old @given + if result is some(line) { [line] } else { [] }
  }

  claim every contents: List<u8> {
    if succeeds and io.holds(@reader.name, contents) and (old self).follows(contents) {
      @follows(contents) and if result is none { @given == lines_of(contents) }
    }
  }

  var searched = 0
  while @reader.fill(searched + 1) > searched {
    invariant @reader.position() == (old @reader).position() and @given == old @given
    invariant 0 <= searched <= @reader.buffered().size
    invariant every i in 0..searched { @reader.buffered()[i] != '\n' }

    if @reader.buffered()[searched..].find('\n') is some(at) {
      line = copy @reader.buffered()[..searched + at]
      @reader.skip(line.size + 1)
      @given = proof_only(@given + [line])
      return line
    }

    searched = @reader.buffered().size
  }

  if searched == 0 { return none }
  line = copy @reader.buffered()
  @reader.skip(line.size)
  @given = proof_only(@given + [line])
  line
}
