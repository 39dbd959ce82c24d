// Decides what becomes of a read. Its length may rule it out, and otherwise it goes to the cheapest
// way of decoding that works: as an undamaged strand, by the quick decoder, or by the full one.
part of strand

// Sets aside the reads that are more than `slack` beads from their expected length. It lets through
// any of the file's own strands that's undamaged, since such a strand must never be named.
pub data Screen { slack: Size, own_strands: Size }

// What the decoder is told. Without a `band`, it chooses one that suits the pore.
pub data Assumptions { pore: Pore, band: Size? = none, screen: Screen? = none }

// Whether an undamaged read of this strand or spare is kept, whatever length is expected.
pub spec fn Assumptions.exempts(self, number: Int) -> Bool {
  if @screen is some(screen) { number < screen.own_strands } else { true }
}

pub type Verdict =
  | decoded(Piece)
  | set_aside    // The screen kept it from the decoders.
  | out_of_band  // They failed on it, and its length is off by more than the band.
  | lost         // They failed on it otherwise, or it's too short or too long for them to try.

pub fn Codec.judge(self, read: [Bead], assumed: Assumptions) -> Verdict {
  claim (result is :set_aside) == @sets_aside(read, assumed)
  claim (result is :out_of_band)
    == (result is not :decoded(_)
      and not @sets_aside(read, assumed)
      and @strand_size() <= 4 * read.size <= 8 * @strand_size()
      and not @is_within(@band(assumed), read, assumed.pore))

  // No time goes into a read that's set aside, or that has under a quarter of a strand's beads.
  claim if @sets_aside(read, assumed) or 4 * read.size < @strand_size() {
    result is not :decoded(_) and beam.infer never called and lattice.infer never called
  }

  claim if result is not :decoded(_) and 4 * read.size >= @strand_size() {
    @sets_aside(read, assumed) or @decode_in_full(read, assumed) is none
  }

  // An undamaged strand always gives its own piece, whatever the decoder is told, unless it's a
  // spare that's set aside.
  claim every piece: Piece {
    if @is_strand_of(read, piece) {
      result == :decoded(piece)
        or (not assumed.exempts(piece.number) and @sets_aside(read, assumed))
    }
  }

  // The quick decoder's piece is only taken from a word whose CRC agrees.
  claim if result is :decoded(piece) {
    @is_strand_of(read, piece)
      or (@quick_word(read, assumed) is some(word) and @carries(word, piece))
      or @decode_in_full(read, assumed) == piece
  }

  if @sets_aside(read, assumed) { return :set_aside }
  if @is_too_short(read) or read.size > longest_read(@strand_size()) { return :lost }

  // Inference can lose even an undamaged strand, if it expects a very noisy pore.
  if @decode_intact(read) is some(piece) { return :decoded(piece) }
  if @quick_word(read, assumed) is some(word) and @unframe(word) is some(piece) {
    return :decoded(piece)
  }

  if @decode_in_full(read, assumed) is some(piece) { return :decoded(piece) }
  if @length_error(read, assumed.pore) > @band(assumed) { :out_of_band } else { :lost }
}

// The piece that a read gives, for a caller that needn't know why there's none.
pub fn Codec.decode(self, read: [Bead], assumed: Assumptions) -> Piece? {
  claim every piece: Piece {
    (result == piece) == (@judge(read, assumed) == :decoded(piece))
  }

  if @judge(read, assumed) is :decoded(piece) { piece } else { none }
}

fn Codec.sets_aside(self, read: [Bead], assumed: Assumptions) -> Bool {
  claim result
    == (assumed.screen is some(screen)
      and not @is_within(screen.slack, read, assumed.pore)
      and not any piece: Piece { @is_strand_of(read, piece) and assumed.exempts(piece.number) })

  screen = assumed.screen else return false
  if @length_error(read, assumed.pore) <= screen.slack { return false }
  not (@decode_intact(read) is some(piece) and piece.number < screen.own_strands)
}

fn Codec.length_error(self, read: [Bead], pore: Pore) -> Int {
  (read.size - pore.expected_length(@strand_size())).abs()
}

pub spec fn Codec.is_within(self, slack: Int, read: [Bead], pore: Pore) -> Bool {
  expected = pore.expected_length(@strand_size())
  expected - slack <= read.size <= expected + slack
}

// Whether a read has too few beads to hold a strand.
fn Codec.is_too_short(self, read: [Bead]) -> Bool { 4 * read.size < @strand_size() }

// How many beads of drift the decoders allow either way.
pub fn Codec.band(self, assumed: Assumptions) -> Size {
  assumed.band else lattice.plausible_band(@watermark.size, assumed.pore)
}

fn Codec.quick_word(self, read: [Bead], assumed: Assumptions) -> List<Symbol>? {
  board = try beam.infer(@watermark, read, assumed.pore, @band(assumed), @code.data_size)
  @plan.decode(@code, board)
}

fn Codec.decode_in_full(self, read: [Bead], assumed: Assumptions) -> Piece? {
  // It looks at any read that a pore could have made, and believes a word just if its CRC agrees.
  claim if read.size <= 2 * @strand_size() {
    lattice.infer(@watermark, read, assumed.pore, @band(assumed)) is some(likelihoods)
      and every piece: Piece {
        (result == piece) == @carries(belief.decode(@code, likelihoods), piece)
      }
  }

  claim if read.size > 2 * @strand_size() { result is none }

  likelihoods = try lattice.infer(@watermark, read, assumed.pore, @band(assumed))
  @unframe(belief.decode(@code, likelihoods))
}

pub proof fn a_strand_decodes_to_its_piece(codec: Codec, piece: Piece, assumed: Assumptions) {
  require piece.bytes.size == codec.design.strand_bytes, assumed.exempts(piece.number)
  claim codec.decode(codec.encode(piece), assumed) == piece
}

pub proof fn a_read_within_the_slack_decodes_as_usual(
  codec: Codec,
  read: List<Bead>,
  assumed: Assumptions,
) {
  require assumed.screen is some(screen) and codec.is_within(screen.slack, read, assumed.pore)
  claim codec.decode(read, assumed) == codec.decode(read, Assumptions { ..assumed, screen: none })
}

pub proof fn a_wider_slack_keeps_as_much(
  codec: Codec,
  read: [Bead],
  assumed: Assumptions,
  narrow: Screen,
  slack: Size,
) {
  require slack >= narrow.slack
  claim if codec.sets_aside(read, Assumptions { ..assumed, screen: Screen { ..narrow, slack } }) {
    codec.sets_aside(read, Assumptions { ..assumed, screen: narrow })
  }
}
