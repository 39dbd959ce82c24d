// Turns one numbered piece of a file into a strand of beads, and a read of that strand back.
//
// The outer code's message is a frame, combined with a pseudorandom mask so that a file of zeros is
// no harder to read than any other:
//
//   4 bytes        the strand's number, big-endian
//   strand_bytes   the piece of the file
//   4 bytes        the CRC-32 of the file's checksum and the two fields above, big-endian
//
// Since the CRC covers the file's checksum, a strand of another file doesn't pass for one of this,
// but for one pair of files in 2^32.
import crc
import random
import ./beads { Bead }
import ./beam
import ./belief
import ./field { Symbol }
import ./groups { Percent }
import ./lattice
import ./ldpc
import ./pore { Pore }
import ./quick_belief { Plan }

const number_size = 4
const crc_size = 4

pub type StrandBytes = Int where 1 <= it <= 65_536, "has to be from 1 to 65536"
pub type Parity = Int where 0 <= it <= 400, "has to be from 0 to 400"

// All that the encoder and the decoder have to agree on.
pub data Design {
  strand_bytes: StrandBytes,
  parity: Parity,       // Parity symbols for every 100 of the frame, rounded up.
  watermark: u64,       // The seed of the watermark, the outer code's checks and the mask.
  spares: Percent = 0,  // Spares for every 100 strands of the largest group, rounded up.
}

// A file's SHA-256.
pub type Checksum = [u8; 32]

pub data Piece { number: u32, bytes: List<u8> }

// Sets aside the reads that are more than `slack` beads from their expected length. It lets through
// any of the file's own strands that's undamaged, since such a strand must never be named.
pub data Screen { slack: Size, own_strands: Size }

// What the decoder is told. Without a `band`, it chooses one that suits the pore.
pub data Assumptions { pore: Pore, band: Size? = none, screen: Screen? = none }

// Whether an undamaged read of this strand or spare is kept, whatever length is expected.
pub spec fn Assumptions.exempts(self, number: Int) -> Bool {
  if @screen is some(screen) { number < screen.own_strands } else { true }
}

pub type Codec {
  design: Design,
  checksum: Checksum,
  mask: List<u8>,
  code: ldpc.Code,
  plan: Plan,
  watermark: List<Bead>,
}
  claim @mask.size == number_size + @design.strand_bytes + crc_size
  claim @code.data_size == 2 * @mask.size
  claim @watermark.size == beads.per_symbol * @code.size()

// The frame that's laid out at the top of this file.
spec fn frame_of(piece: Piece, checksum: Checksum) -> [u8] {
  fields = big_endian_bytes(piece.number, 4) + piece.bytes
  fields + big_endian_bytes(crc.crc32_of(crc.crc32_of(0, checksum), fields), 4)
}

// Whether a word's data symbols are this piece's frame, under the mask.
pub spec fn Codec.carries(self, word: [Symbol], piece: Piece) -> Bool {
  frame = frame_of(piece, @checksum)
  frame.size == @mask.size and every i, byte in frame { field.byte_at(word, i) == byte ^ @mask[i] }
}

// Whether these beads are a codeword that carries this piece, laid over the watermark.
pub spec fn Codec.is_strand_of(self, strand: [Bead], piece: Piece) -> Bool {
  any word: List<Symbol> {
    @carries(word, piece) and @code.accepts(word) and beads.is_laid(strand, word, @watermark)
  }
}

pub fn Codec.new(design: Design, checksum: Checksum) -> Codec {
  claim result.design == design and result.checksum == checksum
  claim result.code.check_count() == (result.code.data_size * design.parity).ceil_div(100)

  var rng = random.new(design.watermark)
  mask = rng.bytes(number_size + design.strand_bytes + crc_size)
  data_size = 2 * mask.size
  code = ldpc.Code(data_size, (data_size * design.parity).ceil_div(100), edit rng)
  watermark = beads.watermark(code.size(), edit rng)
  Codec { design, checksum, mask, plan: Plan(code), code, watermark }
}

pub fn Codec.strand_size(self) -> Size { @watermark.size }

pub fn Codec.encode(self, piece: Piece) -> List<Bead> {
  require piece.bytes.size == @design.strand_bytes
  claim @is_strand_of(result, piece)

  beads.lay(@code.encode(@frame(piece)), @watermark)
}

fn Codec.frame(self, piece: Piece) -> List<Symbol> {
  proved require piece.bytes.size == @design.strand_bytes
  claim @carries(result, piece) and result.size == @code.data_size

  var frame = List<u8>()
  frame.put_be32(piece.number)
  frame.extend(piece.bytes)
  frame.put_be32(@crc_of(frame))
  @toggle_mask(edit frame)
  field.from_bytes(frame)
}

pub fn Codec.sets_aside(self, read: [Bead], assumed: Assumptions) -> Bool {
  claim result
    == (assumed.screen is some(screen)
      and not @is_within(screen.slack, read, assumed.pore)
      and not any piece: Piece { @is_strand_of(read, piece) and assumed.exempts(piece.number) })

  screen = assumed.screen else return false
  if @length_error(read, assumed.pore) <= screen.slack { return false }
  not (@decode_intact(read) is some(piece) and piece.number < screen.own_strands)
}

fn Codec.length_error(self, read: [Bead], pore: Pore) -> Int {
  (read.size - pore.expected_length(@strand_size())).abs()
}

pub spec fn Codec.is_within(self, slack: Int, read: [Bead], pore: Pore) -> Bool {
  expected = pore.expected_length(@strand_size())
  expected - slack <= read.size <= expected + slack
}

// Whether a read has too few beads to hold a strand.
fn Codec.is_too_short(self, read: [Bead]) -> Bool { 4 * read.size < @strand_size() }

// Returns none if the read is too short or is set aside, or else if the full decoder fails on it.
pub fn Codec.decode(self, read: [Bead], assumed: Assumptions) -> Piece? {
  // No time goes into a read that's set aside, or that has under a quarter of a strand's beads.
  claim if @sets_aside(read, assumed) or 4 * read.size < @strand_size() {
    result is none and beam.infer never called and lattice.infer never called
  }

  claim if result is none and 4 * read.size >= @strand_size() {
    @sets_aside(read, assumed) or @decode_in_full(read, assumed) is none
  }

  // An undamaged strand always gives its own piece, whatever the decoder is told, unless it's a
  // spare that's set aside.
  claim every piece: Piece {
    if @is_strand_of(read, piece) {
      result == piece or (not assumed.exempts(piece.number) and @sets_aside(read, assumed))
    }
  }

  // The quick decoder's piece is only taken from a word whose CRC agrees.
  claim if result is some(piece) {
    @is_strand_of(read, piece)
      or (@quick_word(read, assumed) is some(word) and @carries(word, piece))
      or @decode_in_full(read, assumed) == piece
  }

  if @is_too_short(read) or @sets_aside(read, assumed) { return none }
  if @decode_intact(read) is some(piece) { return piece }
  if @quick_word(read, assumed) is some(word) and @unframe(word) is some(piece) { return piece }
  @decode_in_full(read, assumed)
}

// Inference can lose even an undamaged strand, if it expects a very noisy pore.
fn Codec.decode_intact(self, read: [Bead]) -> Piece? {
  claim every piece: Piece { (result == piece) == @is_strand_of(read, piece) }

  word = try beads.lift(read, @watermark)
  if @code.is_codeword(word) { @unframe(word) } else { none }
}

pub proof fn a_strand_decodes_to_its_piece(codec: Codec, piece: Piece, assumed: Assumptions) {
  require piece.bytes.size == codec.design.strand_bytes, assumed.exempts(piece.number)
  claim codec.decode(codec.encode(piece), assumed) == piece
}

pub proof fn a_read_within_the_slack_decodes_as_usual(
  codec: Codec,
  read: List<Bead>,
  assumed: Assumptions,
) {
  require assumed.screen is some(screen) and codec.is_within(screen.slack, read, assumed.pore)
  claim codec.decode(read, assumed) == codec.decode(read, Assumptions { ..assumed, screen: none })
}

pub proof fn a_wider_slack_keeps_as_much(
  codec: Codec,
  read: [Bead],
  assumed: Assumptions,
  narrow: Screen,
  slack: Size,
) {
  require slack >= narrow.slack
  claim if codec.sets_aside(read, Assumptions { ..assumed, screen: Screen { ..narrow, slack } }) {
    codec.sets_aside(read, Assumptions { ..assumed, screen: narrow })
  }
}

// How many beads of drift the decoders allow either way.
pub fn Codec.band(self, assumed: Assumptions) -> Size {
  assumed.band else lattice.plausible_band(@watermark.size, assumed.pore)
}

// Whether this is a read that the decoder tries, whose length is off by more than the band.
pub fn Codec.is_out_of_band(self, read: [Bead], assumed: Assumptions) -> Bool {
  claim result
    == (not @sets_aside(read, assumed)
      and @strand_size() <= 4 * read.size <= 8 * @strand_size()
      and not @is_within(@band(assumed), read, assumed.pore))

  if @is_too_short(read) or read.size > 2 * @strand_size() { return false }
  @length_error(read, assumed.pore) > @band(assumed) and not @sets_aside(read, assumed)
}

fn Codec.quick_word(self, read: [Bead], assumed: Assumptions) -> List<Symbol>? {
  board = try beam.infer(@watermark, read, assumed.pore, @band(assumed), @code.data_size)
  @plan.decode(@code, board)
}

fn Codec.decode_in_full(self, read: [Bead], assumed: Assumptions) -> Piece? {
  // It looks at any read that a pore could have made, and believes a word just if its CRC agrees.
  claim if read.size <= 2 * @strand_size() {
    lattice.infer(@watermark, read, assumed.pore, @band(assumed)) is some(likelihoods)
      and every piece: Piece {
        (result == piece) == @carries(belief.decode(@code, likelihoods), piece)
      }
  }

  claim if read.size > 2 * @strand_size() { result is none }

  likelihoods = try lattice.infer(@watermark, read, assumed.pore, @band(assumed))
  @unframe(belief.decode(@code, likelihoods))
}

// Returns none if the CRC disagrees.
fn Codec.unframe(self, word: [Symbol]) -> Piece? {
  claim if result is some(piece) { @carries(word, piece) }
  claim every piece: Piece {
    if @carries(word, piece) { result == piece }
  }

  var frame = field.to_bytes(word[..@code.data_size])
  @toggle_mask(edit frame)
  prove every piece: Piece {
    @carries(word, piece) == (frame == frame_of(piece, @checksum))
  }

  end = frame.size - crc_size
  if frame.load_be32(end) != @crc_of(frame[..end]) { return none }
  found = Piece { number: frame.load_be32(0), bytes: frame[number_size..end] }
  prove frame[..4] == big_endian_bytes(found.number, 4)
  prove frame[..end] == big_endian_bytes(found.number, 4) + found.bytes
  prove frame[end..] == big_endian_bytes(frame.load_be32(end), 4)
  found
}

fn Codec.crc_of(self, fields: [u8]) -> u32 { crc.crc32(crc.crc32(0, @checksum), fields) }

fn Codec.toggle_mask(self, edit frame: [u8]) {
  claim every i, byte in frame { i < @mask.size and byte == (old frame)[i] ^ @mask[i] }

  for i, edit byte in frame { byte ^= @mask[i] }
}
