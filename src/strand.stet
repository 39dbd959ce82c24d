// Turns one numbered piece of a file into a strand of beads, and takes the piece back out of a
// strand or a decoded word. What becomes of a read that may be damaged is in verdict.stet.
//
// The outer code's message is a frame, combined with a pseudorandom mask so that a file of zeros is
// no harder to read than any other:
//
//   4 bytes        the strand's number, big-endian
//   strand_bytes   the piece of the file
//   4 bytes        the CRC-32 of the file's checksum and the two fields above, big-endian
//
// Since the CRC covers the file's checksum, a strand of another file doesn't pass for one of this,
// but for one pair of files in 2^32.
part verdict

import crc
import random
import ./beads { Bead }
import ./beam
import ./belief
import ./field { Symbol }
import ./groups { Percent }
import ./lattice
import ./ldpc
import ./pore { Pore, longest_read }
import ./quick_belief { Plan }

const number_size = 4
const crc_size = 4

pub type StrandBytes = Int where 1 <= it <= 65_536, "has to be from 1 to 65536"
pub type Parity = Int where 0 <= it <= 400, "has to be from 0 to 400"

// All that the encoder and the decoder have to agree on.
pub data Design {
  strand_bytes: StrandBytes,
  parity: Parity,       // Parity symbols for every 100 of the frame, rounded up.
  watermark: u64,       // The seed of the watermark, the outer code's checks and the mask.
  spares: Percent = 0,  // Spares for every 100 strands of the largest group, rounded up.
}

// A file's SHA-256.
pub type Checksum = [u8; 32]

pub data Piece { number: u32, bytes: List<u8> }

pub type Codec {
  design: Design,
  checksum: Checksum,
  mask: List<u8>,
  code: ldpc.Code,
  plan: Plan,
  watermark: List<Bead>,
}
  claim @mask.size == number_size + @design.strand_bytes + crc_size
  claim @code.data_size == 2 * @mask.size
  claim @watermark.size == beads.per_symbol * @code.size()

// The frame that's laid out at the top of this file.
spec fn frame_of(piece: Piece, checksum: Checksum) -> [u8] {
  fields = big_endian_bytes(piece.number, 4) + piece.bytes
  fields + big_endian_bytes(crc.crc32_of(crc.crc32_of(0, checksum), fields), 4)
}

// Whether a word's data symbols are this piece's frame, under the mask.
pub spec fn Codec.carries(self, word: [Symbol], piece: Piece) -> Bool {
  frame = frame_of(piece, @checksum)
  frame.size == @mask.size and every i, byte in frame { field.byte_at(word, i) == byte ^ @mask[i] }
}

// Whether these beads are a codeword that carries this piece, laid over the watermark.
pub spec fn Codec.is_strand_of(self, strand: [Bead], piece: Piece) -> Bool {
  any word: List<Symbol> {
    @carries(word, piece) and @code.accepts(word) and beads.is_laid(strand, word, @watermark)
  }
}

pub fn Codec.new(design: Design, checksum: Checksum) -> Codec {
  claim result.design == design and result.checksum == checksum
  claim result.code.check_count() == (result.code.data_size * design.parity).ceil_div(100)

  var rng = random.new(design.watermark)
  mask = rng.bytes(number_size + design.strand_bytes + crc_size)
  data_size = 2 * mask.size
  code = ldpc.Code(data_size, (data_size * design.parity).ceil_div(100), edit rng)
  watermark = beads.watermark(code.size(), edit rng)
  Codec { design, checksum, mask, plan: Plan(code), code, watermark }
}

pub fn Codec.strand_size(self) -> Size { @watermark.size }

pub fn Codec.encode(self, piece: Piece) -> List<Bead> {
  require piece.bytes.size == @design.strand_bytes
  claim @is_strand_of(result, piece)

  beads.lay(@code.encode(@frame(piece)), @watermark)
}

fn Codec.frame(self, piece: Piece) -> List<Symbol> {
  proved require piece.bytes.size == @design.strand_bytes
  claim @carries(result, piece) and result.size == @code.data_size

  var frame = List<u8>()
  frame.put_be32(piece.number)
  frame.extend(piece.bytes)
  frame.put_be32(@crc_of(frame))
  @toggle_mask(edit frame)
  field.from_bytes(frame)
}

// Returns none unless the read is exactly a strand of this file.
fn Codec.decode_intact(self, read: [Bead]) -> Piece? {
  claim every piece: Piece { (result == piece) == @is_strand_of(read, piece) }

  word = try beads.lift(read, @watermark)
  if @code.is_codeword(word) { @unframe(word) } else { none }
}

// Returns none if the CRC disagrees.
fn Codec.unframe(self, word: [Symbol]) -> Piece? {
  claim if result is some(piece) { @carries(word, piece) }
  claim every piece: Piece {
    if @carries(word, piece) { result == piece }
  }

  var frame = field.to_bytes(word[..@code.data_size])
  @toggle_mask(edit frame)
  prove every piece: Piece {
    @carries(word, piece) == (frame == frame_of(piece, @checksum))
  }

  end = frame.size - crc_size
  if frame.load_be32(end) != @crc_of(frame[..end]) { return none }
  found = Piece { number: frame.load_be32(0), bytes: frame[number_size..end] }
  prove frame[..4] == big_endian_bytes(found.number, 4)
  prove frame[..end] == big_endian_bytes(found.number, 4) + found.bytes
  prove frame[end..] == big_endian_bytes(frame.load_be32(end), 4)
  found
}

fn Codec.crc_of(self, fields: [u8]) -> u32 { crc.crc32(crc.crc32(0, @checksum), fields) }

fn Codec.toggle_mask(self, edit frame: [u8]) {
  claim every i, byte in frame { i < @mask.size and byte == (old frame)[i] ^ @mask[i] }

  for i, edit byte in frame { byte ^= @mask[i] }
}
