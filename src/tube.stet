// A tube holds a file's strands, or their reads, in any order. Its label doesn't go through the
// pore, and doesn't say which strand is which: each carries its own number.
import parallel
import sha256
import ./beads { Bead }
import ./pore { Pore }
import ./pores
import ./strand { Checksum, Codec, Design, Piece, StrandBytes }

// A strand's number has four bytes.
const max_strands = 1 << 32

pub data Label { size: Size, checksum: Checksum, design: Design }
  where can_number_strands(size, design.strand_bytes)

pub data Tube {
  label: Label,
  pore: Pore?,  // The pore that made these reads, or none if they're the strands as written.
  strands: List<List<Bead>>,
}

pub fn can_number_strands(size: Size, strand_bytes: StrandBytes) -> Bool {
  size <= max_strands * strand_bytes
}

pub fn Label.strand_count(self) -> Size { @size.ceil_div(@design.strand_bytes) }

// Where a strand's piece starts in the file. For the number after the last, it's the file's end.
pub fn Label.offset(self, number: Size) -> Size { min(number * @design.strand_bytes, @size) }

// Numbers the strands from 0, and pads the last one's piece with zeros.
pub fn encode(file: [u8], design: Design) -> Tube {
  require can_number_strands(file.size, design.strand_bytes)

  label = Label { size: file.size, checksum: sha256.sha256(file), design }
  codec = Codec(design, label.checksum)
  strands = parallel.filled_by(label.strand_count(), number => {
    var bytes = copy file[label.offset(number)..label.offset(number + 1)]
    bytes.grow_to(design.strand_bytes, 0)
    codec.encode(Piece { number: u32(number), bytes })
  })

  Tube { label, pore: none, strands }
}

// Reads every strand once.
pub fn Tube.damaged(self, pore: Pore, seed: u64) -> Tube {
  require @pore is none

  reads = parallel
    .filled_by(@strands.size.ceil_div(pores.count), group => {
      first = group * pores.count
      pores.read(pore, @strands[first..].first_items(pores.count), first, seed)
    })
    .flatten()

  Tube { label: @label, pore, strands: reads }
}
