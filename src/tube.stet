// A tube holds a file's strands, or their reads, in any order. Its label doesn't go through the
// pore, and doesn't say which strand is which: each carries its own number.
part proofs/tube

import parallel
import sha256
import ./beads { Bead }
import ./erasure { Point, Polynomial }
import ./groups { Groups, Percent, a_place_has_a_member }
import ./pore { Pore }
import ./strand { Checksum, Codec, Design, Piece, StrandBytes }

// A strand's number has four bytes.
const max_strands = 1 << 32

pub data Label { size: Size, checksum: Checksum, design: Design }
  where can_number_strands(size, design.strand_bytes, design.spares)

// What a tube's file says before its strands.
pub data Head {
  label: Label,
  pore: Pore?,  // The pore that made these reads, or none if they're the strands as written.
}

// A tube that's all in memory, which only a chart needs.
pub data Tube { label: Label, strands: List<List<Bead>> }

pub fn can_number_strands(size: Size, strand_bytes: StrandBytes, spares: Percent) -> Bool {
  size <= max_strands * strand_bytes
    and Groups(size.ceil_div(strand_bytes), spares).member_count() <= max_strands
}

// A file has just those strands that hold some of its bytes.
pub spec fn Label.has_strand(self, number: Int) -> Bool {
  0 <= number and number * @design.strand_bytes < @size
}

// The strand that holds this byte of the file.
pub spec fn Label.strand_of(self, byte: Int) -> Int { byte / @design.strand_bytes }

pub spec fn Label.describes(self, file: [u8]) -> Bool {
  file.size == @size and sha256.sha256(file) == @checksum
}

// Whether a piece has the bytes of the file that its number says, whatever its padding is.
pub spec fn Label.is_piece_of(self, file: [u8], piece: Piece) -> Bool {
  start = piece.number * @design.strand_bytes
  piece.bytes.size == @design.strand_bytes
    and every at in start..min(start + piece.bytes.size, file.size) {
      piece.bytes[at - start] == file[at]
    }
}

pub fn Label.strand_count(self) -> Size {
  claim every number: Int { @has_strand(number) == (0 <= number < result) }

  @size.ceil_div(@design.strand_bytes)
}

pub fn Label.groups(self) -> Groups { Groups(@strand_count(), @design.spares) }

// Where a strand's piece starts in the file. For the number after the last, it's the file's end.
pub fn Label.offset(self, number: Size) -> Size { min(number * @design.strand_bytes, @size) }

pub fn Label.of(file: [u8], design: Design) -> Label {
  require can_number_strands(file.size, design.strand_bytes, design.spares)
  claim result.describes(file) and result.design == design

  Label { size: file.size, checksum: sha256.sha256(file), design }
}

// Strands are numbered from 0, and the last one's piece is padded with zeros.
pub fn Label.piece(self, file: [u8], number: Size) -> Piece {
  claim result.number == number
  claim if file.size == @size { @is_piece_of(file, result) and @is_cut(file, result) }
  claim every byte in 0..@size {
    if @strand_of(byte) == number { result.bytes[byte % @design.strand_bytes] == file[byte] }
  }

  var bytes = copy file[@offset(number)..@offset(number + 1)]
  bytes.grow_to(@design.strand_bytes, 0)
  Piece { number: u32(number), bytes }
}

// Returns the pieces of the file's spares, in order.
pub fn Label.spares(self, file: [u8]) -> List<Piece> {
  claim result.size == @groups().spare_count()
  claim every members: List<Piece> {
    if members.size == @strand_count() + result.size
        and @cuts(file, members)
        and members[@strand_count()..] == result {
      are_coded(members, @groups(), @design.strand_bytes)
    }
  }

  groups = @groups()
  if groups.spare_count() == 0 { return [] }
  points = parallel.filled_by(groups.count, group => @spare_points(file, group))
  spares = List.filled_by(groups.spare_count(), j => Piece {
    number: u32(groups.strand_count + j),
    bytes: points[j % groups.count][j / groups.count].bytes,
  })

  prove every members: List<Piece> {
    if members.size == groups.strand_count + spares.size
        and members[groups.strand_count..] == spares {
      every group in 0..groups.count {
        has_points(members, groups, group, groups.size(group), points[group])
      }
    }
  } by {
    // A group's i-th point is the spare that's dealt to it in round i.
    prove every group in 0..groups.count {
      has_points(members, groups, group, groups.size(group), points[group])
    } by {
      prove every i in 0..groups.spares_each {
        members.get(groups.number_at(group, groups.size(group) + i)) is some(member)
          and member.bytes == points[group][i].bytes
      } by {
        index_splits(i, group, groups.count)
      }
    }
  }

  spares
}

fn Label.spare_points(self, file: [u8], group: Size) -> List<Point> {
  claim result.size == @groups().spares_each and every i, point in result {
    point.place == @groups().size(group) + i and point.bytes.size == @design.strand_bytes
  }

  claim every members: List<Piece> {
    if @cuts(file, members)
        and has_points(members, @groups(), group, @groups().size(group), result) {
      every column in 0..@design.strand_bytes { is_coded(members, @groups(), group, column) }
    }
  }

  groups = @groups()
  own = List.filled_by(groups.size(group), place => Point {
    place: u8(place),
    bytes: @piece(file, groups.member(group, place)).bytes,
  })

  places = List.filled_by(groups.spares_each, spare => u8(own.size + spare))
  spec given = own
  spares = erasure.interpolate(own, places, @design.strand_bytes)
  prove every members: List<Piece> {
    if @cuts(file, members) and has_points(members, groups, group, given.size, spares) {
      every column in 0..@design.strand_bytes { is_coded(members, groups, group, column) }
    }
  } by {
    prove every column in 0..@design.strand_bytes { is_coded(members, groups, group, column) } by {
      spares_complete_a_word(members, groups, group, given, spares, column)
    }
  }

  spares
}

// The piece that any strand carries, given the file's spares.
pub fn Label.piece_or_spare(self, file: [u8], spares: [Piece], number: Size) -> Piece {
  count = @strand_count()
  if number < count { @piece(file, number) } else { spares[number - count] }
}

pub fn encode(file: [u8], design: Design) -> Tube {
  require can_number_strands(file.size, design.strand_bytes, design.spares)
  claim result.label == Label.of(file, design)
    and result.strands.size == result.label.groups().member_count()
  claim every number, strand in result.strands {
    piece = if number < result.label.strand_count() {
      result.label.piece(file, number)
    } else {
      result.label.spares(file)[number - result.label.strand_count()]
    }

    Codec(design, result.label.checksum).is_strand_of(strand, piece)
  }

  label = Label.of(file, design)
  codec = Codec(design, label.checksum)
  spares = label.spares(file)
  strands = parallel.filled_by(
    label.groups().member_count(),
    number => codec.encode(label.piece_or_spare(file, spares, number)),
  )

  Tube { label, strands }
}
