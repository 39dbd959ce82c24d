// Shows that each group's strands and spares are points of the same polynomials.
part of tube

// Whether a group's members have this polynomial's values in one column of their bytes.
pub spec fn is_on_curve(
  members: [Piece],
  groups: Groups,
  group: Int,
  column: Int,
  curve: Polynomial,
) -> Bool {
  size = groups.dealt_below(group, groups.strand_count)
  curve.terms.size <= size and every place: u8 {
    if place < size + groups.spares_each {
      members.get(groups.number_at(group, place)) is some(member)
        and erasure.is_on(Point { place, bytes: member.bytes }, column, curve.terms)
    }
  }
}

pub spec fn is_coded(members: [Piece], groups: Groups, group: Int, column: Int) -> Bool {
  opaque

  any curve: Polynomial { is_on_curve(members, groups, group, column, curve) }
}

// Whether these are a file's pieces and its spares, in order, with every group a word of the code.
pub spec fn are_coded(members: [Piece], groups: Groups, width: Int) -> Bool {
  members.size == groups.strand_count + groups.count * groups.spares_each
    and (every number, member in members { member.number == number and member.bytes.size == width })
    and (groups.spares_each == 0 or every group in 0..groups.count {
      every column in 0..width { is_coded(members, groups, group, column) }
    })
}

// Whether these begin with the file's own pieces, the last of them padded with zeros.
pub spec fn Label.cuts(self, file: [u8], members: [Piece]) -> Bool {
  file.size == @size and every number in 0..@strand_count() {
    members.get(number) is some(member) and member.number == number and @is_cut(file, member)
  }
}

pub spec fn Label.is_cut(self, file: [u8], piece: Piece) -> Bool {
  piece.bytes.size == @design.strand_bytes and every i, byte in piece.bytes {
    byte == (file.get(piece.number * @design.strand_bytes + i) else 0)
  }
}

// Whether a group's members from this place on are these points.
spec fn has_points(
  members: [Piece],
  groups: Groups,
  group: Int,
  first: Int,
  points: [Point],
) -> Bool {
  every i, point in points {
    point.place == first + i
      and members.get(groups.number_at(group, first + i)) is some(member)
      and member.bytes == point.bytes
  }
}

proof fn spares_complete_a_word(
  members: [Piece],
  groups: Groups,
  group: Int,
  own: [Point],
  spares: [Point],
  column: Int,
) {
  require own.size == groups.dealt_below(group, groups.strand_count),
    spares.size == groups.spares_each
  require has_points(members, groups, group, 0, own),
    has_points(members, groups, group, own.size, spares)
  require erasure.fits(own, column, own.size), erasure.follows(spares, own, column)
  claim is_coded(members, groups, group, column)
}
