// Rebuilds a file's missing strands from the other members of their groups.
part of recovery

// `rebuilt` counts the file's own strands that came from spares, whatever the outcome.
pub data Restored { outcome: Outcome, rebuilt: Size }

// Assembles the file, with whatever its spares can rebuild.
pub fn restore(label: Label, take pieces: List<Piece>) -> Restored {
  claim if result.outcome is :recovered(file) { sha256.sha256(file) == label.checksum }
  claim if result.outcome is :beyond_repair(runs) {
    runs.size > 0 and are_in_order(runs, label.strand_count())
  }

  claim every number: Int {
    (result.outcome is :beyond_repair(runs) and covers(runs, number))
      == is_lost(old pieces, label.groups(), number)
  }

  // Spares change nothing when all of the file's own strands are here.
  claim if every number in 0..label.strand_count() { has_piece(old pieces, number) } {
    result.outcome == assemble(label, old pieces) and result.rebuilt == 0
  }

  // A file is only refused for want of pieces, if those that are here are right.
  claim every original: List<u8> {
    every members: List<Piece> {
      if label.describes(original)
          and label.cuts(original, members)
          and tube.are_coded(members, label.groups(), label.design.strand_bytes)
          and are_among(old pieces, members) {
        result.outcome is :beyond_repair(_) or result.outcome == :recovered(original)
      }
    }
  }

  rebuilt = rebuild(label.groups(), label.design.strand_bytes, pieces)
  prove if rebuilt.size > 0 { has_piece(rebuilt, rebuilt[0].number) }
  count = rebuilt.size
  pieces.append(rebuilt)
  Restored { outcome: assemble(label, pieces), rebuilt: count }
}

// If no group is missing more members than it has spares, the file comes back byte for byte. The
// pieces may be any of those that are written, in any order and more than once.
pub proof fn enough_members_give_their_file(
  file: List<u8>,
  label: Label,
  members: List<Piece>,
  pieces: List<Piece>,
) {
  require label.describes(file), label.cuts(file, members), members.size >= label.strand_count()
  require label.spares(file) returns _, members[label.strand_count()..] == label.spares(file)
  require every piece in pieces { members.has(piece) }
  require every group in 0..label.groups().count {
    label.groups().missing_from(group, each => has_piece(pieces, each))
      <= label.groups().spares_each
  }

  claim if restore(label, pieces) returns restored { restored.outcome == :recovered(file) }

  prove tube.are_coded(members, label.groups(), label.design.strand_bytes)
  prove are_among(pieces, members)

  if restore(label, pieces) returns Restored { outcome: :beyond_repair(runs), .. } {
    // A report would have to name some strand, but none is lost.
    prove covers(runs, runs[0].first)
    prove not is_lost(pieces, label.groups(), runs[0].first)
  }
}

// Returns a piece for each of the file's missing strands whose group isn't missing too many.
fn rebuild(groups: Groups, width: Size, pieces: [Piece]) -> List<Piece> {
  claim every number: Int {
    has_piece(result, number) == can_rebuild(groups, number, each => has_piece(pieces, each))
  }

  claim every members: List<Piece> {
    if tube.are_coded(members, groups, width) and are_among(pieces, members) {
      are_among(result, members)
    }
  }

  // Only the groups that have a spare here are looked at, since a label may promise millions.
  var hopeful = Set<Size>()
  for i, piece in pieces {
    invariant every spare in groups.strand_count
        ..groups.strand_count + groups.count * groups.spares_each {
      if has_piece(pieces[..i], spare) { hopeful.has(groups.dealt_to(spare)) }
    }

    if groups.strand_count <= piece.number < groups.member_count() {
      hopeful.add(groups.group_of(piece.number))
    }
  }

  prove every number in 0..groups.strand_count {
    if can_rebuild(groups, number, each => has_piece(pieces, each)) {
      hopeful.has(groups.dealt_to(number))
    }
  } by {
    rebuilding_takes_a_spare(groups, number, each => has_piece(pieces, each))
  }

  if hopeful.is_empty() { return [] }
  found = by_number(pieces)
  proof same_reads(groups, each => found.has(each), each => has_piece(pieces, each))
  chosen = hopeful.keys()
  by_group = parallel.map(chosen, group => rebuild_group(groups, group, width, found))
  rebuilt = by_group.flatten()
  prove every number: Int {
    has_piece(rebuilt, number) == any each in by_group { has_piece(each, number) }
  }

  prove every number in 0..groups.strand_count {
    if can_rebuild(groups, number, each => has_piece(pieces, each)) {
      any i, group in chosen {
        group == groups.dealt_to(number) and has_piece(by_group[i], number)
      }
    }
  }

  rebuilt
}

// Whether each of these pieces is the member that its number says.
spec fn are_among(pieces: [Piece], members: [Piece]) -> Bool {
  every piece in pieces {
    members.get(piece.number) is some(member) and member.bytes == piece.bytes
  }
}

// Whether a strand is beyond repair, given these pieces.
pub spec fn is_lost(pieces: [Piece], groups: Groups, number: Int) -> Bool {
  opaque

  groups.is_beyond_repair(number, each => has_piece(pieces, each))
}

spec fn can_rebuild(groups: Groups, number: Int, is_read: fn(Int) -> Bool) -> Bool {
  0 <= number < groups.strand_count
    and not is_read(number)
    and not groups.is_beyond_repair(number, is_read)
}

// Takes the first piece for each number, as `join` does.
fn by_number(pieces: [Piece]) -> Map<Int, List<u8>> {
  claim every number: Int { result.has(number) == has_piece(pieces, number) }
  claim every number, bytes in result {
    any piece in pieces { piece.number == number and piece.bytes == bytes }
  }

  var found = Map<Int, List<u8>>()
  for piece in pieces {
    if not found.has(piece.number) { found[piece.number] = piece.bytes }
  }

  found
}

fn rebuild_group(
  groups: Groups,
  group: Size,
  width: Size,
  found: Map<Int, List<u8>>,
) -> List<Piece> {
  require groups.spares_each > 0
  claim every number: Int {
    has_piece(result, number)
      == (groups.dealt_to(number) == group and can_rebuild(groups, number, each => found.has(each)))
  }

  claim every members: List<Piece> {
    if tube.are_coded(members, groups, width)
        and (every number, bytes in found {
          members.get(number) is some(member) and member.bytes == bytes
        }) {
      are_among(result, members)
    }
  }

  size = groups.size(group)
  var known = List<Point>(), lost = List<u8>()
  for place in 0..size + groups.spares_each {
    invariant known.size
      == place - range_list(0, place).count(each => not found.has(groups.number_at(group, each)))
    invariant every point in known {
      point.place < place and found.get(groups.number_at(group, point.place)) == point.bytes
    }

    invariant every each: u8 {
      lost.has(each) == (each < min(place, size) and not found.has(groups.number_at(group, each)))
    }

    if found.get(groups.member(group, place)) is some(bytes) {
      known.push(Point { place: u8(place), bytes })
    } else if place < size {
      lost.push(u8(place))
    }
  }

  proof missing_by_place(groups, group, each => found.has(each))
  prove every number in 0..groups.strand_count {
    if groups.dealt_to(number) == group and not found.has(number) {
      any place in lost { groups.number_at(group, place) == number }
    }
  } by {
    a_member_has_a_place(groups, group, number)
  }

  if lost.is_empty() or known.size < size { return [] }
  known.truncate(size)
  spec given = known
  points = erasure.interpolate(known, lost, width)
  prove every i, point in points { lost.has(lost[i]) and point.place < size }
  prove every members: List<Piece> {
    if tube.are_coded(members, groups, width) and are_members(given, members, groups, group) {
      are_members(points, members, groups, group)
    }
  } by {
    found_points_are_members(members, groups, group, width, given, points)
  }

  points.map(point => Piece { number: u32(groups.member(group, point.place)), bytes: point.bytes })
}
