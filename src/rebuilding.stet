// Rebuilds a file's missing strands from the other members of their groups.
part of recovery

// Assembles the file, with whatever its spares can rebuild. Also returns how many strands that was.
pub fn restore(label: Label, take pieces: List<Piece>) -> (Outcome, Size) {
  claim if result.0 is :recovered(file) { sha256.sha256(file) == label.checksum }
  claim if result.0 is :beyond_repair(runs) {
    runs.size > 0 and are_in_order(runs, label.strand_count())
  }

  claim every number: Int {
    (result.0 is :beyond_repair(runs) and covers(runs, number))
      == is_lost(old pieces, label.groups(), number)
  }

  rebuilt = rebuild(label.groups(), label.design.strand_bytes, pieces)
  count = rebuilt.size
  pieces.append(rebuilt)
  (assemble(label, pieces), count)
}

// Returns a piece for each of the file's missing strands whose group isn't missing too many.
fn rebuild(groups: Groups, width: Size, pieces: [Piece]) -> List<Piece> {
  claim every number: Int {
    has_piece(result, number) == can_rebuild(groups, number, each => has_piece(pieces, each))
  }

  // Only the groups that have a spare here are looked at, since a label may promise millions.
  var hopeful = Set<Size>()
  for i, piece in pieces {
    invariant every spare in groups.strand_count
        ..groups.strand_count + groups.count * groups.spares_each {
      if has_piece(pieces[..i], spare) { hopeful.has(groups.dealt_to(spare)) }
    }

    if groups.strand_count <= piece.number < groups.member_count() {
      hopeful.add(groups.group_of(piece.number))
    }
  }

  prove every number in 0..groups.strand_count {
    if can_rebuild(groups, number, each => has_piece(pieces, each)) {
      hopeful.has(groups.dealt_to(number))
    }
  } by {
    rebuilding_takes_a_spare(groups, number, each => has_piece(pieces, each))
  }

  if hopeful.is_empty() { return [] }
  found = by_number(pieces)
  proof same_reads(groups, each => found.has(each), each => has_piece(pieces, each))
  chosen = hopeful.keys()
  by_group = parallel.map(chosen, group => rebuild_group(groups, group, width, found))
  rebuilt = by_group.flatten()
  prove every number: Int {
    has_piece(rebuilt, number) == any each in by_group { has_piece(each, number) }
  }

  prove every number in 0..groups.strand_count {
    if can_rebuild(groups, number, each => has_piece(pieces, each)) {
      any i, group in chosen {
        group == groups.dealt_to(number) and has_piece(by_group[i], number)
      }
    }
  }

  rebuilt
}

// Whether a strand is beyond repair, given these pieces.
pub spec fn is_lost(pieces: [Piece], groups: Groups, number: Int) -> Bool {
  opaque

  groups.is_beyond_repair(number, each => has_piece(pieces, each))
}

spec fn can_rebuild(groups: Groups, number: Int, is_read: fn(Int) -> Bool) -> Bool {
  0 <= number < groups.strand_count
    and not is_read(number)
    and not groups.is_beyond_repair(number, is_read)
}

// Takes the first piece for each number, as `join` does.
fn by_number(pieces: [Piece]) -> Map<Int, List<u8>> {
  claim every number: Int { result.has(number) == has_piece(pieces, number) }

  var found = Map<Int, List<u8>>()
  for piece in pieces {
    if not found.has(piece.number) { found[piece.number] = piece.bytes }
  }

  found
}

fn rebuild_group(
  groups: Groups,
  group: Size,
  width: Size,
  found: Map<Int, List<u8>>,
) -> List<Piece> {
  claim every number: Int {
    has_piece(result, number)
      == (groups.dealt_to(number) == group and can_rebuild(groups, number, each => found.has(each)))
  }

  size = groups.size(group)
  var known = List<Point>(), lost = List<u8>()
  for place in 0..size + groups.spares_each {
    invariant known.size
      == place - range_list(0, place).count(each => not found.has(groups.number_at(group, each)))
    invariant every each: u8 {
      lost.has(each) == (each < min(place, size) and not found.has(groups.number_at(group, each)))
    }

    if found.get(groups.member(group, place)) is some(bytes) {
      known.push(Point { place: u8(place), bytes })
    } else if place < size {
      lost.push(u8(place))
    }
  }

  proof missing_by_place(groups, group, each => found.has(each))
  prove every number in 0..groups.strand_count {
    if groups.dealt_to(number) == group and not found.has(number) {
      any place in lost { groups.number_at(group, place) == number }
    }
  } by {
    a_member_has_a_place(groups, group, number)
    prove lost.has(u8(groups.place_of(group, number)))
  }

  if lost.is_empty() or known.size < size { return [] }
  known.truncate(size)
  erasure.interpolate(known, lost, width)
    .map(point => Piece { number: u32(groups.member(group, point.place)), bytes: point.bytes })
}
