// Rebuilds a file's missing strands from the other members of their groups.
part of recovery

// Assembles the file, with whatever its spares can rebuild. Also returns how many strands that was.
pub fn restore(label: Label, take pieces: List<Piece>) -> (Outcome, Size) {
  rebuilt = rebuild(label.groups(), label.design.strand_bytes, pieces)
  count = rebuilt.size
  pieces.append(rebuilt)
  (assemble(label, pieces), count)
}

// Returns a piece for each of the file's missing strands whose group isn't missing too many.
fn rebuild(groups: Groups, width: Size, pieces: [Piece]) -> List<Piece> {
  // Only the groups that have a spare here are looked at, since a label may promise millions.
  var hopeful = Set<Size>()
  for piece in pieces {
    if groups.strand_count <= piece.number < groups.member_count() {
      hopeful.add(groups.group_of(piece.number))
    }
  }

  if hopeful.is_empty() { return [] }
  found = by_number(pieces)
  parallel.map(hopeful.keys(), group => rebuild_group(groups, group, width, found)).flatten()
}

// Takes the first piece for each number, as `join` does.
fn by_number(pieces: [Piece]) -> Map<Int, List<u8>> {
  var found = Map<Int, List<u8>>()
  for piece in pieces {
    if not found.has(piece.number) { found[piece.number] = piece.bytes }
  }

  found
}

fn rebuild_group(
  groups: Groups,
  group: Size,
  width: Size,
  found: Map<Int, List<u8>>,
) -> List<Piece> {
  size = groups.size(group)
  var known = List<Point>(), lost = List<u8>()
  for place in 0..size + groups.spares_each {
    if found.get(groups.member(group, place)) is some(bytes) {
      known.push(Point { place: u8(place), bytes })
    } else if place < size {
      lost.push(u8(place))
    }
  }

  if lost.is_empty() or known.size < size { return [] }
  known.truncate(size)
  erasure.interpolate(known, lost, width)
    .map(point => Piece { number: u32(groups.member(group, point.place)), bytes: point.bytes })
}
