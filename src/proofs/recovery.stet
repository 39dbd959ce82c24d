// Shows that the points that are found from enough of a group's members are its other members.
part of recovery

// Whether each of these points is the group's member at its place.
spec fn are_members(points: [Point], members: [Piece], groups: Groups, group: Int) -> Bool {
  every point in points {
    members.get(groups.number_at(group, point.place)) is some(member)
      and member.bytes == point.bytes
  }
}

spec fn are_placed(points: [Point], groups: Groups, group: Int) -> Bool {
  every point in points {
    point.place < groups.dealt_below(group, groups.strand_count) + groups.spares_each
  }
}

proof fn found_points_are_members(
  members: [Piece],
  groups: Groups,
  group: Int,
  width: Int,
  known: [Point],
  points: [Point],
) {
  require tube.are_coded(members, groups, width), 0 <= group < groups.count, groups.spares_each > 0
  require every column in 0..width { erasure.follows(points, known, column) }
  require known.size == groups.dealt_below(group, groups.strand_count)
  require are_members(known, members, groups, group)
  require are_placed(known, groups, group), are_placed(points, groups, group)
  require every point in points { point.bytes.size == width }
  claim are_members(points, members, groups, group)
}
