test "every group gets a share of the largest one's size, rounded up" {
  for (strand_count, percent, count, spares_each) in [
    (0, 100, 0, 0),
    (1, 0, 1, 0),
    (1, 1, 1, 1),
    (83, 10, 1, 9),
    (128, 100, 1, 128),
    (129, 100, 2, 65),
    (201, 1, 2, 2),
    (258, 10, 3, 9),
  ] {
    expect Groups(strand_count, percent) == Groups { strand_count, count, spares_each }
  }
}

test "strands are dealt in turn, and spares start again from the first group" {
  for strand_count in 1..=400 {
    groups = Groups(strand_count, 7)
    var hands = List.filled(groups.count, List<Int>())
    for i in 0..strand_count { hands[i % groups.count].push(i) }
    for j in 0..groups.spare_count() { hands[j % groups.count].push(strand_count + j) }
    for group, hand in hands {
      expect groups.size(group) + groups.spares_each == hand.size
      for place, number in hand {
        expect groups.member(group, place) == number and groups.group_of(number) == group
      }
    }
  }
}
