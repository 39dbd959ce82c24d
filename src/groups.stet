// How a file's strands are dealt into groups, and which spares each group gets.
//
// The strands are dealt like cards, so that a run of lost ones is spread over all the groups. The
// spares are numbered after them, and dealt again from the first group.

// With as many spares again, a group still has a byte of its own for each member's place.
const most_strands = 128

pub type Percent = Int where 0 <= it <= 100, "has to be from 0 to 100"

pub type Groups {
  pub readonly strand_count: Size,  // The file's own.
  pub readonly count: Size,
  pub readonly spares_each: Size,
}

pub fn Groups.new(strand_count: Size, percent: Percent) -> Groups {
  if strand_count == 0 { return Groups { strand_count, count: 0, spares_each: 0 } }
  count = strand_count.ceil_div(most_strands)
  largest = strand_count.ceil_div(count)
  Groups { strand_count, count, spares_each: (largest * percent).ceil_div(100) }
}

pub fn Groups.spare_count(self) -> Size { @count * @spares_each }
pub fn Groups.member_count(self) -> Int { @strand_count + @spare_count() }

pub fn Groups.group_of(self, number: Int) -> Size {
  require 0 <= number < @member_count()

  (if number < @strand_count { number } else { number - @strand_count }) % @count
}

// How many of the file's own strands a group has.
pub fn Groups.size(self, group: Size) -> Size {
  require group < @count

  (@strand_count - group).ceil_div(@count)
}

// The number of the member at this place in a group. Its own strands come first, and then its
// spares.
pub fn Groups.member(self, group: Size, place: Size) -> Size {
  require group < @count, place < @size(group) + @spares_each

  size = @size(group)
  group + if place < size { place * @count } else { @strand_count + (place - size) * @count }
}
