// How a file's strands are dealt into groups, and which spares each group gets.
//
// The strands are dealt like cards, so that a run of lost ones is spread over all the groups. The
// spares are numbered after them, and dealt again from the first group.
part proofs/groups

// With as many spares again, a group still has a byte of its own for each member's place.
const most_strands = 128

pub type Percent = Int where 0 <= it <= 100, "has to be from 0 to 100"

pub type Groups {
  pub readonly strand_count: Size,  // The file's own.
  pub readonly count: Size,
  pub readonly spares_each: Size,
}
  claim @count <= @strand_count <= most_strands * @count and @spares_each <= most_strands

// The group that a strand or a spare is dealt to.
pub spec fn Groups.dealt_to(self, number: Int) -> Int {
  if @count == 0 { return 0 }
  (if number < @strand_count { number } else { number - @strand_count }) % @count
}

// How many of a group's members are missing, whether they're spares or not.
pub spec fn Groups.missing_from(self, group: Int, is_read: fn(Int) -> Bool) -> Int {
  opaque

  range_list(0, @strand_count + @count * @spares_each)
    .count(number => @dealt_to(number) == group and not is_read(number))
}

// Whether this is one of the file's own strands, it has no read, and its group is missing too many.
pub spec fn Groups.is_beyond_repair(self, number: Int, is_read: fn(Int) -> Bool) -> Bool {
  0 <= number < @strand_count
    and not is_read(number)
    and @missing_from(@dealt_to(number), is_read) > @spares_each
}

pub fn Groups.new(strand_count: Size, percent: Percent) -> Groups {
  claim result.strand_count == strand_count and result.count == (strand_count + 127) / 128
  claim if strand_count > 0 { result.spares_each == (result.size(0) * percent + 99) / 100 }

  if strand_count == 0 { return Groups { strand_count, count: 0, spares_each: 0 } }
  count = strand_count.ceil_div(most_strands)
  largest = strand_count.ceil_div(count)
  Groups { strand_count, count, spares_each: (largest * percent).ceil_div(100) }
}

pub fn Groups.spare_count(self) -> Size { @count * @spares_each }
pub fn Groups.member_count(self) -> Int { @strand_count + @spare_count() }

pub fn Groups.group_of(self, number: Int) -> Size {
  require 0 <= number < @member_count()
  claim result == @dealt_to(number) and result < @count

  (if number < @strand_count { number } else { number - @strand_count }) % @count
}

// How many of the file's own strands a group has.
pub fn Groups.size(self, group: Size) -> Size {
  require group < @count
  claim result == @dealt_below(group, @strand_count) and 1 <= result <= most_strands

  (@strand_count - group).ceil_div(@count)
}

// The number of the member at this place in a group. Its own strands come first, and then its
// spares.
pub fn Groups.member(self, group: Size, place: Size) -> Size {
  require group < @count, place < @size(group) + @spares_each
  claim result == @number_at(group, place)
  claim result < @strand_count + @count * @spares_each and @dealt_to(result) == group
  claim (result < @strand_count) == (place < @size(group))

  size = @size(group)
  group + if place < size { place * @count } else { @strand_count + (place - size) * @count }
}
