// Shows that a group's places have each of its members just once.
part of groups

// How many of the first `cards` cards of a deal go to this group.
pub spec fn Groups.dealt_below(self, group: Int, cards: Int) -> Int {
  if @count == 0 { 0 } else { (cards - group + @count - 1) / @count }
}

pub spec fn Groups.number_at(self, group: Int, place: Int) -> Int {
  size = @dealt_below(group, @strand_count)
  group + if place < size { place * @count } else { @strand_count + (place - size) * @count }
}

// How many of a group's members have lower numbers than this.
pub spec fn Groups.place_of(self, group: Int, number: Int) -> Int {
  if number < @strand_count { return @dealt_below(group, number) }
  @dealt_below(group, @strand_count) + @dealt_below(group, number - @strand_count)
}

pub proof fn a_member_has_a_place(groups: Groups, group: Int, number: Int) {
  require 0 <= group < groups.count, 0 <= number
  claim groups.place_of(group, number) >= 0
  claim groups.place_of(group, number + 1)
    == groups.place_of(group, number) + Int(groups.dealt_to(number) == group)
  claim if groups.dealt_to(number) == group {
    groups.number_at(group, groups.place_of(group, number)) == number
      and (groups.place_of(group, number) < groups.dealt_below(group, groups.strand_count))
        == (number < groups.strand_count)
  }
}

proof fn missing_below(groups: Groups, group: Int, end: Int, is_read: fn(Int) -> Bool) {
  require 0 <= group < groups.count, 0 <= end
  decreases end
  claim range_list(0, end).count(number => groups.dealt_to(number) == group and not is_read(number))
    == range_list(0, groups.place_of(group, end))
      .count(place => not is_read(groups.number_at(group, place)))

  if end > 0 {
    missing_below(groups, group, end - 1, is_read)
    a_member_has_a_place(groups, group, end - 1)
  }
}

pub proof fn missing_by_place(groups: Groups, group: Int, is_read: fn(Int) -> Bool) {
  require 0 <= group < groups.count
  claim groups.missing_from(group, is_read)
    == range_list(0, groups.dealt_below(group, groups.strand_count) + groups.spares_each)
      .count(place => not is_read(groups.number_at(group, place)))

  prove groups.dealt_below(group, groups.count * groups.spares_each) == groups.spares_each

  missing_below(groups, group, groups.strand_count + groups.count * groups.spares_each, is_read)
}

// It doesn't matter how "is read" is worded.
pub proof fn same_reads(groups: Groups, f: fn(Int) -> Bool, g: fn(Int) -> Bool) {
  require every number in 0..groups.strand_count + groups.count * groups.spares_each {
    f(number) == g(number)
  }

  claim every number: Int {
    groups.is_beyond_repair(number, f) == groups.is_beyond_repair(number, g)
  } by {
    count_same(
      range_list(0, groups.strand_count + groups.count * groups.spares_each),
      each => groups.dealt_to(each) == groups.dealt_to(number) and not f(each),
      each => groups.dealt_to(each) == groups.dealt_to(number) and not g(each),
    )
  }
}

// So a group with none of its spares needn't be looked at.
pub proof fn rebuilding_takes_a_spare(groups: Groups, number: Int, is_read: fn(Int) -> Bool) {
  require 0 <= number < groups.strand_count, not is_read(number)
  require not groups.is_beyond_repair(number, is_read)
  claim any spare in groups.strand_count..groups.strand_count + groups.count * groups.spares_each {
    groups.dealt_to(spare) == groups.dealt_to(number) and is_read(spare)
  }

  group = groups.dealt_to(number)
  size = groups.dealt_below(group, groups.strand_count)
  missing_by_place(groups, group, is_read)
  a_member_has_a_place(groups, group, number)
  range_list_join(0, size, size + groups.spares_each)
  prove range_list(0, size)[groups.place_of(group, number)] == groups.place_of(group, number)
  prove range_list(0, size).count(place => not is_read(groups.number_at(group, place))) > 0
  spares = range_list(size, size + groups.spares_each)
  if spares.first_where(place => is_read(groups.number_at(group, place))) is some(place) {
    a_place_has_a_member(groups, group, place)
  }
}

pub proof fn a_place_has_a_member(groups: Groups, group: Int, place: Int) {
  require 0 <= group < groups.count
  require 0 <= place < groups.dealt_below(group, groups.strand_count) + groups.spares_each

  spec number = groups.number_at(group, place)
  claim 0 <= number < groups.strand_count + groups.count * groups.spares_each
  claim groups.dealt_to(number) == group
  claim (number < groups.strand_count) == (place < groups.dealt_below(group, groups.strand_count))
}
