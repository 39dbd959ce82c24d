// Eight pores side by side, one in each lane of a vector. They give just what `Pore.read` does.
//
// Drawing random numbers is most of a pore's work, so this has its own copy of the generator in
// `random`, which is xoshiro256**.
import random
import ./beads { Bead }
import ./pore { Pore, Rate, misses }

pub const count = 8

// With fewer strands than this, it's quicker to read them one at a time.
const fewest = 4

type Words = [u64; count]

// Reads some strands that start at this index of a tube. Each has its own random stream, so it
// doesn't matter how a tube is shared out.
pub fn read(pore: Pore, strands: [List<Bead>], first_index: Size, seed: u64) -> List<List<Bead>> {
  var reads = List<List<Bead>>()
  for group in strands.chunks(count) {
    first = first_index + reads.size
    longest = group.map(strand => strand.size).max() else 0
    if group.size >= fewest and draw_fates(pore, Generators(seed, first), longest) is some(fates) {
      for lane, strand in group { reads.push(apply_fates(strand, fates, lane)) }
    } else {
      for lane, strand in group {
        var rng = random.stream(seed, first + lane)
        reads.push(pore.read(strand, edit rng))
      }
    }
  }

  reads
}

// Like `read`, but a strand that the pore misses has no read.
pub fn read_losing(
  pore: Pore,
  lose: Rate,
  strands: [List<Bead>],
  first_index: Size,
  seed: u64,
) -> List<List<Bead>> {
  reads = read(pore, strands, first_index, seed)
  if lose == 0.0 { return reads }
  var kept = List<List<Bead>>()
  for i, seen in take reads {
    if not misses(lose, first_index + i, seed) { kept.push(seen) }
  }

  kept
}

data Generators { a: Words, b: Words, c: Words, d: Words }

fn Generators.new(seed: u64, first_index: Size) -> Generators {
  var all = Generators { a: [0; count], b: [0; count], c: [0; count], d: [0; count] }
  for k in 0..count {
    (all.a[k], all.b[k], all.c[k], all.d[k]) = random.stream(seed, first_index + k).stand_in()
  }

  all
}

// Returns each generator's next number, but moves on only those that want one.
inline fn Generators.draw(edit self, wants: [Bool; count]) -> Words {
  var drawn = [u64(0); count]
  for k in 0..count {
    (a, b, c, d) = (@a[k], @b[k], @c[k], @d[k])
    rotated = (b +% (b <<% 2)).rotate_left(7)
    drawn[k] = rotated +% (rotated <<% 3)
    @a[k] = if wants[k] { a ^ d ^ b } else { a }
    @b[k] = if wants[k] { b ^ c ^ a } else { b }
    @c[k] = if wants[k] { c ^ a ^ (b <<% 17) } else { c }
    @d[k] = if wants[k] { (d ^ b).rotate_left(45) } else { d }
  }

  drawn
}

// `Rng.chance` is true for a number whose top 53 bits are below this.
fn threshold(rate: Rate) -> u64 {
  u64((rate * F64(1 << 53)).ceil().to_int() else panic("a rate is from 0 to 1"))
}

inline fn Generators.chance(edit self, wants: [Bool; count], below: u64) -> [Bool; count] {
  drawn = @draw(wants)
  var hits = wants
  for k in 0..count { hits[k] = wants[k] & (drawn[k] >> 11 < below) }
  hits
}

const third: u64 = 0x5555_5555_5555_5555

// Returns what a misreading changes, as `Rng.between(1, 3)` would, or 0 where there's none. That
// draws again after a 0, so this keeps the least number that it sees.
inline fn Generators.change(edit self, is_wrong: [Bool; count], edit least: Words) -> Words {
  drawn = @draw(is_wrong)
  var changes = [u64(0); count]
  for k in 0..count {
    least[k] = min(least[k], drawn[k])
    change: u64 = if drawn[k] > 2 * third { 3 } else if drawn[k] > third { 2 } else { 1 }
    changes[k] = if is_wrong[k] { change } else { 0 }
  }

  changes
}

// A bead's fate is a byte, with two bits each for what changes in its first reading, what changes
// in its second, and how many readings it has. A word has the fates of eight beads.
//
// Returns none if a generator came to a 0, which is left to `Pore.read`.
simd fn draw_fates(pore: Pore, start: Generators, bead_count: Size) -> List<Words>? {
  (drop, insert, misread) = (threshold(pore.drop), threshold(pore.insert), threshold(pore.misread))
  var fates = List.filled(bead_count.ceil_div(8), [u64(0); count]), least = [u64(1); count]
  var generators = copy start, word = [u64(0); count]
  for at in 0..8 * fates.size {
    var once = generators.chance([true; count], drop)
    for k in 0..count { once[k] = not once[k] }
    var fate = generators.change(generators.chance(once, misread), edit least)
    twice = generators.chance(once, insert)
    second_is_wrong = generators.chance(twice, misread)
    var any_wrong: u32 = 0
    for k in 0..count {
      any_wrong |= if second_is_wrong[k] { u32(1) << k } else { 0 }
    }

    if any_wrong != 0 {
      second = generators.change(second_is_wrong, edit least)
      for k in 0..count { fate[k] |= second[k] <<% 2 }
    }

    for k in 0..count {
      fate[k] |= if twice[k] { 32 } else if once[k] { 16 } else { 0 }
    }

    for k in 0..count { word[k] = (word[k] >> 8) | (fate[k] <<% 56) }
    fates[at / 8] = word
  }

  if least.has(0) { none } else { fates }
}

// Both readings are always stored, and those that don't count are written over.
fn apply_fates(strand: [Bead], fates: [Words], lane: Size) -> List<Bead> {
  var seen: List<Bead> = List.filled(2 * strand.size, 0), size = 0
  for block in 0..strand.size / 8 {
    edit room = seen[size..][..16]
    var word = fates[block][lane], used = 0
    for bead in strand[8 * block..][..8] {
      room[used] = bead ^ u8(word & 3)
      room[used + 1] = bead ^ u8((word >> 2) & 3)
      used += Int((word >> 4) & 3)
      word >>= 8
    }

    size += used
  }

  for at in strand.size / 8 * 8..strand.size {
    word = fates[at / 8][lane] >> (8 * (at % 8))
    seen[size] = strand[at] ^ u8(word & 3)
    seen[size + 1] = strand[at] ^ u8((word >> 2) & 3)
    size += Int((word >> 4) & 3)
  }

  seen.truncate(size)
  seen
}
