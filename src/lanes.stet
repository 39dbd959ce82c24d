// Arithmetic on rows of F32s, which a `simd fn` keeps in vector registers.

pub inline fn load<n>(items: [F32], at: Int) -> [F32; n] {
  require 0 <= at, at + n <= items.size

  var out = [F32(0); n]
  for k in 0..n { out[k] = items[at + k] }
  out
}

pub inline fn added<n>(a: [F32; n], b: [F32; n]) -> [F32; n] {
  var out = a
  for k in 0..n { out[k] += b[k] }
  out
}

pub inline fn multiplied<n>(a: [F32; n], b: [F32; n]) -> [F32; n] {
  var out = a
  for k in 0..n { out[k] *= b[k] }
  out
}

pub inline fn divided<n>(a: [F32; n], b: [F32; n]) -> [F32; n] {
  var out = a
  for k in 0..n { out[k] /= b[k] }
  out
}

pub inline fn mul_add<n>(a: [F32; n], b: [F32; n], plus: [F32; n]) -> [F32; n] {
  var out = a
  for k in 0..n { out[k] = a[k].mul_add(b[k], plus[k]) }
  out
}

// Unlike `max`, this is a single instruction. It takes b's item if either isn't a number.
pub inline fn larger<n>(a: [F32; n], b: [F32; n]) -> [F32; n] {
  var out = a
  for k in 0..n {
    out[k] = if a[k] > b[k] { a[k] } else { b[k] }
  }

  out
}

// Each lane takes the item of the next lane up, and the top one takes 0.
pub inline fn from_above<n>(a: [F32; n]) -> [F32; n] {
  var out = a
  for k in 0..n {
    out[k] = if k + 1 < n { a[k + 1] } else { 0.0 }
  }

  out
}

pub inline fn from_below<n>(a: [F32; n]) -> [F32; n] {
  var out = a
  for k in 0..n {
    out[k] = if k > 0 { a[k - 1] } else { 0.0 }
  }

  out
}

// Returns 16 items from a ring of 32, which has `low` and then `high`.
pub inline fn window(low: [F32; 16], high: [F32; 16], first: Int) -> [F32; 16] {
  var ring = [F32(0); 32], from = [u32(0); 16], out = low
  for k in 0..16 { ring[k] = low[k] }
  for k in 0..16 { ring[16 + k] = high[k] }
  for k in 0..16 { from[k] = u32(k) +% u32.wrap(first) }
  for k in 0..16 { out[k] = ring[Int(from[k] & 31)] }
  out
}

// Exchanges the lanes whose numbers differ in just this bit.
pub inline fn swapped(a: [F32; 16], bit: Int) -> [F32; 16] {
  var out = a
  for k in 0..16 { out[k] = a[k ^ bit] }
  out
}

// Returns the sum of the items, in every lane.
pub inline fn total(a: [F32; 16]) -> [F32; 16] {
  b = added(a, swapped(a, 8))
  c = added(b, swapped(b, 4))
  d = added(c, swapped(c, 2))
  added(d, swapped(d, 1))
}

// Returns the sum of each row.
pub inline fn totals(take rows: [[F32; 16]; 16]) -> [F32; 16] {
  // The bits whose lanes take the fewest instructions to line up come first.
  for i in 0..16 {
    if i & 2 == 0 { rows[i] = pair_sums(rows[i], rows[i | 2], 2) }
  }

  for i in 0..8 {
    if i & 2 == 0 { rows[i] = pair_sums(rows[i], rows[i | 8], 8) }
  }

  pair_sums(pair_sums(rows[0], rows[1], 1), pair_sums(rows[4], rows[5], 1), 4)
}

// Adds the lanes that differ in this bit. Those without the bit get a's sums, and the rest b's.
inline fn pair_sums(a: [F32; 16], b: [F32; 16], bit: Int) -> [F32; 16] {
  var own = a, other = a
  for k in 0..16 {
    own[k] = if k & bit == 0 { a[k] } else { b[k] }
  }

  for k in 0..16 {
    other[k] = if k & bit == 0 { a[k ^ bit] } else { b[k ^ bit] }
  }

  added(own, other)
}

// Returns the largest item, in every lane.
pub inline fn largest(a: [F32; 16]) -> [F32; 16] {
  b = larger(a, swapped(a, 8))
  c = larger(b, swapped(b, 4))
  d = larger(c, swapped(c, 2))
  larger(d, swapped(d, 1))
}

// Returns a bit for each lane that reaches its limit.
pub inline fn at_least(a: [F32; 16], limit: [F32; 16]) -> u32 {
  var bits: u32 = 0
  for k in 0..16 {
    bits |= if a[k] >= limit[k] { u32(1) << k } else { 0 }
  }

  bits
}
