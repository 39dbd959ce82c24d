// Arithmetic on rows of F32s, which a `simd fn` keeps in vector registers.

pub inline fn multiplied<n>(a: [F32; n], b: [F32; n]) -> [F32; n] {
  var out = a
  for k in 0..n { out[k] *= b[k] }
  out
}

pub inline fn divided<n>(a: [F32; n], b: [F32; n]) -> [F32; n] {
  var out = a
  for k in 0..n { out[k] /= b[k] }
  out
}

pub inline fn mul_add<n>(a: [F32; n], b: [F32; n], plus: [F32; n]) -> [F32; n] {
  var out = a
  for k in 0..n { out[k] = a[k].mul_add(b[k], plus[k]) }
  out
}

// Unlike `max`, this is a single instruction. It takes b's item if either isn't a number.
pub inline fn larger<n>(a: [F32; n], b: [F32; n]) -> [F32; n] {
  var out = a
  for k in 0..n {
    out[k] = if a[k] > b[k] { a[k] } else { b[k] }
  }

  out
}

// Exchanges the lanes whose numbers differ in just this bit.
pub inline fn swapped(a: [F32; 16], bit: Int) -> [F32; 16] {
  var out = a
  for k in 0..16 { out[k] = a[k ^ bit] }
  out
}

// Returns the largest item, in every lane.
pub inline fn largest(a: [F32; 16]) -> [F32; 16] {
  b = larger(a, swapped(a, 8))
  c = larger(b, swapped(b, 4))
  d = larger(c, swapped(c, 2))
  larger(d, swapped(d, 1))
}

// Returns a bit for each lane that reaches its limit.
pub inline fn at_least(a: [F32; 16], limit: [F32; 16]) -> u32 {
  var bits: u32 = 0
  for k in 0..16 {
    bits |= if a[k] >= limit[k] { u32(1) << k } else { 0 }
  }

  bits
}
