// Bytes as the 256 elements of the field GF(256). A byte's bits are the coefficients of a
// polynomial, so adding and subtracting are `^`, and multiplying is modulo x^8 + x^4 + x^3 +
// x^2 + 1.
part proofs/byte_field

pub spec fn product_of(a: u8, b: u8) -> u8 {
  opaque

  low_product(a, b, 8)
}

// The product of b and the lowest bits of a.
spec fn low_product(a: u8, b: u8, bits: Int) -> u8 {
  decreases bits

  if bits <= 0 { return 0 }
  (if a & 1 == 1 { b } else { 0 }) ^ low_product(a >> 1, times_x(b), bits - 1)
}

// This needs no table, so a loop can multiply a whole vector of bytes at once.
pub inline fn times(a: u8, b: u8) -> u8 {
  claim result == product_of(a, b)

  var product = u8(0), shifted = b
  for bit in 0..8 {
    product ^= if a & (u8(1) << bit) != 0 { shifted } else { 0 }
    shifted = times_x(shifted)
  }

  product
}

inline fn times_x(a: u8) -> u8 {
  (a <<% 1) ^ if a >= 0x80 { 0b1_1101 } else { 0 }
}

pub fn inverse(a: u8) -> u8 {
  require a != 0
  claim product_of(a, result) == 1

  inverses[a]
}

const inverses = inverse_table()

fn inverse_table() -> [u8; 256] {
  var found = [u8(0); 256]
  for a in 1..256 {
    for b in 1..256 {
      if times(u8(a), u8(b)) == 1 { found[a] = u8(b) }
    }
  }

  found
}
