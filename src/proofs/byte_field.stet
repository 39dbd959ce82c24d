// Shows that the bytes' arithmetic obeys the laws of a field, as far as interpolation needs them.
part of byte_field

pub proof fn distributes_over_the_first(a: u8, b: u8, factor: u8) {
  claim product_of(a ^ b, factor) == product_of(a, factor) ^ product_of(b, factor)
}

pub proof fn distributes_over_the_second(a: u8, b: u8, c: u8) {
  claim product_of(a, b ^ c) == product_of(a, b) ^ product_of(a, c)

  second_is_linear(a, b, c, 8)
}

pub proof fn factors_swap(a: u8, b: u8, c: u8) {
  claim product_of(product_of(a, b), c) == product_of(product_of(a, c), b)

  associates(a, b, c, 8)
  associates(a, c, b, 8)
  commutes(b, c)
}

pub proof fn an_inverse_undoes(a: u8, b: u8, undo: u8) {
  require product_of(b, undo) == 1
  claim product_of(product_of(a, b), undo) == a and product_of(product_of(a, undo), b) == a

  associates(a, b, undo, 8)
  factors_swap(a, b, undo)
  zero_and_one(a)
}

pub proof fn a_factor_keeps_bytes_apart(a: u8, b: u8, factor: u8) {
  require factor != 0
  claim if product_of(a, factor) == product_of(b, factor) { a == b }

  an_inverse_undoes(a, factor, inverses[factor])
  an_inverse_undoes(b, factor, inverses[factor])
}

pub proof fn zero_and_one(a: u8) {
  claim product_of(a, 0) == 0 and product_of(0, a) == 0 and product_of(a, 1) == a
}

proof fn commutes(a: u8, b: u8) { claim product_of(a, b) == product_of(b, a) }

proof fn second_is_linear(a: u8, b: u8, c: u8, bits: Int) {
  decreases bits
  claim low_product(a, b ^ c, bits) == low_product(a, b, bits) ^ low_product(a, c, bits)

  if bits > 0 {
    prove times_x(b ^ c) == times_x(b) ^ times_x(c)
    second_is_linear(a >> 1, times_x(b), times_x(c), bits - 1)
  }
}

proof fn shift_passes_through(a: u8, b: u8, bits: Int) {
  decreases bits
  claim low_product(a, times_x(b), bits) == times_x(low_product(a, b, bits))

  if bits > 0 { shift_passes_through(a >> 1, times_x(b), bits - 1) }
}

proof fn associates(a: u8, b: u8, c: u8, bits: Int) {
  decreases bits
  claim product_of(low_product(a, b, bits), c) == low_product(a, product_of(b, c), bits)

  if bits > 0 {
    associates(a >> 1, times_x(b), c, bits - 1)
    distributes_over_the_first(b, low_product(a >> 1, times_x(b), bits - 1), c)
    shift_passes_through(c, b, 8)
    commutes(times_x(b), c)
    commutes(b, c)
  }
}
