// The code across strands: a Reed-Solomon code over GF(256), for pieces that are right or missing.
//
// Each member of a group is a point. The first bytes of n points lie on just one polynomial of
// degree below n, and so do their second bytes, and so on. Spares are more points on the
// polynomials through the file's own, so any n of the members give all the others.
part proofs/erasure

import ./byte_field { inverse, product_of, times }

pub data Point { place: u8, bytes: List<u8> }

// A polynomial in Newton's form: the first constant, plus the rest times (x - the first center).
pub spec data Polynomial { terms: List<Term> }
pub spec data Term { center: u8, constant: u8 }

spec fn value_at(terms: [Term], place: u8) -> u8 {
  decreases terms.size

  first = terms.first() else return 0
  first.constant ^ product_of(value_at(terms[1..], place), place ^ first.center)
}

// Whether a point's byte in this column is on a polynomial.
pub spec fn is_on(point: Point, column: Int, terms: [Term]) -> Bool {
  0 <= column < point.bytes.size and point.bytes[column] == value_at(terms, point.place)
}

pub spec fn Polynomial.goes_through(self, points: [Point], column: Int, most_terms: Int) -> Bool {
  @terms.size <= most_terms and every point in points { is_on(point, column, @terms) }
}

pub spec fn fits(points: [Point], column: Int, most_terms: Int) -> Bool {
  any curve: Polynomial { curve.goes_through(points, column, most_terms) }
}

// Whether some points are on every polynomial of low enough degree that goes through the known
// ones.
pub spec fn follows(points: [Point], known: [Point], column: Int) -> Bool {
  every curve: Polynomial {
    if curve.goes_through(known, column, known.size) {
      curve.goes_through(points, column, known.size)
    }
  }
}

// Returns the points at these places on the polynomials through the known ones, by Newton's method.
// The known points are at different places, and each has `width` bytes.
pub fn interpolate(take known: List<Point>, places: [u8], width: Size) -> List<Point> {
  require every point in known { point.bytes.size == width }
  claim result.size == places.size
    and every i, point in result { point.place == places[i] and point.bytes.size == width }
  claim every column in 0..width {
    fits(old known, column, (old known).size) and follows(result, old known, column)
  }

  pivot = known.pop() else return places.map(place => Point { place, bytes: List.filled(width, 0) })

  // The slopes from the pivot to the other points lie on polynomials of one degree less.
  for edit point in known { point.become_slope_from(pivot) }
  spec slopes = known
  var found = interpolate(known, places, width)
  spec found_slopes = found
  for edit slope in found { slope.follow_from(pivot) }
  prove every column in 0..width {
    fits(old known, column, (old known).size) and follows(found, old known, column)
  } by {
    newtons_step(old known, slopes, found_slopes, found, column)
  }

  found
}

simd fn Point.become_slope_from(edit self, pivot: Point) {
  require @bytes.size == pivot.bytes.size
  claim is_slope(self, old self, pivot) and @place != pivot.place

  factor = inverse(@place ^ pivot.place)
  for i, edit byte in @bytes { byte = times(byte ^ pivot.bytes[i], factor) }
  prove every i, byte in @bytes { byte == product_of((old @bytes)[i] ^ pivot.bytes[i], factor) }
  prove every i, byte in (old @bytes) {
    byte == product_of(@bytes[i], @place ^ pivot.place) ^ pivot.bytes[i]
  } by {
    byte_field.an_inverse_undoes(byte ^ pivot.bytes[i], @place ^ pivot.place, factor)
  }
}

// Undoes `become_slope_from`.
simd fn Point.follow_from(edit self, pivot: Point) {
  require @bytes.size == pivot.bytes.size
  claim is_slope(old self, self, pivot)

  distance = @place ^ pivot.place
  for i, edit byte in @bytes { byte = times(byte, distance) ^ pivot.bytes[i] }
}
