// The code across strands: a Reed-Solomon code over GF(256), for pieces that are right or missing.
//
// Each member of a group is a point. The first bytes of n points lie on just one polynomial of
// degree below n, and so do their second bytes, and so on. Spares are more points on the
// polynomials through the file's own, so any n of the members give all the others.
import ./byte_field { inverse, times }

pub data Point { place: u8, bytes: List<u8> }

// Returns the points at these places on the polynomials through the known ones, by Newton's method.
// The known points are at different places, and each has `width` bytes.
pub fn interpolate(take known: List<Point>, places: [u8], width: Size) -> List<Point> {
  claim result.size == places.size and every i, point in result { point.place == places[i] }

  pivot = known.pop() else return places.map(place => Point { place, bytes: List.filled(width, 0) })

  // The slopes from the pivot to the other points lie on polynomials of one degree less.
  for edit point in known { point.become_slope_from(pivot) }
  var found = interpolate(known, places, width)
  for edit slope in found { slope.follow_from(pivot) }
  found
}

simd fn Point.become_slope_from(edit self, pivot: Point) {
  require @bytes.size == pivot.bytes.size

  factor = inverse(@place ^ pivot.place)
  for i, edit byte in @bytes { byte = times(byte ^ pivot.bytes[i], factor) }
}

// Undoes `become_slope_from`.
simd fn Point.follow_from(edit self, pivot: Point) {
  require @bytes.size == pivot.bytes.size

  distance = @place ^ pivot.place
  for i, edit byte in @bytes { byte = times(byte, distance) ^ pivot.bytes[i] }
}
