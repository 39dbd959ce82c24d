import random

// The value of a polynomial whose highest coefficient comes first.
fn plain_value(coefficients: [u8], place: u8) -> u8 {
  var value = u8(0)
  for coefficient in coefficients { value = times(value, place) ^ coefficient }
  value
}

test "a line, worked by hand" {
  known: List<Point> = [Point { place: 0, bytes: [5, 7] }, Point { place: 1, bytes: [6, 7] }]
  expect interpolate(known, [2, 3], 2)
    == [Point { place: 2, bytes: [3, 7] }, Point { place: 3, bytes: [0, 7] }]
}

test "any n points of polynomials with n coefficients give all 256" {
  (count, width) = each((0, 2), (1, 1), (2, 65), (9, 248), (127, 1), (128, 3))
  var rng = random.new(each(0..3))
  polynomials = List.filled_by(width, _ => rng.bytes(count))
  places = List.filled_by(256, place => u8(place))
  points = places.map(place => Point { place, bytes: polynomials.map(p => plain_value(p, place)) })
  expect interpolate(rng.sample(points, count), places, width) == points
}
