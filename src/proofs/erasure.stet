// Shows that Newton's method finds the points of the one polynomial through those that are known.
part of erasure

// Whether a slope is that of the line from the pivot to a point.
spec fn is_slope(slope: Point, point: Point, pivot: Point) -> Bool {
  slope.place == point.place
    and slope.bytes.size == pivot.bytes.size
    and point.bytes.size == pivot.bytes.size
    and every i, byte in point.bytes {
      byte == product_of(slope.bytes[i], point.place ^ pivot.place) ^ pivot.bytes[i]
    }
}

spec fn are_slopes(slopes: [Point], points: [Point], pivot: Point) -> Bool {
  slopes.size == points.size and every i, point in points { is_slope(slopes[i], point, pivot) }
}

// The slope from a polynomial's point at this place to each of its others.
spec fn quotient(terms: [Term], place: u8) -> [Term] {
  decreases terms.size
  claim result.size == max(terms.size - 1, 0)

  if terms.size <= 1 { return [] }
  [Term { center: terms[0].center, constant: value_at(terms[1..], place) }]
    + quotient(terms[1..], place)
}

proof fn division_is_exact(terms: [Term], pivot: u8, place: u8) {
  decreases terms.size
  claim value_at(terms, place)
    == product_of(value_at(quotient(terms, pivot), place), place ^ pivot) ^ value_at(terms, pivot)

  byte_field.zero_and_one(place ^ pivot)
  if terms.size > 0 {
    (center, rest) = (terms[0].center, terms[1..])
    byte_field.zero_and_one(place ^ center)
    byte_field.zero_and_one(pivot ^ center)
    if rest.size > 0 {
      division_is_exact(rest, pivot, place)
      (height, slope) = (value_at(rest, pivot), value_at(quotient(rest, pivot), place))
      division_step(terms[0].constant, height, slope, center, pivot, place)
    }
  }
}

proof fn division_step(constant: u8, height: u8, slope: u8, center: u8, pivot: u8, place: u8) {
  claim constant ^ product_of(product_of(slope, place ^ pivot) ^ height, place ^ center)
    == product_of(height ^ product_of(slope, place ^ center), place ^ pivot)
      ^ (constant ^ product_of(height, pivot ^ center))

  byte_field.distributes_over_the_first(product_of(slope, place ^ pivot), height, place ^ center)
  byte_field.distributes_over_the_first(height, product_of(slope, place ^ center), place ^ pivot)
  byte_field.factors_swap(slope, place ^ pivot, place ^ center)
  prove place ^ center == (place ^ pivot) ^ (pivot ^ center)
  byte_field.distributes_over_the_second(height, place ^ pivot, pivot ^ center)
}

// A point is on a polynomial through the pivot just if its slope is on the quotient.
proof fn slope_is_on_the_quotient(
  terms: [Term],
  column: Int,
  slope: Point,
  point: Point,
  pivot: Point,
) {
  require is_slope(slope, point, pivot), is_on(pivot, column, terms)
  claim if is_on(slope, column, quotient(terms, pivot.place)) { is_on(point, column, terms) }
  claim if is_on(point, column, terms) and point.place != pivot.place {
    is_on(slope, column, quotient(terms, pivot.place))
  }

  division_is_exact(terms, pivot.place, point.place)
  if point.place != pivot.place {
    byte_field.a_factor_keeps_bytes_apart(
      slope.bytes[column],
      value_at(quotient(terms, pivot.place), point.place),
      point.place ^ pivot.place,
    )
  }
}

proof fn follows_from_slopes(
  known: [Point],
  slopes: [Point],
  found_slopes: [Point],
  found: [Point],
  column: Int,
  curve: Polynomial,
) {
  require known.size > 0

  spec pivot = known[known.size - 1]

  require are_slopes(slopes, known[..known.size - 1], pivot), are_slopes(found_slopes, found, pivot)
  require every slope in slopes { slope.place != pivot.place }
  require follows(found_slopes, slopes, column), curve.goes_through(known, column, known.size)

  claim curve.goes_through(found, column, known.size)

  lower = Polynomial { terms: quotient(curve.terms, pivot.place) }
  prove every i, slope in slopes { is_on(slope, column, lower.terms) } by {
    slope_is_on_the_quotient(curve.terms, column, slope, known[i], pivot)
  }

  // The quotient goes through the known slopes, and so through those that were found from them.
  prove lower.goes_through(found_slopes, column, slopes.size)
  prove every i, point in found { is_on(point, column, curve.terms) } by {
    slope_is_on_the_quotient(curve.terms, column, found_slopes[i], point, pivot)
  }
}

proof fn fits_from_slopes(known: [Point], slopes: [Point], column: Int, lower: Polynomial) {
  require known.size > 0

  spec pivot = known[known.size - 1]

  require are_slopes(slopes, known[..known.size - 1], pivot), 0 <= column < pivot.bytes.size
  require lower.goes_through(slopes, column, slopes.size)

  claim fits(known, column, known.size)

  curve = Polynomial {
    terms: [Term { center: pivot.place, constant: pivot.bytes[column] }] + lower.terms,
  }

  prove is_on(pivot, column, curve.terms)
}

proof fn newtons_step(
  known: [Point],
  slopes: [Point],
  found_slopes: [Point],
  found: [Point],
  column: Int,
) {
  require known.size > 0

  spec pivot = known[known.size - 1]

  require are_slopes(slopes, known[..known.size - 1], pivot), are_slopes(found_slopes, found, pivot)
  require every slope in slopes { slope.place != pivot.place }
  require 0 <= column < pivot.bytes.size
  require fits(slopes, column, slopes.size), follows(found_slopes, slopes, column)

  claim fits(known, column, known.size) and follows(found, known, column)

  prove every lower: Polynomial {
    if lower.goes_through(slopes, column, slopes.size) { fits(known, column, known.size) }
  } by {
    fits_from_slopes(known, slopes, column, lower)
  }

  prove every curve: Polynomial {
    if curve.goes_through(known, column, known.size) {
      curve.goes_through(found, column, known.size)
    }
  } by {
    follows_from_slopes(known, slopes, found_slopes, found, column, curve)
  }
}
