import ./test/shapes { at }

fn beats(lamp: Point, other: Point, triangle: Triangle) -> Bool {
  Bid(lamp, triangle).beats(Bid(other, triangle))
}

test "distances are exact from one end of Int's range to the other" {
  low = Int.min_value()
  high = Int.max_value()
  triangle = Triangle { a: at(low, low), b: at(low + 1, low), c: at(low, low + 1) }
  expect beats(at(high, high - 1), at(high, high), triangle)

  // These two tie, and the next two have squares that differ by just 2.
  expect beats(at(high - 1, high), at(high, high - 1), triangle)
  expect beats(at(high - 1, high - 1), at(high - 2, high), triangle)
  expect not beats(at(high - 2, high), at(high - 1, high - 1), triangle)
}

test "of two lamps, just one wins" (lamp: Point, other: Point, triangle: Triangle) {
  expect not beats(lamp, lamp, triangle)
  expect lamp == other or beats(lamp, other, triangle) != beats(other, lamp, triangle)
}
