fn over(numerator: Int, denominator: Int) -> Fraction {
  Fraction(Integer.from_int(numerator), Integer.from_int(denominator))
}

test "a fraction is kept in lowest terms" {
  expect "{over(-6, 4)} {over(0, 7)} {over(12, 4)}" == "-3/2 0 3"
  expect over(2, 6) == over(5, 15)
  expect over(-6, 4).to_float() == -1.5
}

test "a position is a point only if both coordinates are whole" (point: Point) {
  expect Position.of(point).to_point() == point
  expect Position { x: over(point.x, 1), y: over(1, 2) }.to_point() is none
  expect Position { x: over(1, 2), y: over(point.y, 1) }.to_point() is none
}

test "a fraction whose parts are too long for an Int or a float still gives the nearest float" {
  long = Integer.from_int(10).pow(each(30, 400))
  expect Fraction(long.mul_int(-3).add_int(1), long.mul_int(2)).to_float() == -1.5
}
