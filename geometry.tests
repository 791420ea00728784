import ./test/shapes { at }

test turn {
  at(0, 0), at(2, 0), at(1, 1)  => :left
  at(0, 0), at(2, 0), at(1, -1) => :right
  at(0, 0), at(2, 0), at(5, 0)  => :straight
  at(0, 0), at(2, 0), at(-5, 0) => :straight
}

test "a turn is exact from one end of Int's range to the other" {
  low = Int.min_value()
  high = Int.max_value()
  expect turn(at(low, low), at(high, high), at(0, 0)) == :straight
  expect turn(at(low, low), at(high, high), at(0, 1)) == :left
  expect turn(at(low, low), at(high, high - 1), at(high - 1, high - 2)) == :right
}

test "swapping two points reverses a turn" (a: Point, b: Point, c: Point) {
  expect (turn(a, b, c) == :left) == (turn(b, a, c) == :right)
  expect turn(a, b, c) == turn(b, c, a)
}
