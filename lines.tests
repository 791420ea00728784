import ./geometry { turn }

fn line(from: (Int, Int), to: (Int, Int)) -> Line {
  Line.along(Wall { from: Point { x: from.0, y: from.1 }, to: Point { x: to.0, y: to.1 } })
}

test "two lines meet at an exact place, which is on both" {
  rising = line((0, 0), (3, 1))
  falling = line((1, 0), (0, 1))
  spot = rising.meet(falling)
  expect "{spot.position()}" == "(3/4, 1/4)"
  expect rising.side(spot) == 0 and falling.side(spot) == 0
  expect spot.is_left_of(Spot.of(Point { x: 1, y: 0 })) and not spot.is_left_of(spot)
}

test "a line's inner side is on its wall's left" (from: Point, to: Point, point: Point) {
  expected = match turn(from, to, point) {
    :left => 1
    :straight => 0
    :right => -1
  }

  expect Line.along(Wall { from, to }).side(Spot.of(point)) == expected
}
