// Stretching and shifting a room changes nothing about what sees what. So a room that fills Int's
// range has to get the same answers as a small one, which the other tests check.

import big { Integer }
import lamps { Fraction, Lamp, Point, Position, Room, Triangle, place, single_lamp_region }
import random
import ../test/shapes { at }
import ./outlines { pinwheel, points, random_floor, random_outline, random_star }
import ./pillars { expect_good_lamps }

// Takes `low` to the least Int, and each further step as far as the room's size allows.
data Stretch { low: Int, factor: Int }

fn Stretch.to_fill(outline: [Point]) -> Stretch {
  values = outline.flat_map(corner => [corner.x, corner.y]).sorted()
  Stretch {
    low: values[0],
    factor: Int(i128(u64.max_value()) / max(3, values[values.size - 1] - values[0])),
  }
}

fn Stretch.point(self, point: Point) -> Point {
  [x, y] = [point.x, point.y].map(value => Int(i128(value - @low) * @factor + Int.min_value()))
    else panic("two in, two out")
  at(x, y)
}

fn Stretch.undo(self, point: Point) -> Point {
  [x, y] = [point.x, point.y].map(value => Int((i128(value) - Int.min_value()) / @factor) + @low)
    else panic("two in, two out")
  expect @point(at(x, y)) == point
  at(x, y)
}

fn Stretch.triangle(self, small: Triangle) -> Triangle {
  Triangle { a: @point(small.a), b: @point(small.b), c: @point(small.c) }
}

fn Stretch.takes(self, small: Fraction, large: Fraction) -> Bool {
  numerator = small.numerator.sub(small.denominator.mul_int(@low))
    .mul_int(@factor)
    .add(small.denominator.mul_int(Int.min_value()))
  numerator.mul(large.denominator) == large.numerator.mul(small.denominator)
}

fn expect_same_when_stretched(outline: [Point]) {
  stretch = Stretch.to_fill(outline)
  small = Room(outline)
  large = Room(outline.map(corner => stretch.point(corner)))
  expected = place(small).map(lamp => lamp.triangles.map(triangle => stretch.triangle(triangle)))
  expect place(large).map(lamp => lamp.triangles) == expected

  small_corners = single_lamp_region(small).map(region => region.corners()) else []
  large_corners = single_lamp_region(large).map(region => region.corners()) else []
  expect small_corners.size == large_corners.size
  for i, corner in small_corners {
    expect stretch.takes(corner.x, large_corners[i].x)
      and stretch.takes(corner.y, large_corners[i].y)
  }
}

test "a room that fills Int's range gets the same answers as a small one" (seed: Int) {
  var rng = random.new(seed)
  expect_same_when_stretched(random_outline(edit rng))
  expect_same_when_stretched(random_star(edit rng))
}

// The search among pillars compares rounded lengths, so its answer needn't be the same.
test "a room with pillars that fills Int's range is lit" (seed: Int) {
  var rng = random.new(seed)
  floor = random_floor(edit rng)
  stretch = Stretch.to_fill(floor.outline)
  large = floor.moved(corner => stretch.point(corner)).room()
  expect single_lamp_region(large) is none
  expect_good_lamps(floor, place(large).map(lamp => Lamp {
    position: Position.of(stretch.undo(lamp.position.to_point() else panic("it's at a corner"))),
    triangles: lamp.triangles.map(one => Triangle {
      a: stretch.undo(one.a),
      b: stretch.undo(one.b),
      c: stretch.undo(one.c),
    }),
  }))
}

test "a region of one point is found in a huge room, and lost if one corner moves by 1" {
  stretch = Stretch.to_fill(pinwheel())
  var outline = pinwheel().map(corner => stretch.point(corner))
  expect place(Room(outline)).map(lamp => "{lamp.position}") == ["(-1, -1)"]
  outline[1].y -= 1
  expect single_lamp_region(Room(outline)) is none
  expect place(Room(outline)).size == 2
}

test "any three points are either a room with one lamp, or refused" (a: Point, b: Point, c: Point) {
  room = Room([a, b, c]) catch _ {
    run = Integer.from_int(b.x).sub_int(a.x).mul(Integer.from_int(c.y).sub_int(a.y))
    expect run == Integer.from_int(b.y).sub_int(a.y).mul(Integer.from_int(c.x).sub_int(a.x))
    return
  }

  expect place(room).map(lamp => lamp.position.to_point()) == [room.corners[0]]
}
