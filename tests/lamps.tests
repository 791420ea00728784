import lamps { Lamp, Point, Room, Triangle, place, triangulate }
import random
import ../test/floors { Floor }
import ../test/shapes { at, comb }
import ./nearest { expect_nearest_lamps }
import ./outlines { each_tiny_outline, pinwheel, points, random_outline, random_star }
import ./plain

fn lights(outline: [Point], lamp: Lamp, triangle: Triangle) -> Bool {
  plain.sees_all(outline, plain.place_of(lamp.position), [triangle.a, triangle.b, triangle.c])
}

pub fn expect_good_lamps(outline: [Point]) {
  placed = place(Room(outline))
  expect placed.all(lamp => lamp.triangles.all(triangle => lights(outline, lamp, triangle)))
  expect plain.cover_exactly(Floor { outline }, placed.flat_map(lamp => lamp.triangles))
  expect Set.of(placed.flat_map(lamp => lamp.triangles)) == Set.of(triangulate(Room(outline)))
  expect place(Room(outline)) == placed
  expect 3 * placed.size <= outline.size
  expect (placed.size == 1) == (plain.region_corners(outline).size > 0)

  if placed.size == 1 {
    expect plain.place_of(placed[0].position) == plain.single_lamp(outline)
  }

  // Only a single lamp may stand away from the corners, and only if no corner would do.
  if not placed.all(lamp => lamp.position.to_point() is some(point) and outline.has(point)) {
    expect placed.size == 1
    expect not outline.any(
      corner => plain.sees_all(outline, plain.Place { x: corner.x, y: corner.y, scale: 1 }, outline)
    )
  }

  if placed.size > 1 { expect_nearest_lamps(Floor { outline }, placed) }

  // No lamp could be removed.
  for lamp in placed {
    others = placed.filter(other => other != lamp)
    expect lamp.triangles.any(triangle => not others.any(other => lights(outline, other, triangle)))
  }
}

fn positions(outline: [Point]) -> Text {
  place(Room(outline)).map(lamp => "{lamp.position}").join(" ")
}

test "a single lamp stands at a corner if one will do" {
  expect positions(points([(6, 0), (6, 2), (2, 2), (2, 6), (0, 6), (0, 0)])) == "(2, 2)"
}

test "of several corners that will do, the first gets the lamp" {
  expect positions(points([(6, 2), (2, 2), (2, 6), (0, 6), (0, 0), (6, 0)])) == "(2, 2)"
  expect positions(points([(0, 6), (0, 0), (6, 0), (6, 2), (2, 2), (2, 6)])) == "(0, 0)"

  // This one runs clockwise, so the room's corners are in the opposite order.
  expect positions(points([(0, 0), (0, 4), (4, 4), (4, 0)])) == "(4, 0)"
}

test "a cross with flared arms gets a single lamp in its middle, since no corner will do" {
  half = points([(9, -3), (9, 3), (2, 2), (3, 9), (-3, 9), (-2, 2)])
  cross = half + plain.scaled(half, -1)
  expect positions(cross) == "(0, 0)"
  expect_good_lamps(cross)
}

test "a middle that's between whole coordinates is rounded, if that still lights the room" {
  // The cross is symmetric about (3/2, 1/2).
  half = points([(21, -6), (21, 7), (6, 5), (8, 20), (-5, 20), (-3, 5)])
  cross = half + half.map(corner => at(3 - corner.x, 1 - corner.y))
  expect positions(cross) == "(2, 0)"
  expect_good_lamps(cross)

  // A tie goes to the even number, in each direction.
  expect positions(cross.map(corner => at(corner.x + 1, corner.y + 1))) == "(2, 2)"
  expect positions(cross.map(corner => at(corner.x - 4, corner.y - 3))) == "(-2, -2)"
}

test "a single lamp stands between whole coordinates if it has to" {
  expect positions(pinwheel()) == "(1/2, 1/2)"
  expect_good_lamps(pinwheel())

  x = place(Room(pinwheel()))[0].position.x
  expect x.to_int() is none and x.to_float() == 0.5
}

test "a room whose region is a segment gets its lamp at one end" {
  outline = points([(0, 0), (4, 0), (4, 2), (6, 2), (6, 4), (2, 4), (2, 2), (0, 2)])
  expect positions(outline) == "(4, 2)"
  lamp = place(Room(outline))[0]
  expect lamp.triangles.size == 6 and lamp.position.x.to_int() == 4
}

test "a comb gets a lamp for each tooth, which is a third of its corners" {
  teeth = each(1..9)
  expect comb(teeth).size == 3 * teeth
  expect place(Room(comb(teeth))).size == teeth
  expect_good_lamps(comb(teeth))
}

test "a U gets two lamps" {
  outline = points([(0, 0), (6, 0), (6, 6), (4, 6), (4, 2), (2, 2), (2, 6), (0, 6)])
  expect place(Room(outline)).size == 2
  expect_good_lamps(outline)
}

test "an L gets one lamp, with all four triangles" {
  outline = points([(0, 0), (6, 0), (6, 2), (2, 2), (2, 6), (0, 6)])
  expect positions(outline) == "(0, 0)"
  expect place(Room(outline))[0].triangles.size == 4
}

test "a U with 80 corners keeps only a few lamps" {
  var outline = List<Point>()
  for wall in plain.walls(points([
    (0, 0),
    (6, 0),
    (6, 6),
    (4, 6),
    (4, 2),
    (2, 2),
    (2, 6),
    (0, 6),
  ])) {
    for step in 0..10 {
      outline.push(
        at(
          (10 - step) * wall.from.x + step * wall.to.x,
          (10 - step) * wall.from.y + step * wall.to.y,
        )
      )
    }
  }

  expect place(Room(outline)).size <= 4
  expect_good_lamps(outline)
}

test "every tiny room is lit" {
  each_tiny_outline([at(each(0..3), each(0..3))], outline => {
    if plain.is_simple(outline) { expect_good_lamps(outline) }
  })
}

test "a random room is lit" (seed: Int) { expect_random_rooms_lit(seed) }

// Its denominators once overflowed the plain geometry.
test "a lamp in a thin region is checked exactly" { expect_random_rooms_lit(-2266039694213658112) }

fn expect_random_rooms_lit(seed: Int) {
  var rng = random.new(seed)
  for _ in 0..3 {
    expect_good_lamps(random_outline(edit rng))
    expect_good_lamps(random_star(edit rng))
  }
}
