import lamps { Lamp, Point, Room, Triangle, place }
import random
import ./outlines { at, comb, each_tiny_outline, pinwheel, points, random_outline, random_star }
import ./plain

fn lights(outline: [Point], lamp: Lamp, triangle: Triangle) -> Bool {
  plain.sees_all(outline, plain.place_of(lamp.position), [triangle.a, triangle.b, triangle.c])
}

fn expect_good_lamps(outline: [Point]) {
  placed = place(Room(outline))
  expect placed.all(lamp => lamp.triangles.all(triangle => lights(outline, lamp, triangle)))
  expect plain.cover_exactly(outline, placed.flat_map(lamp => lamp.triangles))
  expect 3 * placed.size <= outline.size
  expect (placed.size == 1) == (plain.region_corners(outline).size > 0)

  // Only a single lamp may stand away from the corners, and only if no corner would do.
  if not placed.all(lamp => lamp.position.to_point() is some(point) and outline.has(point)) {
    expect placed.size == 1
    expect not outline.any(
      corner => plain.sees_all(outline, plain.Place { x: corner.x, y: corner.y, scale: 1 }, outline)
    )
  }

  // No lamp could be removed.
  for lamp in placed {
    others = placed.filter(other => other != lamp)
    expect lamp.triangles.any(triangle => not others.any(other => lights(outline, other, triangle)))
  }
}

fn positions(outline: [Point]) -> Text {
  place(Room(outline)).map(lamp => "{lamp.position}").join(" ")
}

test "a single lamp stands at a corner if one will do" {
  expect positions(points([(6, 0), (6, 2), (2, 2), (2, 6), (0, 6), (0, 0)])) == "(2, 2)"
}

test "a cross with flared arms gets a single lamp in its middle, since no corner will do" {
  half = points([(9, -3), (9, 3), (2, 2), (3, 9), (-3, 9), (-2, 2)])
  cross = half + plain.scaled(half, -1)
  expect positions(cross) == "(0, 0)"
  expect_good_lamps(cross)
}

test "a single lamp stands between whole coordinates if it has to" {
  expect positions(pinwheel()) == "(1/2, 1/2)"
  expect_good_lamps(pinwheel())
}

test "a comb gets a lamp for each tooth, which is a third of its corners" {
  teeth = each(1..9)
  expect comb(teeth).size == 3 * teeth
  expect place(Room(comb(teeth))).size == teeth
  expect_good_lamps(comb(teeth))
}

test "a U with 80 corners keeps only a few lamps" {
  var outline = List<Point>()
  for wall in plain.walls(points([
    (0, 0),
    (6, 0),
    (6, 6),
    (4, 6),
    (4, 2),
    (2, 2),
    (2, 6),
    (0, 6),
  ])) {
    for step in 0..10 {
      outline.push(
        at(
          (10 - step) * wall.from.x + step * wall.to.x,
          (10 - step) * wall.from.y + step * wall.to.y,
        )
      )
    }
  }

  expect place(Room(outline)).size <= 4
  expect_good_lamps(outline)
}

test "every tiny room is lit" {
  each_tiny_outline([at(each(0..3), each(0..3))], outline => {
    if plain.is_simple(outline) { expect_good_lamps(outline) }
  })
}

test "a random room is lit" (seed: Int) {
  var rng = random.new(seed)
  for _ in 0..3 {
    expect_good_lamps(random_outline(edit rng))
    expect_good_lamps(random_star(edit rng))
  }
}
