import lamps { Point, Room, single_lamp_region }
import random
import ../test/shapes { at }
import ./outlines { each_tiny_outline, pinwheel, points, random_outline, random_star }
import ./plain { Place }

fn region_text(outline: [Point]) -> Text {
  region = single_lamp_region(Room(outline)) else return "none"
  region.corners().map(corner => "{corner}").join(" ")
}

test "a convex room can be lit from anywhere" {
  expect region_text(points([(0, 3), (5, 3), (5, 0), (2, 0), (0, 0)]))
    == "(0, 0) (5, 0) (5, 3) (0, 3)"
}

test "an L can be lit from where its arms overlap" {
  outline = points([(0, 0), (6, 0), (6, 2), (2, 2), (2, 6), (0, 6)])
  expect region_text(outline) == "(0, 0) (2, 0) (2, 2) (0, 2)"
}

test "the region may be just a segment" {
  outline = points([(0, 0), (4, 0), (4, 2), (6, 2), (6, 4), (2, 4), (2, 2), (0, 2)])
  expect region_text(outline) == "(2, 2) (4, 2)"
  expect region_text(outline.map(corner => at(corner.y, corner.x))) == "(2, 2) (2, 4)"

  region = single_lamp_region(Room(outline)) else panic("it has a region")
  expect region.has(at(3, 2)) and not region.has(at(3, 3)) and not region.has(at(5, 2))
}

test "the region may be just a point, between whole coordinates" {
  expect region_text(pinwheel()) == "(1/2, 1/2)"
}

test "a U has no region" {
  outline = points([(0, 0), (6, 0), (6, 6), (4, 6), (4, 2), (2, 2), (2, 6), (0, 6)])
  expect region_text(outline) == "none"
  expect region_text(outline.map(corner => at(corner.y, corner.x))) == "none"
}

fn expect_right_region(outline: [Point]) {
  expected = plain.region_corners(outline)
  region = single_lamp_region(Room(outline))
  corners = region.map(found => found.corners().map(corner => plain.place_of(corner))) else []
  expect (region is none) == (expected.size == 0)
  expect corners.size == expected.size and Set.of(corners) == expected
  expect corners.all(corner => plain.sees_all(outline, corner, outline))

  for i in 2..corners.size {
    scale = i128(corners[0].scale)
    offsets = corners[i - 1..i + 1].map(corner => {
      (
        corner.x * scale - corners[0].x * corner.scale,
        corner.y * scale - corners[0].y * corner.scale,
      )
    })

    expect offsets[0].0 * offsets[1].1 > offsets[0].1 * offsets[1].0  // They run counterclockwise.
  }

  // This goes by lines of sight, and not by the walls' sides.
  for point in outline + List.filled_by(25, cell => at(cell % 5 - 2, cell / 5 - 2)) {
    lights_all = plain.sees_all(outline, Place { x: point.x, y: point.y, scale: 1 }, outline)
    expect (region is some(found) and found.has(point)) == lights_all
  }
}

test "every tiny room has the right region" {
  each_tiny_outline([at(each(0..3), each(0..3))], outline => {
    if plain.is_simple(outline) { expect_right_region(outline) }
  })
}

test "a random room has the right region" (seed: Int) {
  var rng = random.new(seed)
  expect_right_region(random_outline(edit rng))
  for _ in 0..10 { expect_right_region(random_star(edit rng)) }
}
