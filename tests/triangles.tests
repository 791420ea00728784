import lamps { Point, Room, Triangle, triangulate }
import random
import ../test/floors { Floor }
import ../test/shapes { at }
import ./outlines { each_tiny_outline, points, random_outline }
import ./plain

fn expect_exact_cover(outline: [Point]) {
  triangles = triangulate(Room(outline))
  expect plain.cover_exactly(Floor { outline }, triangles)
  expect triangles.size == outline.size - 2
  expect triangles.all(one => outline.has(one.a) and outline.has(one.b) and outline.has(one.c))
}

test "a corner in the middle of a straight wall makes no flat triangle" {
  expect_exact_cover(points([(0, 0), (1, 0), (2, 0), (3, 0), (0, 3), (0, 2), (0, 1)]))
}

test "every tiny room is covered exactly" {
  each_tiny_outline([at(each(0..3), each(0..3))], outline => {
    if plain.is_simple(outline) { expect_exact_cover(outline) }
  })
}

test "a random room is covered exactly" (seed: Int) {
  var rng = random.new(seed)
  expect_exact_cover(random_outline(edit rng))
}

test "the plain check notices a gap, an overlap and a triangle outside" {
  dart = Floor { outline: points([(0, 0), (4, 0), (1, 1), (0, 4)]) }
  lower = Triangle { a: at(0, 0), b: at(4, 0), c: at(1, 1) }
  upper = Triangle { a: at(0, 0), b: at(1, 1), c: at(0, 4) }
  outside = Triangle { a: at(1, 1), b: at(4, 0), c: at(2, 2) }
  expect plain.cover_exactly(dart, [lower, upper])
  expect not plain.cover_exactly(dart, each([lower][..], [lower, lower][..], [lower, outside][..]))
}
