import random
import ./ears { list_triangles }
import ./geometry { Point }
import ./room { Room }
import ./test/floors { Floor }
import ./test/shapes { at, box }
import ./tests/outlines { each_tiny_outline, random_floor, random_outline }
import ./tests/plain { Place }

fn expect_right_sight(outline: [Point]) {
  mesh = Mesh(Room(outline))
  for lamp, point in mesh.corners {
    spot = Place { x: point.x, y: point.y, scale: 1 }
    is_seen = mesh.corners.map(corner => plain.sees_all(outline, spot, [corner]))
    expected = List
      .filled_by(mesh.cells.size, cell => cell)
      .filter(cell => mesh.cells[cell].corners.all(corner => is_seen[corner]))
    expect cells_seen_from(mesh, lamp).sorted() == expected

    // A view has no hidden corner, and lacks none unless another is in line with it.
    view = view_from(mesh, lamp)
    for number, corner in mesh.corners {
      in_line = mesh.corners.count(other => plain.area(point, corner, other) == 0)
      if view.corners.has(number) {
        expect is_seen[number]
      } else {
        expect not is_seen[number] or in_line > 3
      }
    }
  }
}

test "each corner of every tiny room sees the right triangles and corners" {
  each_tiny_outline([at(each(0..3), each(0..3))], outline => {
    if plain.is_simple(outline) { expect_right_sight(outline) }
  })
}

test "each corner of a random room sees the right triangles and corners" (seed: Int) {
  var rng = random.new(seed)
  expect_right_sight(random_outline(edit rng))
}

test "each corner of a room with pillars sees the right triangles" (seed: Int) {
  var rng = random.new(seed)
  floor = random_floor(edit rng)
  room = floor.room()
  mesh = Mesh.of_cells(room, list_triangles(room))
  expect plain.cover_exactly(floor, mesh.triangles)
  for _ in 0..8 {
    lamp = rng.below(mesh.corners.size)
    expected = List
      .filled_by(mesh.cells.size, cell => cell)
      .filter(cell => plain.lights(floor, mesh.corners[lamp], mesh.triangles[cell]))
    expect cells_seen_from(mesh, lamp).sorted() == expected
    for cell in 0..mesh.cells.size {
      expect is_seen_from(mesh, lamp, cell) == expected.has(cell)
      expect walk_to_lamp(mesh, cell, lamp).is_clear == expected.has(cell)
    }
  }
}

test "a pillar's shadow hides a triangle, even if its three corners are lit" {
  floor = Floor { outline: box(0, 0, 100, 100), pillars: [box(60, 28, 2, 2)] }
  shaded = Triangle { a: at(100, 0), b: at(100, 100), c: at(62, 28) }
  expect [shaded.a, shaded.b, shaded.c].all(corner => plain.sees(floor, at(0, 0), corner))
  expect not plain.lights(floor, at(0, 0), shaded)

  // The pillar's corners are numbers 4 to 7, from (60, 30) clockwise.
  room = floor.room()
  mesh = Mesh.of_cells(room, [
    [1, 2, 6],
    [6, 2, 5],
    [5, 2, 3],
    [5, 3, 4],
    [4, 3, 0],
    [4, 0, 7],
    [7, 0, 6],
    [0, 1, 6],
  ])
  expect mesh.triangles[0] == shaded
  expect cells_seen_from(mesh, 0).sorted() == [4, 5, 6, 7]
  expect not is_seen_from(mesh, 0, 0) and not walk_to_lamp(mesh, 0, 0).is_clear
}
