import random
import ./geometry { Point }
import ./room { Room }
import ./tests/outlines { at, each_tiny_outline, random_outline }
import ./tests/plain { Place }

fn expect_right_sight(outline: [Point]) {
  mesh = Mesh(Room(outline))
  for lamp, point in mesh.corners {
    spot = Place { x: point.x, y: point.y, scale: 1 }
    is_seen = mesh.corners.map(corner => plain.sees_all(outline, spot, [corner]))
    expected = List
      .filled_by(mesh.cells.size, cell => cell)
      .filter(cell => mesh.cells[cell].corners.all(corner => is_seen[corner]))
    expect cells_seen_from(mesh, lamp).sorted() == expected

    // A view has no hidden corner, and lacks none unless another is in line with it.
    (view, _) = view_from(mesh, lamp)
    for number, corner in mesh.corners {
      in_line = mesh.corners.count(other => plain.area(point, corner, other) == 0)
      if view.corners.has(number) {
        expect is_seen[number]
      } else {
        expect not is_seen[number] or in_line > 3
      }
    }
  }
}

test "each corner of every tiny room sees the right triangles and corners" {
  each_tiny_outline([at(each(0..3), each(0..3))], outline => {
    if plain.is_simple(outline) { expect_right_sight(outline) }
  })
}

test "each corner of a random room sees the right triangles and corners" (seed: Int) {
  var rng = random.new(seed)
  expect_right_sight(random_outline(edit rng))
}
