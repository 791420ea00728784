import random
import ./geometry { Point }
import ./room { Room }
import ./tests/outlines { at, each_tiny_outline, random_outline }
import ./tests/plain { Place }

fn expect_right_sight(outline: [Point]) {
  mesh = Mesh(Room(outline))
  for lamp, point in mesh.corners {
    spot = Place { x: point.x, y: point.y, scale: 1 }
    is_seen = mesh.corners.map(corner => plain.sees_all(outline, spot, [corner]))
    expected = List
      .filled_by(mesh.cells.size, cell => cell)
      .filter(cell => mesh.cells[cell].corners.all(corner => is_seen[corner]))
    expect cells_seen_from(mesh, lamp).sorted() == expected
  }
}

test "each corner of every tiny room sees the right triangles" {
  each_tiny_outline([at(each(0..3), each(0..3))], outline => {
    if plain.is_simple(outline) { expect_right_sight(outline) }
  })
}

test "each corner of a random room sees the right triangles" (seed: Int) {
  var rng = random.new(seed)
  expect_right_sight(random_outline(edit rng))
}
