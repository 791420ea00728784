import random
import ./geometry { Point }
import ./mesh { Mesh }
import ./room { Room }
import ./sight { view_from }
import ./test/floors { Floor }
import ./test/shapes { at }
import ./tests/outlines { each_tiny_outline, random_outline }
import ./tests/plain { Place }

fn Part.outline(self, mesh: Mesh) -> List<Point> { @corners.map(corner => mesh.corners[corner]) }

// Lets each lamp in turn cut what it can out of the parts that are left. With a lamp at every
// corner, that uses up the room.
fn cut_up(mesh: Mesh, lamps: [Int]) -> List<Part> {
  var pieces = List<Part>(), dark: List<Part> = [Part.whole_room(mesh.corners.size)]
  for lamp in lamps {
    view = view_from(mesh, lamp)
    spot = Place { x: mesh.corners[lamp].x, y: mesh.corners[lamp].y, scale: 1 }
    for part in replace(edit dark, []) {
      if not part.is_open_to(view) or part.count_lit_triangles(view) == 0 {
        dark.push(part)
        continue
      }

      (lit, left) = part.split(view)
      expect lit.corners.size - 2 == part.count_lit_triangles(view)
      expect plain.sees_all(mesh.corners, spot, lit.outline(mesh))
      expect join(left + [lit]) == [part]
      pieces.push(lit)
      dark.extend(left)
    }
  }

  expect dark.is_empty()
  pieces
}

fn expect_clean_cuts(outline: [Point], edit rng: random.Rng) {
  room = Room(outline)
  mesh = Mesh(room)
  whole = Part.whole_room(mesh.corners.size)
  var lamps = copy whole.corners
  rng.shuffle(edit lamps)
  pieces = cut_up(mesh, lamps)
  for piece in pieces {
    expect plain.is_simple(piece.outline(mesh)) and plain.outline_area(piece.outline(mesh)) > 0
  }

  // The pieces' triangles cover the room, and none crosses a doorway.
  tiled = Mesh.of_parts(room, pieces)
  expect plain.cover_exactly(Floor { outline }, tiled.triangles)
  expect tiled.cells.all(
    cell => pieces.any(piece => cell.corners.all(corner => piece.corners.has(corner)))
  )

  // Each doorway is a side of two pieces, and a wall is none.
  doorways = pieces.flat_map(piece => piece.doorways(mesh.corners.size))
  expect doorways.size == 2 * (pieces.size - 1)
  expect doorways.all(doorway => doorways.has(doorway.backward()))

  // Without one piece, the others join up into a part beyond each of its doorways.
  for missing in pieces {
    beyond = join(pieces.filter(piece => piece != missing))
    expect beyond.size == missing.doorways(mesh.corners.size).size
    expect join(beyond + [missing]) == [whole]
  }
}

test "lamps cut every tiny room into simple parts that they see" {
  var rng = random.new(1)
  each_tiny_outline([at(each(0..3), each(0..3))], outline => {
    if plain.is_simple(outline) { expect_clean_cuts(outline, edit rng) }
  })
}

test "lamps cut a random room into simple parts that they see" (seed: Int) {
  var rng = random.new(seed)
  expect_clean_cuts(random_outline(edit rng), edit rng)
}
