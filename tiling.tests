import random
import ./mesh { Mesh }
import ./test/shapes { box }
import ./tests/outlines { random_floor }
import ./tests/plain

// A mesh checks that the cells cover the floor, and finds their neighbors by itself.
fn expect_sound(room: Room, tiling: Tiling) {
  mesh = Mesh.of_cells(room, tiling.cells())
  for side in 0..3 * mesh.cells.size {
    expect tiling.twin(side).map(twin => cell_of(twin)) == mesh.cells[side / 3].neighbors[side % 3]
    if tiling.twin(side) is some(twin) { expect tiling.twin(twin) == side }
  }

  for corner, fan in mesh.fans {
    expect tiling.sides_from(corner).map(side => cell_of(side)).sorted() == fan
  }
}

fn Tiling.shorten_all(edit self) { _ = @shorten(@cell_numbers(), Int.max_value()) }

test "shortening leaves a sound tiling, with no side that could be shorter" (seed: Int) {
  var rng = random.new(seed)
  floor = random_floor(edit rng)
  room = floor.room()
  var tiling = Tiling(room)
  expect_sound(room, tiling)
  tiling.shorten_all()
  expect_sound(room, tiling)
  for side, twin in tiling.twins {
    if twin is some(other) { expect not tiling.has_shorter_swap(side, other) }
  }
}

test "cells with different owners aren't recut" {
  room = Room.with_pillars(box(0, 0, 40, 40), [box(9, 9, 2, 2), box(9, 19, 2, 2), box(19, 9, 2, 2)])
  var tiling = Tiling(room)
  swept = tiling.cells()
  for cell in 0..swept.size { tiling.owners[cell] = cell }
  tiling.shorten_all()
  expect tiling.cells() == swept

  tiling.owners.fill(none)
  tiling.shorten_all()
  expect tiling.cells() != swept
}

test "any clear line between two corners can become a side" (seed: Int) {
  var rng = random.new(seed)
  floor = random_floor(edit rng)
  room = floor.room()
  corners = room.boundary.corners
  var tiling = Tiling(room)
  for _ in 0..60 {
    (from, to) = (rng.below(corners.size), rng.below(corners.size))
    line = geometry.Wall { from: corners[from], to: corners[to] }
    if corners.count(corner => plain.is_on(line, corner)) != 2
        or not plain.sees(floor, line.from, line.to) {
      continue
    }

    earlier = tiling.cells()
    recut = tiling.add_side(from, to)
    expect_sound(room, tiling)
    expect tiling.cells().any(cell => cell.has(from) and cell.has(to))
    for number, cell in earlier { expect recut.has(number) or tiling.cell(number) == cell }
  }
}
