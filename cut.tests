import random
import ./geometry { Triangle }
import ./mesh { Mesh }
import ./room { Room }
import ./test/facings { random_facing }
import ./test/floors { WaistedHall }
import ./test/shapes { box }
import ./tests/outlines { random_floor }
import ./tests/plain

fn Tiling.triangle(self, cell: Int) -> Triangle {
  [a, b, c] = @cell(cell)
  Triangle { a: @corners[a], b: @corners[b], c: @corners[c] }
}

fn Tiling.dark_count(self) -> Int { @owners.count(owner => owner is none) }

test "lamps in any order cut a room into triangles that they see" (seed: Int) {
  var rng = random.new(seed)
  floor = random_floor(edit rng)
  room = floor.room()
  var tiling = Tiling(room), lamps = List.filled_by(room.boundary.corners.size, corner => corner)
  rng.shuffle(edit lamps)
  for lamp in lamps {
    manner = Manner { toll: [0, 3, 16, 1000][rng.below(4)], reach: [0, 2, 1000][rng.below(3)] }
    cut = Cut(tiling, lamp, manner)
    expect (cut.worth > 0) == (cut.patches.size > 0)

    dark = tiling.dark_count()
    _ = tiling.shorten(cut.make(edit tiling), 100)
    expect tiling.dark_count() == dark - cut.patches.size
    expect tiling.sides_from(lamp).all(side => tiling.owners[side / 3] is not none)
  }

  expect plain.cover_exactly(floor, Mesh.of_cells(room, tiling.cells()).triangles)
  for cell, owner in tiling.owners {
    expect owner is some(lamp) and plain.lights(floor, tiling.corners[lamp], tiling.triangle(cell))
  }
}

test "with no toll a lamp gets a triangle for each corner that it sees, but two" {
  room = Room.with_pillars(box(0, 0, 100, 100), [box(60, 28, 2, 2)])
  var tiling = Tiling(room)

  // It sees all the corners but the pillar's farthest.
  _ = Cut(tiling, 0, Manner { toll: 0 }).make(edit tiling)
  expect tiling.owners.count(owner => owner == 0) == 5
}

test "a high toll leaves the cells as they are" (seed: Int) {
  var rng = random.new(seed)
  floor = random_floor(edit rng)
  room = floor.room()
  var tiling = Tiling(room)
  lamp = rng.below(tiling.corners.size)
  expect Cut(tiling, lamp, Manner { toll: 1_000_000 }).make(edit tiling).is_empty()
  for cell, owner in tiling.owners {
    expect (owner == lamp) == plain.lights(floor, tiling.corners[lamp], tiling.triangle(cell))
  }
}

// The search's budget has to pay for thousands of cuts, or it leaves the room to far more lamps.
test "a cut's work is in step with the cells, however many pillars split its light" (seed: Int) {
  var rng = random.new(seed)
  hall = WaistedHall {
    pillar_count: rng.between(1, 100),
    pillar_percent: rng.between(5, 60),
    row_x: rng.between(0, 10_000_000),
  }

  tiling = Tiling(hall.drawn(rng.between(1, 100)).facing(random_facing(edit rng)).room())
  for _ in 0..10 {
    cut = Cut(tiling, rng.below(tiling.corners.size), Manner { toll: 0 })
    expect cut.work <= 4 * tiling.owners.size
  }
}
