import random
import ./geometry { Triangle }
import ./test/facings { random_facing }
import ./test/floors { Floor, WaistedHall, car_park }
import ./tests/outlines { random_floor }
import ./tests/plain

fn Tiling.draw(self, corners: [Int; 3]) -> Triangle {
  Triangle { a: @corners[corners[0]], b: @corners[corners[1]], c: @corners[corners[2]] }
}

// The sides that the line between two corners crosses. Each is listed for both of its cells.
fn Tiling.sides_across(self, from: Int, to: Int) -> List<Int> {
  List.filled_by(3 * @owners.size, side => side).filter(side => {
    (start, end) = (@start(side), @end(side))
    [(from, to, start, end), (start, end, from, to)].all(((a, b, c, d)) => {
      [@turn(a, b, c), @turn(a, b, d)] is [:left, :right] | [:right, :left]
    })
  })
}

fn expect_right_patches(floor: Floor, edit rng: random.Rng) {
  var tiling = Tiling(floor.room())
  cells = tiling.cell_numbers()
  _ = tiling.shorten(cells, [0, 100_000][rng.below(2)])
  for edit owner in tiling.owners {
    if rng.chance(0.1) { owner = 0 }
  }

  for _ in 0..4 {
    lamp = rng.below(tiling.corners.size)
    patches = find_patches(tiling, lamp).patches
    expect patches.filter(patch => patch.is_its_cell()).map(patch => patch.cell).sorted()
      == cells.filter(
        cell => plain.lights(floor, tiling.corners[lamp], tiling.draw(tiling.cell(cell)))
      )

    for patch in patches {
      expect plain.lights(floor, tiling.corners[lamp], tiling.draw(patch.corners))
      [right, far, left] = patch.corners
      crossed = tiling.sides_across(right, far) + tiling.sides_across(far, left)
      expect crossed.size == 2 * patch.crossings
      expect tiling.sides_across(left, right).size == 2 * patch.base.crossings
      expect patch.is_dark
        == (tiling.is_dark(patch.cell) and crossed.all(side => tiling.is_dark(cell_of(side))))
    }
  }
}

test "a lamp's patches are right in a random room" (seed: Int) {
  var rng = random.new(seed)
  expect_right_patches(random_floor(edit rng), edit rng)
}

test "a lamp's patches are right where many beams travel together" (seed: Int) {
  var rng = random.new(seed)
  hall = WaistedHall { pillar_count: rng.between(1, 12), pillar_percent: rng.between(5, 60) }
  floor = if rng.below(2) == 0 { hall.drawn(rng.between(1, 6)) } else { car_park(4, 4) }
  expect_right_patches(floor.facing(random_facing(edit rng)), edit rng)
}
