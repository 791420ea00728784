import random
import ./tests/outlines { random_floor, random_outline }
import ./tests/pillars { expect_good_lamps }

// What these random rooms got when the coloring was the only method.
const counts_by_coloring: List<Int> = [
  1, 2, 4, 1, 4, 2, 4, 6, 9, 7, 4, 5, 1, 2, 4, 10, 2, 7, 4, 2, 2, 5, 6, 2, 4, 1, 9, 9, 1, 4, 4, 1,
  7, 8, 1, 8, 6, 9, 1, 1, 1, 3, 4, 1, 1, 7, 7, 1, 5, 1, 3, 3, 2, 4, 4, 4, 3, 1, 4, 1, 1, 9, 7, 1, 4,
  1, 6, 4, 5, 2, 2, 4, 2, 2, 6, 4, 7, 7, 1, 3, 2, 1, 3, 9, 1, 6, 4, 5, 1, 3, 2, 5, 5, 6, 4, 4, 3, 3,
  3, 1, 7, 1, 4, 6, 2, 1, 5, 5, 4, 2, 2, 3, 5, 3, 10, 1, 2, 11, 2, 6,
]

// The claim that no room gets more lamps than the coloring takes can't tell if that gets worse.
test "the coloring takes as many lamps as it always has, and no room gets more" {
  var rng = random.new(11)
  for recorded in counts_by_coloring {
    room = Room(random_outline(edit rng))
    expect place_lamps(room).size <= recorded
    if recorded > 1 {
      expect choose_by_coloring(Mesh(room)).corners.size == recorded
    }
  }
}

// The search seldom leaves the coloring anything to do, so these tilings stand in for a poor one.
test "the coloring makes up for a search that leaves cells dark, or takes too many lamps" (
  seed: Int,
) {
  var rng = random.new(seed)
  floor = random_floor(edit rng)
  room = floor.room()
  var tiling = Tiling(room)
  lit_share = [0.0, 0.05, 1.0][rng.below(3)]
  for cell, corners in tiling.cells() {
    if rng.chance(lit_share) { tiling.owners[cell] = corners[rng.below(3)] }
  }

  expect_good_lamps(floor, lamps_among_pillars(room, tiling))
}
