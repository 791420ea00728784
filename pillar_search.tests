import ./mesh { Mesh }
import ./tests/outlines { random_floor }
import ./tests/plain

test "replacing any crowd leaves every cell with a lamp that sees it, and takes no more" (
  seed: Int,
) {
  var rng = random.new(seed)
  floor = random_floor(edit rng)
  room = floor.room()
  var draft = Draft { tiling: Tiling(room) }
  for cell, corners in draft.tiling.cells() {
    lamp = corners[rng.below(3)]
    draft.tiling.owners[cell] = lamp
    draft.lamps.push_unique(lamp)
  }

  crowd = BitSet.of(draft.lamps.filter(_ => rng.chance(0.7)).map(lamp => Size(lamp)))
  views = List<BitSet?>.filled(draft.tiling.corners.size, none)
  var search = Search { views, budget: Budget(Int.max_value()), rng }
  replaced = search.replace_crowd(copy draft, crowd) else return
  expect replaced.lamps.size <= draft.lamps.size
  mesh = Mesh.of_cells(room, replaced.tiling.cells())
  for cell, owner in replaced.tiling.owners {
    expect owner is some(lamp)
      and replaced.lamps.has(lamp)
      and plain.lights(floor, mesh.corners[lamp], mesh.triangles[cell])
  }
}
