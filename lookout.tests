import random
import ./tests/outlines { random_floor }
import ./tests/plain

test "a lookout's answers are right, before and after it stops walking" (seed: Int) {
  var rng = random.new(seed)
  floor = random_floor(edit rng)
  room = floor.room()
  tiling = Tiling(room)
  mesh = Mesh.of_cells(room, tiling.cells())
  var lookout = Lookout(tiling, mesh)
  for _ in 0..4 {
    lamp = rng.below(mesh.corners.size)
    expected = mesh.triangles.map(triangle => plain.lights(floor, mesh.corners[lamp], triangle))
    for _ in 0..2 {
      for cell, is_seen in expected { expect lookout.sees(lamp, cell) == is_seen }
      expect lookout.known[lamp] is :seen(_)
    }
  }
}
