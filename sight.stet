// Finds the triangles that a corner sees whole, by following its light from each into the next.

import ./geometry { turn }
import ./mesh { Cell, Mesh }

// Light that enters a cell through the side that starts at `cell.corners[side]`. It fills the angle
// between the rays through the corners `right` and `left`, which is never zero.
data Beam { cell: Int, side: Int, right: Int, left: Int }

// Each is listed once. A line of sight may graze a corner or run along a wall.
pub fn cells_seen_from(mesh: Mesh, lamp: Int) -> List<Int> {
  var seen = copy mesh.fans[lamp], beams = List<Beam>()
  for number in mesh.fans[lamp] {
    cell = mesh.cells[number]
    at = place_in(cell, lamp)
    right = cell.corners[(at + 1) % 3]
    left = cell.corners[(at + 2) % 3]
    shine_out(mesh, cell, (at + 1) % 3, right, left, edit beams)
  }

  while beams.pop() is some(beam) {
    if pass_through(mesh, lamp, beam, edit beams) { seen.push(beam.cell) }
  }

  seen
}

// Splits a beam at the cell's far corner, and returns whether it lit all of the cell.
inline fn pass_through(mesh: Mesh, lamp: Int, beam: Beam, edit beams: List<Beam>) -> Bool {
  cell = mesh.cells[beam.cell]
  right_side = (beam.side + 1) % 3
  left_side = (beam.side + 2) % 3
  far = cell.corners[left_side]
  from_right = turn(mesh.corners[lamp], mesh.corners[beam.right], mesh.corners[far])
  from_left = turn(mesh.corners[lamp], mesh.corners[beam.left], mesh.corners[far])

  // The far corner takes over a ray that it's on, so that comparing numbers is enough below.
  if from_right == :left {
    left = if from_left == :left { beam.left } else { far }
    shine_out(mesh, cell, right_side, beam.right, left, edit beams)
  }

  if from_left == :right {
    right = if from_right == :right { beam.right } else { far }
    shine_out(mesh, cell, left_side, right, beam.left, edit beams)
  }

  fills_entrance = beam.left == cell.corners[beam.side] and beam.right == cell.corners[right_side]
  fills_entrance and from_right != :right and from_left != :left
}

// Sends light out through a side of a cell, unless that's a wall.
inline fn shine_out(
  mesh: Mesh,
  cell: Cell,
  side: Int,
  right: Int,
  left: Int,
  edit beams: List<Beam>,
) {
  beyond = cell.neighbors[side] else return
  entrance = place_in(mesh.cells[beyond], cell.corners[(side + 1) % 3])
  beams.push(Beam { cell: beyond, side: entrance, right, left })
}

inline fn place_in(cell: Cell, corner: Int) -> Int {
  cell.corners.find(corner) else panic("the cell has that corner")
}
