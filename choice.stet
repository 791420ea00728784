// The lamps that remain after thinning, and which of them gets each cell.

import ./mesh { Mesh }
import ./sight { sees_cell }

pub data Choice {
  corners: List<Int>,       // Where the lamps are.
  lamp_indexes: List<Int>,  // For each cell, the index in `corners` of a lamp that sees all of it.
}

pub spec fn is_fit_index(mesh: Mesh, corners: [Int], index: Int, cell: Int) -> Bool {
  0 <= index < corners.size and sees_cell(mesh, corners[index], cell)
}

// Every cell has a lamp that sees all of it.
pub spec fn is_fit(mesh: Mesh, choice: Choice) -> Bool {
  choice.lamp_indexes.size == mesh.cells.size
    and every cell, index in choice.lamp_indexes { is_fit_index(mesh, choice.corners, index, cell) }
}

// The same, for just the cells that have a lamp yet.
pub spec fn are_fit_so_far(mesh: Mesh, corners: [Int], lamp_indexes: [Int?]) -> Bool {
  every cell, given in lamp_indexes {
    if given is some(index) { is_fit_index(mesh, corners, index, cell) }
  }
}
