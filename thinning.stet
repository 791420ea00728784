// Thins out the lamps of a room without pillars: removes those whose cells others can cover, and
// gives each cell to the nearest of the rest that sees all of it. It works from each lamp's whole
// view. pillar_thinning.stet does the same job for a room with pillars.

import ./choice { Choice, are_fit_so_far, is_fit }
import ./mesh { Mesh }
import ./nearness { Bid }
import ./sight { cells_seen_from }

// The candidates are one of the coloring's classes, so every cell has a corner among them.
pub fn thin_class_without_pillars(mesh: Mesh, take candidates: List<Int>) -> Choice {
  claim result.corners.size <= (old candidates).size
  claim is_fit(mesh, result)

  // Lamps with many cells of their own get the first chance. One whose cells are all lit by then is
  // dropped without working out what it sees, which is what keeps a large open room quick.
  candidates.sort_by_int(corner => -mesh.fans[corner].size)
  var lamp_counts = List.filled(mesh.cells.size, 0)  // How many lamps see each cell.
  var switched_on = List<Int>()
  for corner in candidates {
    if mesh.fans[corner].all(cell => lamp_counts[cell] > 0) { continue }
    for cell in cells_seen_from(mesh, corner) { lamp_counts[cell] += 1 }
    switched_on.push(corner)
  }

  drop_needless_and_pick_nearest(mesh, switched_on, lamp_counts)
}

// For the search's lamps, which see every cell between them, though perhaps not from its corners.
pub fn thin_plan_without_pillars(mesh: Mesh, lamps: [Int]) -> Choice {
  claim result.corners.size <= lamps.size
  claim is_fit(mesh, result)

  var lamp_counts = List.filled(mesh.cells.size, 0)
  for corner in lamps {
    for cell in cells_seen_from(mesh, corner) { lamp_counts[cell] += 1 }
  }

  drop_needless_and_pick_nearest(mesh, lamps, lamp_counts)
}

// `lamp_counts` says how many of the lamps see each cell. Each lamp that remains has a cell that no
// other one sees whole. The two jobs share a pass, since each needs every lamp's view, and views
// are slow to work out and too large to keep.
fn drop_needless_and_pick_nearest(
  mesh: Mesh,
  switched_on: [Int],
  take lamp_counts: List<Int>,
) -> Choice {
  claim result.corners.size <= switched_on.size
  claim is_fit(mesh, result)

  // Later lamps may have made an earlier one needless. A lamp that's needed stays so as others go,
  // so one pass is enough.
  var corners = List<Int>(), indexes = List<Int?>.filled(mesh.cells.size, none)
  var bids = List<Bid?>.filled(mesh.cells.size, none)  // The best so far for each cell.
  for corner in reverse switched_on {
    invariant are_fit_so_far(mesh, corners, indexes)

    seen = cells_seen_from(mesh, corner)
    if seen.all(cell => lamp_counts[cell] > 1) {
      for cell in seen { lamp_counts[cell] -= 1 }
      continue
    }

    // This lamp stays, so it takes each cell that it's the nearest to so far.
    for cell in seen {
      invariant are_fit_so_far(mesh, corners + [corner], indexes)

      bid = Bid(mesh.corners[corner], mesh.triangles[cell])
      if bids[cell] is some(best) and not bid.beats(best) { continue }
      bids[cell] = bid
      indexes[cell] = corners.size
    }

    corners.push(corner)
  }

  Choice { corners, lamp_indexes: indexes.map(index => index else panic("every cell is lit")) }
}
